import test_tabs { css, open_tab, role }

with test_tabs

test "the first screen lists the beams, newest first, with how far each has come" {
  tab = open_tab("/")
  expect tab.texts(css("article h2")) == ["G-204", "B-117"]
  expect tab.texts(css("article .badge")) == [
    "Needs repair: 2",
    "Needs inspection: 1",
    "Not welded: 1",
    "Accepted: 3",
    "Released Dec 11, 2026",
  ]
}

test "a drawing has each joint at its distance, with its status" {
  tab = open_tab("/")
  expect tab.texts(css("article:first-child .joint[data-tone=bad] text")).sorted() == ["J2", "J4"]
  expect tab.texts(css("article:first-child .joint[data-tone=caution] text")) == ["J3"]

  // J4 is halfway along the girder.
  expect tab.attribute(css("article:first-child [data-joint='4'] .part"), "transform")
    == "translate(500 140)"
}

test "an unknown address says so" {
  expect open_tab("/nowhere").is_visible("There's no such page")
}

test "every screen fits a phone" {
  set_time_limit(120s)
  tab = open_tab("/")
  tab.resize(360, 740)
  addresses: List<Str> = [
    "/", "/beams/2", "/beams/2/joints/2", "/beams/2/joints/3", "/beams/2/record", "/procedures",
    "/welders", "/due",
  ]
  for address in addresses {
    tab.visit(address)
    expect not tab.overflows_horizontally(css("html"))
  }
}

test "random clicks and typing break nothing" {
  set_time_limit(120s)
  open_tab(each("/beams/2", "/beams/2/joints/3", "/beams/2/joints/7")).run_random_steps(40)
}
