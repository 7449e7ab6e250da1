import test_tabs { css, open_tab }

with test_tabs

test "the table gives each joint's latest weld, its history and its status" {
  tab = open_tab("/")
  tab.click("G-204")
  expect tab.texts(css("tbody td:last-child .badge")) == [
    "Accepted", "Needs repair", "Needs inspection", "Needs repair", "Accepted", "Accepted",
    "Not welded",
  ]
  expect tab.texts(css("tr:has(a[href$='/3']) > *")) == [
    "J3 Flange splice at 4,300 mm",
    "25 + 30 mm",
    "WPS-103",
    "Ada Okafor",
    "Weld Failed. R1 Failed. R2 Needs inspection.",
    "Needs inspection",
  ]
}

test "a beam that isn't in this browser says so" {
  expect open_tab("/beams/9").is_visible("There's no such beam")
}
