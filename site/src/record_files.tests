import test_tabs { BrowserTab, css, open_tab }
import ./steps { open_file }

with test_tabs

fn downloaded() -> Text {
  tab = open_tab("/beams/1")
  text = steps.download(tab)
  expect tab.downloads()[0].name == "weld-record-B-117.json"
  text
}

fn opened(text: Str) -> BrowserTab {
  tab = open_tab("/", browser: "office")
  open_file(tab, text)
  tab
}

test "a downloaded record opens in another browser, with its failures" {
  tab = opened(downloaded().replace("B-117", "B-118"))
  tab.click("Full record")
  expect tab.texts(css("h1")) == ["Weld record B-118"]
  expect tab.texts(css(".stats dd")) == ["4 of 4", "10", "1", "1"]
}

test "a file can't replace a released record" {
  tab = opened(downloaded().replace("market hall", "town hall"))
  expect tab.is_visible(
    "B-117 wasn't opened. This beam has been released, so its record is locked."
  )
}

test "a released record that's been given an unqualified welder isn't opened" {
  tab = opened(downloaded().replace("B-117", "B-118").replace("tanaka", "novak"))
  expect tab.is_visible("That file isn't a weld record, or its history breaks the rules.")
  expect tab.count(css("article")) == 2
}

test "a record that's dated after today isn't opened" {
  tab = opened(downloaded().replace("B-117", "B-118").replace("2026-12-11", "2027-03-02"))
  expect tab.is_visible("B-118 wasn't opened. The date can't be in the future.")
  expect tab.count(css("article")) == 2
}

test "a record that lacks its mark or a name, or whose joints are misnumbered, isn't opened" {
  set_time_limit(120s)
  (real, forged): (Str, Str) = each(
    (`"mark":"B-118"`, `"mark":" "`),
    (`"inspector":"Ines Carvalho","day":"2026-12-11"`, `"inspector":"","day":"2026-12-11"`),
    (`"inspector":"Ines Carvalho","day":"2026-12-10"`, `"inspector":" ","day":"2026-12-10"`),
    (`[1,{"setup"`, `[0,{"setup"`),
    (`"next_number":5`, `"next_number":9223372036854775807`),
  )

  tab = opened(downloaded().replace("B-117", "B-118").replace(real, forged))
  expect tab.count(css("article")) == 2
  expect tab.has_text(css(".toast"), "It lacks a mark or a name, or its joints are misnumbered.")
}
