import test_tabs { BrowserTab, css, open_tab }
import ./steps { saved_records, start_beam }

with test_tabs

const warning = "Some records couldn't be read"

fn marks(tab: BrowserTab) -> List<Text> {
  tab.click("Beams")
  tab.texts(css("article h2"))
}

// Downloads each damaged text that's offered.
fn offered(tab: BrowserTab) -> List<Text> {
  earlier = tab.downloads().size
  for number in 1..=tab.count(css(".damage li")) {
    tab.click(css(".damage li:nth-child({number}) button:first-of-type"))
  }

  tab.downloads()[earlier..].map(file => file.text())
}

test "one damaged beam hides no other, and its text stays until it's discarded with a yes" {
  set_time_limit(120s)
  tab = open_tab("/")
  start_beam(tab, "C-1")
  edited = saved_records(tab).replace("2026-12-11", "2026-12-01")
  tab.store(:unsent, "records", edited, is_heard: false)
  tab.reload()
  expect marks(tab) == ["C-1", "G-204"] and tab.is_visible(warning)
  start_beam(tab, "C-2")
  tab.reload()
  expect marks(tab) == ["C-2", "C-1", "G-204"] and tab.is_visible(warning)
  expect offered(tab) == [edited]

  tab.click("Discard damaged text 1")
  tab.click("Cancel")
  tab.reload()
  expect tab.is_visible(warning) and offered(tab) == [edited]
  tab.click("Discard damaged text 1")
  tab.click("Discard")
  expect not tab.is_visible(warning)
  tab.reload()
  expect marks(tab) == ["C-2", "C-1", "G-204"] and not tab.is_visible(warning)
}

test "later damage doesn't replace earlier text" {
  set_time_limit(120s)
  tab = open_tab("/")
  tab.store(:unsent, "records", `{"beams":[[1,`)
  expect marks(tab) == ["G-204", "B-117"] and tab.is_visible(warning)
  start_beam(tab, "C-1")
  tab.click("Beams")
  tab.store(:unsent, "records", "junk")
  start_beam(tab, "C-2")
  tab.reload()
  expect offered(tab) == [`{"beams":[[1,`, "junk"]
}
