// Things that an inspector does, for the page tests.
import test_tabs { BrowserTab, css }

pub fn start_beam(tab: BrowserTab, mark: Str) {
  tab.click("New beam")
  tab.type("Piece mark", mark)
  tab.type("Length in mm", "8000")
  tab.click("Save beam")
}

pub fn add_stiffener(tab: BrowserTab, distance: Str = "2000") {
  tab.click("Add joint")
  tab.type("From the left end, in mm", distance)
  tab.type("First plate's thickness, in mm", "12.5")
  tab.type("Second plate's thickness, in mm", "20")
  tab.click("Save joint")
}

pub fn problems(tab: BrowserTab) -> List<Text> { tab.texts(css("form .alert[role=alert]")) }
