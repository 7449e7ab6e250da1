// What happens when a weld that has been accepted is inspected again.
import test_tabs { css, open_tab }
import ./steps { outcomes, problems, reject }

with test_tabs

test "a crack that's found after acceptance fails the weld, and opens a repair" {
  set_time_limit(120s)
  tab = open_tab("/beams/2/joints/6")
  expect not tab.is_visible(css("form"))
  tab.click("Inspect again")
  reject(tab, "2027-01-05")
  expect problems(tab) == ["The date can't be before Jan 6, 2027, when the last step was done."]
  reject(tab, "2027-01-07")
  results: List<Text> = [
    "Accepted. Visual inspection by Ines Carvalho on Jan 6, 2027.",
    "Rejected: crack. Magnetic particle inspection by Mei Lin on Jan 7, 2027.",
  ]
  expect tab.texts(css(".inspection")) == results
  expect outcomes(tab) == ["Failed", "Not recorded yet"]
  expect tab.texts(css("#j6-1 h3, .cause")) == ["Repair 1", "First weld failed: crack"]
  expect not tab.is_visible("Inspect again")

  tab.visit("/beams/2/record")
  expect tab.texts(css("#j6-0 .inspection")) == results
  expect tab.texts(css(".stats dd")) == ["2 of 7", "28", "5", "2"]
}
