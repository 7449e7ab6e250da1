// README.md's example, step by step.
import test_tabs { css, open_tab }
import ./steps { fill_weld, owed }

test "the README's example shows just the figures and words that it gives" with test_tabs {
  set_time_limit(120s)
  status = css(".standing .badge")
  tab = open_tab("/")
  tab.click("G-204")
  tab.click("J7 End plate at 12,000 mm")
  expect tab.texts(status) == ["Not welded"]

  fill_weld(tab, day: "2027-01-04")
  expect tab.texts(css("output")) == ["1.40"]
  expect tab.texts(css(".checks b")) == [
    "WPS-101 covers this joint",
    "Ada Okafor was qualified on Jan 4, 2027",
    "Every pass is within WPS-101",
  ]

  tab.click("Record weld")
  expect tab.texts(status) == ["Needs inspection"]
  expect owed(tab) == ["Owes: Any method. First day that counts: Jan 4, 2027."]

  tab.type("Inspector", "Mei Lin")
  tab.type("Inspection date", "2027-01-05")
  expect tab.value("Method") == "visual"
  tab.click("Accept")
  tab.click("Record inspection")
  expect tab.texts(status) == ["Accepted"]

  tab.click("Beam G-204")
  tab.click("Full record")
  expect tab.texts(css(".stats div"))
    == ["Joints accepted 4 of 7", "Passes checked 29", "Failures 4", "Repairs 2"]
  expect tab.texts(css(".acceptance"))[6]
    == "Final acceptance: first weld, by Mei Lin on Jan 5, 2027"
}
