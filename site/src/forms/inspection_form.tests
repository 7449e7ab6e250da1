import test_tabs { BrowserTab, css, open_tab }
import ../steps { accept, fill_weld, fill_work, inspect, outcomes, owed, problems, weld_splice }

with test_tabs

fn rejected_joint() -> BrowserTab {
  tab = open_tab("/beams/2/joints/7")
  fill_weld(tab)
  tab.click("Record weld")
  tab.type("Inspector", "Mei Lin")
  tab.type("Inspection date", "2027-02-03")
  tab.type("Method", "Magnetic particle")
  tab.click("Reject")
  tab.type("Defect", "Crack")
  tab.type("Note (optional)", "At the crater.")
  tab.click("Record inspection")
  tab
}

test "a rejected joint is repaired and inspected again, and both results stay" {
  set_time_limit(120s)
  tab = rejected_joint()
  fill_work(tab, "2027-02-02")
  tab.click("Record weld")
  expect problems(tab) == ["The date can't be before Feb 3, 2027, when the last step was done."]
  tab.click("Today")
  tab.click("Record weld")
  expect outcomes(tab) == ["Failed", "Needs inspection"]
  expect tab.value("Method") == "magnetic" and tab.value("Inspector") == "Mei Lin"
  expect not tab.is_checked("Accept") and not tab.is_checked("Reject")
  accept(tab)
  tab.reload()
  expect outcomes(tab) == ["Failed", "Accepted"]
  expect tab.texts(css(".inspection")) == [
    "Rejected: crack. Magnetic particle inspection by Mei Lin on Feb 3, 2027. At the crater.",
    "Accepted. Magnetic particle inspection by Mei Lin on Mar 1, 2027.",
  ]
  expect tab.is_visible("Go on to J2")
}

test "a local repair is held to the procedure of the weld under it" {
  tab = rejected_joint()
  expect tab.is_checked("Local repair") and tab.is_disabled("Procedure")
  tab.click("Full reweld")
  tab.type("Procedure", "WPS-301 Low-hydrogen stick")
  expect tab.is_visible("WPS-301 covers this joint")
  tab.click("Local repair")
  expect tab.is_visible("WPS-101 covers this joint")
}

test "an inspection needs a result, a name and a date that follows the weld" {
  tab = open_tab("/beams/2/joints/3")
  tab.click("Reject")
  tab.click("Record inspection")
  expect problems(tab) == ["Accept the weld, or reject it and choose the defect."]
  tab.type("Defect", "Crack")
  tab.click("Record inspection")
  expect problems(tab) == ["Enter the inspector's name."]
  tab.type("Inspection date", "2027-01-05")
  accept(tab)
  expect problems(tab) == ["The date can't be before Jan 6, 2027, when the last step was done."]

  // The defect that was chosen earlier doesn't outlast the change of mind.
  tab.type("Inspection date", "2027-01-06")
  tab.click("Record inspection")
  expect outcomes(tab) == ["Failed", "Failed", "Accepted"]
}

test "the final acceptance names whoever passed the repair, and not who rejected the weld" {
  set_time_limit(120s)
  tab = rejected_joint()
  fill_work(tab, "2027-02-04")
  tab.click("Record weld")
  tab.type("Inspector", "Rosa Diaz")
  tab.click("Accept")
  tab.click("Record inspection")
  tab.visit("/beams/2/record")
  expect tab.texts(css(".acceptance"))[6]
    == "Final acceptance: repair 1, by Rosa Diaz on Mar 1, 2027"
}

test "with no plan, a repair owes the method that rejected the joint, and takes any other first" {
  set_time_limit(120s)
  tab = open_tab("/beams/2/joints/3")
  expect owed(tab) == ["Owes: Ultrasonic. First day that counts: Jan 6, 2027."]
  inspect(tab, "Visual", "2027-01-07")
  expect outcomes(tab) == ["Failed", "Failed", "Needs inspection"]
  expect owed(tab) == ["Owes: Ultrasonic. First day that counts: Jan 6, 2027."]
  expect tab.value("Method") == "ultrasonic" and not tab.is_checked("Accept")
  expect not tab.is_visible("Correct the latest weld") and not tab.is_visible("Cancel")
  inspect(tab, "Ultrasonic", "2027-01-07")
  expect outcomes(tab) == ["Failed", "Failed", "Accepted"] and owed(tab) == []

  tab.click("Inspect again")
  inspect(tab, "Magnetic particle", "2027-01-08", is_rejected: true)
  weld_splice(tab, "2027-01-09")
  expect tab.texts(css("#j3-3 h3")) == ["Repair 3"]
  expect owed(tab) == ["Owes: Magnetic particle. First day that counts: Jan 9, 2027."]
}
