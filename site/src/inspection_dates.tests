// An inspection counts by its own date, even if it's entered after one with a later date.
import test_tabs { BrowserTab, css, open_tab }
import ./steps {
  download, figures, fill_weld, fill_work, inspect, open_file, outcomes, owed, problems, start_beam,
  start_p1, wait_field, weld_splice,
}

with test_tabs

fn expect_late_crack_repaired(tab: BrowserTab) {
  tab.visit("/beams/2/joints/3")
  expect tab.texts(css("#j3-2 .inspection")) == [
    "Accepted. Ultrasonic inspection by Mei Lin on Jan 8, 2027.",
    "Rejected: crack. Radiographic inspection by Mei Lin on Jan 7, 2027.",
  ]
  expect owed(tab) == ["Owes: Radiographic. First day that counts: Jan 8, 2027."]
}

test "a late rejection has its true date, and its repair comes after every inspection" {
  set_time_limit(240s)
  office = open_tab("/beams/2/joints/3")
  inspect(office, "Ultrasonic", "2027-01-08")
  office.click("Inspect again")
  inspect(office, "Radiographic", "2027-01-05", is_rejected: true)
  expect problems(office) == ["The date can't be before Jan 6, 2027, when this weld was made."]
  inspect(office, "Radiographic", "2027-01-07", is_rejected: true)
  expect office.texts(css(".standing .badge")) == ["Needs repair"]
  expect figures(office) == ["3 of 7", "28", "5", "2"]

  office.visit("/beams/2/joints/3")
  weld_splice(office, "2027-01-07")
  expect problems(office) == ["The date can't be before Jan 8, 2027, when the last step was done."]
  weld_splice(office, "2027-01-08")
  expect_late_crack_repaired(office)

  office.click("Beam G-204")
  tablet = open_tab("/", browser: "tablet")
  open_file(tablet, download(office))
  tablet.click("Update")
  expect_late_crack_repaired(tablet)
}

test "each acceptance counts by its own date, and the latest date is the final one" {
  set_time_limit(240s)
  office = open_tab("/")
  start_p1(office)
  office.click("J1 Stiffener at 4,000 mm")
  office.click("Edit plan")
  office.click("Magnetic particle")
  office.type(wait_field, "2")
  office.click("Save plan")
  fill_weld(office)
  office.click("Record weld")
  inspect(office, "Visual", "2027-02-05")
  inspect(office, "Magnetic particle", "2027-02-02")
  expect office.texts(css(".inspection[data-tone=caution]"))
    == ["Accepted. Too early to count. Magnetic particle inspection by Mei Lin on Feb 2, 2027."]
  expect owed(office) == ["Owes: Magnetic particle. First day that counts: Feb 3, 2027."]
  inspect(office, "Magnetic particle", "2027-02-03")
  expect outcomes(office) == ["Accepted"]

  office.click("Beam P-1")
  office.click("Sign and release")
  office.click("Release")
  expect office.texts(css(".acceptance"))
    == ["Final acceptance: first weld, by Mei Lin on Feb 5, 2027"]
  office.visit("/beams/3")
  file = download(office)

  tablet = open_tab("/", browser: "tablet")
  open_file(tablet, file.replace("2027-03-01", "2027-02-04"))
  expect tablet.is_visible("That file isn't a weld record, or its history breaks the rules.")
  open_file(tablet, file.replace("2027-03-01", "2027-02-05"))
  expect tablet.is_visible("Released Feb 5, 2027")
}

test "of several acceptances on the latest date, the last entered is the final one" {
  set_time_limit(240s)
  tab = open_tab("/beams/2/joints/6")
  for (inspector, day) in [("Ann", "2027-01-09"), ("Bea", "2027-01-09"), ("Cy", "2027-01-08")] {
    tab.click("Inspect again")
    inspect(tab, "Visual", day, inspector: inspector)
    expect problems(tab).is_empty()
  }

  tab.visit("/beams/2/record")
  expect tab.texts(css(".acceptance"))[5] == "Final acceptance: first weld, by Bea on Jan 9, 2027"
}

test "a beam with late reports is released, and downloads the same after a save and a reload" {
  set_time_limit(240s)
  tab = open_tab("/")
  start_p1(tab)
  tab.click("J1 Stiffener at 4,000 mm")
  fill_weld(tab)
  tab.click("Record weld")
  inspect(tab, "Visual", "2027-02-05")
  tab.click("Inspect again")
  inspect(tab, "Magnetic particle", "2027-02-03", is_rejected: true)
  fill_work(tab, "2027-02-05")
  tab.click("Record weld")
  inspect(tab, "Magnetic particle", "2027-02-07")
  inspect(tab, "Visual", "2027-02-06")
  tab.click("Beam P-1")
  tab.click("Sign and release")
  tab.click("Release")
  expect figures(tab, id: 3) == ["1 of 1", "2", "1", "1"]
  expect tab.texts(css(".acceptance")) == ["Final acceptance: repair 1, by Mei Lin on Feb 7, 2027"]

  tab.visit("/beams/3")
  file = download(tab)
  tab.click("Beams")
  start_beam(tab, "P-2")
  tab.reload()
  tab.visit("/beams/3")
  expect download(tab) == file
}
