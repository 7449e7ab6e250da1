// What happens when a weld that has been accepted is inspected again.
import test_tabs { css, open_tab }
import ./steps {
  accept, delete_beam, download, fill_work, inspect, open_file, outcomes, problems, ready_beam,
}

with test_tabs

test "a crack that's found after acceptance fails the weld, and opens a repair" {
  set_time_limit(120s)
  tab = open_tab("/beams/2/joints/6")
  expect not tab.is_visible(css("form"))
  tab.click("Inspect again")
  inspect(tab, "Magnetic particle", "2027-01-04", is_rejected: true)
  expect problems(tab) == ["The date can't be before Jan 5, 2027, when this weld was made."]
  inspect(tab, "Magnetic particle", "2027-01-07", is_rejected: true)
  results: List<Text> = [
    "Accepted. Visual inspection by Ines Carvalho on Jan 6, 2027.",
    "Rejected: crack. Magnetic particle inspection by Mei Lin on Jan 7, 2027.",
  ]
  expect tab.texts(css(".inspection")) == results
  expect outcomes(tab) == ["Failed", "Not recorded yet"]
  expect tab.texts(css("#j6-1 h3, .cause")) == ["Repair 1", "First weld failed: crack"]
  expect not tab.is_visible("Inspect again")

  tab.visit("/beams/2/record")
  expect tab.texts(css("#j6-0 .inspection")) == results
  expect tab.texts(css(".stats dd")) == ["2 of 7", "28", "5", "2"]
}

test "a late crack is repaired and inspected twice, and a copy has all four inspections" {
  set_time_limit(120s)
  tab = open_tab("/beams/2/joints/6")
  tab.click("Inspect again")
  inspect(tab, "Magnetic particle", "2027-01-07", is_rejected: true)
  expect tab.is_checked("Local repair")
  tab.type("Position", "Flat")
  fill_work(tab, "2027-01-06")
  tab.click("Record weld")
  expect problems(tab) == ["The date can't be before Jan 7, 2027, when the last step was done."]
  tab.type("Welding date", "2027-01-07")
  tab.click("Record weld")
  expect not tab.is_disabled("Method") and tab.value("Method") == "magnetic"
  tab.type("Inspection date", "2027-01-07")
  accept(tab)

  tab.click("Inspect again")
  expect not tab.is_checked("Accept")
  tab.type("Inspector", "Rosa Diaz")
  tab.type("Inspection date", "2027-01-08")
  tab.type("Method", "Visual")
  tab.click("Accept")
  tab.click("Record inspection")
  expect tab.is_visible("Inspect again") and not tab.is_visible(css("form"))

  tab.click("Beam G-204")
  file = download(tab)
  delete_beam(tab)
  open_file(tab, file)
  tab.click("Full record")
  expect tab.texts(css(".stats dd")) == ["3 of 7", "29", "5", "3"]
  expect tab.texts(css(".acceptance"))[5]
    == "Final acceptance: repair 1, by Rosa Diaz on Jan 8, 2027"
  expect tab.texts(css(".trace:has(#j6-0) .inspection")) == [
    "Accepted. Visual inspection by Ines Carvalho on Jan 6, 2027.",
    "Rejected: crack. Magnetic particle inspection by Mei Lin on Jan 7, 2027.",
    "Accepted. Magnetic particle inspection by Mei Lin on Jan 7, 2027.",
    "Accepted. Visual inspection by Rosa Diaz on Jan 8, 2027.",
  ]
  expect tab.count(css(".trace:has(#j6-0) .inspection[data-tone=bad]")) == 1
}

test "a later rejection stops the release, even in a file that's been edited to get past it" {
  set_time_limit(120s)
  tab = ready_beam()
  expect tab.is_visible("Sign and release")
  tab.click("J1 Stiffener at 2,000 mm")
  tab.click("Inspect again")
  inspect(tab, "Magnetic particle", "2027-03-01", is_rejected: true)
  tab.click("Beam C-1")
  expect not tab.is_visible("Sign and release")

  file = download(tab)
  rejection = `{"rejected":"crack"},"note":""}`
  acceptance =
    `,{"inspector":"Mei Lin","day":"2027-03-01","method":"magnetic","verdict":"accepted","note":""}`
  release = `"release":{"inspector":"Mei Lin","day":"2027-03-01"},"next_number"`
  for browser, text in [
    file.replace(`"next_number"`, release),
    file.replace(rejection, rejection + acceptance),
  ] {
    office = open_tab("/", browser: "office {browser}")
    open_file(office, text)
    expect office.is_visible("That file isn't a weld record, or its history breaks the rules.")

    // With no rejection, the same edit breaks no rule.
    open_file(office, text.replace(`{"rejected":"crack"}`, `"accepted"`))
    expect office.texts(css("h1")) == ["Beam C-1"]
  }

  office = open_tab("/", browser: "office")
  open_file(office, file)
  expect office.texts(css("tbody td:last-child .badge")) == ["Needs repair"]
}

test "a released beam offers no further inspection" {
  tab = open_tab("/beams/2/joints/1")
  expect tab.is_visible("Inspect again")
  for number in 1..=4 {
    tab.visit("/beams/1/joints/{number}")
    expect tab.is_visible("Accepted") and not tab.is_visible("Inspect again")
  }
}

test "a later inspection that's canceled leaves the joint looking finished" {
  tab = open_tab("/beams/2/joints/6")
  tab.click("Inspect again")
  expect tab.is_focused("Inspector")
  tab.click("Reject")
  tab.click("Cancel")
  expect tab.is_focused("Inspect again")
  tab.reload()
  expect outcomes(tab) == ["Accepted"] and not tab.is_visible(css("form"))
}

test "a later inspection stays with its own joint, and is recorded once from two tabs" {
  set_time_limit(120s)
  (first, second) = (open_tab("/beams/2/joints/6"), open_tab("/beams/2/joints/6"))
  for tab in [first, second] { tab.click("Inspect again") }
  first.click("Accept")
  first.click("J5: Accepted")
  expect not first.is_visible(css("form"))
  first.click("J6: Accepted")
  expect first.is_checked("Accept")
  accept(first)
  for tab in [first, second] {
    expect tab.count(css(".inspection")) == 2 and not tab.is_visible(css("form"))
  }
}
