// How a joint's plan decides when it's accepted.
import test_tabs { BrowserTab, css, open_tab }
import ./steps {
  download, figures, inspect, new_splice, open_file, outcomes, owed, plans, weld_splice,
}

with test_tabs

const splice_plan = "Inspection plan: Visual and Ultrasonic, with a wait of 2 days."

fn owes(tab: BrowserTab, methods: Str, day: Str) -> Bool {
  owed(tab) == ["Owes: {methods}. First day that counts: {day}, 2027."]
}

// Leaves the release's question open.
fn splice_to_release() -> BrowserTab {
  tab = new_splice()
  expect plans(tab) == [splice_plan] and owed(tab) == []
  weld_splice(tab, "2027-02-01")
  expect tab.is_visible("Correct the latest weld")
  inspect(tab, "Visual", "2027-02-02")
  expect tab.is_visible("Too early to count") and owes(tab, "Visual and Ultrasonic", "Feb 3")
  expect not tab.is_visible("Correct the latest weld")
  inspect(tab, "Ultrasonic", "2027-02-03")
  expect owes(tab, "Visual", "Feb 3") and outcomes(tab) == ["Needs inspection"]
  tab.click("Beam P-1")
  expect not tab.is_visible("Sign and release")
  tab.back()
  inspect(tab, "Visual", "2027-02-04", inspector: "Rosa Diaz")
  tab.click("Every joint is accepted. Back to the beam")
  tab.click("Sign and release")
  tab
}

test "a splice is released once each method has passed after the wait, and its file keeps to that" {
  set_time_limit(240s)
  tab = splice_to_release()
  tab.click("Release")
  expect tab.texts(css(".acceptance"))
    == ["Final acceptance: first weld, by Rosa Diaz on Feb 4, 2027"]
  tab.click("J1 Flange splice at 4,000 mm")
  expect plans(tab) == [splice_plan] and not tab.is_visible("Edit plan")
  tab.click("Beam P-1")
  file = download(tab)

  forgeries: List<(Str, Str)> = [
    (`["visual","ultrasonic"]`, `["visual","ultrasonic","radiographic"]`),
    (`"wait":2`, `"wait":3`),
    (`"wait":2`, `"wait":-1`),
    (`["visual","ultrasonic"]`, "[]"),
    ("2027-03-01", "2027-02-03"),  // This is the release's date.
  ]
  office = open_tab("/", browser: "office")
  for (real, forged) in forgeries {
    open_file(office, file.replace(real, forged))
    expect office.is_visible("That file isn't a weld record, or its history breaks the rules.")
    office.reload()
  }

  open_file(office, file.replace("P-1", "P-2").replace("2027-03-01", "2027-02-04"))
  expect office.is_visible("Released Feb 4, 2027")
  office.click("Beams")
  open_file(office, file)
  office.click("Full record")
  office.set_printing(true)
  expect office.texts(css(".stamp")) == ["Released Rosa Diaz, Mar 1, 2027"]
  expect plans(office) == [splice_plan]
    and office.texts(css(".inspection")) == [
      "Accepted. Too early to count. Visual inspection by Mei Lin on Feb 2, 2027.",
      "Accepted. Ultrasonic inspection by Mei Lin on Feb 3, 2027.",
      "Accepted. Visual inspection by Rosa Diaz on Feb 4, 2027.",
    ]
}

test "each repair starts the plan and the wait afresh, and owes what rejected the joint" {
  set_time_limit(240s)
  all_three = "Visual, Magnetic particle and Ultrasonic"
  tab = new_splice()
  weld_splice(tab, "2027-02-01")
  inspect(tab, "Visual", "2027-02-03")
  expect tab.value("Method") == "ultrasonic"
  inspect(tab, "Magnetic particle", "2027-02-03", is_rejected: true)
  weld_splice(tab, "2027-02-05")
  expect owes(tab, all_three, "Feb 7") and tab.value("Method") == "visual"
  inspect(tab, "Visual", "2027-02-05", is_rejected: true)
  expect outcomes(tab) == ["Failed", "Failed", "Not recorded yet"]
  weld_splice(tab, "2027-02-08")
  expect owes(tab, all_three, "Feb 10") and not tab.is_visible("Too early to count")
  inspect(tab, "Magnetic particle", "2027-02-09")
  expect owes(tab, all_three, "Feb 10") and tab.is_visible("Too early to count")
  for method in ["Visual", "Ultrasonic"] { inspect(tab, method, "2027-02-10") }
  expect owes(tab, "Magnetic particle", "Feb 10") and tab.value("Method") == "magnetic"

  tab.visit("/beams/3/record")
  tab.set_printing(true)
  expect owes(tab, "Magnetic particle", "Feb 10") and tab.is_visible(css("#j1-2 .owed"))
  tab.set_printing(false)
  tab.back()
  inspect(tab, "Magnetic particle", "2027-02-11")
  expect outcomes(tab) == ["Failed", "Failed", "Accepted"]
  expect figures(tab, id: 3) == ["1 of 1", "3", "2", "2"]
}

test "a yes doesn't release a beam whose plan has grown in another tab" {
  set_time_limit(240s)
  first = splice_to_release()
  second = open_tab("/beams/3/joints/1")
  for label in ["Edit plan", "Radiographic", "Save plan", "Strengthen plan"] { second.click(label) }
  first.click("Release")
  expect first.has_text(css(".toast"), "Another tab changed this record")
  first.click("Full record")
  expect first.texts(css(".stamp b")) == ["Not released"] and owes(first, "Radiographic", "Feb 3")
}
