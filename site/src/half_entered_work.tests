// Work that's in a form and not on the record: what a download, a release, a joint's removal and
// an update each say of it, and which of it goes.
import json
import test_tabs { BrowserTab, css, open_tab }
import ./rules/fixtures { friday, stiffener }
import ./rules/plan { Plan }
import ./rules/samples { sample_plant }
import ./steps {
  Form, begin, bring_back, correct_weld, download, figures, fill_weld, inspect, open_file,
  open_form, outcomes, start_p1, tablet_file, type_pass, update_opening,
}

with test_tabs

// Downloads the beam, and checks that the warning names just these joints, or that there's none.
fn expect_download_lacks(tab: BrowserTab, joints: Str?, id: Int = 2) {
  tab.visit("/beams/{id}")
  expect download(tab).starts_with(`{"piece":`)
  warnings: List<Text> = if joints is some(named) {
    [
      "The file lacks what's half entered or being corrected for {named}. Record that work, and download it again.",
    ]
  } else {
    []
  }

  expect tab.texts(css(".toast")) == warnings.map(text => "{text} ×")
}

test "a download warns of a weld that's being corrected or half entered, until that's over" {
  set_time_limit(240s)
  tab = open_tab("/beams/2/joints/3")
  correct_weld(tab)
  expect tab.value("Pass 1 current") == "280" and tab.value("Pass 2 current") == "285"
  expect figures(tab)[1] == "26"
  tab.visit("/beams/2/joints/7")
  type_pass(tab, 1, "250", "28", "300")
  expect_download_lacks(tab, "J3 and J7")

  tab.visit("/beams/2/joints/3")
  tab.click("Record weld")
  tab.click("J7: Not welded")
  type_pass(tab, 1, "", "", "")
  expect figures(tab)[1] == "28"
  expect_download_lacks(tab, none)
}

test "a download names the joint of each kind of form, even another tab's, and no other beam's" {
  set_time_limit(240s)
  form = each(Form.all)
  (tab, other) = (open_tab("/"), open_form(form))
  expect_download_lacks(tab, none)
  other.type(form.field, "2")
  expect_download_lacks(tab, "J{form.joint}")
  expect_download_lacks(tab, none, id: 1)
}

test "a download doesn't name an inspection that the beam's release has ended" {
  set_time_limit(120s)
  tab = begin(:release)
  tab.click("Cancel")
  tab.visit("/beams/1/joints/3")
  tab.click("Inspect again")
  tab.click("Reject")
  expect_download_lacks(tab, "J3", id: 1)
  tab.type("Signed by", "Mei Lin")
  tab.click("Sign and release")
  tab.click("Release")
  expect_download_lacks(tab, none, id: 1)
}

test "releasing a beam says so if a half-written inspection goes with it" {
  set_time_limit(120s)
  tab = begin(:release)
  expect not tab.has_text(css("dialog"), "inspection")
  tab.click("Cancel")
  tab.visit("/beams/1/joints/3")
  tab.click("Inspect again")
  tab.click("Reject")
  tab.click("Beam B-117")
  tab.type("Signed by", "Mei Lin")
  tab.click("Sign and release")
  expect tab.has_text(
    css("dialog"),
    "The inspection begun for J3 isn't recorded, and never can be.",
  )
  tab.click("Release")
  tab.visit("/beams/1/joints/3")
  expect outcomes(tab) == ["Failed", "Accepted"] and not tab.is_visible(css("form"))
}

const weld_goes = "The weld entered for it goes too."

test "removing a joint says so if its weld goes too" {
  set_time_limit(120s)
  tab = open_tab("/beams/2/joints/7")
  tab.click("Remove joint")
  expect tab.is_visible("Remove J7?") and not tab.is_visible(weld_goes)
  tab.click("Cancel")
  fill_weld(tab)
  tab.click("Record weld")
  correct_weld(tab)
  tab.click("Remove joint")
  expect tab.is_visible("Remove J7?") and tab.is_visible(weld_goes)
  tab.click("Cancel")
  expect tab.value("Pass 1 current") == "250"
  tab.click("Remove joint")
  tab.click("Remove")
  expect tab.count(css(".row-link")) == 6
  expect not (tab.stored(:unsent, "drafts") else "").contains("250")
}

test "any one thing that's entered for a joint is spoken of, until it's cleared" {
  set_time_limit(240s)
  (field, entered, cleared): (Str, Str, Str) = each(
    ("Procedure", "WPS-101 Flux-cored fillets", "Choose…"),
    ("Position", "Flat", "Choose…"),
    ("Welder", "Ada Okafor (W11)", "Choose…"),
    ("Welding date", "2027-02-01", ""),
    ("Pass 1 current", "x", " "),
    ("Pass 2 voltage", "27,", ""),
    ("Pass 2 speed", "3", ""),
  )
  tab = open_tab("/beams/2/joints/7")
  tab.click("Add pass")
  for text in [entered, cleared] {
    tab.type(field, text)
    tab.reload()
    tab.click("Remove joint")
    expect tab.is_visible(weld_goes) == (text == entered)
    tab.click("Cancel")
  }
}

fn warns_of(tab: BrowserTab, joints: Str, losses: Str = "") -> Bool {
  detail = "{update_opening} What's half entered for {joints} will be lost. {losses}"
  tab.texts(css("dialog p")) == [Text(detail.trim())]
}

fn field(tab: BrowserTab, joint: Int, label: Str) -> Text {
  tab.visit("/beams/2/joints/{joint}")
  tab.value(label)
}

test "a half-entered weld goes only after a yes, and only if its joint changes" {
  set_time_limit(240s)
  (file, office) = (tablet_file(), open_tab("/beams/2/joints/2"))
  type_pass(office, 1, "252", "28", "300")
  office.click("J7: Not welded")
  type_pass(office, 1, "257", "28", "300")
  bring_back(office, file)
  expect warns_of(office, "J7")
  office.click("Cancel")
  expect field(office, 2, "Pass 1 current") == "252" and field(office, 7, "Pass 1 current") == "257"

  bring_back(office, file)
  office.click("Update")
  expect field(office, 2, "Pass 1 current") == "252"
  office.click("J7: Needs inspection")
  correct_weld(office)
  expect office.value("Pass 1 current") == "250"
}

// G-204, with nothing changed but a plan for each of these joints.
fn with_plans(numbers: [Int]) -> Text {
  var beam = copy sample_plant().beams[2]
  for number in numbers {
    beam.change_joint(number, :plan(Plan { methods: [:visual], wait: 0 }), friday)
  }

  json.encode(beam)
}

test "each kind of half-entered work goes with a change to its joint, even from an open form" {
  set_time_limit(240s)
  (office, other) = (open_tab("/"), open_tab("/beams/2/joints/2"))
  other.type("Welder", "Ada Okafor (W11)")
  for number in [5, 6] {
    other.click("J{number}: Accepted")
    other.click("Inspect again")
    other.type("Note (optional)", "By the lug.")
  }

  other.click("J3: Needs inspection")
  other.type("Note (optional)", "No echo.")
  other.click("J7: Not welded")
  other.type("Pass 1 current", "257")
  open_file(office, with_plans([1, 2, 3, 6, 7]))
  expect warns_of(office, "J2, J3, J6 and J7")
  office.click("Update")
  expect other.value("Pass 1 current") == ""
  expect field(office, 2, "Welder") == "" and field(office, 3, "Note (optional)") == ""
  expect field(office, 5, "Note (optional)") == "By the lug."
  office.click("J6: Accepted")
  expect not office.is_visible(css("form"))
}

test "a form that was emptied again isn't named, and another beam's is left alone" {
  set_time_limit(240s)
  office = open_tab("/")
  open_file(office, json.encode(sample_plant().beams[2]).replace("G-204", "G-205"))
  office.click("J7 End plate at 12,000 mm")
  office.type("Pass 1 current", "257")
  for number in [2, 7] {
    office.visit("/beams/2/joints/{number}")
    for text in ["2", ""] { office.type("Pass 1 current", text) }
  }

  bring_back(office, with_plans([2, 7]))
  expect office.is_visible(update_opening)
  office.click("Update")
  office.visit("/beams/3/joints/7")
  expect office.value("Pass 1 current") == "257"
}

test "a removed joint's weld is named, and a joint that the file brings starts empty" {
  set_time_limit(120s)
  entry = `{"rows":[{"current":"257"}]}`
  entries = [7, 8].map(number => "[\{\"beam\":2,\"joint\":{number},\"attempt\":0},{entry}]")
  office = open_tab("/")
  office.store(:unsent, "drafts", "\{\"entries\":[{entries.join(",")}]}")
  var file = copy sample_plant().beams[2]
  file.remove_joint(7)
  _ = file.add_joint(stiffener)
  open_file(office, json.encode(file))
  expect warns_of(office, "J7", losses: "J7 would go.")
  office.click("Update")
  expect field(office, 8, "Pass 1 current") == ""
}

test "the question names a half-written inspection that the file's release would end" {
  set_time_limit(120s)
  office = begin(:release)
  office.click("Cancel")
  office.visit("/beams/1/joints/3")
  office.click("Inspect again")
  office.click("Reject")
  bring_back(office, json.encode(sample_plant().beams[1]))
  expect warns_of(office, "J3", losses: "The beam would be released and locked.")
}

test "a yes doesn't drop a weld that another tab began after the question" {
  set_time_limit(120s)
  (office, other) = (open_tab("/"), open_tab("/beams/2/joints/7"))
  open_file(office, with_plans([7]))
  other.type("Pass 1 current", "257")
  office.click("Update")
  expect office.has_text(css(".toast"), "G-204 wasn't updated. Another tab changed this record")
  expect office.stored(:unsent, "records") is none and field(office, 7, "Pass 1 current") == "257"
}

// Asks to release P-1, checks that the question names just these joints, and says no.
fn expect_release_ends(tab: BrowserTab, joints: [Str]) {
  tab.click("Sign and release")
  lost = joints.map(joint => " The inspection begun for {joint} isn't recorded, and never can be.")
  expect tab.texts(css("dialog p")) == [
    "Its record is signed with today's date and locked. No joint can be added afterward.{lost.join("")}",
  ]
  tab.click("Cancel")
}

test "a download and a release name the same inspections, in order, and none that's only opened" {
  set_time_limit(240s)
  tab = open_tab("/")
  start_p1(tab, joints: 3)
  for number in 1..=3 {
    tab.visit("/beams/3/joints/{number}")
    fill_weld(tab)
    tab.click("Record weld")
    inspect(tab, "Visual", "2027-02-02")
  }

  for number in [3, 1, 2] {
    tab.click("J{number}: Accepted")
    tab.click("Inspect again")
    if number != 2 { tab.type("Note (optional)", "At the toe.") }
  }

  expect_download_lacks(tab, "J1 and J3", id: 3)
  expect_release_ends(tab, ["J1", "J3"])
  tab.visit("/beams/3/joints/1")
  tab.click("Cancel")
  expect_download_lacks(tab, "J3", id: 3)
  expect_release_ends(tab, ["J3"])
}

test "an inspection that waits for a corrected weld is named by a download, and not by a removal" {
  set_time_limit(240s)
  tab = open_tab("/beams/2/joints/7")
  fill_weld(tab)
  tab.click("Record weld")
  tab.type("Note (optional)", "At the toe.")
  correct_weld(tab)
  tab.click("Remove joint")
  expect tab.is_visible(weld_goes)
  tab.click("Cancel")

  for label in ["Procedure", "Position", "Welder"] { tab.type(label, "Choose…") }
  tab.type("Welding date", "")
  type_pass(tab, 1, "", "", "")
  tab.click("Remove joint")
  expect tab.is_visible("Remove J7?") and not tab.is_visible(weld_goes)
  tab.click("Cancel")
  expect_download_lacks(tab, "J7")

  tab.visit("/beams/2/joints/7")
  fill_weld(tab, day: "2027-02-02")
  tab.click("Record weld")
  expect tab.value("Note (optional)") == "At the toe."
}

test "a repair is half entered only while it differs from what its form starts with" {
  set_time_limit(120s)
  tab = open_form(:repair)
  expect tab.value("Procedure") == "wps_101" and tab.value("Position") == "horizontal"
  tab.type("Position", "Flat")
  expect_download_lacks(tab, "J2")
  tab.visit(Form.repair.address())
  tab.type("Position", "Horizontal")
  expect_download_lacks(tab, none)
}

test "a download names work that this tab hasn't heard of yet" {
  set_time_limit(120s)
  tab = open_tab("/beams/2")
  expect_download_lacks(tab, none)
  draft = `{"entries":[[{"beam":2,"joint":7,"attempt":0},{"rows":[{"current":"251"}]}]]}`
  tab.store(:unsent, "drafts", draft, is_heard: false)
  _ = download(tab)
  expect tab.has_text(css(".toast"), "being corrected for J7.")
}
