// What the question before an update names.
import json
import test_tabs { BrowserTab, css, open_tab }
import ./rules/beam { Beam, Piece }
import ./rules/fixtures { stiffener }
import ./rules/joint { Setup }
import ./rules/plan { Plan }
import ./steps {
  add_stiffener, bring_back, correct_weld, download, edit_details, fill_weld, inspect, open_file,
  saved_records, start_p1, update_opening, wait_field,
}

with test_tabs

// Opens the tablet's beam in the office, and checks that the question names just these.
fn expect_named(office: BrowserTab, tablet: BrowserTab, losses: [Text]) {
  bring_back(office, download(tablet))
  count = if losses.size > 1 { " Check all {losses.size} changes below." } else { "" }
  expect office.texts(css("dialog p")) == [(["{update_opening}{count}"] + losses).join(" ")]
}

fn weld_j7(tab: BrowserTab) {
  tab.visit("/beams/2/joints/7")
  fill_weld(tab)
  tab.click("Record weld")
}

test "the question names a release, a weaker plan and a joint that would go" {
  set_time_limit(240s)
  (office, tablet) = (open_tab("/"), open_tab("/", browser: "tablet"))
  start_p1(office)
  open_file(tablet, download(office))
  add_stiffener(office)
  office.click("J1 Stiffener at 4,000 mm")
  office.click("Edit plan")
  office.click("Ultrasonic")
  office.type(wait_field, "2")
  office.click("Save plan")

  tablet.click("J1 Stiffener at 4,000 mm")
  fill_weld(tablet)
  tablet.click("Record weld")
  inspect(tablet, "Visual", "2027-02-01")
  tablet.click("Beam P-1")
  tablet.click("Sign and release")
  tablet.click("Release")
  tablet.visit("/beams/3")

  saved = saved_records(office)
  for answer in ["Cancel", "Update"] {
    expect saved_records(office) == saved
    expect_named(office, tablet, [
      "The beam would be released and locked.",
      "J1's plan would ask for less. Here: Visual and Ultrasonic, with a wait of 2 days. In the file: Visual, with no wait.",
      "J2 would go.",
    ])
    office.click(answer)
  }

  office.click("Full record")
  expect office.texts(css(".stamp b")) == ["Released"]
  expect office.texts(css(".stats dd"))[0] == "1 of 1"
}

test "the question names the welds, plates and details that would go or change" {
  set_time_limit(240s)
  (office, tablet) = (open_tab("/"), open_tab("/beams/2/joints/3", browser: "tablet"))
  weld_j7(office)
  correct_weld(tablet)
  tablet.type("Pass 2 speed", "290")
  tablet.click("Record weld")
  tablet.click("J7: Not welded")
  tablet.click("Edit joint")
  tablet.type("First plate's thickness, in mm", "16")
  tablet.click("Save joint")
  tablet.click("Beam G-204")
  edit_details(tablet)
  tablet.type("Project (optional)", "Pier")
  tablet.click("Save beam")
  expect_named(office, tablet, [
    "The project would change from “Sample: harbor footbridge” to “Pier”.",
    "J3's weld of Jan 6, 2027 would change.",
    "J7's plates would change from 14 + 25 mm to 16 + 25 mm.",
    "J7's weld of Feb 1, 2027 would go.",
  ])
}

test "a file that only adds work names no loss" {
  set_time_limit(240s)
  tablet = open_tab("/beams/2/joints/3", browser: "tablet")
  inspect(tablet, "Ultrasonic", "2027-01-07")
  tablet.click("J7: Not welded")
  tablet.click("Edit plan")
  tablet.click("Visual")
  tablet.click("Save plan")
  weld_j7(tablet)
  tablet.click("Beam G-204")
  add_stiffener(tablet)
  expect_named(open_tab("/"), tablet, [])
}

fn sixty_joints(plan: Plan?) -> Text {
  var beam = Beam(Piece { mark: "P-1", project: "", section: "", length: 6000 })
  for i in 0..60 {
    _ = beam.add_joint(Setup { ..stiffener, distance: 100 * i, plan })
  }

  json.encode(beam)
}

test "a question that names 60 joints keeps its title and buttons in sight, even on a phone" {
  set_time_limit(240s)
  (width, height) = each((1280, 720), (360, 640))
  office = open_tab("/")
  office.resize(width, height)
  open_file(office, sixty_joints(Plan { methods: [:ultrasonic], wait: 0 }))
  office.click("Beams")
  open_file(office, sixty_joints(none))
  for number in 1..=60 { expect office.has_text(css("dialog p"), "J{number}'s plan") }
  expect not office.overflows_horizontally(css("dialog"))
  for box in office.bounding_boxes(css("dialog :is(h2, p, button)")) {
    expect box.y >= 0.0 and box.y + box.height <= F64(height)
  }

  office.click("Update")
  expect office.is_visible("P-1 was updated from the file.")
}
