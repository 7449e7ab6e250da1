// Things that an inspector does, for the page tests.
import json
import test_tabs { BrowserTab, css, open_tab }
import ./rules/samples { sample_plant }

// How many characters Chromium lets a site store.
pub const storage_quota = 5 * 1024 * 1024

fn fill_beam(tab: BrowserTab, mark: Str) {
  tab.click("New beam")
  tab.type("Piece mark", mark)
  tab.type("Length in mm", "8000")
}

pub fn start_beam(tab: BrowserTab, mark: Str) {
  fill_beam(tab, mark)
  tab.click("Save beam")
}

pub fn edit_details(tab: BrowserTab) {
  tab.click("More")
  tab.click("Edit details")
}

pub fn delete_beam(tab: BrowserTab) {
  tab.click("More")
  tab.click("Delete this record")
  tab.click("Delete")
}

fn fill_stiffener(tab: BrowserTab, distance: Str, plates: (Str, Str)) {
  tab.click("Add joint")
  tab.type("From the left end, in mm", distance)
  tab.type("First plate's thickness, in mm", plates.0)
  tab.type("Second plate's thickness, in mm", plates.1)
}

pub fn add_stiffener(tab: BrowserTab, distance: Str = "2000", plates: (Str, Str) = ("12.5", "20")) {
  fill_stiffener(tab, distance, plates)
  tab.click("Save joint")
}

// Makes beam 3, which is P-1, with stiffeners of 14 + 12 mm whose plan is Visual.
pub fn start_p1(tab: BrowserTab, joints: Int = 1) {
  start_beam(tab, "P-1")
  for _ in 0..joints { add_stiffener(tab, distance: "4000", plates: ("14", "12")) }
}

pub const wait_field = "Wait after welding, in days"

// Fills in a flange splice of 25 + 30 mm, with the usual methods and a wait of 2 days.
pub fn fill_splice(tab: BrowserTab) {
  tab.click("Add joint")
  tab.type("Kind of joint", "Flange splice")
  tab.type("First plate's thickness, in mm", "25")
  tab.type("Second plate's thickness, in mm", "30")
  tab.type(wait_field, "2")
}

// Makes beam 3, which is P-1, and leaves its splice waiting for its first weld.
pub fn new_splice() -> BrowserTab {
  tab = open_tab("/")
  start_beam(tab, "P-1")
  fill_splice(tab)
  tab.click("Save joint")
  tab.click("J1 Flange splice at 4,000 mm")
  tab
}

// The marks on the list of beams.
pub fn marks(tab: BrowserTab) -> List<Text> {
  tab.click("Beams")
  tab.texts(css("article h2"))
}

// The joints accepted, and the passes, failures and repairs.
pub fn figures(tab: BrowserTab, id: Int = 2) -> List<Text> {
  tab.visit("/beams/{id}/record")
  tab.texts(css(".stats dd"))
}

pub fn plans(tab: BrowserTab) -> List<Text> { tab.texts(css(".plan")) }

pub fn problems(tab: BrowserTab) -> List<Text> { tab.texts(css("form .alert[role=alert]")) }

pub fn type_pass(tab: BrowserTab, number: Int, current: Str, voltage: Str, speed: Str) {
  tab.type("Pass {number} current", current)
  tab.type("Pass {number} voltage", voltage)
  tab.type("Pass {number} speed", speed)
}

// Fills in a fillet weld of one pass, which conforms.
pub fn fill_weld(tab: BrowserTab, day: Str = "2027-02-01") {
  tab.type("Procedure", "WPS-101 Flux-cored fillets")
  tab.type("Position", "Flat")
  fill_work(tab, day)
}

pub fn fill_work(tab: BrowserTab, day: Str) {
  tab.type("Welder", "Ada Okafor (W11)")
  tab.type("Welding date", day)
  type_pass(tab, 1, "250", "28", "300")
}

// Repeats the pass that `fill_weld` typed, by way of the draft, which is far quicker than typing.
pub fn lengthen_weld(tab: BrowserTab, passes: Int) {
  row = `{"current":"250","voltage":"28","speed":"300"}`
  draft = tab.stored(:unsent, "drafts") else panic("the draft wasn't kept")
  tab.store(:unsent, "drafts", draft.replace(row, "{row},".repeat(passes - 1) + row))
  tab.reload()
}

pub fn correct_weld(tab: BrowserTab) {
  tab.click("Correct the latest weld")
  tab.click("Correct the weld")
}

pub fn outcomes(tab: BrowserTab) -> List<Text> { tab.texts(css(".attempt .badge")) }

pub fn accept(tab: BrowserTab) {
  tab.type("Inspector", "Mei Lin")
  tab.click("Accept")
  tab.click("Record inspection")
}

pub fn inspect(
  tab: BrowserTab,
  method: Str,
  day: Str,
  is_rejected: Bool = false,
  inspector: Str = "Mei Lin",
) {
  tab.type("Inspector", inspector)
  tab.type("Inspection date", day)
  tab.type("Method", method)
  tab.click(if is_rejected { "Reject" } else { "Accept" })
  if is_rejected { tab.type("Defect", "Crack") }
  tab.click("Record inspection")
}

pub fn owed(tab: BrowserTab) -> List<Text> { tab.texts(css(".owed")) }

// Records a flange splice's first weld, or a local repair of it.
pub fn weld_splice(tab: BrowserTab, day: Str) {
  if not tab.is_disabled("Procedure") { tab.type("Procedure", "WPS-103 Flux-cored, heavy grooves") }
  tab.type("Position", "Flat")
  tab.type("Welder", "Ada Okafor (W11)")
  tab.type("Welding date", day)
  type_pass(tab, 1, "290", "29", "300")
  tab.click("Record weld")
}

// Makes beam 3, and leaves it waiting for a signature.
pub fn ready_beam() -> BrowserTab {
  tab = open_tab("/")
  start_beam(tab, "C-1")
  add_stiffener(tab)
  expect not tab.is_visible("Sign and release")
  tab.click("J1 Stiffener at 2,000 mm")
  fill_weld(tab)
  tab.click("Record weld")
  accept(tab)
  tab.click("Every joint is accepted. Back to the beam")
  tab
}

pub fn download(tab: BrowserTab) -> Text {
  tab.click("More")
  tab.click("Download a copy")
  files = tab.downloads()
  files[files.size - 1].text()
}

pub fn open_file(tab: BrowserTab, text: Str) {
  tab.add_file("record.json", "application/json", text.bytes)
  tab.type(css("input[type=file]"), "record.json")
}

// G-204, with J3 accepted and J7 welded.
pub fn tablet_file() -> Text {
  tablet = open_tab("/beams/2/joints/3", browser: "tablet")
  inspect(tablet, "Ultrasonic", "2027-01-07")
  tablet.click("J7: Not welded")
  fill_weld(tablet)
  tablet.click("Record weld")
  tablet.click("Beam G-204")
  download(tablet)
}

pub fn bring_back(office: BrowserTab, file: Str) {
  office.click("Beams")
  open_file(office, file)
}

// How the question before an update always begins.
pub const update_opening =
  "The file's details, joints and welds replace the ones here. Every result is kept."

pub fn saved_records(tab: BrowserTab) -> Text {
  tab.stored(:unsent, "records") else panic("the records weren't saved")
}

// Each kind of form, with a joint of G-204 that has it, and one of its fields.
pub table Form     | joint: Int | field: Str {
  first_weld       | 7          | "Pass 1 current"
  repair           | 2          | "Pass 1 speed"
  inspection       | 3          | "Note (optional)"
  later_inspection | 6          | "Note (optional)"
}

pub fn Form.address(self) -> Text { "/beams/2/joints/{@joint}" }

pub fn open_form(form: Form) -> BrowserTab {
  tab = open_tab(form.address())
  if form == :later_inspection { tab.click("Inspect again") }
  tab
}

// Each way to change the records, with the button that finishes it.
pub table Job     | address: Str        | button: Str {
  add_beam        | "/"                 | "Save beam"
  edit_beam       | "/beams/2"          | "Save beam"
  delete_beam     | "/beams/2"          | "Delete"
  release         | "/beams/1"          | "Release"
  add_joint       | "/beams/2"          | "Save joint"
  edit_joint      | "/beams/2/joints/7" | "Save joint"
  remove_joint    | "/beams/2/joints/7" | "Remove"
  weld            | "/beams/2/joints/7" | "Record weld"
  failed_weld     | "/beams/2/joints/7" | "Record failure"
  correct_weld    | "/beams/2/joints/3" | "Correct the weld"
  inspect         | "/beams/2/joints/3" | "Record inspection"
  inspect_again   | "/beams/2/joints/6" | "Record inspection"
  set_plan        | "/beams/2/joints/7" | "Save plan"
  strengthen_plan | "/beams/2/joints/6" | "Strengthen plan"
}

// Does all of a job but its last click, on the samples as they were before B-117 was signed.
pub fn begin(job: Job) -> BrowserTab {
  signature = `"release":{"inspector":"Ines Carvalho","day":"2026-12-11"}`
  tab = open_tab(job.address)
  tab.store(:unsent, "records", json.encode(sample_plant()).replace(signature, `"release":null`))
  match job {
    :add_beam => fill_beam(tab, "C-1")
    :edit_beam => {
      edit_details(tab)
      tab.type("Piece mark", "G-240")
    }
    :delete_beam => {
      tab.click("More")
      tab.click("Delete this record")
    }
    :release => {
      tab.type("Signed by", "Mei Lin")
      tab.click("Sign and release")
    }
    :add_joint => fill_stiffener(tab, "2000", ("12.5", "20"))
    :edit_joint => {
      tab.click("Edit joint")
      tab.type("First plate's thickness, in mm", "16")
    }
    :remove_joint => tab.click("Remove joint")
    :weld => fill_weld(tab)
    :failed_weld => {
      fill_weld(tab, day: "2025-08-31")
      tab.click("Record failed weld")
    }
    :correct_weld => tab.click("Correct the latest weld")
    :inspect => {
      tab.type("Inspector", "Mei Lin")
      tab.click("Accept")
    }
    :inspect_again => {
      tab.click("Inspect again")
      tab.type("Inspector", "Mei Lin")
      tab.click("Accept")
    }
    :set_plan | :strengthen_plan => {
      tab.click("Edit plan")
      tab.click("Radiographic")
      if job == :strengthen_plan { tab.click("Save plan") }
    }
  }

  tab
}
