// A beam goes to the shop floor on a tablet, and its file comes back to the office.
import json
import test_tabs { BrowserTab, css, open_tab }
import ./rules/plant { Plant }
import ./rules/samples { sample_plant }
import ./steps {
  add_stiffener, bring_back, download, edit_details, figures, fill_weld, fill_work, inspect, marks,
  open_file, owed, saved_records, start_beam, start_p1, tablet_file, wait_field,
}

with test_tabs

const question = "Update G-204 from this file?"

fn says(tab: BrowserTab, notice: Str) -> Bool {
  tab.is_visible(notice) and not tab.is_visible(css("dialog"))
}

test "a file updates its beam only after a yes, and is then up to date" {
  set_time_limit(240s)
  (file, office) = (tablet_file(), open_tab("/"))
  open_file(office, file)
  expect office.is_visible(question)
  office.click("Cancel")
  expect office.address() == "/" and office.stored(:unsent, "records") is none
  expect figures(office) == ["3 of 7", "28", "4", "2"]

  bring_back(office, file)
  office.click("Update")
  expect office.address() == "/beams/2" and says(office, "G-204 was updated from the file.")
  for _ in 0..2 {
    office.click("Full record")
    expect office.texts(css(".stats dd")) == ["4 of 7", "29", "4", "2"]
    office.click("Inspections due")
    expect office.texts(css("tbody tr")) == ["G-204 J7 Any method Feb 1, 2027"]
    expect marks(office) == ["G-204", "B-117"]
    office.click("G-204")
    office.reload()
  }

  saved = saved_records(office)
  expect json.decode<Plant>(saved).beams[1] == sample_plant().beams[1]
  bring_back(office, file)
  expect office.address() == "/beams/2" and says(office, "G-204 is already up to date.")
  expect saved_records(office) == saved
}

test "an update brings the file's mark, details, joints and plans" {
  set_time_limit(240s)
  tablet = open_tab("/beams/2/joints/6", browser: "tablet")
  tablet.click("Edit plan")
  tablet.click("Visual")
  tablet.type(wait_field, "2")
  tablet.click("Save plan")
  tablet.click("Strengthen plan")
  tablet.click("J7: Not welded")
  tablet.click("Remove joint")
  tablet.click("Remove")
  add_stiffener(tablet, distance: "11000")
  edit_details(tablet)
  tablet.type("Piece mark", "g-204")
  tablet.type("Project (optional)", "North bridge")
  tablet.click("Save beam")

  office = open_tab("/")
  open_file(office, download(tablet))
  expect office.is_visible(question)
  office.click("Update")
  expect office.texts(css("hgroup > *"))
    == ["Beam g-204", "North bridge · Plate girder 900 × 300 · 12,000 mm"]
  expect office.texts(css(".row-link")).map(it => Text(it.first_bytes(2)))
    == ["J1", "J2", "J3", "J4", "J5", "J6", "J8"]
  office.click("J6 Stiffener at 9,800 mm")
  expect owed(office) == ["Owes: Visual. First day that counts: Jan 7, 2027."]
  expect figures(office)[0] == "2 of 7" and marks(office) == ["g-204", "B-117"]
}

test "a beam that was released on the tablet is released here, in its old place in the list" {
  set_time_limit(240s)
  (office, tablet) = (open_tab("/"), open_tab("/", browser: "tablet"))
  start_p1(office)
  open_file(tablet, download(office))
  office.click("Beams")
  start_beam(office, "P-2")

  tablet.click("J1 Stiffener at 4,000 mm")
  fill_weld(tablet)
  tablet.click("Record weld")
  inspect(tablet, "Visual", "2027-02-02", is_rejected: true)
  fill_work(tablet, "2027-02-03")
  tablet.click("Record weld")
  inspect(tablet, "Visual", "2027-02-04")
  tablet.click("Beam P-1")
  tablet.click("Sign and release")
  tablet.click("Release")
  tablet.visit("/beams/3")

  bring_back(office, download(tablet))
  office.click("Update")
  expect office.address() == "/beams/3" and not office.is_visible("Add joint")
  expect figures(office, id: 3) == ["1 of 1", "2", "1", "1"]
  expect office.texts(css(".stamp")) == ["Released Mei Lin, Mar 1, 2027"]
  expect marks(office) == ["P-2", "P-1", "G-204", "B-117"]
}

test "a yes is refused if another tab has changed the record since the question" {
  set_time_limit(240s)
  (office, other) = (open_tab("/"), open_tab("/beams/2"))
  open_file(office, tablet_file())
  edit_details(other)
  other.type("Project (optional)", "Pier")
  other.click("Save beam")
  office.click("Update")
  expect office.has_text(css(".toast"), "G-204 wasn't updated. Another tab changed this record")
  office.visit("/beams/2/joints/7")
  expect office.texts(css(".standing .badge")) == ["Not welded"]
  expect other.texts(css("hgroup p")) == ["Pier · Plate girder 900 × 300 · 12,000 mm"]
}

test "a tab that hasn't heard of a change doesn't call an older file up to date" {
  set_time_limit(120s)
  office = open_tab("/")
  changed = json.encode(sample_plant()).replace("harbor", "river")
  office.store(:unsent, "records", changed, is_heard: false)
  open_file(office, json.encode(sample_plant().beams[2]))
  expect office.is_visible(question)
}

test "a file with a date in the future is refused with no question" {
  set_time_limit(120s)
  office = open_tab("/")
  open_file(office, tablet_file().replace("2027-02-01", "2027-03-02"))
  expect says(office, "G-204 wasn't opened. The date can't be in the future.")
  expect office.stored(:unsent, "records") is none
}

test "a file that lacks the office's own rejection is refused with no question" {
  set_time_limit(120s)
  office = open_tab("/beams/2/joints/6")
  office.click("Inspect again")
  inspect(office, "Visual", "2027-02-02", is_rejected: true)
  saved = saved_records(office)
  bring_back(office, tablet_file())
  expect says(
    office,
    "G-204 wasn't opened. The file lacks or alters a result that J6 has here, and a result is never erased.",
  )
  expect saved_records(office) == saved
}

test "an update that can't be saved changes nothing, and keeps a half-entered weld" {
  set_time_limit(120s)
  office = open_tab("/beams/2/joints/7")
  office.type("Pass 1 current", "251")
  bring_back(office, tablet_file())
  office.set_storage_full(true)
  office.click("Update")
  expect office.screen().contains("G-204 wasn't updated. This couldn't be saved")
  office.click("G-204")
  office.click("Full record")
  expect office.texts(css(".stats dd"))[1] == "28" and figures(office)[1] == "28"
  office.visit("/beams/2/joints/7")
  expect office.value("Pass 1 current") == "251"
}
