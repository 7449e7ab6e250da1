// What happens when the browser has no room for a change.
import json
import test_tabs { BrowserTab, css, open_tab }
import ./rules/fixtures { first_version_records }
import ./rules/plant { Plant }
import ./rules/samples { sample_plant }
import ./steps {
  Job, begin, correct_weld, delete_beam, download, fill_weld, lengthen_weld, outcomes,
  saved_records, start_beam, storage_quota,
}

with test_tabs

test "a beam isn't stamped as released if its signature wasn't saved" {
  set_time_limit(120s)
  tab = begin(:release)
  tab.set_storage_full(true)
  tab.click("Release")
  expect not tab.is_visible(css(".stamp")) and tab.is_visible("Sign and release")
}

test "a weld stays on record if there's no room to keep it in the form" {
  set_time_limit(120s)
  tab = open_tab("/beams/2/joints/7")
  fill_weld(tab)
  lengthen_weld(tab, 40)
  tab.click("Record weld")
  tab.store(:local, "filler", "x".repeat(storage_quota - saved_records(tab).size - 1000))
  correct_weld(tab)
  tab.reload()
  expect outcomes(tab) == ["Needs inspection"]
}

test "a change that isn't saved is never shown as made, and no later save brings it in" {
  set_time_limit(240s)
  job = each(Job.all)
  tab = begin(job)
  standing = css("hgroup > *, article h2, .row-link, .badge, .plan")
  (shown, saved) = (tab.texts(standing), json.decode<Plant>(saved_records(tab)))
  tab.set_storage_full(true)
  tab.click(job.button)
  expect tab.texts(standing) == shown
  expect tab.has_text(css(".toast, form .alert[role=alert]"), "the record hasn't changed")

  tab.set_storage_full(false)
  tab.press("escape")
  tab.click("Beams")
  start_beam(tab, "Z-9")
  later = json.decode<Plant>(saved_records(tab))
  expect later.beams.size == 3 and later.beams.values()[..2] == saved.beams.values()
}

// Saves this text as the records, and leaves no room for more than a few characters.
fn filled_with(records: Str) -> BrowserTab {
  tab = open_tab("/")
  tab.store(:local, "filler", "x".repeat(storage_quota - records.size - 200))
  tab.store(:unsent, "records", records)
  tab
}

// The samples, and a beam with no joints, which frees the least room that a beam can.
fn with_empty_beam(samples: Str) -> Text {
  beam = `{"piece":{"mark":"E","project":"","section":"","length":1},"joints":[],"next_number":1}`
  samples.replace(`],"next_id":3}`, ",[3,{beam}]],\"next_id\":4}")
}

test "the smallest beam can be deleted from full storage, whichever version filled it" {
  set_time_limit(120s)
  samples = each(json.parse(first_version_records()).json(), json.encode(sample_plant()))
  tab = filled_with(with_empty_beam(samples))
  tab.visit("/beams/3")
  delete_beam(tab)
  tab.reload()
  expect tab.texts(css("article h2")) == ["G-204", "B-117"]
  expect json.decode<Plant>(saved_records(tab)).beams == sample_plant().beams
}

test "damaged text can be discarded from storage that the first version filled" {
  set_time_limit(120s)
  samples = json.parse(first_version_records()).json()
  tab = filled_with(samples.replace(`"beams":[`, `"beams":[null,`))
  tab.click("Discard damaged text 1")
  tab.click("Discard for good")
  expect json.try_decode<Plant>(saved_records(tab)) == sample_plant()
}

test "a download keeps a weld that there was no room to save, and warns of it" {
  set_time_limit(120s)
  tab = open_tab("/beams/2/joints/7")
  tab.set_storage_full(true)
  tab.type("Pass 1 current", "251")
  tab.click("Beam G-204")
  _ = download(tab)
  expect tab.has_text(css(".toast"), "being corrected for J7.")
  tab.click("J7 End plate at 12,000 mm")
  expect tab.value("Pass 1 current") == "251"
}

test "a result that can't be saved is reported" {
  tab = begin(:inspect)  // Its draft is saved by now, so only the records have anything to save.
  tab.set_storage_full(true)
  tab.click("Record inspection")
  expect tab.screen().contains("Your changes couldn't be saved on this device.")
}
