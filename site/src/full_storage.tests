// What happens when the browser has no room for a change.
import json
import test_tabs { css, open_tab }
import ./rules/plant { Plant }
import ./steps {
  Job, begin, fill_weld, lengthen_weld, outcomes, saved_records, start_beam, storage_quota,
}

with test_tabs

test "a beam isn't stamped as released if its signature wasn't saved" {
  set_time_limit(120s)
  tab = begin(:release)
  tab.set_storage_full(true)
  tab.click("Release")
  expect not tab.is_visible(css(".stamp")) and tab.is_visible("Sign and release")
}

test "a weld stays on record if there's no room to keep it in the form" {
  set_time_limit(120s)
  tab = open_tab("/beams/2/joints/7")
  fill_weld(tab)
  lengthen_weld(tab, 40)
  tab.click("Record weld")
  tab.store(:local, "filler", "x".repeat(storage_quota - saved_records(tab).size - 1000))
  tab.click("Correct the latest weld")
  tab.reload()
  expect outcomes(tab) == ["Needs inspection"]
}

test "a change that isn't saved is never shown as made, and no later save brings it in" {
  set_time_limit(240s)
  job = each(Job.all)
  tab = begin(job)
  standing = css("hgroup > *, article h2, .row-link, .badge")
  (shown, saved) = (tab.texts(standing), json.decode<Plant>(saved_records(tab)))
  tab.set_storage_full(true)
  tab.click(job.button)
  expect tab.texts(standing) == shown
  expect tab.has_text(css(".toast, form .alert[role=alert]"), "the record hasn't changed")

  tab.set_storage_full(false)
  tab.press("escape")
  tab.click("Beams")
  start_beam(tab, "Z-9")
  later = json.decode<Plant>(saved_records(tab))
  expect later.beams.size == 3 and later.beams.values()[..2] == saved.beams.values()
}
