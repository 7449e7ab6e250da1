// What happens when the browser has no room for a change.
import test_tabs { css, open_tab }
import ./steps { begin, fill_weld, lengthen_weld, outcomes, saved_records }

with test_tabs

// How many characters Chromium lets a site store.
const quota = 5 * 1024 * 1024

test "a beam isn't stamped as released if its signature wasn't saved" {
  set_time_limit(120s)
  tab = begin(:release)
  tab.set_storage_full(true)
  tab.click("Release")
  expect not tab.is_visible(css(".stamp")) and tab.is_visible("Sign and release")
}

test "a weld stays on record if there's no room to keep it in the form" {
  set_time_limit(120s)
  tab = open_tab("/beams/2/joints/7")
  fill_weld(tab)
  lengthen_weld(tab, 40)
  tab.click("Record weld")
  tab.store(:local, "filler", "x".repeat(quota - saved_records(tab).size - 1000))
  tab.click("Correct the latest weld")
  tab.reload()
  expect outcomes(tab) == ["Needs inspection"]
}
