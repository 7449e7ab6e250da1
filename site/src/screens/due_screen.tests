import test_tabs { BrowserTab, css, open_tab, wait }
import ../steps { accept, fill_splice, fill_weld, inspect, new_splice, weld_splice }

with test_tabs

fn rows(tab: BrowserTab) -> List<Text> { tab.texts(css("tbody tr")) }

test "the joints that need inspection are listed by their first day, until they have a result" {
  set_time_limit(240s)
  tab = new_splice()
  weld_splice(tab, "2027-02-28")
  tab.click("Beam P-1")
  fill_splice(tab)
  tab.click("Save joint")
  tab.click("J2 Flange splice at 4,000 mm")
  weld_splice(tab, "2027-02-27")
  tab.click("Inspections due")
  listed: List<Text> = [
    "G-204 J3 Ultrasonic Jan 6, 2027",
    "P-1 J2 Visual and Ultrasonic Mar 1, 2027",
    "P-1 J1 Visual and Ultrasonic Mar 2, 2027 Waiting",
  ]
  expect rows(tab) == listed
  tab.click("P-1 J1")
  expect tab.address() == "/beams/3/joints/1"
  inspect(tab, "Magnetic particle", "2027-03-01", is_rejected: true)
  tab.click("Inspections due")
  expect rows(tab) == listed[..2]
}

test "a weld stops waiting on its day, though the list has been left open" {
  set_time_limit(120s)
  tab = new_splice()
  weld_splice(tab, "2027-02-28")
  tab.click("Inspections due")
  wait(14h)
  expect tab.is_visible("Waiting")
  wait(2h)
  expect not tab.is_visible("Waiting")
}

test "an empty list says so, and a weld with no plan takes any method" {
  set_time_limit(120s)
  (list, tab) = (open_tab("/due"), open_tab("/beams/2/joints/3"))
  expect not list.is_visible("No inspections are due.")
  accept(tab)
  expect list.is_visible("No inspections are due.")
  tab.click("J7: Not welded")
  fill_weld(tab)
  tab.click("Record weld")
  expect rows(list) == ["G-204 J7 Any method Feb 1, 2027"]
}
