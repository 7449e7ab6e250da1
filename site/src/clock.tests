// Which date the page takes for today's.
import test_tabs { BrowserTab, css, open_blank_tab, open_tab, wait }
import ./steps { accept, add_stiffener, fill_weld, problems, start_beam }

with test_tabs

// At 10:30 UTC on March 1, it's still February in Samoa, and already March 2 in Kiritimati.
table Site   | zone: Str            | today: Str   | tomorrow: Str | shown: Str {
  samoa      | "Pacific/Pago_Pago"  | "2027-02-28" | "2027-03-01"  | "Feb 28, 2027"
  kiritimati | "Pacific/Kiritimati" | "2027-03-02" | "2027-03-03"  | "Mar 2, 2027"
}

fn new_joint_at(site: Site) -> BrowserTab {
  tab = open_blank_tab()
  tab.set_time_zone(site.zone)
  tab.visit("/")
  wait(90m)
  start_beam(tab, "C-1")
  add_stiffener(tab)
  tab.click("J1 Stiffener at 2,000 mm")
  tab
}

test "today is the inspector's own date, from the weld to the release" {
  set_time_limit(120s)
  site = each(Site.samoa, Site.kiritimati)
  tab = new_joint_at(site)
  fill_weld(tab, day: site.tomorrow)
  tab.click("Record weld")
  expect problems(tab) == ["The date can't be in the future."]
  tab.click("Today")
  expect tab.value("Welding date") == site.today
  tab.click("Record weld")

  expect tab.value("Inspection date") == site.today
  tab.type("Inspection date", site.tomorrow)
  accept(tab)
  expect problems(tab) == ["The date can't be in the future."]
  tab.type("Inspection date", site.today)
  tab.click("Record inspection")

  tab.click("Beam C-1")
  tab.click("Sign and release")
  tab.click("Release")
  expect tab.texts(css(".stamp")) == ["Released Mei Lin, {site.shown}"]
  tab.click("Welders")
  expect tab.value("Who was qualified on") == site.today
}

test "today moves on in a page that's left open past midnight" {
  set_time_limit(120s)
  tab = new_joint_at(:samoa)
  fill_weld(tab, day: "2027-03-01")
  wait(1h)
  tab.click("Record weld")
  expect tab.value("Inspection date") == "2027-03-01"
}
