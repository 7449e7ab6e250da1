import test_tabs { css, open_tab }
import ../steps { accept, correct_weld, fill_weld, outcomes }

with test_tabs

test "a weld can be corrected until it has a result" {
  tab = open_tab("/beams/2/joints/3")
  correct_weld(tab)
  expect outcomes(tab) == ["Failed", "Failed", "Not recorded yet"]
  expect not tab.is_visible("Correct the latest weld")
  tab.type("Pass 2 speed", "290")
  tab.click("Record weld")
  expect tab.texts(css("#j3-2 td:last-child .figure")) == ["1.60", "1.71"]
  accept(tab)
  expect not tab.is_visible("Correct the latest weld") and not tab.is_visible("Remove joint")
}

test "a weld that's being entered is checked again when its plates are corrected" {
  tab = open_tab("/beams/2/joints/7")
  fill_weld(tab)
  tab.click("Edit joint")
  tab.type("Second plate's thickness, in mm", "45")
  tab.click("Save joint")
  expect tab.is_visible("It's for 6–40 mm plate, and this is 14 + 45 mm.")
  expect not tab.is_visible(css(".alert.warning"))
}

test "correcting one plate leaves the rest of the joint as it was" {
  tab = open_tab("/beams/2/joints/7")
  tab.click("Edit joint")
  tab.type("First plate's thickness, in mm", "16.5")
  tab.click("Save joint")
  expect tab.texts(css("hgroup > *"))
    == ["J7 End plate", "Fillet weld · 16.5 + 25 mm · 12,000 mm from the left end"]
}

test "plates that no procedure covers are pointed out while they can be corrected" {
  tab = open_tab("/beams/2/joints/7")
  tab.click("Edit joint")
  tab.type("Second plate's thickness, in mm", "250")
  tab.click("Save joint")
  expect tab.has_text(css(".alert.warning"), "No procedure is approved for these plates")
}

test "a joint that hasn't been welded can be removed, after a yes" {
  tab = open_tab("/beams/2/joints/7")
  tab.click("Remove joint")
  tab.click("Cancel")
  expect tab.texts(css("h1")) == ["J7 End plate"]
  tab.click("Remove joint")
  tab.click("Remove")
  expect tab.address() == "/beams/2" and tab.count(css(".row-link")) == 6
}

const weld_goes = "The weld entered for it goes too."

test "removing a joint says so if its weld goes too" {
  set_time_limit(120s)
  tab = open_tab("/beams/2/joints/7")
  tab.click("Remove joint")
  expect tab.is_visible("Remove J7?") and not tab.is_visible(weld_goes)
  tab.click("Cancel")
  fill_weld(tab)
  tab.click("Record weld")
  correct_weld(tab)
  tab.click("Remove joint")
  expect tab.is_visible("Remove J7?") and tab.is_visible(weld_goes)
  tab.click("Cancel")
  expect tab.value("Pass 1 current") == "250"
  tab.click("Remove joint")
  tab.click("Remove")
  expect tab.count(css(".row-link")) == 6
  expect not (tab.stored(:unsent, "drafts") else "").contains("250")
}

test "any one thing that's entered for a joint is spoken of, until it's cleared" {
  set_time_limit(240s)
  (field, entered, cleared): (Str, Str, Str) = each(
    ("Procedure", "WPS-101 Flux-cored fillets", "Choose…"),
    ("Position", "Flat", "Choose…"),
    ("Welder", "Ada Okafor (W11)", "Choose…"),
    ("Welding date", "2027-02-01", ""),
    ("Pass 1 current", "x", " "),
    ("Pass 2 voltage", "27,", ""),
    ("Pass 2 speed", "3", ""),
  )
  tab = open_tab("/beams/2/joints/7")
  tab.click("Add pass")
  for text in [entered, cleared] {
    tab.type(field, text)
    tab.reload()
    tab.click("Remove joint")
    expect tab.is_visible(weld_goes) == (text == entered)
    tab.click("Cancel")
  }
}
