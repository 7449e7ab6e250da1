import test_tabs { css, open_tab }
import ../steps { accept, correct_weld, figures, fill_weld, outcomes }

with test_tabs

test "a weld can be corrected until it has a result" {
  tab = open_tab("/beams/2/joints/3")
  correct_weld(tab)
  expect outcomes(tab) == ["Failed", "Failed", "Not recorded yet"]
  expect not tab.is_visible("Correct the latest weld")
  tab.type("Pass 2 speed", "290")
  tab.click("Record weld")
  expect tab.texts(css("#j3-2 td:last-child .figure")) == ["1.60", "1.71"]
  accept(tab)
  expect not tab.is_visible("Correct the latest weld") and not tab.is_visible("Remove joint")
}

test "a weld that's being entered is checked again when its plates are corrected" {
  tab = open_tab("/beams/2/joints/7")
  fill_weld(tab)
  tab.click("Edit joint")
  tab.type("Second plate's thickness, in mm", "45")
  tab.click("Save joint")
  expect tab.is_visible("It's for 6–40 mm plate, and this is 14 + 45 mm.")
  expect not tab.is_visible(css(".alert.warning"))
}

test "correcting one plate leaves the rest of the joint as it was" {
  tab = open_tab("/beams/2/joints/7")
  tab.click("Edit joint")
  tab.type("First plate's thickness, in mm", "16.5")
  tab.click("Save joint")
  expect tab.texts(css("hgroup > *"))
    == ["J7 End plate", "Fillet weld · 16.5 + 25 mm · 12,000 mm from the left end"]
}

test "plates that no procedure covers are pointed out while they can be corrected" {
  tab = open_tab("/beams/2/joints/7")
  tab.click("Edit joint")
  tab.type("Second plate's thickness, in mm", "250")
  tab.click("Save joint")
  expect tab.has_text(css(".alert.warning"), "No procedure is approved for these plates")
}

test "a joint that hasn't been welded can be removed, after a yes" {
  tab = open_tab("/beams/2/joints/7")
  tab.click("Remove joint")
  tab.click("Cancel")
  expect tab.texts(css("h1")) == ["J7 End plate"]
  tab.click("Remove joint")
  tab.click("Remove")
  expect tab.address() == "/beams/2" and tab.count(css(".row-link")) == 6
}

test "a weld is taken off the record only after a yes" {
  set_time_limit(120s)
  tab = open_tab("/beams/2/joints/3")
  tab.click("Correct the latest weld")
  expect tab.texts(css("dialog :is(h2, p)"))
    == ["Correct J3's latest weld?", "The weld will be off the record until it's recorded again."]
  tab.click("Cancel")
  expect tab.stored_keys(:unsent).is_empty() and figures(tab)[1] == "28"
  tab.click("Inspections due")
  expect tab.texts(css(".row-link")) == ["G-204 J3"]
}
