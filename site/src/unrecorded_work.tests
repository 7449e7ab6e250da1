// Work that's in a form and not on the record, so that a download lacks it.
import test_tabs { BrowserTab, css, open_tab }
import ./steps { Form, begin, correct_weld, download, figures, open_form, type_pass }

with test_tabs

// Downloads the beam, and checks that the warning names just these joints, or that there's none.
fn expect_download_lacks(tab: BrowserTab, joints: Str?, id: Int = 2) {
  tab.visit("/beams/{id}")
  expect download(tab).starts_with(`{"piece":`)
  warnings: List<Text> = if joints is some(named) {
    [
      "The file lacks what's half entered or being corrected for {named}. Record that work, and download it again.",
    ]
  } else {
    []
  }

  expect tab.texts(css(".toast")) == warnings.map(text => "{text} ×")
}

test "a weld is taken off the record only after a yes" {
  set_time_limit(120s)
  tab = open_tab("/beams/2/joints/3")
  tab.click("Correct the latest weld")
  expect tab.texts(css("dialog :is(h2, p)"))
    == ["Correct J3's latest weld?", "The weld will be off the record until it's recorded again."]
  tab.click("Cancel")
  expect tab.stored_keys(:unsent).is_empty() and figures(tab)[1] == "28"
  tab.click("Inspections due")
  expect tab.texts(css(".row-link")) == ["G-204 J3"]
}

test "a download warns of a weld that's being corrected or half entered, until that's over" {
  set_time_limit(240s)
  tab = open_tab("/beams/2/joints/3")
  correct_weld(tab)
  expect tab.value("Pass 1 current") == "280" and tab.value("Pass 2 current") == "285"
  expect figures(tab)[1] == "26"
  tab.visit("/beams/2/joints/7")
  type_pass(tab, 1, "250", "28", "300")
  expect_download_lacks(tab, "J3 and J7")

  tab.visit("/beams/2/joints/3")
  tab.click("Record weld")
  tab.click("J7: Not welded")
  type_pass(tab, 1, "", "", "")
  expect figures(tab)[1] == "28"
  expect_download_lacks(tab, none)
}

test "a download names the joint of each kind of form, even another tab's, and no other beam's" {
  set_time_limit(240s)
  form = each(Form.all)
  (tab, other) = (open_tab("/"), open_form(form))
  expect_download_lacks(tab, none)
  other.type(form.field, "2")
  expect_download_lacks(tab, "J{form.joint}")
  expect_download_lacks(tab, none, id: 1)
}

test "a download doesn't name an inspection that the beam's release has ended" {
  set_time_limit(120s)
  tab = begin(:release)
  tab.click("Cancel")
  tab.visit("/beams/1/joints/3")
  tab.click("Inspect again")
  tab.click("Reject")
  expect_download_lacks(tab, "J3", id: 1)
  tab.type("Signed by", "Mei Lin")
  tab.click("Sign and release")
  tab.click("Release")
  expect_download_lacks(tab, none, id: 1)
}
