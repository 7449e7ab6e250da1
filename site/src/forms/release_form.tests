import test_tabs { css, open_tab }
import ../steps { add_stiffener, problems, ready_beam, saved_records }

with test_tabs

test "a beam goes from an empty record to a signed and locked one" {
  set_time_limit(120s)
  tab = ready_beam()
  tab.type("Signed by", " ")
  tab.click("Sign and release")
  expect problems(tab) == ["Enter your name to sign."]
  tab.type("Signed by", "Rosa Diaz")
  tab.click("Sign and release")
  tab.click("Release")
  expect tab.texts(css(".stamp")) == ["Released Rosa Diaz, Mar 1, 2027"]
  tab.click("Beam C-1")
  expect not tab.is_visible("Add joint") and not tab.is_visible("Sign and release")
}

test "a beam isn't released if the question is declined, or dismissed" {
  set_time_limit(120s)
  tab = ready_beam()
  saved = saved_records(tab)
  tab.click("Sign and release")
  tab.click("Cancel")
  tab.click("Sign and release")
  expect tab.is_visible("Release this beam?")
  tab.press("escape")
  expect saved_records(tab) == saved
  tab.click("Full record")
  expect tab.texts(css(".stamp b")) == ["Not released"]
}

test "a joint that another tab adds during the signing stops the release" {
  set_time_limit(120s)
  tab = ready_beam()
  tab.click("Sign and release")
  add_stiffener(open_tab("/beams/3"))
  tab.click("Release")
  expect tab.is_visible(
    "Another tab changed this record, so nothing was saved here. Open it again."
  )
  tab.click("Full record")
  expect tab.texts(css(".stamp b")) == ["Not released"]
}
