import test_tabs { BrowserTab, css, open_tab }
import ../steps {
  accept, begin, figures, fill_weld, outcomes, owed, plans, problems, saved_records, wait_field,
}

with test_tabs

const reopens = "The joint will need inspection again."

// Ticks or unticks each of `methods`.
fn edit_plan(tab: BrowserTab, methods: [Str], wait: Str) {
  tab.click("Edit plan")
  for method in methods { tab.click(method) }
  tab.type(wait_field, wait)
  tab.click("Save plan")
}

test "an accepted joint's plan only grows, after a yes, and may then undo its acceptance" {
  set_time_limit(240s)
  tab = open_tab("/beams/2/joints/6")
  edit_plan(tab, ["Visual"], "1")
  expect tab.is_visible("It will require Visual, with a wait of 1 day. This can't be undone.")
  tab.click("Strengthen plan")
  expect outcomes(tab) == ["Accepted"] and not tab.is_visible(css("dialog"))

  saved = saved_records(tab)
  edit_plan(tab, [], "2")
  expect tab.has_text(css("dialog.confirm"), reopens)
  tab.click(css("dialog.confirm button", text: "Cancel"))
  expect saved_records(tab) == saved and outcomes(tab) == ["Accepted"]
  tab.click("Save plan")
  tab.click("Strengthen plan")
  expect outcomes(tab) == ["Needs inspection"] and not tab.is_visible("Correct the latest weld")
  expect owed(tab) == ["Owes: Visual. First day that counts: Jan 7, 2027."]
  expect tab.texts(css(".inspection"))
    == ["Accepted. Too early to count. Visual inspection by Ines Carvalho on Jan 6, 2027."]

  edit_plan(tab, [], "1")
  expect problems(tab)
    == ["This joint has a result, so its plan can only gain methods or a longer wait."]
  expect tab.is_disabled("Visual") and not tab.is_disabled("Ultrasonic")
  tab.type(wait_field, "2")
  tab.click("Save plan")
  expect not tab.is_visible(css("dialog"))
  expect figures(tab) == ["2 of 7", "28", "4", "2"]
  expect plans(tab)[5] == "Inspection plan: Visual, with a wait of 2 days."
}

test "a plan is set and cleared with no question, until its joint has a result" {
  set_time_limit(120s)
  tab = open_tab("/beams/2/joints/7")
  is_welded = each(false, true)
  if is_welded {
    fill_weld(tab)
    tab.click("Record weld")
  }

  edit_plan(tab, ["Radiographic", "Magnetic particle"], "3")
  expect plans(tab)
    == ["Inspection plan: Magnetic particle and Radiographic, with a wait of 3 days."]
  if is_welded { expect tab.value("Method") == "magnetic" }
  edit_plan(tab, ["Radiographic", "Magnetic particle"], "3")
  expect problems(tab) == ["A wait needs at least one method."]
  tab.type(wait_field, "0")
  tab.click("Save plan")
  expect plans(tab) == ["Inspection plan: none."]
  if is_welded {
    expect owed(tab) == ["Owes: Any method. First day that counts: Feb 1, 2027."]
  }
}

test "a failure is a result too, though nobody has inspected the weld" {
  tab = open_tab("/beams/2/joints/2")
  edit_plan(tab, ["Visual"], "0")
  expect tab.is_visible("Strengthen J2's plan?")
}

test "a plan isn't cleared by a dialog that was opened before another tab's inspection" {
  set_time_limit(120s)
  first = open_tab("/beams/2/joints/7")
  fill_weld(first)
  first.click("Record weld")
  edit_plan(first, ["Ultrasonic"], "0")
  first.click("Edit plan")
  first.click("Ultrasonic")
  accept(open_tab("/beams/2/joints/7"))
  first.click("Save plan")
  expect first.has_text(css(".toast"), "Another tab changed this record")
  expect plans(first) == ["Inspection plan: Ultrasonic, with no wait."]
}

test "a yes doesn't change the plan of a beam that another tab has released meanwhile" {
  set_time_limit(120s)
  first = begin(:release)
  second = open_tab("/beams/1/joints/2")
  edit_plan(second, ["Radiographic"], "0")
  first.click("Release")
  second.click("Strengthen plan")
  expect second.is_visible("This beam has been released, so its record is locked.")
  expect plans(second) == ["Inspection plan: none."]
}
