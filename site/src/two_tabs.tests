// What happens when a record changes while a form or a question about it is open.
import test_tabs { css, open_tab }
import ./steps {
  Job, accept, add_stiffener, begin, correct_weld, edit_details, fill_weld, outcomes, problems,
  ready_beam, saved_records,
}

with test_tabs

test "moving a joint doesn't undo another tab's correction of its plates" {
  set_time_limit(120s)
  (first, second) = (open_tab("/beams/2/joints/7"), open_tab("/beams/2/joints/7"))
  for tab in [first, second] { tab.click("Edit joint") }
  second.type("Second plate's thickness, in mm", "45")
  second.click("Save joint")
  first.type("From the left end, in mm", "11000")
  first.click("Save joint")
  expect second.texts(css("hgroup p")) == ["Fillet weld · 14 + 45 mm · 12,000 mm from the left end"]
}

test "naming a beam's project doesn't undo another tab's correction of its mark" {
  set_time_limit(120s)
  (first, second) = (open_tab("/beams/2"), open_tab("/beams/2"))
  for tab in [first, second] { edit_details(tab) }
  second.type("Piece mark", "G-240")
  second.click("Save beam")
  first.type("Project (optional)", "Pier 4")
  first.click("Save beam")
  expect second.texts(css("h1")) == ["Beam G-240"]
}

test "a signature doesn't cover a joint that was added and accepted after it was asked for" {
  set_time_limit(120s)
  first = ready_beam()
  first.click("Sign and release")
  second = open_tab("/beams/3")
  add_stiffener(second, distance: "4000")
  second.click("J2 Stiffener at 4,000 mm")
  fill_weld(second)
  second.click("Record weld")
  accept(second)
  first.click("Release")
  second.visit("/beams/3/record")
  expect second.texts(css(".stamp b")) == ["Not released"]
}

test "a tick in Accept doesn't pass to a weld that has taken this one's place" {
  set_time_limit(120s)
  tab = open_tab("/beams/2/joints/7")
  fill_weld(tab)
  tab.click("Record weld")
  tab.click("Accept")
  expect tab.is_checked("Accept")

  // A tab that was frozen hears of the withdrawal and the new weld at once.
  saved = saved_records(tab)
  tab.store(:unsent, "records", saved.replace("2027-02-01", "2027-02-02"))
  expect not tab.is_checked("Accept")
}

// Changes each sample's project, J7's place, the weld that's waiting on J3, and J6's weld.
fn changed_elsewhere(saved: Str) -> Text {
  saved
    .replace("Sample", "Trial")
    .replace(`"distance":12000`, `"distance":11000`)
    .replace(`"current":280`, `"current":281`)
    .replace(`"current":252`, `"current":253`)
}

test "no job is finished on a beam or a joint that has changed since it was begun" {
  set_time_limit(240s)
  job = each(
    Job.edit_beam, :delete_beam, :release, :edit_joint, :remove_joint, :failed_weld, :correct_weld,
    :inspect, :inspect_again, :set_plan, :strengthen_plan,
  )
  tab = begin(job)
  changed = changed_elsewhere(saved_records(tab))
  tab.store(:unsent, "records", changed, is_heard: each(true, false))
  tab.click(job.button)
  expect saved_records(tab) == changed
  expect tab.count(css(".toast, form .alert[role=alert]")) > 0
}

test "a yes doesn't drop what another tab entered after the question was asked" {
  set_time_limit(120s)
  job = each(Job.remove_joint, :release)
  first = begin(job)
  saved = saved_records(first)
  if job == :release {
    second = open_tab("/beams/1/joints/2")
    second.click("Inspect again")
    second.click("Reject")
  } else {
    open_tab(job.address).type("Pass 1 current", "250")
  }

  first.click(job.button)
  expect saved_records(first) == saved and first.has_text(css(".toast"), "Another tab changed")
}

test "a yes to correcting a weld doesn't undo another tab's correction of it" {
  set_time_limit(120s)
  first = begin(:correct_weld)
  second = open_tab("/beams/2/joints/3")
  correct_weld(second)
  second.type("Pass 2 speed", "290")
  first.click("Correct the weld")
  expect first.has_text(css(".toast"), "Another tab changed")
  second.reload()
  expect second.value("Pass 2 speed") == "290"
}

test "a tab that missed a correction can't accept the weld that it never showed" {
  tab = open_tab("/beams/2/joints/7")
  fill_weld(tab)
  tab.click("Record weld")
  saved = saved_records(tab)
  tab.store(:unsent, "records", saved.replace("2027-02-01", "2027-02-02"), is_heard: false)
  accept(tab)
  expect problems(tab)
    == ["Another tab changed this record, so nothing was saved here. Open it again."]
  tab.reload()
  expect outcomes(tab) == ["Needs inspection"] and tab.is_visible("Feb 2, 2027")
}
