// How the page names things.
import locale
import unicode
import ./rules/terms { Method, Position }
import ./rules/units { Limits, Plates, Tenths }
import ./rules/weld { Extent, Seam }
import ./rules/attempt { Attempt, Status }
import ./rules/joint { Joint, Setup }
import ./rules/losses { JointLoss, Loss }
import ./rules/plan { Plan }
import ./rules/refusal { Refusal }

pub fn thickness_text(thickness: Tenths) -> Text { thickness.text().without_trailing_zeros() }

pub fn plates_text(plates: Plates) -> Text {
  "{thickness_text(plates.first)} + {thickness_text(plates.second)} mm"
}

pub fn plate_range(limits: Limits<Tenths>) -> Text {
  "{thickness_text(limits.low)}–{thickness_text(limits.high)} mm"
}

pub fn positions_text(positions: [Position]) -> Text {
  if positions.size == Position.all.size { return "all positions" }
  positions.map(position => position.name).join(", ")
}

fn list_text(labels: [Text]) -> Text {
  if labels.size <= 1 { return labels.join("") }
  "{labels[..labels.size - 1].join(", ")} and {labels[labels.size - 1]}"
}

fn methods_text(methods: [Method]) -> Text { list_text(methods.map(method => Text(method.label))) }

pub fn joints_text(numbers: [Int]) -> Text { list_text(numbers.map(number => "J{number}")) }

pub fn plan_text(plan: Plan?) -> Text {
  Plan { methods, wait } = plan else return "none"
  waiting = if wait == 0 { "no wait" } else { "a wait of {wait.with_noun("day", "days")}" }
  "{methods_text(Method.all.filter(method => methods.has(method)))}, with {waiting}"
}

pub fn owed_text(owed: [Method]) -> Text {
  if owed.is_empty() { "Any method" } else { methods_text(owed) }
}

pub fn attempt_title(index: Int) -> Text {
  if index == 0 { "First weld" } else { "Repair {index}" }
}

// A status as it's said of one attempt. A failure that's been repaired no longer "needs repair".
pub table outcome(status: Status) -> Str {
  :accepted         => "Accepted"
  :failed           => "Failed"
  :needs_inspection => "Needs inspection"
  :unwelded         => "Not recorded yet"
}

pub fn refusal_text(refusal: Refusal) -> Text {
  match refusal {
    :no_repair_needed => "This joint's latest weld hasn't failed, so it can't be repaired."
    :nothing_to_inspect => "This joint has to be welded or repaired before it's inspected."
    :needs_whole_weld => "A local repair needs a conforming weld under it, by the same procedure."
    :has_result => "This weld has a result, so it can't be changed."
    :has_welds => "This joint has been welded, so it can't be changed or removed."
    :wait_needs_method => "A wait needs at least one method."
    :weaker_plan => "This joint has a result, so its plan can only gain methods or a longer wait."
    :before_the_last_step(day) =>
      "The date can't be before {locale.date(day)}, when the last step was done."
    :before_the_weld(day) => "The date can't be before {locale.date(day)}, when this weld was made."
    :in_the_future => "The date can't be in the future."
    :off_the_beam => "That would put a joint beyond the end of the beam."
    :no_such_joint => "This joint has been removed."
    :not_all_accepted => "Every joint has to be accepted first."
    :released => "This beam has been released, so its record is locked."
    :no_such_beam => "This beam's record has been deleted."
    :mark_taken => "Another beam already has that mark."
    :mark_repeated => "Several beams here have that mark. Give each its own mark first."
    :loses_result(number) =>
      "The file lacks or alters a result that J{number} has here, and a result is never erased."
    :weakens_plan(number) => "J{number} has a result here, so its plan can only gain methods or a longer wait. The file's plan asks for less."
    :malformed => "It lacks a mark or a name, or its joints are misnumbered."
    :out_of_date => "Another tab changed this record, so nothing was saved here. Open it again."
    :not_saved => "This couldn't be saved, so the record hasn't changed. Reload the page. If its storage is full, download an old record, and then delete that one."
    :damage_not_kept => "There's no room to keep the damaged text beside this, so the record hasn't changed. Download that text, and then discard it."
  }
}

pub table extent_text(extent: Extent) -> Str {
  :whole => "Full reweld"
  :local => "Local repair"
}

// Why an attempt failed, in a few words.
pub fn failure_text(attempt: Attempt, seam: Seam) -> Text {
  if attempt.rejection()?.verdict is some(:rejected(defect)) { return unicode.lower(defect.label) }

  findings = attempt.weld.findings(seam)
  bad_passes = findings.count(finding => finding is :pass(_))
  var causes = List<Text>()
  if findings.any(finding => finding is :shape | :position | :plates) {
    causes.push("wrong procedure")
  }

  if bad_passes > 0 {
    causes.push("{bad_passes.with_noun("pass", "passes")} out of limits")
  }

  if findings.has(:welder) { causes.push("welder not qualified") }
  causes.join(", ")
}

pub fn setup_text(setup: Setup) -> Text {
  distance = setup.distance.with_commas()
  "{setup.detail.shape.label} weld · {plates_text(setup.plates)} · {distance} mm from the left end"
}

pub fn acceptance_text(joint: Joint, status: Status) -> Text {
  if status == :accepted and joint.attempts.last()?.final_inspection() is some(final) {
    weld = unicode.lower(attempt_title(joint.attempts.size - 1))
    "Final acceptance: {weld}, by {final.inspector} on {locale.date(final.day)}"
  } else {
    "Not accepted: {unicode.lower(status.label)}"
  }
}

// What the question before an update says, with a paragraph for each loss. `half_entered` has the
// numbers of the joints whose drafts would go.
pub fn update_text(losses: [Loss], half_entered: [Int]) -> Text {
  var text = "The file's details, joints and welds replace the ones here. Every result is kept."
  if not half_entered.is_empty() {
    text.add(" What's half entered for {joints_text(half_entered)} will be lost.")
  }

  // A touch screen may give no other sign that the list runs on out of sight.
  if losses.size > 1 {
    text.add(" Check all {losses.size.with_commas()} changes below.")
  }

  for loss in losses { text.add("\n\n{loss_text(loss)}") }
  text
}

fn loss_text(loss: Loss) -> Text {
  match loss {
    :release => "The beam would be released and locked."
    :mark(from, to) => "The mark would change from {quoted(from)} to {quoted(to)}."
    :project(from, to) => "The project would change from {quoted(from)} to {quoted(to)}."
    :section(from, to) => "The section would change from {quoted(from)} to {quoted(to)}."
    :length(from, to) =>
      "The length would change from {from.with_commas()} mm to {to.with_commas()} mm."
    :joint(number, lost) => joint_loss_text("J{number}", lost)
  }
}

fn joint_loss_text(name: Str, loss: JointLoss) -> Text {
  match loss {
    :removed => "{name} would go."
    :kind(from, to) => "{name}'s kind would change from {from.label} to {to.label}."
    :place(from, to) => "{name}'s place would change from {from.with_commas()} mm to {to.with_commas()} mm from the left end."
    :plates(from, to) =>
      "{name}'s plates would change from {plates_text(from)} to {plates_text(to)}."
    :weaker_plan(from, to) =>
      "{name}'s plan would ask for less. Here: {plan_text(from)}. In the file: {plan_text(to)}."
    :removed_weld(weld) => "{name}'s weld of {locale.date(weld.day)} would go."
    :changed_weld(weld) => "{name}'s weld of {locale.date(weld.day)} would change."
  }
}

fn quoted(text: Str) -> Text {
  if text.is_empty() { "none" } else { "“{text}”" }
}
