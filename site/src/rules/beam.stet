// A beam's record: its joints, and the signature that lets it leave the plant.
import json { Json }
import time { Date }
import unicode
import ./attempt { Attempt, Status }
import ./joint { Joint, JointChange, Setup, allows_step, keeps_results, took_step }
import ./plan { asks_as_much, required_methods }
import ./refusal { Refusal }
import ./release { Release }
import ./terms { Method }

pub type Length = Int where 1 <= it <= 999_999, "Enter a whole number of millimeters."

// `mark` is what's painted on the beam, such as B-204.
pub data Piece { mark: Text, project: Text, section: Text, length: Length }

pub fn Piece.summary(self) -> Text {
  parts: List<Text> = [@project, @section, "{@length.with_commas()} mm"]
  parts.filter(part => not part.is_empty()).join(" · ")
}

// Joints are kept by their numbers, and a number is never used twice.
pub type Beam {
  pub readonly piece: Piece,
  pub readonly joints: Map<Int, Joint>,
  pub readonly release: Release?,
  pub readonly next_number: Int,
}
  claim every number, _ in @joints { number < @next_number }
  claim every _, joint in @joints { joint.setup.distance <= @piece.length }
  // A beam leaves the plant only with every joint accepted, and its record is then locked.
  claim if @release is some(release) {
    not @joints.is_empty() and every _, joint in @joints {
      was_accepted_by(joint, release.day) or release.excuses(joint)
    }
  }
  claim every method { old @release is none or identical(self, old self) }
  // No change to a beam loses a result from any of its joints.
  claim every method { keeps_history(old self, self) }
  // A file may come from a browser where a weld was withdrawn, and its joint then removed.
  claim every method except [update] { keeps_welded_joints(old self, self) }

// A downloaded file is a Beam, and may be opened by a later version of the page.
pub Beam is Json { is_saved = true }

fn was_accepted_by(joint: Joint, day: Date) -> Bool {
  latest = joint.attempts.last() else return false
  joint.status_if_unreleased() == :accepted and latest.last_day() <= day
}

pub spec fn keeps_history(was: Beam, now: Beam) -> Bool {
  every number, joint in was.joints {
    if now.joints.get(number) is some(kept) {
      keeps_results(joint, kept)
    } else {
      not joint.has_result()
    }
  }
}

pub spec fn keeps_welded_joints(was: Beam, now: Beam) -> Bool {
  every number, joint in was.joints { joint.attempts.is_empty() or now.joints.has(number) }
}

// Nothing differs but this one joint, which may have come or gone.
pub spec fn differs_only_at(was: Beam, now: Beam, number: Int) -> Bool {
  now.piece == was.piece and now.release == was.release and every other: Int {
    other == number or now.joints.get(other) == was.joints.get(other)
  }
}

pub fn Beam.new(piece: Piece) -> Beam {
  claim result.piece == piece and result.joints.is_empty() and result.release is none

  Beam { piece, joints: Map(), release: none, next_number: 1 }
}

// The status of one of this beam's joints, and the only one that the page shows. It differs from
// the joint's own only where an earlier release excuses the joint (see release.stet).
pub fn Beam.status_of(self, joint: Joint) -> Status {
  claim result == joint.status_if_unreleased()
    or (@release is some(release) and release.is_earlier())
  claim if @release is not none and @joints.values().has(joint) { result == :accepted }

  if @release is some(release) and release.excuses(joint) {
    :accepted
  } else {
    joint.status_if_unreleased()
  }
}

// The status of the weld at `index`, which may not be recorded yet. Only a failure is repaired.
pub fn Beam.status_of_weld(self, joint: Joint, index: Int) -> Status {
  claim if joint.attempts.get(index) is some(it) {
    (result == :failed) == it.has_failed(joint.seam())
  }

  if index >= joint.attempts.size { return :unwelded }
  if index == joint.attempts.size - 1 { @status_of(joint) } else { :failed }
}

pub fn Beam.count(self, status: Status) -> Int {
  @joints.count((_, joint) => @status_of(joint) == status)
}

pub fn Beam.is_complete(self) -> Bool {
  not @joints.is_empty() and @joints.all((_, joint) => @status_of(joint) == :accepted)
}

pub fn Beam.is_dated_by(self, today: Date) -> Bool {
  spec steps_are_past = every _, joint in @joints {
    every attempt in joint.attempts {
      attempt.weld.day <= today and every own in attempt.inspections { own.day <= today }
    }
  }

  claim result == (steps_are_past and if @release is some(release) { release.day <= today })

  if @release is some(release) and release.day > today { return false }
  @joints.all((_, joint) => joint.attempts.all(attempt => attempt.last_day() <= today))
}

fn is_name(text: Str) -> Bool { not unicode.trim(text).is_empty() }

// The forms always give a beam these, but a file may not. They aren't claims on the type, since one
// such beam that's already been saved would then make all the records unreadable.
pub fn Beam.is_well_formed(self) -> Bool {
  if not is_name(@piece.mark) { return false }
  if @release is some(release) and not is_name(release.inspector) { return false }
  if @next_number < 1 or Size.of(@next_number) is none { return false }
  @joints.all((number, joint) => number >= 1 and joint.attempts.all(names_its_inspectors))
}

fn names_its_inspectors(attempt: Attempt) -> Bool {
  attempt.inspections.all(inspection => is_name(inspection.inspector))
}

pub spec fn can_describe(beam: Beam, piece: Piece) -> Bool {
  beam.release is none and every _, joint in beam.joints { joint.setup.distance <= piece.length }
}

pub fn Beam.describe(edit self, piece: Piece) {
  claim succeeds == can_describe(old self, piece)
  claim if fails { identical(self, old self) }
  claim if succeeds {
    @piece == piece and identical(@joints, old @joints) and @release is none
  }

  if @release is not none { fail Refusal.released }
  if @joints.any((_, joint) => joint.setup.distance > piece.length) { fail Refusal.off_the_beam }
  @piece = piece
}

pub spec fn added_joint(was: Beam, number: Int, setup: Setup, now: Beam) -> Bool {
  not was.joints.has(number)
    and differs_only_at(was, now, number)
    and now.joints.get(number) is some(added)
    and added.setup == setup
    and added.attempts.is_empty()
}

// Returns the new joint's number.
pub fn Beam.add_joint(edit self, setup: Setup) -> Int {
  claim succeeds == (old @release is none and setup.distance <= old @piece.length)
  claim if succeeds {
    added_joint(old self, result, setup, self)
  } else {
    identical(self, old self)
  }

  if @release is not none { fail Refusal.released }
  if setup.distance > @piece.length { fail Refusal.off_the_beam }
  @joints[@next_number] = Joint(setup)
  @next_number += 1
  @next_number - 1
}

pub spec fn can_remove_joint(beam: Beam, number: Int) -> Bool {
  beam.joints.get(number) is some(joint) and joint.attempts.is_empty()
}

pub fn Beam.remove_joint(edit self, number: Int) {
  claim succeeds == can_remove_joint(old self, number)
  claim if fails { identical(self, old self) }
  claim if succeeds {
    not @joints.has(number) and differs_only_at(old self, self, number)
  }

  joint = @joints.get(number) else fail Refusal.no_such_joint
  if not joint.attempts.is_empty() { fail Refusal.has_welds }
  @joints.retain((other, _) => other != number)
}

pub spec fn can_change_joint(beam: Beam, number: Int, step: JointChange, today: Date) -> Bool {
  is_off_the_beam = step is :set_up(setup) and setup.distance > beam.piece.length
  beam.release is none
    and not is_off_the_beam
    and beam.joints.get(number) is some(joint)
    and allows_step(joint, step, today)
}

pub spec fn changed_joint(was: Beam, number: Int, step: JointChange, now: Beam) -> Bool {
  differs_only_at(was, now, number)
    and was.joints.get(number) is some(joint)
    and now.joints.get(number) is some(changed)
    and took_step(joint, step, changed)
}

spec fn finds_defect(beam: Beam, number: Int, step: JointChange, today: Date) -> Bool {
  step is :inspect(inspection)
    and inspection.verdict is :rejected(_)
    and beam.joints.get(number) is some(joint)
    and joint.attempts.last() is some(latest)
    and not latest.has_failed(joint.seam())
    and latest.weld.day <= inspection.day <= today
}

pub fn Beam.change_joint(edit self, number: Int, change: JointChange, today: Date) {
  claim succeeds == can_change_joint(old self, number, change, today)
  claim if succeeds {
    changed_joint(old self, number, change, self)
  } else {
    identical(self, old self)
  }

  // Until the beam leaves, a defect can always be recorded on its true date, and then holds it.
  claim if old @release is none and finds_defect(old self, number, change, today) {
    succeeds and not @is_complete()
  }

  if @release is not none { fail Refusal.released }

  // The change is made to a copy, so that a refusal leaves the record as it was.
  var joint = copy @joints.get(number) else fail Refusal.no_such_joint
  joint.take_step(change, today)
  if joint.setup.distance > @piece.length { fail Refusal.off_the_beam }
  @joints[number] = joint
}

pub spec fn can_sign(beam: Beam, day: Date, today: Date) -> Bool {
  beam.release is none
    and day <= today
    and not beam.joints.is_empty()
    and every _, joint in beam.joints { was_accepted_by(joint, day) }
}

pub fn Beam.sign(edit self, release: Release, today: Date) {
  spec is_ready = can_sign(old self, release.day, today)
  claim succeeds == is_ready
  claim if succeeds { @release == release } else { identical(self, old self) }
  claim @piece == old @piece and identical(@joints, old @joints)

  if @release is not none { fail Refusal.released }
  if not @is_complete() { fail Refusal.not_all_accepted }
  if release.day > today { fail Refusal.in_the_future }
  var earliest = release.day
  for _, joint in @joints {
    invariant if is_ready { earliest <= release.day }
    invariant every number, done in @joints { _rest.has(number) or was_accepted_by(done, earliest) }

    if joint.attempts.last() is some(latest) { earliest = max(earliest, latest.last_day()) }
  }

  if release.day < earliest { fail Refusal.before_the_last_step(earliest) }
  @release = release
}

// Two copies may differ in the number that their next joint would get, which nobody sees.
pub fn Beam.reads_the_same(self, other: Beam) -> Bool {
  @piece == other.piece and @joints == other.joints and @release == other.release
}

pub spec fn can_update(beam: Beam, file: Beam) -> Bool {
  beam.release is none and keeps_history(beam, file)
}

// Fails as `update` would, and changes nothing.
pub fn Beam.check_update(self, file: Beam) {
  claim succeeds == can_update(self, file)

  if @release is not none { fail Refusal.released }
  for number, joint in @joints {
    if not joint.has_result() { continue }
    theirs = file.joints.get(number) else fail Refusal.loses_result(number)
    if not joint.results_are_in(theirs) { fail Refusal.loses_result(number) }
    if not asks_as_much(theirs.setup.plan, joint.setup.plan) { fail Refusal.weakens_plan(number) }
  }
}

pub spec fn took_file(was: Beam, file: Beam, now: Beam) -> Bool {
  now.piece == file.piece
    and identical(now.joints, file.joints)
    and now.release == file.release
    and now.next_number >= was.next_number
    and now.next_number >= file.next_number
}

pub fn Beam.update(edit self, file: Beam) {
  claim succeeds == can_update(old self, file)
  claim if succeeds { took_file(old self, file, self) } else { identical(self, old self) }

  @check_update(file)
  self = Beam { ..file, next_number: max(@next_number, file.next_number) }
}

// The harm that must never happen is that a beam leaves with a weld that nobody had passed by then,
// or that anybody had rejected.
pub proof fn released_welds_were_passed(beam: Beam, number: Int) {
  claim if beam.release is some(release) and beam.joints.get(number) is some(joint) {
    joint.attempts.last() is some(latest)
      and latest.weld.conforms(joint.seam())
      and not latest.inspections.is_empty()
      and every own in latest.inspections {
        own.verdict == :accepted and latest.weld.day <= own.day <= release.day
      }
  }
}

// Nor may it leave before each joint's latest weld has itself passed every method in the plan, with
// the whole wait gone by.
pub proof fn released_welds_met_their_plans(beam: Beam, number: Int, method: Method) {
  require beam.release is not none and beam.joints.has(number)

  spec joint = beam.joints[number]
  claim if joint.setup.plan is some(plan) and plan.methods.has(method) {
    joint.attempts.last() is some(latest) and any own in latest.inspections {
      own.method == method
        and own.verdict == :accepted
        and time.days_between(latest.weld.day, own.day) >= plan.wait
    }
  }

  // This is so under the earlier rule too.
  if required_methods(joint.setup.plan).has(method) {
    prove joint.attempts[joint.attempts.size - 1].has_passed(method, joint.wait())
  }
}

// Nor may a file make a failed joint good. The failed weld stays, so only a new one can do that.
pub proof fn updates_clear_no_failure(beam: Beam, file: Beam, number: Int) {
  require can_update(beam, file) and beam.joints.has(number) and file.joints.has(number)
  require beam.joints[number].status_if_unreleased() == :failed
    and file.joints[number].status_if_unreleased() != :failed

  spec was = beam.joints[number]
  spec now = file.joints[number]
  claim now.attempts.size > was.attempts.size

  // The failed weld is a result, so the file has it unchanged, and on the same steel.
  spec latest = was.attempts.size - 1
  prove was.attempts[latest].has_result(was.seam())
  prove now.attempts[latest] == was.attempts[latest] and now.seam() == was.seam()
}
