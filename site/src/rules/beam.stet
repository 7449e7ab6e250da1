// A beam's record: its joints, and the signature that lets it leave the plant.
import json { Json }
import time { Date }
import ./attempt { Status }
import ./joint { Joint, JointChange, Setup, keeps_results }
import ./refusal { Refusal }

pub type Length = Int where 1 <= it <= 999_999, "Enter a whole number of millimeters."

// `mark` is what's painted on the beam, such as B-204.
pub data Piece { mark: Text, project: Text, section: Text, length: Length }

pub fn Piece.summary(self) -> Text {
  parts: List<Text> = [@project, @section, "{@length.with_commas()} mm"]
  parts.filter(part => not part.is_empty()).join(" · ")
}

pub data Release { inspector: Text, day: Date }

// Joints are kept by their numbers, and a number is never used twice.
pub type Beam {
  pub readonly piece: Piece,
  pub readonly joints: Map<Int, Joint>,
  pub readonly release: Release?,
  next_number: Int,
}
  claim every number, _ in @joints { number < @next_number }
  claim every _, joint in @joints { joint.setup.distance <= @piece.length }
  // A beam leaves the plant only with every joint accepted, and its record is then locked.
  claim if @release is some(release) {
    not @joints.is_empty() and every _, joint in @joints { was_accepted_by(joint, release.day) }
  }
  claim every method { old @release is none or identical(self, old self) }
  // No change to a beam loses a result from any of its joints.
  claim every method { keeps_history(old self, self) }

pub Beam is Json

fn was_accepted_by(joint: Joint, day: Date) -> Bool {
  latest = joint.attempts.last() else return false
  latest.status(joint.seam()) == :accepted and latest.last_day() <= day
}

pub spec fn keeps_history(was: Beam, now: Beam) -> Bool {
  every number, joint in was.joints {
    joint.attempts.is_empty()
      or (now.joints.get(number) is some(kept) and keeps_results(joint, kept))
  }
}

pub fn Beam.new(piece: Piece) -> Beam {
  Beam { piece, joints: Map(), release: none, next_number: 1 }
}

pub fn Beam.count(self, status: Status) -> Int {
  @joints.count((_, joint) => joint.status() == status)
}

pub fn Beam.is_complete(self) -> Bool {
  not @joints.is_empty() and @joints.all((_, joint) => joint.status() == :accepted)
}

pub fn Beam.describe(edit self, piece: Piece) {
  if @release is not none { fail Refusal.released }
  if @joints.any((_, joint) => joint.setup.distance > piece.length) { fail Refusal.off_the_beam }
  @piece = piece
}

// Returns the new joint's number.
pub fn Beam.add_joint(edit self, setup: Setup) -> Int {
  if @release is not none { fail Refusal.released }
  if setup.distance > @piece.length { fail Refusal.off_the_beam }
  @joints[@next_number] = Joint(setup)
  @next_number += 1
  @next_number - 1
}

pub fn Beam.remove_joint(edit self, number: Int) {
  joint = @joints.get(number) else fail Refusal.no_such_joint
  if not joint.attempts.is_empty() { fail Refusal.has_welds }
  @joints.retain((other, _) => other != number)
}

pub fn Beam.change_joint(edit self, number: Int, change: JointChange, today: Date) {
  if @release is not none { fail Refusal.released }

  // The change is made to a copy, so that a refusal leaves the record as it was.
  var joint = copy @joints.get(number) else fail Refusal.no_such_joint
  joint.take_step(change, today)
  if joint.setup.distance > @piece.length { fail Refusal.off_the_beam }
  @joints[number] = joint
}

pub fn Beam.sign(edit self, release: Release, today: Date) {
  spec is_ready = not (old @joints).is_empty()
    and every _, joint in old @joints { was_accepted_by(joint, release.day) }
  claim succeeds == (is_ready and old @release is none and release.day <= today)
  claim if succeeds { @release == release }

  if @release is not none { fail Refusal.released }
  if not @is_complete() { fail Refusal.not_all_accepted }
  if release.day > today { fail Refusal.in_the_future }
  var earliest = release.day
  for _, joint in @joints {
    invariant if is_ready { earliest <= release.day }

    if joint.attempts.last() is some(latest) { earliest = max(earliest, latest.last_day()) }
  }

  if release.day < earliest { fail Refusal.too_early(earliest) }
  @release = release
}
