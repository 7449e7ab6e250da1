import ./fixtures { bad_weld, friday, good_weld, inspected, january, stiffener }

const girder = Piece { mark: "B-1", project: "", section: "", length: 6000 }

fn signed(day: Int) -> Release { Release("Ines", january(day)) }

fn add_accepted_joint(edit beam: Beam, day: Int) {
  number = beam.add_joint(stiffener)
  beam.change_joint(number, :weld(good_weld()), friday)
  beam.change_joint(number, :inspect(inspected(:accepted, day: day)), friday)
}

test "a beam is released only once it has joints, and all of them are accepted" {
  var beam = Beam(girder)
  expect beam.sign(signed(8), friday) fails :not_all_accepted
  add_accepted_joint(edit beam, 5)
  spare = beam.add_joint(stiffener)
  expect beam.sign(signed(8), friday) fails :not_all_accepted
  beam.remove_joint(spare)
  beam.sign(signed(8), friday)
}

test "a release is dated from the latest inspection to today" {
  var beam = Beam(girder)
  for day in [5, 7, 6] { add_accepted_joint(edit beam, day) }
  expect beam.sign(signed(4), friday) fails :before_the_last_step(Date { day: 7, .. })
  expect beam.sign(signed(9), friday) fails :in_the_future
  beam.sign(signed(7), friday)
}

test "a release waits for a joint's latest inspection, and a later rejection stops it" {
  var beam = Beam(girder)
  add_accepted_joint(edit beam, 5)
  beam.change_joint(1, :inspect(inspected(:accepted, day: 7)), friday)
  beam.change_joint(1, :inspect(inspected(:accepted, day: 6)), friday)
  expect beam.sign(signed(6), friday) fails :before_the_last_step(Date { day: 7, .. })
  expect not beam.is_dated_by(january(6))
  beam.change_joint(1, :inspect(inspected(:rejected(:crack), day: 7)), friday)
  expect beam.sign(signed(8), friday) fails :not_all_accepted
}

test "a beam isn't well formed if a later inspection lacks its inspector" {
  var beam = Beam(girder)
  add_accepted_joint(edit beam, 5)
  expect beam.is_well_formed()
  unsigned = attempt.Inspection { ..inspected(:accepted, day: 5), inspector: " " }
  beam.change_joint(1, :inspect(unsigned), friday)
  expect not beam.is_well_formed()
}

test "a released record is locked" {
  var beam = Beam(girder)
  add_accepted_joint(edit beam, 5)
  beam.sign(signed(5), friday)
  expect beam.add_joint(stiffener) fails :released
  expect beam.describe(girder) fails :released
  expect beam.change_joint(1, :inspect(inspected(:accepted, day: 6)), friday) fails :released
  expect beam.sign(signed(6), friday) fails :released
}

test "a joint that has failed can't be removed" {
  var beam = Beam(girder)
  number = beam.add_joint(stiffener)
  beam.change_joint(number, :weld(bad_weld()), friday)
  expect beam.remove_joint(number) fails :has_welds
}

test "joints stay on the beam, and a removed joint's number isn't used again" {
  var beam = Beam(girder)
  beyond = Setup { ..stiffener, distance: 6001 }
  expect beam.add_joint(beyond) fails :off_the_beam
  expect beam.add_joint(stiffener) == 1
  expect beam.change_joint(1, :set_up(beyond), friday) fails :off_the_beam
  expect beam.describe(Piece { ..girder, length: 2999 }) fails :off_the_beam
  beam.remove_joint(1)
  expect beam.add_joint(stiffener) == 2
}
