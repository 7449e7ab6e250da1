// Updating a beam from a file that was made from another copy of its record.
import json
import ./beam { Beam, Piece }
import ./fixtures { bad_weld, friday, good_weld, inspected, january, stiffener }
import ./joint { Joint, JointChange, Setup }
import ./plan { Plan }
import ./plant { Plant }
import ./refusal { Refusal }
import ./release { Release }
import ./samples { sample_plant }

fn girder() -> Beam { sample_plant().beams[2] }

fn edited(beam: Beam, real: Str, forged: Str) -> Beam {
  expect json.encode(beam).contains(real)
  json.decode<Beam>(json.encode(beam).replace(real, forged))
}

// The records, once the file has been opened and any question has had a yes.
fn updated(take plant: Plant, file: Beam) -> Plant {
  if plant.opening_of(file, friday) is :update(id) {
    plant.update(id, copy plant.beams[id], file, friday)
  }

  plant
}

fn refusal_of(file: Beam) -> Refusal? {
  _ = sample_plant().opening_of(file, friday) catch refusal { return refusal }
  none
}

test "a file is new, up to date or an update, by its mark and what it holds" {
  plant = sample_plant()
  expect plant.opening_of(edited(girder(), "G-204", "G-205"), friday) == :new_beam
  expect plant.opening_of(girder(), friday) == :up_to_date(2)
  expect plant.opening_of(plant.beams[1], friday) == :up_to_date(1)
  expect plant.opening_of(edited(girder(), "G-204", " g-204"), friday) == :update(2)
}

test "a file can't lack or alter a result, or the joint that it was judged on" {
  (real, forged, number): (Str, Str, Int) = each(
    (`"current":195,"voltage":24.0,"speed":260`, `"current":250,"voltage":26.5,"speed":340`, 2),
    (`"distance":2200`, `"distance":2300`, 2),
    (`"first":14.0,"second":14.0`, `"first":14.0,"second":15.0`, 4),
    ("by the north edge", "by the south edge", 3),
    (`"lack_of_fusion"`, `"crack"`, 3),
    (`"current":252`, `"current":253`, 6),
    (`"day":"2027-01-06","method":"visual"`, `"day":"2027-01-07","method":"visual"`, 6),
  )

  file = edited(girder(), real, forged)
  var plant = sample_plant()
  expect refusal_of(file) == :loses_result(number)
  expect plant.update(2, girder(), file, friday) fails :loses_result(_)
}

test "an older file doesn't undo an inspection, a stronger plan or a release" {
  var ahead = girder()
  ahead.change_joint(6, :plan(Plan { methods: [:visual], wait: 1 }), friday)
  expect updated(updated(sample_plant(), ahead), girder()) fails :weakens_plan(6)
  ahead.change_joint(3, :inspect(inspected(:rejected(:crack), day: 7)), friday)
  expect updated(updated(sample_plant(), ahead), girder()) fails :loses_result(3)

  released = sample_plant().beams[1]
  signature = `{"inspector":"Ines Carvalho","day":"2026-12-11"}`
  expect updated(sample_plant(), edited(released, signature, "null")) fails :released
  expect updated(sample_plant(), edited(released, "market hall", "town hall")) fails :released
}

test "a weld with no result may be corrected or gone in the file, and so may its joint" {
  var office = girder()
  office.change_joint(7, :weld(good_weld()), friday)
  var file = edited(girder(), `"current":280`, `"current":281`)
  file.remove_joint(7)
  expect updated(updated(sample_plant(), office), file).beams[2] == file
}

test "a number that only the record has used isn't used again, and isn't a difference" {
  var plant = sample_plant()
  expect plant.add_joint(2, stiffener) == 8
  plant = updated(plant, girder())
  expect plant.beams[2].joints == girder().joints
  expect plant.opening_of(girder(), friday) == :up_to_date(2)
  expect plant.add_joint(2, stiffener) == 9
}

test "a file that couldn't be opened as a new beam doesn't update one" {
  future = edited(girder(), `"day":"2027-01-06","position"`, `"day":"2027-01-09","position"`)
  misnumbered = edited(girder(), `[7,{"setup"`, `[0,{"setup"`)
  var plant = sample_plant()
  expect plant.opening_of(future, friday) fails :in_the_future
  expect plant.update(2, girder(), future, friday) fails :in_the_future
  expect plant.opening_of(misnumbered, friday) fails :malformed
  expect plant.update(2, girder(), misnumbered, friday) fails :malformed
}

test "a file doesn't update either of two beams that were saved with its mark" {
  var plant = json.decode<Plant>(json.encode(sample_plant()).replace("B-117", "g-204"))
  file = edited(girder(), "harbor", "river")
  expect plant.opening_of(file, friday) fails :mark_repeated
  expect plant.update(2, girder(), file, friday) fails :mark_repeated
}

type Number = Int where 1 <= it <= 3
type Work = add | remove | move | weld | botch | withdraw | accept | reject | plan | unplan | sign
type Shift = List<(Work, Number)> where it.size <= 12

// Does whichever of these jobs the rules allow.
fn worked_on(take beam: Beam, shift: Shift) -> Beam {
  for (work, number) in shift {
    do_work(edit beam, work, number) catch _ {}
  }

  beam
}

fn do_work(edit beam: Beam, work: Work, number: Number) {
  step: JointChange = match work {
    :add => {
      _ = beam.add_joint(stiffener)
      return
    }
    :remove => return beam.remove_joint(number)
    :sign => return beam.sign(Release { inspector: "Ines", day: friday }, friday)
    :move => :set_up(Setup { ..stiffener, distance: 10 })
    :weld => :weld(good_weld())
    :botch => :weld(bad_weld())
    :withdraw => :withdraw
    :accept => :inspect(inspected(:accepted))
    :reject => :inspect(inspected(:rejected(:crack)))
    :plan => :plan(Plan { methods: [:ultrasonic], wait: 0 })
    :unplan => :plan(none)
  }

  beam.change_joint(number, step, friday)
}

fn started(shift: Shift) -> Beam {
  beam = Beam(Piece { mark: "P-1", project: "", section: "", length: 6000 })
  worked_on(worked_on(beam, [(:add, 1), (:add, 1), (:weld, 1)]), shift)
}

fn with_samples(beam: Beam) -> Plant {
  var plant = sample_plant()
  _ = plant.add(beam, friday)
  plant
}

test "whatever is done on the tablet alone comes back whole" (before: Shift, away: Shift) {
  office = started(before)
  tablet = worked_on(office, away)
  plant = updated(with_samples(office), tablet)
  expect plant.beams[3].reads_the_same(tablet)
  expect plant.beams.values()[..2] == sample_plant().beams.values()
}

// A plain model: each thing that may never be lost, as a line of text.
fn results(beam: Beam) -> List<Text> {
  var lines = List<Text>()
  for number, joint in beam.joints {
    steel = "J{number} at {joint.setup.distance}"
    for index, attempt in joint.attempts {
      if attempt.inspections.is_empty() and attempt.weld == good_weld() { continue }
      weld = "{steel}, weld {index}, good: {attempt.weld == good_weld()}"
      lines.push(weld)
      for i, own in attempt.inspections {
        lines.push("{weld}, inspection {i}, accepted: {own.verdict == :accepted}")
      }

      if joint.setup.plan is not none { lines.push("{steel}, planned") }
    }
  }

  lines
}

test "after work on both copies, a file is taken just if no result is lost" (
  before: Shift,
  here: Shift,
  away: Shift,
) {
  (office, tablet) = (worked_on(started(before), here), worked_on(started(before), away))
  kept = results(tablet)
  is_safe = office.release is none and results(office).all(line => kept.has(line))
  if is_safe or office.reads_the_same(tablet) {
    expect updated(with_samples(office), tablet).beams[3].reads_the_same(tablet)
  } else {
    expect updated(with_samples(office), tablet) fails _
  }
}
