// Writes the records as the browser keeps them. They're read back as a Plant.
//
// The text must never be longer than any version made it. Otherwise records that nearly fill the
// storage couldn't be saved again, even with a beam deleted. So each weld that fits the short form
// is written in it (see formats.stet).
//
// That takes a copy of each type that holds a weld. The functions here take those types apart by
// patterns with no `..`, so a field that's added to one won't compile until it's named here too.
import json { Json }
import ./attempt { Attempt, Inspection }
import ./beam { Beam, Piece }
import ./joint { Joint, Setup }
import ./plant { Plant }
import ./release { Release }
import ./weld { Weld }

data SavedPlant { beams: List<(Int, SavedBeam)>, next_id: Int }
SavedPlant is Json

data SavedBeam {
  piece: Piece,
  joints: List<(Int, SavedJoint)>,
  release: Release?,
  next_number: Int,
}

data SavedJoint { setup: Setup, attempts: List<SavedAttempt> }

data SavedAttempt {
  stet_version: Int? = none,
  weld: Weld,
  inspection: Inspection? = none,
  inspections: List<Inspection>? = none,
}

pub fn saved_text(plant: Plant) -> Text {
  Plant { beams, next_id } = plant
  json.encode(SavedPlant { beams: beams.map((id, beam) => (id, saved_beam(beam))), next_id })
}

fn saved_beam(beam: Beam) -> SavedBeam {
  Beam { piece, joints, release, next_number } = beam
  saved_joints = joints.map((number, joint) => (number, saved_joint(joint)))
  SavedBeam { piece, joints: saved_joints, release, next_number }
}

fn saved_joint(joint: Joint) -> SavedJoint {
  Joint { setup, attempts } = joint
  SavedJoint { setup, attempts: attempts.map(saved_attempt) }
}

fn saved_attempt(attempt: Attempt) -> SavedAttempt {
  Attempt { weld, inspections } = attempt
  if inspections.size <= 1 {
    SavedAttempt { weld, inspection: inspections.first() }
  } else {
    SavedAttempt { stet_version: 2, weld, inspections }
  }
}
