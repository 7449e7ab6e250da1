// Writes the records as the browser keeps them. They're read back as a Plant.
//
// The text must never be longer than an earlier version made it. Otherwise records that nearly fill
// the storage couldn't be saved again, even with a beam deleted. So a weld is written as the first
// version wrote it, unless it has several inspections.
import json { Json }
import ./attempt { Attempt, Inspection }
import ./beam { Beam, Piece }
import ./joint { Joint, Setup }
import ./plant { Plant }
import ./release { Release }
import ./weld { Weld }

data SavedPlant { beams: List<(Int, SavedBeam)>, next_id: Int }
SavedPlant is Json

data SavedBeam {
  piece: Piece,
  joints: List<(Int, SavedJoint)>,
  release: Release?,
  next_number: Int,
}

data SavedJoint { setup: Setup, attempts: List<SavedAttempt> }

data SavedAttempt {
  stet_version: Int? = none,
  weld: Weld,
  inspection: Inspection? = none,
  inspections: List<Inspection>? = none,
}

pub fn saved_text(plant: Plant) -> Text {
  beams = plant.beams.map((id, beam) => (id, saved_beam(beam)))
  json.encode(SavedPlant { beams, next_id: plant.next_id })
}

fn saved_beam(beam: Beam) -> SavedBeam {
  joints = beam.joints.map((number, joint) => (number, saved_joint(joint)))
  SavedBeam { piece: beam.piece, joints, release: beam.release, next_number: beam.next_number }
}

fn saved_joint(joint: Joint) -> SavedJoint {
  SavedJoint { setup: joint.setup, attempts: joint.attempts.map(saved_attempt) }
}

fn saved_attempt(attempt: Attempt) -> SavedAttempt {
  if attempt.inspections.size <= 1 {
    SavedAttempt { weld: attempt.weld, inspection: attempt.inspections.first() }
  } else {
    SavedAttempt { stet_version: 2, weld: attempt.weld, inspections: attempt.inspections }
  }
}
