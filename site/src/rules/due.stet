// The joints that need inspection, on all beams.
import time { Date }
import extra/text_order
import ./beam { Beam }
import ./terms { Method }

// `beam` is the beam's id, and `number` is the joint's.
pub data Due { beam: Int, mark: Text, number: Int, owed: List<Method>, first_day: Date }

spec fn is_due(due: Due, beams: Map<Int, Beam>) -> Bool {
  beams.get(due.beam) is some(beam)
    and beam.joints.get(due.number) is some(joint)
    and joint.attempts.last() is some(latest)
    and joint.status() == :uninspected
    and due.mark == beam.piece.mark
    and due.owed == joint.owed_methods()
    and time.days_between(latest.weld.day, due.first_day) == joint.wait()
}

pub fn inspections_due(beams: Map<Int, Beam>) -> List<Due> {
  // The harm is that a joint which needs inspection is forgotten.
  claim every id, beam in beams {
    every number, joint in beam.joints {
      if joint.status() == :uninspected {
        any due in result { due.beam == id and due.number == number }
      }
    }
  }

  claim every due in result { is_due(due, beams) }
  claim every i in 1..result.size { result[i - 1].first_day <= result[i].first_day }

  var found = List<Due>()
  for id, beam in beams {
    invariant every due in found { is_due(due, beams) }

    for number, joint in beam.joints {
      invariant every due in found { is_due(due, beams) }

      if joint.status() == :uninspected and joint.attempts.last() is some(latest) {
        first_day = latest.first_day_that_counts(joint.wait())
        found.push(Due {
          beam: id,
          mark: beam.piece.mark,
          number,
          owed: joint.owed_methods(),
          first_day,
        })
      }
    }
  }

  found.sorted_by(due => (due.first_day, text_order.sort_key(due.mark), due.number))
}
