// The joints that need inspection, on all beams.
import time { Date }
import extra/text_order
import ./beam { Beam }
import ./terms { Method }

// `beam` is the beam's id, and `number` is the joint's.
pub data Due { beam: Int, mark: Text, number: Int, owed: List<Method>, first_day: Date }

spec fn is_due(due: Due, beam: Beam) -> Bool {
  beam.joints.get(due.number) is some(joint)
    and joint.attempts.last() is some(latest)
    and beam.status_of(joint) == :needs_inspection
    and due.mark == beam.piece.mark
    and due.owed == joint.owed_methods()
    and time.days_between(latest.weld.day, due.first_day) == joint.wait()
}

pub fn inspections_due(beams: Map<Int, Beam>) -> List<Due> {
  // The harm is that a joint which needs inspection is forgotten.
  claim every id, beam in beams {
    every number, joint in beam.joints {
      if beam.status_of(joint) == :needs_inspection {
        any due in result { due.beam == id and due.number == number }
      }
    }
  }

  claim every due in result { beams.get(due.beam) is some(beam) and is_due(due, beam) }
  claim every i in 1..result.size { result[i - 1].first_day <= result[i].first_day }

  found = beams.keys().flat_map(id => due_on(id, beams[id]))
  found.sorted_by(due => (due.first_day, text_order.sort_key(due.mark), due.number))
}

fn due_on(id: Int, beam: Beam) -> List<Due> {
  claim every due in result { due.beam == id and is_due(due, beam) }
  claim every number, joint in beam.joints {
    if beam.status_of(joint) == :needs_inspection {
      any due in result { due.number == number }
    }
  }

  var found = List<Due>()
  for number, joint in beam.joints {
    invariant every due in found { due.beam == id and is_due(due, beam) }

    if beam.status_of(joint) == :needs_inspection and joint.attempts.last() is some(latest) {
      first_day = latest.first_day_that_counts(joint.wait())
      found.push(Due {
        beam: id,
        mark: beam.piece.mark,
        number,
        owed: joint.owed_methods(),
        first_day,
      })
    }
  }

  found
}
