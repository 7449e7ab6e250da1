// Where things go in a beam's drawing, which is 1000 units wide.
import ../rules/attempt { Status }
import ../rules/beam { Beam }
import ../rules/terms { Detail }

pub const left_end = 70
pub const right_end = 930
pub const usual_gap = 92

// `x` is the joint's place, and `label_x` is its label's. Each label has `room` to itself.
pub data Callout {
  key number: Int,
  detail: Detail,
  status: Status,
  x: Int,
  label_x: Int,
  is_above: Bool = true,
  room: Int = usual_gap,
}

pub fn callouts(beam: Beam) -> List<Callout> {
  var above = List<Callout>(), below = List<Callout>()
  for callout in along(beam) {
    is_above = match callout.detail {
      :lifting_lug | :flange_splice => true
      :cover_plate => false
      else => above.size <= below.size
    }

    if is_above { above.push(callout) } else { below.push(Callout { ..callout, is_above }) }
  }

  spread(above) + spread(below)
}

fn along(beam: Beam) -> List<Callout> {
  unsorted = beam.joints.map((number, joint) => {
    x = left_end + (right_end - left_end) * joint.setup.distance / beam.piece.length
    Callout { number, detail: joint.setup.detail, status: joint.status(), x, label_x: x + 40 }
  })

  unsorted.sorted_by(callout => callout.x)
}

// Pushes crowded labels to the right, and then back from the drawing's edge.
fn spread(take row: List<Callout>) -> List<Callout> {
  room = min(usual_gap, (right_end - left_end) / max(1, row.size - 1))
  for i in 1..row.size {
    row[i].label_x = max(row[i].label_x, row[i - 1].label_x + room)
  }

  var limit = right_end
  for i in reverse 0..row.size {
    row[i].room = room
    row[i].label_x = min(row[i].label_x, limit)
    limit = row[i].label_x - room
  }

  row
}
