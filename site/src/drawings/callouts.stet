// Where things go in a beam's drawing, which is 1000 units wide.
import ../rules/attempt { Status }
import ../rules/beam { Beam }
import ../rules/terms { Detail }

pub const left_end = 70
pub const right_end = 930
const label_gap = 92
const labels_in_a_row = (right_end - left_end) / label_gap + 1

// `x` is the joint's place, and `label_x` is its label's. Row 0 is the nearest to the beam.
pub data Callout {
  key number: Int,
  detail: Detail,
  status: Status,
  x: Int,
  label_x: Int,
  is_above: Bool = true,
  row: Int = 0,
}

pub fn callouts(beam: Beam) -> List<Callout> {
  var above = List<Callout>(), below = List<Callout>()
  for callout in along(beam) {
    is_above = match callout.detail {
      :lifting_lug | :flange_splice => true
      :cover_plate => false
      else => above.size <= below.size
    }

    if is_above { above.push(callout) } else { below.push(Callout { ..callout, is_above }) }
  }

  in_rows(above) + in_rows(below)
}

fn along(beam: Beam) -> List<Callout> {
  unsorted = beam.joints.map((number, joint) => {
    to_scale = left_end + (right_end - left_end) * joint.setup.distance / beam.piece.length
    (left, right) = end_margins(joint.setup.detail)
    x = to_scale.clamp(left_end + left, right_end - right)
    Callout {
      number,
      detail: joint.setup.detail,
      status: beam.status_of(joint),
      x,
      label_x: x + 40,
    }
  })

  unsorted.sorted_by(callout => callout.x)
}

// A part that lies along the beam is drawn at least this far from its left and right ends, to stay
// on it. A shear tab's plate is all to the right of its weld.
table end_margins(detail: Detail) -> (Int, Int) {
  :cover_plate => (61, 61)
  :lifting_lug => (25, 25)
  :shear_tab   => (3, 31)
  else         => (0, 0)
}

// Neighbors go in different rows, so that each label stays near its joint.
fn in_rows(side: [Callout]) -> List<Callout> {
  var rows = List.filled(side.size.ceil_div(labels_in_a_row), List<Callout>())
  for i, callout in side {
    row = i % rows.size
    rows[row].push(Callout { ..callout, row })
  }

  rows.flat_map(row => spread(row))
}

// Pushes crowded labels to the right, and then back from the drawing's edge.
fn spread(take row: List<Callout>) -> List<Callout> {
  for i in 1..row.size {
    row[i].label_x = max(row[i].label_x, row[i - 1].label_x + label_gap)
  }

  var limit = right_end
  for i in reverse 0..row.size {
    row[i].label_x = min(row[i].label_x, limit)
    limit = row[i].label_x - label_gap
  }

  row
}
