import ../rules/beam { Piece }
import ../rules/fixtures { stiffener }
import ../rules/joint { Setup }

test "every joint has a label in the drawing, and no two overlap" (joints: List<(Detail, u8)>) {
  var beam = Beam(Piece { mark: "B", project: "", section: "", length: 255 })
  for (detail, distance) in joints { _ = beam.add_joint(Setup { ..stiffener, detail, distance }) }
  placed = callouts(beam)
  expect placed.map(it => it.number).sorted() == beam.joints.keys()
  for a in placed {
    expect left_end <= a.label_x <= right_end
    in_its_row = placed.filter(b => a.is_above == b.is_above and a.row == b.row)
    expect in_its_row.count(b => (a.label_x - b.label_x).abs() < label_gap) == 1
  }
}
