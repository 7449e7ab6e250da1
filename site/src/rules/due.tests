import ./beam { Piece }
import ./fixtures { friday, good_weld, stiffener }

fn welded_on(mark: Str, days: [Int]) -> Beam {
  var beam = Beam(Piece { mark, project: "", section: "", length: 6000 })
  for day in days {
    number = beam.add_joint(stiffener)
    beam.change_joint(number, :weld(good_weld(day: day)), friday)
  }

  beam
}

test "the earliest day comes first, and then marks and joint numbers as people count them" {
  var beams = Map<Int, Beam>()
  beams[1] = welded_on("P-10", [5, 4])
  beams[2] = welded_on("P-2", [6, 5, 6, 6, 6, 6, 6, 6, 6, 5])
  beams[3] = welded_on("b-7", [5])
  expect inspections_due(beams)[..6].map(due => "{due.mark} J{due.number}")
    == ["P-10 J2", "b-7 J1", "P-2 J2", "P-2 J10", "P-10 J1", "P-2 J1"]
}
