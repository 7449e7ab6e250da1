// The two made-up records that a first visit shows. They're built by the same steps as any other,
// so they keep the same rules.
import ./attempt { Inspection, Verdict }
import ./beam { Beam, Piece }
import ./joint { JointChange, Setup }
import ./pass { Pass }
import ./plant { Plant }
import ./procedure { Procedure }
import ./release { Release }
import ./terms { Detail, Method, Position }
import ./units { Distance, Plates, Tenths, known_date }
import ./weld { Extent, Weld }
import ./welder { Welder }

const inspector = "Ines Carvalho"
pub const last_day = known_date("2027-01-07")

pub fn sample_plant() -> Plant {
  var plant = Plant()
  {
    _ = plant.add(roof_beam(), last_day)
    _ = plant.add(bridge_girder(), last_day)
  } catch _ {
    panic("a sample breaks the rules")
  }

  plant
}

fn roof_beam() -> Beam {
  var beam = Beam(Piece {
    mark: "B-117",
    project: "Sample: market hall roof",
    section: "IPE 600",
    length: 9000,
  })

  add(edit beam, :end_plate, 0, (12.0, 20.0), [
    welded(:wps_101, :reyes, "2026-12-07", :flat, [
      (255, 27.0, 340), (262, 27.5, 330), (258, 27.0, 335),
    ]),
    inspected("2026-12-08", :magnetic, :accepted),
  ])
  add(edit beam, :cover_plate, 3600, (19.0, 15.0), [
    welded(:wps_401, :tanaka, "2026-12-07", :flat, [(560, 31.0, 480)]),
    inspected("2026-12-08", :visual, :accepted),
  ])
  add(edit beam, :shear_tab, 6200, (12.0, 10.0), [
    welded(:wps_201, :novak, "2026-12-08", :horizontal, [(230, 25.0, 400), (235, 25.5, 390)]),
    inspected("2026-12-08", :visual, :rejected(:undercut), note: "1.5 mm deep along the top toe."),
    welded(:wps_201, :novak, "2026-12-09", :horizontal, [(205, 24.0, 380)], extent: :local),
    inspected("2026-12-10", :visual, :accepted),
  ])
  add(edit beam, :end_plate, 9000, (12.0, 20.0), [
    welded(:wps_101, :okafor, "2026-12-09", :flat, [
      (250, 26.5, 330), (260, 27.0, 325), (260, 27.0, 340),
    ]),
    inspected("2026-12-10", :magnetic, :accepted),
  ])

  // It's an earlier release, so that it's the same record in every version of the page.
  beam.sign(Release { inspector, day: known_date("2026-12-11") }, last_day)
  beam
}

fn bridge_girder() -> Beam {
  var beam = Beam(Piece {
    mark: "G-204",
    project: "Sample: harbor footbridge",
    section: "Plate girder 900 × 300",
    length: 12_000,
  })

  add(edit beam, :end_plate, 0, (14.0, 25.0), [
    welded(:wps_101, :okafor, "2026-12-14", :horizontal, [
      (260, 27.0, 330), (268, 27.5, 320), (255, 27.0, 345),
    ]),
    inspected("2026-12-15", :magnetic, :accepted),
  ])

  // The last pass here would fit WPS-102, and the others wouldn't.
  add(edit beam, :stiffener, 2200, (14.0, 12.0), [
    welded(:wps_101, :reyes, "2027-01-05", :horizontal, [
      (250, 26.5, 340), (258, 27.0, 330), (195, 24.0, 260),
    ]),
  ])
  add(edit beam, :flange_splice, 4300, (25.0, 30.0), twice_repaired_splice())

  // This was welded between the end of one qualification and the start of the next.
  add(edit beam, :web_splice, 6000, (14.0, 14.0), [
    welded(:wps_102, :lindqvist, "2026-12-15", :vertical, [
      (180, 23.0, 170), (195, 24.0, 165), (190, 24.0, 180),
    ]),
  ])
  add(edit beam, :lifting_lug, 7900, (30.0, 20.0), [
    welded(:wps_301, :okafor, "2027-01-04", :horizontal, [
      (135, 22.5, 130), (150, 23.0, 140), (150, 23.5, 145),
    ]),
    inspected("2027-01-05", :magnetic, :accepted),
  ])
  add(edit beam, :stiffener, 9800, (14.0, 12.0), [
    welded(:wps_101, :reyes, "2027-01-05", :horizontal, [(252, 26.5, 335), (256, 27.0, 330)]),
    inspected("2027-01-06", :visual, :accepted),
  ])
  add(edit beam, :end_plate, 12_000, (14.0, 25.0), [])
  beam
}

// Its third pass runs too hot, and then the new weld fails its inspection.
fn twice_repaired_splice() -> List<JointChange> {
  [
    welded(:wps_103, :reyes, "2026-12-16", :flat, [
      (270, 28.0, 320), (295, 29.5, 290), (330, 31.5, 230), (300, 30.0, 280), (290, 29.0, 300),
      (285, 29.0, 310),
    ]),
    welded(:wps_103, :okafor, "2026-12-18", :flat, [
      (268, 28.0, 325), (290, 29.0, 300), (300, 29.5, 290), (298, 29.5, 295), (285, 29.0, 305),
      (282, 28.5, 310),
    ]),
    inspected(
      "2026-12-21",
      :ultrasonic,
      :rejected(:lack_of_fusion),
      note: "40 mm long, 9 mm deep, by the north edge.",
    ),
    welded(
      :wps_103,
      :okafor,
      "2027-01-06",
      :flat,
      [(280, 28.5, 300), (285, 29.0, 310)],
      extent: :local,
    ),
  ]
}

fn add(
  edit beam: Beam,
  detail: Detail,
  distance: Distance,
  plates: (Tenths, Tenths),
  history: [JointChange],
) {
  number =
    beam.add_joint(Setup { detail, distance, plates: Plates { first: plates.0, second: plates.1 } })
  for change in history { beam.change_joint(number, change, last_day) }
}

fn welded(
  procedure: Procedure,
  welder: Welder,
  day: Str,
  position: Position,
  readings: [(Int, Tenths, Int)],
  extent: Extent = :whole,
) -> JointChange {
  passes = readings.map(((current, voltage, speed)) => Pass { current, voltage, speed })
  :weld(Weld { extent, procedure, welder, day: known_date(day), position, passes })
}

fn inspected(day: Str, method: Method, verdict: Verdict, note: Str = "") -> JointChange {
  :inspect(Inspection { inspector, day: known_date(day), method, verdict, note })
}
