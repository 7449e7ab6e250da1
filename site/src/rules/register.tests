// A saved weld holds no verdict. It's judged afresh by the tables in procedure.stet, welder.stet
// and terms.stet, so an edit there would rewrite history. This is a second copy of what's been
// published.
//
// If a test here fails, undo the edit, and add a row for the revision or the renewal instead. Only
// ever add lines to these lists.
import json
import ./beam { Beam }
import ./procedure { Procedure }
import ./terms { Detail, Position }
import ./units { known_date }
import ./welder { Qualification, Welder, qualifications }

// Positions go by their initials. Then come mm, A, V, mm/min and kJ/mm.
const procedures: List<Text> = [
  "wps_101 WPS-101 FCAW fillet fh 6.0-40.0 220-300 25.0-30.0 250-450 0.90-1.80",
  "wps_102 WPS-102 FCAW fillet+groove fhvo 6.0-30.0 160-230 22.0-26.0 120-300 0.90-2.20",
  "wps_103 WPS-103 FCAW groove fh 16.0-60.0 250-340 27.0-32.0 220-420 1.20-2.40",
  "wps_201 WPS-201 GMAW fillet+groove fh 3.0-16.0 180-280 22.0-29.0 300-550 0.55-1.40",
  "wps_301 WPS-301 SMAW fillet+groove fhvo 5.0-40.0 100-180 20.0-26.0 80-220 0.90-2.50",
  "wps_401 WPS-401 SAW fillet+groove f 12.0-80.0 450-700 28.0-36.0 350-650 1.50-3.50",
]

// These came with the page, before anything was recorded.
const first_qualifications: List<Text> = [
  "Q-1101 okafor FCAW fhvo 3.0-60.0 2025-09-01 2028-08-31",
  "Q-1102 okafor SMAW fhvo 3.0-40.0 2026-10-01 2031-09-30",
  "Q-1401 lindqvist FCAW fhv 3.0-40.0 2024-12-01 2026-11-30",
  "Q-1402 lindqvist FCAW fhv 3.0-40.0 2026-12-21 2029-12-20",
  "Q-2301 reyes FCAW fh 3.0-60.0 2026-03-15 2029-03-14",
  "Q-2302 reyes FCAW fhvo 3.0-20.0 2026-06-01 2028-05-31",
  "Q-2701 tanaka SAW f 10.0-80.0 2026-02-01 2031-01-31",
  "Q-2702 tanaka GMAW fh 3.0-20.0 2025-05-01 2028-04-30",
  "Q-3201 novak SMAW fhv 3.0-25.0 2024-07-01 2026-06-30",
  "Q-3202 novak GMAW fh 3.0-12.0 2025-02-01 2027-01-31",
]

// `published` is the day that the page with this row goes into use.
data Addition { line: Text, published: Text }

const later_qualifications: List<Addition> = []

fn initials(positions: [Position]) -> Text { positions.map(it => it.name.first_bytes(1)).join("") }

fn procedure_line(procedure: Procedure) -> Text {
  (plates, limits) = (procedure.plates(), procedure.limits())
  parts: List<Text> = [
    "{procedure.name} {procedure.code} {procedure.process.code}",
    procedure.shapes().map(shape => shape.name).join("+"),
    initials(procedure.positions()),
    "{plates.low}-{plates.high}",
    "{limits.current.low}-{limits.current.high}",
    "{limits.voltage.low}-{limits.voltage.high}",
    "{limits.speed.low}-{limits.speed.high}",
    "{limits.heat.low}-{limits.heat.high}",
  ]

  parts.join(" ")
}

fn qualification_line(held: Qualification) -> Text {
  scope = "{held.process.code} {initials(held.positions)} {held.plates.low}-{held.plates.high}"
  "{held.number} {held.welder.name} {scope} {held.valid.low} {held.valid.high}"
}

test "every procedure is as it was published" {
  expect Procedure.all.map(procedure_line) == procedures
}

test "every qualification is as it was published" {
  expect qualifications.map(qualification_line).sorted()
    == (first_qualifications + later_qualifications.map(added => added.line)).sorted()
}

// One that began earlier could cover a weld that's already on record as failed.
test "a later qualification begins after the day that it's published" {
  for held in qualifications {
    line = qualification_line(held)
    expect first_qualifications.has(line)
      or later_qualifications.any(
        it => it.line == line and known_date(it.published) < held.valid.low
      )
  }
}

test "a saved name still stands for the same welder, and the same shape of weld" {
  expect Welder.all.map(it => "{it.name} {it.full_name} {it.stamp}") == [
    "okafor Ada Okafor W11",
    "lindqvist Nils Lindqvist W14",
    "reyes Marta Reyes W23",
    "tanaka Jun Tanaka W27",
    "novak Petr Novak W32",
  ]
  expect Detail.all.filter(it => it.shape == :groove) == [:flange_splice, :web_splice]
}

const near_misses: [u8] = embed "near_misses.json"

// Its welds ran WPS-301 at 190 A, used WPS-401 on 11 mm plate, and used Q-3202 on 14 mm plate.
test "welds that the first version saved as failed still fail, for the same reasons" {
  beam = json.decode<Beam>(near_misses.utf8_lossy())
  expect beam.joints.map((_, joint) => joint.attempts[0].weld.findings(joint.seam()))
    == [[:pass(0)], [:plates], [:welder]]
  expect beam.count(:failed) == 3
}
