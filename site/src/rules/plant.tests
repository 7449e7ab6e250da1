import ./fixtures { first_version_records, friday }
import ./samples { sample_plant }
import ./units { known_date }

fn marked(mark: Str) -> Piece { Piece { mark, project: "", section: "", length: 12_000 } }

test "no two records have the same mark, however it's typed" {
  var plant = sample_plant()
  expect plant.add(Beam(marked("g-204")), friday) fails :mark_taken
  seen = copy plant.beams[2].piece
  expect plant.change(2, :describe(seen, marked("B-117")), friday) fails :mark_taken
  plant.change(2, :describe(seen, marked("G-204")), friday)
  plant.remove(2, copy plant.beams[2])
  expect plant.change(2, :describe(seen, marked("G-205")), friday) fails :no_such_beam
  expect plant.add(Beam(marked("G-204")), friday) == 3
}

test "a record can be added from the day of its last step, and no sooner" {
  samples = sample_plant()
  (released, repaired) = (samples.beams[1], samples.beams[2])
  var plant = Plant()
  expect plant.add(released, known_date("2026-12-10")) fails :in_the_future
  expect plant.add(released, known_date("2026-12-11")) == 1
  expect plant.add(repaired, known_date("2027-01-05")) fails :in_the_future
  expect plant.add(repaired, known_date("2027-01-06")) == 2
}

test "the records read back as they were saved" {
  expect json.try_decode<Plant>(json.encode(sample_plant())) == sample_plant()
}

test "records that the first version saved read with the same results" {
  expect json.try_decode<Plant>(first_version_records()) == sample_plant()
}

test "saved text whose history breaks a rule isn't read" {
  saved = json.encode(sample_plant())
  forgeries: List<(Str, Str)> = [
    (`{"rejected":"undercut"}`, `"accepted"`),  // A repair follows an acceptance.
    (`"current":560`, `"current":760`),         // A released beam has a pass that's over its limit.
    (`"extent":"whole"`, `"extent":"local"`),
    (`"2026-12-11"`, `"2026-12-01"`),  // The release comes before the inspections.
    (`"next_number":8`, `"next_number":2`),
    (`[{"current":560,"voltage":31.0,"speed":480}]`, "[]"),
  ]

  for (real, forged) in forgeries {
    expect saved.contains(real)
    expect json.try_decode<Plant>(saved.replace(real, forged)) is none
  }
}
