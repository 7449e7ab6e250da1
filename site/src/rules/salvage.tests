import ./fixtures { first_version_records, friday }
import ./samples { sample_plant }

test "the beams that are sound keep their ids and results, whichever are damaged" (
  is_damaged: List<Bool>,
) {
  girder = json.encode(sample_plant().beams[2])
  forged = girder.replace(`"day":"2027-01-06"`, `"day":"2026-01-06"`)
  var entries = List<Text>(), sound = Map<Int, Beam>()
  for index, is_bad in is_damaged {
    entries.push("[{2 * index + 1}, {if is_bad { forged } else { girder }}]")
    if not is_bad { sound[2 * index + 1] = sample_plant().beams[2] }
  }

  var plant = salvage("\{\"beams\": [{entries.join(", ")}]}") else panic("it wasn't separated")
  expect plant.beams == sound
  expect plant.add(sample_plant().beams[1], friday) == max(1, 2 * is_damaged.size)
}

test "a sound beam is salvaged from what the first version saved" {
  plant = salvage(first_version_records().replace("2026-12-11", "2026-12-01"))
  expect plant?.beams.keys() == [2] and plant?.beams.get(2) == sample_plant().beams[2]
}

test "a deleted beam's id isn't used again" {
  var plant = salvage(`{"beams":[[1,{}]],"next_id":8}`) else panic("it wasn't separated")
  expect plant.add(sample_plant().beams[1], friday) == 8
}

test "text that has no list of beams can't be separated" {
  expect salvage(each("", "junk", "null", "[]", `{}`, `{"beams":7}`, `{"beams":[[1,`)) is none
}
