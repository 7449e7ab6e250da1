import ./fixtures { first_version_records, friday, inspected }
import ./plan { Plan }
import ./samples { sample_plant }

test "what the first version saved is saved again just as it was" {
  expect saved_text(sample_plant()) == json.parse(first_version_records()).json()
}

test "the records read back whole, and are never longer than the second version made them" (
  later: List<Text>,
  plan: Plan?,
) {
  var plant = sample_plant()
  plant.change(2, :joint(6, copy plant.beams[2].joints[6], :plan(plan)), friday)
  for note in later {
    step = joint.JointChange.inspect(Inspection { ..inspected(:accepted, day: 7), note })
    plant.change(2, :joint(6, copy plant.beams[2].joints[6], step), friday)
  }

  expect json.try_decode<Plant>(saved_text(plant)) == plant
  expect saved_text(plant).size <= json.encode(plant).size
}
