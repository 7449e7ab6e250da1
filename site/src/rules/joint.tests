import ./fixtures { bad_weld, friday, gentle_pass, good_weld, inspected, january, stiffener }

fn welded(weld: Weld) -> Joint {
  var joint = Joint(stiffener)
  joint.add_weld(weld, friday)
  joint
}

fn cracked() -> Joint {
  var joint = welded(good_weld())
  joint.inspect(inspected(:rejected(:crack), day: 5), friday)
  joint
}

test "a joint is accepted once a conforming weld has passed its inspection" {
  expect Joint(stiffener).status_if_unreleased() == :unwelded
  var joint = welded(good_weld())
  expect joint.status_if_unreleased() == :needs_inspection
  expect joint.add_weld(good_weld(), friday) fails :no_repair_needed
  joint.inspect(inspected(:accepted), friday)
  expect joint.status_if_unreleased() == :accepted
  expect joint.add_weld(good_weld(), friday) fails :no_repair_needed
}

test "no inspection can rescue a failed weld" {
  for start in [welded(bad_weld()), cracked()] {
    var joint = copy start
    expect joint.inspect(inspected(:accepted, day: 6), friday) fails :nothing_to_inspect
    expect joint.status_if_unreleased() == :failed
  }
}

test "a repair keeps the failure, and waits for the method that found it" {
  var joint = cracked()
  joint.add_weld(Weld { ..good_weld(day: 6), extent: :local }, friday)
  expect joint.status_if_unreleased() == :needs_inspection
  by_eye = Inspection { ..inspected(:accepted, day: 7), method: :visual }
  joint.inspect(by_eye, friday)
  expect joint.status_if_unreleased() == :needs_inspection
    and joint.owed_methods() == [Method.ultrasonic]
  expect joint.withdraw() fails :has_result
  joint.inspect(inspected(:accepted, day: 7), friday)
  expect joint.status_if_unreleased() == :accepted and joint.attempts[0] == cracked().attempts[0]
}

test "a repair owes each method that rejected a weld, until that has passed a later one" {
  var joint = cracked()
  joint.add_weld(good_weld(day: 5), friday)
  joint.inspect(Inspection { ..inspected(:rejected(:slag), day: 5), method: :magnetic }, friday)
  joint.add_weld(bad_weld(day: 5), friday)
  joint.add_weld(good_weld(day: 5), friday)
  expect joint.owed_methods() == [Method.magnetic, :ultrasonic]
  joint.inspect(inspected(:accepted, day: 5), friday)
  joint.inspect(Inspection { ..inspected(:rejected(:slag), day: 5), method: :magnetic }, friday)
  var rewelded = copy joint
  rewelded.add_weld(good_weld(day: 5), friday)
  expect rewelded.owed_methods() == [Method.magnetic, :ultrasonic]
  joint.add_weld(Weld { ..good_weld(day: 5), extent: :local }, friday)
  expect joint.owed_methods() == [Method.magnetic]
  joint.inspect(Inspection { ..inspected(:accepted, day: 5), method: :magnetic }, friday)
  expect joint.status_if_unreleased() == :accepted and joint.failure_count() == 4
}

test "a repair can change the procedure only by replacing the whole weld" {
  var joint = cracked()
  other = Weld { ..good_weld(day: 6), procedure: :wps_102, passes: [gentle_pass] }
  expect joint.add_weld(Weld { ..other, extent: :local }, friday) fails :needs_whole_weld
  joint.add_weld(other, friday)
}

test "a weld that broke its limits can't be patched, and nor can bare steel" {
  for start in [welded(bad_weld()), Joint(stiffener)] {
    var joint = copy start
    expect joint.add_weld(Weld { ..good_weld(), extent: :local }, friday) fails :needs_whole_weld
  }
}

test "nothing is dated before the weld or the failure that it follows, or after today" {
  var joint = cracked()
  expect joint.add_weld(good_weld(day: 4), friday) fails :before_the_last_step(_)
  expect joint.add_weld(good_weld(day: 9), friday) fails :in_the_future
  joint.add_weld(good_weld(day: 5), friday)
  expect joint.inspect(inspected(:accepted, day: 4), friday) fails :before_the_last_step(_)
  expect joint.inspect(inspected(:accepted, day: 9), friday) fails :in_the_future
  joint.inspect(inspected(:accepted, day: 8), friday)
  expect joint.inspect(inspected(:accepted, day: 4), friday) fails :before_the_weld(_)
  joint.inspect(inspected(:rejected(:crack), day: 5), friday)
  expect joint.add_weld(good_weld(day: 7), friday) fails :before_the_last_step(_)
  joint.add_weld(good_weld(day: 8), friday)
}

test "a weld can be withdrawn only while it has no result" {
  var pending = welded(good_weld())
  pending.withdraw()
  expect pending == Joint(stiffener)
  for start in [welded(bad_weld()), cracked()] {
    var joint = copy start
    expect joint.withdraw() fails :has_result
    expect joint.set_up(Setup { ..stiffener, detail: :web_splice }) fails :has_welds
  }
}

test "a saved joint isn't read with an inspection before its weld, or after a rejection" {
  var joint = cracked()
  joint.add_weld(good_weld(day: 5), friday)
  joint.inspect(inspected(:accepted, day: 6), friday)
  for day in [7, 8] {
    joint.inspect(Inspection { ..inspected(:accepted, day: day), method: :visual }, friday)
  }

  saved = json.encode(joint)
  expect json.try_decode<Joint>(saved) == joint
  by_eye = saved.replace(`"2027-01-06","method":"ultrasonic"`, `"2027-01-06","method":"visual"`)
  expect json.decode<Joint>(by_eye).status_if_unreleased() == :needs_inspection
  expect json.try_decode<Joint>(saved.replace("2027-01-06", "2027-01-08")) is not none
  (real, forged): (Str, Str) = each(
    (`"2027-01-06"`, `"2027-01-04"`),
    (`"ultrasonic","verdict":"accepted"`, `"ultrasonic","verdict":{"rejected":"slag"}`),
  )
  expect json.try_decode<Joint>(saved.replace(real, forged)) is none
}
