import ./attempt { Inspection, Verdict }
import ./beam { Beam, Piece }
import ./fixtures { bad_weld, friday, good_weld, inspected, january, stiffener }
import ./joint { Joint, Setup }
import ./release { Release }
import ./weld

const strict = Plan { methods: [:visual, :ultrasonic], wait: 2 }

fn by(method: Method, verdict: Verdict, day: Int) -> Inspection {
  Inspection { ..inspected(verdict, day: day), method }
}

test "a release waits for every method in the plan, each after the wait" {
  var beam = Beam(Piece { mark: "P-1", project: "", section: "", length: 6000 })
  _ = beam.add_joint(Setup { ..stiffener, plan: strict })
  beam.change_joint(1, :weld(good_weld(day: 1)), friday)
  for (method, day) in [(Method.visual, 2), (:ultrasonic, 3), (:visual, 4)] {
    expect beam.sign(Release { inspector: "Rosa", day: friday }, friday) fails :not_all_accepted
    beam.change_joint(1, :inspect(by(method, :accepted, day)), friday)
  }

  expect beam.sign(
    Release { inspector: "Rosa", day: january(3) },
    friday,
  ) fails :before_the_last_step(_)
  beam.sign(Release { inspector: "Rosa", day: january(4) }, friday)
  expect beam.change_joint(1, :plan(Plan { ..strict, wait: 3 }), friday) fails :released
}

test "a weld that fails its checks fixes the plan, even while its repair is being corrected" {
  var joint = Joint(Setup { ..stiffener, plan: strict })
  joint.add_weld(bad_weld(), friday)
  expect joint.set_plan(none) fails :weaker_plan
  joint.add_weld(good_weld(), friday)
  joint.withdraw()
  expect joint.set_plan(Plan { methods: [:visual, :magnetic], wait: 7 }) fails :weaker_plan
  expect joint.set_up(stiffener) fails :has_welds
}

test "a longer wait brings back a rejection that an earlier repair had answered" {
  var joint = Joint(stiffener)
  joint.add_weld(good_weld(day: 1), friday)
  joint.inspect(by(:magnetic, :rejected(:crack), 1), friday)
  joint.add_weld(good_weld(day: 1), friday)
  joint.inspect(by(:magnetic, :accepted, 2), friday)
  joint.inspect(by(:visual, :rejected(:undercut), 2), friday)
  joint.add_weld(weld.Weld { ..good_weld(day: 2), extent: :local }, friday)
  joint.inspect(by(:visual, :accepted, 8), friday)
  joint.set_plan(Plan { methods: [:visual], wait: 1 })
  expect joint.status_if_unreleased() == :accepted
  joint.set_plan(Plan { methods: [:visual], wait: 2 })
  expect joint.status_if_unreleased() == :needs_inspection
    and joint.owed_methods() == [Method.magnetic]
}
