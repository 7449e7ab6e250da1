import json
import ./attempt { Inspection, Verdict }
import ./beam { Beam }
import ./fixtures { bad_weld, earlier_release, friday, good_weld, inspected, stiffener }

test "an earlier release is still held to the rules that it was signed under" {
  expect json.decode<Beam>(earlier_release()).is_complete()
  (real, forged): (Str, Str) = each(
    (`"magnetic","verdict":"accepted"`, `"visual","verdict":"accepted"`),
    (`"methods":["visual"]`, `"methods":["visual","magnetic"]`),
    (`"wait":0`, `"wait":2`),
    (`"2027-03-01"`, `"2027-02-06"`),
  )
  expect json.try_decode<Beam>(earlier_release().replace(real, forged)) is none
}

// A repair's first inspection once had to use the method of the latest rejection, and any
// acceptance then accepted the weld.
test "a history that the first two versions allowed keeps its result for an earlier release" (
  results: List<(Method, Bool, Bool)>,
) {
  var joint = Joint(stiffener), rejected_by: Method? = none
  joint.add_weld(good_weld(), friday)
  for (chosen, is_accepted, is_botched) in results {
    method = rejected_by else chosen
    verdict = if is_accepted { Verdict.accepted } else { Verdict.rejected(:crack) }
    joint.inspect(Inspection { ..inspected(verdict), method }, friday)
    expect meets_earlier_rule(joint) == is_accepted
      and (joint.status_if_unreleased() != :failed) == is_accepted
    rejected_by = if is_accepted { none } else { method }
    if is_accepted { continue }
    if is_botched { joint.add_weld(bad_weld(), friday) }
    joint.add_weld(good_weld(), friday)
    expect joint.status_if_unreleased() == :needs_inspection
  }
}
