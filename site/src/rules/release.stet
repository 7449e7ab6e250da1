// The signature that lets a beam leave the plant, and the one exception to the rules.
//
// A full reweld owes every method that has rejected its joint. Under the *earlier rule* it didn't,
// since an acceptance answered a rejection even once its weld had been cut out. A beam that was
// signed then has left the plant, so its *earlier release* is still judged by that rule.
import time { Date }
import ./joint { Joint }
import ./plan { required_methods }
import ./terms { Method }

// A date can't tell an earlier release from a new one, so only a new one has a `rules_version`.
pub data Release { inspector: Text, day: Date, rules_version: Int? = none }

// Any number would be read the same. It's saved so that a third rule could be told from this one.
const current_rules_version = 2

pub fn Release.new(inspector: Text, day: Date) -> Release {
  Release { inspector, day, rules_version: current_rules_version }
}

pub fn Release.is_earlier(self) -> Bool { @rules_version is none }

// Whether the joint counts as accepted, whatever it would owe now.
pub fn Release.excuses(self, joint: Joint) -> Bool {
  latest = joint.attempts.last() else return false
  @is_earlier() and meets_earlier_rule(joint) and latest.last_day() <= @day
}

fn meets_earlier_rule(joint: Joint) -> Bool {
  claim if result {
    joint.attempts.last() is some(latest) and every method in required_methods(joint.setup.plan) {
      latest.has_passed(method, joint.wait())
    }
  }

  latest = joint.attempts.last() else return false
  first_weld = 0  // Every weld counts, even one that's been cut out.
  not latest.has_failed(joint.seam())
    and not latest.inspections.is_empty()
    and not Method.all.any(method => joint.owes_from(first_weld, method))
}
