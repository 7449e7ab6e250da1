// The inspections that a drawing calls for on a joint.
import ./refusal { Refusal }
import ./terms { Method, Shape }

// The days from a weld to the first on which its acceptance counts, since cracks take time to show.
pub type Wait = Int where 0 <= it <= 7, "Enter a whole number of days, from 0 to 7."

// A joint that requires no method has no plan, and so no wait.
pub data Plan { methods: List<Method>, wait: Wait } where methods.size >= 1

pub fn plan_of(methods: List<Method>, wait: Wait) -> Plan? {
  claim fails == (methods.is_empty() and wait > 0)
  claim if succeeds {
    required_methods(result) == methods and wait_of(result) == wait
  }

  if not methods.is_empty() { return Plan { methods, wait } }
  if wait > 0 { fail Refusal.wait_needs_method }
  none
}

// What a new joint starts with.
pub fn usual_methods(shape: Shape) -> List<Method> {
  if shape == :groove { [:visual, :ultrasonic] } else { [:visual] }
}

pub fn required_methods(plan: Plan?) -> List<Method> {
  claim if plan is some(it) { result == it.methods } else { result.is_empty() }

  plan?.methods else []
}

pub fn wait_of(plan: Plan?) -> Wait {
  claim result == if plan is some(it) { it.wait } else { 0 }

  plan?.wait else 0
}

pub fn asks_as_much(now: Plan?, was: Plan?) -> Bool {
  claim result
    == if was is some(earlier) {
      now is some(later)
        and later.wait >= earlier.wait
        and every method in earlier.methods { later.methods.has(method) }
    }

  wait_of(now) >= wait_of(was) and required_methods(was).all(it => required_methods(now).has(it))
}
