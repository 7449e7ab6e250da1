// A joint and its history: the first weld, and then a repair after each failure.
import json { Json }
import time { Date }
import ./attempt { Attempt, Inspection, Status, counts }
import ./plan { Plan, Wait, asks_as_much, required_methods, wait_of }
import ./procedure { Procedure }
import ./refusal { Refusal }
import ./terms { Detail, Method }
import ./units { Distance, Plates }
import ./weld { Seam, Weld, follows, was_qualified }

// `distance` is from the beam's left end.
pub data Setup { detail: Detail, distance: Distance, plates: Plates, plan: Plan? = none }

pub fn Setup.seam(self) -> Seam { Seam { shape: @detail.shape, plates: @plates } }

pub type Joint { pub readonly setup: Setup, pub readonly attempts: List<Attempt> }
  // The history is one chain, in which each weld after the first repairs the one before it.
  claim if @attempts.first() is some(first) { first.weld.extent == :whole }
  claim every i in 1..@attempts.size { repairs(@attempts[i].weld, @attempts[i - 1], @setup.seam()) }
  // Only a conforming weld is inspected, and never before it was made.
  claim every attempt in @attempts {
    attempt.inspections.is_empty() or attempt.weld.conforms(@setup.seam())
  }
  claim every attempt in @attempts {
    every own in attempt.inspections { attempt.weld.day <= own.day }
  }
  // No inspection is entered after a rejection.
  claim every attempt in @attempts {
    every i in 1..attempt.inspections.size { attempt.inspections[i - 1].verdict == :accepted }
  }
  claim every method { keeps_results(old self, self) }

pub Joint is Json

// A repair comes after a failure. A local one leaves old passes in the joint, so those have to
// conform too, and to the same procedure.
fn repairs(weld: Weld, earlier: Attempt, seam: Seam) -> Bool {
  can_stay = earlier.weld.conforms(seam) and earlier.weld.procedure == weld.procedure
  earlier.has_failed(seam)
    and earlier.last_day() <= weld.day
    and (weld.extent == :whole or can_stay)
}

// Every result is still there, with the same readings, and is still judged on the same steel, by a
// plan that's no weaker.
pub spec fn keeps_results(was: Joint, now: Joint) -> Bool {
  every i in 0..was.attempts.size {
    if was.attempts[i].has_result(was.seam()) {
      now.setup == Setup { ..was.setup, plan: now.setup.plan }
        and asks_as_much(now.setup.plan, was.setup.plan)
        and i < now.attempts.size
        and keeps_attempt(was.attempts[i], now.attempts[i], was.seam())
    }
  }
}

// A weld may have gained inspections, after those that it had. A failed one is as it was.
spec fn keeps_attempt(was: Attempt, now: Attempt, seam: Seam) -> Bool {
  count = was.inspections.size
  if was.has_failed(seam) { return now == was }
  now.weld == was.weld
    and count <= now.inspections.size
    and every i in 0..count { now.inspections[i] == was.inspections[i] }
}

pub fn Joint.new(setup: Setup) -> Joint { Joint { setup, attempts: [] } }

pub fn Joint.seam(self) -> Seam {
  // The other claims judge a weld on this too, so they wouldn't notice a slip here.
  claim result.plates == @setup.plates and result.shape == @setup.detail.shape

  @setup.seam()
}

pub fn Joint.wait(self) -> Wait {
  claim result == if @setup.plan is some(plan) { plan.wait } else { 0 }

  wait_of(@setup.plan)
}

// A full reweld cuts out every weld before it, and a local repair cuts out none.
spec fn is_cut_out(joint: Joint, index: Int) -> Bool {
  any later in index + 1..joint.attempts.size { joint.attempts[later].weld.extent == :whole }
}

// The latest weld has to pass each method in the plan itself. And a look at the surface can't clear
// a defect that ultrasound found, so a method that rejected a weld has to pass a later one, which
// is still in the joint.
spec fn is_owed(joint: Joint, method: Method) -> Bool {
  latest = joint.attempts.last() else return false
  is_planned = required_methods(joint.setup.plan).has(method)
  (is_planned and not latest.has_passed(method, joint.wait()))
    or any rejected in 0..joint.attempts.size {
      joint.attempts[rejected].was_rejected_by(method)
        and every later in rejected + 1..joint.attempts.size {
          is_cut_out(joint, later) or not joint.attempts[later].has_passed(method, joint.wait())
        }
    }
}

fn Joint.owes(self, method: Method) -> Bool {
  claim result == is_owed(self, method)

  oldest_in_place = @attempts.find_last_where(it => it.weld.extent == :whole) else return false
  @owes_from(oldest_in_place, method)
}

// Whether the method is owed, if no weld before the one at `first` can answer a rejection.
pub fn Joint.owes_from(self, first: Int, method: Method) -> Bool {
  require 0 <= first < @attempts.size

  latest = @attempts[@attempts.size - 1]
  if required_methods(@setup.plan).has(method) and not latest.has_passed(method, @wait()) {
    return true
  }

  rejected = @attempts.find_last_where(it => it.was_rejected_by(method)) else return false
  not @attempts[max(first, rejected + 1)..].any(it => it.has_passed(method, @wait()))
}

pub fn Joint.owed_methods(self) -> List<Method> {
  claim result == Method.all.filter(method => is_owed(self, method))

  Method.all.filter(method => @owes(method))
}

// For the rules, and for trying out a change, which a released beam never takes. For a joint that's
// on a beam, call `Beam.status_of`.
pub fn Joint.status_if_unreleased(self) -> Status {
  claim (result == :unwelded) == @attempts.is_empty()
  claim if @attempts.last() is some(latest) { (result == :failed) == latest.has_failed(@seam()) }

  claim if @attempts.last() is some(latest) and result != :failed {
    (result == :accepted)
      == (not latest.inspections.is_empty() and every method: Method { not is_owed(self, method) })
  }

  latest = @attempts.last() else return :unwelded
  if latest.has_failed(@seam()) { return :failed }
  if latest.inspections.is_empty() or Method.all.any(method => @owes(method)) {
    :needs_inspection
  } else {
    :accepted
  }
}

pub fn Joint.has_result(self) -> Bool {
  claim result == any attempt in @attempts { attempt.has_result(@seam()) }

  @attempts.any(attempt => attempt.has_result(@seam()))
}

// Whether another copy of this joint has all of its results, on the same steel. Plans aside.
pub fn Joint.results_are_in(self, other: Joint) -> Bool {
  spec keeps_plan = not @has_result() or asks_as_much(other.setup.plan, @setup.plan)
  claim (result and keeps_plan) == keeps_results(self, other)

  if @has_result() and Setup { ..other.setup, plan: @setup.plan } != @setup { return false }
  for i, own in @attempts {
    if not own.has_result(@seam()) { continue }
    theirs = other.attempts.get(i) else return false
    count = own.inspections.size
    if theirs.weld != own.weld or theirs.inspections.size < count { return false }
    if theirs.inspections[..count] != own.inspections { return false }
  }

  true
}

pub fn Joint.can_withdraw(self) -> Bool {
  @attempts.last() is some(latest) and not latest.has_result(@seam())
}

pub fn Joint.pass_count(self) -> Int { @attempts.sum(attempt => attempt.weld.passes.size) }

pub fn Joint.failure_count(self) -> Int { @attempts.count(it => it.has_failed(@seam())) }

pub fn Joint.repair_count(self) -> Int { max(0, @attempts.size - 1) }

// The procedure that a local repair has to follow, or none if the whole weld has to be made.
pub fn Joint.local_procedure(self) -> Procedure? {
  latest = try @attempts.last()
  if latest.weld.conforms(@seam()) { latest.weld.procedure } else { none }
}

pub type JointChange = set_up(Setup) | plan(Plan?) | weld(Weld) | inspect(Inspection) | withdraw

// When each step may be taken.
pub spec fn allows_step(joint: Joint, step: JointChange, today: Date) -> Bool {
  latest = joint.attempts.last() else return match step {
    :set_up(_) | :plan(_) => true
    :weld(weld) => weld.extent == :whole and weld.day <= today
    :inspect(_) | :withdraw => false
  }

  match step {
    :set_up(_) => false
    :plan(plan) => not joint.has_result() or asks_as_much(plan, joint.setup.plan)
    :weld(weld) => repairs(weld, latest, joint.seam()) and weld.day <= today
    :inspect(inspection) =>
      latest.weld.day <= inspection.day <= today and not latest.has_failed(joint.seam())
    :withdraw => latest.inspections.is_empty() and latest.weld.conforms(joint.seam())
  }
}

// `now` is `was` with this step taken, and with nothing else changed.
pub spec fn took_step(was: Joint, step: JointChange, now: Joint) -> Bool {
  latest = was.attempts.size - 1
  setup = match step {
    :set_up(entered) => entered
    :plan(plan) => Setup { ..was.setup, plan }
    else => was.setup
  }

  now.setup == setup and match step {
    :set_up(_) | :plan(_) => now.attempts == was.attempts
    :weld(weld) => now.attempts == was.attempts + [Attempt(weld)]
    :inspect(inspection) => latest >= 0
      and now.attempts.size == was.attempts.size
      and now.attempts[..latest] == was.attempts[..latest]
      and now.attempts[latest].weld == was.attempts[latest].weld
      and now.attempts[latest].inspections == was.attempts[latest].inspections + [inspection]
    :withdraw => latest >= 0 and now.attempts == was.attempts[..latest]
  }
}

pub fn Joint.take_step(edit self, step: JointChange, today: Date) {
  claim succeeds == allows_step(old self, step, today)
  claim if succeeds { took_step(old self, step, self) } else { identical(self, old self) }

  match step {
    :set_up(setup) => @set_up(setup)
    :plan(plan) => @set_plan(plan)
    :weld(weld) => @add_weld(weld, today)
    :inspect(inspection) => @inspect(inspection, today)
    :withdraw => @withdraw()
  }
}

pub fn Joint.set_up(edit self, setup: Setup) {
  if not @attempts.is_empty() { fail Refusal.has_welds }
  @setup = setup
}

pub fn Joint.set_plan(edit self, plan: Plan?) {
  if @has_result() and not asks_as_much(plan, @setup.plan) { fail Refusal.weaker_plan }
  @setup.plan = plan
}

// A weld that doesn't conform is recorded like any other, since it happened.
pub fn Joint.add_weld(edit self, weld: Weld, today: Date) {
  claim if succeeds {
    @attempts == old @attempts + [Attempt(weld)]
  } else {
    identical(self, old self)
  }

  claim if succeeds { @status_if_unreleased() != :accepted }
  spec fits = if old @attempts.last() is some(latest) {
    repairs(weld, latest, old @seam())
  } else {
    weld.extent == :whole
  }

  claim succeeds == (fits and weld.day <= today)

  if @attempts.last() is some(latest) {
    if @status_if_unreleased() != :failed { fail Refusal.no_repair_needed }
    if weld.day < latest.last_day() { fail Refusal.before_the_last_step(latest.last_day()) }
  }

  if weld.day > today { fail Refusal.in_the_future }
  if weld.extent == :local and @local_procedure() != weld.procedure {
    fail Refusal.needs_whole_weld
  }

  @attempts.push(Attempt(weld))
}

pub fn Joint.inspect(edit self, inspection: Inspection, today: Date) {
  claim if fails { identical(self, old self) }
  claim if succeeds {
    @attempts.last()?.inspections.last() == inspection and inspection.day <= today
  }

  claim if succeeds {
    (@status_if_unreleased() == :failed) == (inspection.verdict is :rejected(_))
  }

  if @status_if_unreleased() is :unwelded | :failed { fail Refusal.nothing_to_inspect }
  latest = @attempts.size - 1
  earliest = @attempts[latest].weld.day
  if inspection.day < earliest {
    // The mistake is the same either way. But once the weld has an inspection, it's no longer the
    // last step, so the sentence has to name the weld.
    if @attempts[latest].inspections.is_empty() { fail Refusal.before_the_last_step(earliest) }
    fail Refusal.before_the_weld(earliest)
  }

  if inspection.day > today { fail Refusal.in_the_future }
  @attempts[latest].inspections.push(inspection)
}

// Takes back a weld that has no result yet, so that a slip in its entry can be corrected.
pub fn Joint.withdraw(edit self) {
  if not @can_withdraw() { fail Refusal.has_result }
  @attempts.pop()
}

// The harm that must never happen is that bad metal stays in an accepted joint. The metal of
// attempt `i` is still there if every repair since has been local.
pub proof fn accepted_metal_is_sound(joint: Joint, i: Int) {
  require joint.status_if_unreleased() == :accepted and 0 <= i < joint.attempts.size
  require every later in i + 1..joint.attempts.size { joint.attempts[later].weld.extent == :local }

  spec final_procedure = joint.attempts[joint.attempts.size - 1].weld.procedure
  claim joint.attempts[i].weld.procedure == final_procedure
  claim follows(joint.attempts[i].weld, joint.seam(), final_procedure)
  claim was_qualified(joint.attempts[i].weld, joint.seam())

  if i + 1 < joint.attempts.size { accepted_metal_is_sound(joint, i + 1) }
}

// Nor may a joint be accepted on the strength of an inspection of some earlier weld.
pub proof fn acceptance_is_of_the_latest_weld(joint: Joint) {
  require joint.status_if_unreleased() == :accepted

  claim joint.attempts.last() is some(latest)
    and not latest.inspections.is_empty()
    and every own in latest.inspections { own.verdict == :accepted and own.day >= latest.weld.day }
}

// Nor while a method that rejected one of its welds has yet to pass a later one, whose metal is
// still in the joint.
pub proof fn rejections_are_answered(joint: Joint, rejected: Int, rejection: Inspection) {
  require joint.status_if_unreleased() == :accepted and 0 <= rejected < joint.attempts.size
  require joint.attempts[rejected].inspections.has(rejection) and rejection.verdict != :accepted

  claim any later in rejected + 1..joint.attempts.size {
    any own in joint.attempts[later].inspections {
      own.method == rejection.method and counts(own, joint.attempts[later].weld, joint.wait())
    }
      and every since in later + 1..joint.attempts.size {
        joint.attempts[since].weld.extent == :local
      }
  }
}

// Nor may a repair be dated before any earlier weld or inspection, or follow a weld that was good.
pub proof fn repairs_come_after_failures(joint: Joint, earlier: Int, later: Int) {
  require 0 <= earlier < later < joint.attempts.size

  spec failed = joint.attempts[earlier]
  spec repair = joint.attempts[later].weld
  claim failed.weld.day <= repair.day
  claim every own in failed.inspections { failed.weld.day <= own.day <= repair.day }
  claim if failed.inspections.last() is some(inspection) {
    inspection.verdict is :rejected(_)
  } else {
    not failed.weld.conforms(joint.seam())
  }

  if earlier + 1 < later { repairs_come_after_failures(joint, earlier + 1, later) }
}
