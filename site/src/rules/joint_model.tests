// Compares a joint with a plain model of the rules, after every step of any history.
import ./attempt { Inspection, Status }
import ./fixtures { bad_weld, good_weld, inspected, january, stiffener }
import ./joint { Joint, JointChange }
import ./plan { plan_of }
import ./terms { Method }
import ./units { known_date }
import ./weld { Weld }

// Each event comes this many days after the latest date on record. Below 0, it's out of order.
type Gap = Int where -2 <= it <= 2
type ShortWait = Int where 0 <= it <= 3

type Event =
  | good(Gap)
  | patch(Gap)
  | bad(Gap)
  | passes(Gap, Method)
  | cracks(Gap, Method)
  | adds(Method)
  | drops(Method)
  | waits(ShortWait)

// The model keeps no history. It has only what an inspector would carry in her head. That includes
// each method's best acceptance, as the days from its weld, on this weld, and on the metal that's
// been added since it last rejected and is still there.
data Model {
  is_welded: Bool = false,
  has_failed: Bool = false,
  can_patch: Bool = false,
  has_result: Bool = false,
  failures: Int = 0,
  weld_day: Int = 4,
  last_day: Int = 4,
  planned: List<Method> = [],
  wait: ShortWait = 0,
  on_this_weld: Map<Method, Int> = Map(),
  since_rejection: Map<Method, Int> = Map(),
}

const not_passed = -1

fn Model.owed(self) -> List<Method> {
  Method.all.filter(method => {
    (@planned.has(method) and (@on_this_weld.get(method) else not_passed) < @wait)
      or (@since_rejection.get(method) is some(best) and best < @wait)
  })
}

fn Model.status(self) -> Status {
  if not @is_welded { return :unwelded }
  if @has_failed { return :failed }
  if @on_this_weld.is_empty() or not @owed().is_empty() { :needs_inspection } else { :accepted }
}

// Returns none if the event is to be refused.
fn Model.after(self, event: Event) -> Model? {
  var next = copy self
  match event {
    :good(gap) | :patch(gap) | :bad(gap) => {
      if @is_welded and (not @has_failed or gap < 0) { return none }
      if event is :patch(_) and not @can_patch { return none }
      day = @last_day + gap
      next = Model { ..self, is_welded: true, weld_day: day, last_day: day, on_this_weld: Map() }
      next.can_patch = event is not :bad(_)
      if event is not :patch(_) {
        for method, _ in @since_rejection { next.since_rejection[method] = not_passed }
      }
    }
    :passes(gap, method) | :cracks(gap, method) => {
      age = @last_day + gap - @weld_day
      if not @is_welded or @has_failed or age < 0 { return none }
      next.last_day += max(0, gap)
      next.has_result = true
      next.on_this_weld[method] = max(age, @on_this_weld.get(method) else not_passed)
      if event is :cracks(_, _) {
        next.since_rejection[method] = not_passed
      } else if @since_rejection.get(method) is some(best) {
        next.since_rejection[method] = max(best, age)
      }
    }
    :adds(method) => next.planned.push(method)
    :drops(method) => {
      if @has_result and @planned.has(method) { return none }
      next.planned.retain(other => other != method)
    }
    :waits(wait) => {
      if @has_result and wait < @wait { return none }
      next.wait = wait
    }
  }

  if next.planned.is_empty() and next.wait > 0 { return none }
  if event is :good(_) | :patch(_) { next.has_failed = false }
  if event is :bad(_) | :cracks(_, _) {
    next = Model { ..next, has_failed: true, has_result: true, failures: @failures + 1 }
  }

  next
}

fn Event.step(self, model: Model) -> JointChange {
  day = match self {
    :good(gap) | :patch(gap) | :bad(gap) | :passes(gap, _) | :cracks(gap, _) => model.last_day + gap
    else => model.last_day
  }

  date = january(1).plus_days(day - 1) else panic("no history is that long")
  match self {
    :good(_) => :weld(Weld { ..good_weld(), day: date })
    :patch(_) => :weld(Weld { ..good_weld(), day: date, extent: :local })
    :bad(_) => :weld(Weld { ..bad_weld(), day: date })
    :passes(_, method) => :inspect(Inspection { ..inspected(:accepted), day: date, method })
    :cracks(_, method) => :inspect(Inspection { ..inspected(:rejected(:crack)), day: date, method })
    :adds(method) => :plan(plan_of(model.planned + [method], model.wait))
    :drops(method) => :plan(plan_of(model.planned.filter(other => other != method), model.wait))
    :waits(wait) => :plan(plan_of(model.planned, wait))
  }
}

fn record(edit joint: Joint, event: Event, model: Model) {
  joint.take_step(event.step(model), known_date("2028-08-31"))
}

fn expect_model_agrees(events: [Event]) {
  var joint = Joint(stiffener), model = Model {}
  for event in events {
    if model.after(event) is some(next) {
      record(edit joint, event, model)
      model = next
    } else {
      expect record(edit joint, event, model) fails _
    }

    expect joint.status_if_unreleased() == model.status()
      and joint.failure_count() == model.failures
    if model.status() == :needs_inspection { expect joint.owed_methods() == model.owed() }
  }
}

test "any run of plans, welds and inspections ends as a plain model says" (events: List<Event>) {
  expect_model_agrees(events)
}

// Events that are drawn one by one seldom add up to several repairs.
test "so does any run of repairs" (repairs: List<(Method, Bool, List<Method>)>) {
  var events: List<Event> = [:good(0)]
  for (rejected_by, is_local, passed) in repairs {
    events.push(:cracks(0, rejected_by))
    events.push(if is_local { :patch(0) } else { :good(0) })
    for method in passed { events.push(:passes(0, method)) }
  }

  expect_model_agrees(events)
}
