// One try at a joint: a weld, and the inspections of that weld and no other.
import json { Json }
import time { Date }
import ./plan { Wait }
import ./terms { Defect, Method }
import ./weld { Seam, Weld }

pub type Verdict = accepted | rejected(Defect)

pub data Inspection { inspector: Text, day: Date, method: Method, verdict: Verdict, note: Text }

// The inspections are in the order entered, which a late report puts out of the dates' order.
pub data Attempt { weld: Weld, inspections: List<Inspection> }

pub Attempt is Json {
  version = 2
  fn upgrade(take old: AttemptV1) -> Attempt {
    Attempt { weld: old.weld, inspections: if old.inspection is some(only) { [only] } else { [] } }
  }
}

// A weld's short form (see formats.stet).
data AttemptV1 { weld: Weld, inspection: Inspection? = none }
pub AttemptV1 is Json

// How far a joint, or one of its welds, has come.
pub table Status   | label: Str {
  failed           | "Needs repair"
  needs_inspection | "Needs inspection"
  unwelded         | "Not welded"
  accepted         | "Accepted"
}

pub fn Attempt.new(weld: Weld) -> Attempt {
  claim result.weld == weld and result.inspections.is_empty()

  Attempt { weld, inspections: [] }
}

pub fn Attempt.rejection(self) -> read Inspection? {
  claim (result is none) == every own in @inspections { own.verdict == :accepted }
  claim if result is some(found) { @inspections.has(found) and found.verdict is :rejected(_) }

  @inspections.last_where(inspection => inspection.verdict is :rejected(_))
}

pub fn Attempt.has_failed(self, seam: Seam) -> Bool {
  spec was_rejected = any own in @inspections { own.verdict is :rejected(_) }
  claim result == (was_rejected or not @weld.conforms(seam))

  not @weld.conforms(seam) or @rejection() is not none
}

pub fn Attempt.has_result(self, seam: Seam) -> Bool {
  claim result == not (@inspections.is_empty() and @weld.conforms(seam))

  not @inspections.is_empty() or @has_failed(seam)
}

pub fn Attempt.was_rejected_by(self, method: Method) -> Bool {
  claim result == any own in @inspections { own.method == method and own.verdict is :rejected(_) }

  @inspections.any(own => own.method == method and own.verdict != :accepted)
}

pub spec fn counts(inspection: Inspection, weld: Weld, wait: Int) -> Bool {
  inspection.verdict == :accepted and inspection.day.day_number() >= weld.day.day_number() + wait
}

// Only an acceptance can be too early. A rejection fails the weld whenever it comes.
pub fn Inspection.is_too_early(self, weld: Weld, wait: Wait) -> Bool {
  claim result == (@verdict == :accepted and not counts(self, weld, wait))

  @verdict == :accepted and time.days_between(weld.day, @day) < wait
}

pub fn Attempt.has_passed(self, method: Method, wait: Wait) -> Bool {
  claim result == any own in @inspections { own.method == method and counts(own, @weld, wait) }

  @inspections.any(own => {
    own.method == method and own.verdict == :accepted and not own.is_too_early(@weld, wait)
  })
}

// Only for a weld that conforms. Its welder was qualified on its day, so that isn't in year 9999.
pub fn Attempt.first_day_that_counts(self, wait: Wait) -> Date {
  claim result.day_number() == @weld.day.day_number() + wait

  @weld.day.plus_days(wait) else panic("no welder is qualified that far ahead")
}

pub fn Attempt.last_day(self) -> Date {
  claim every own in @inspections { own.day <= result }
  claim if @inspections.is_empty() {
    result == @weld.day
  } else {
    any own in @inspections { own.day == result }
  }

  @inspections.max_by(own => own.day)?.day else @weld.day
}

// The inspection with the latest date, or of several, the last that was entered.
pub fn Attempt.final_inspection(self) -> read Inspection? {
  claim (result is none) == @inspections.is_empty()
  claim if result is some(final) {
    (every own in @inspections { own.day <= final.day }) and any i in 0..@inspections.size {
      @inspections[i] == final
        and every later in i + 1..@inspections.size { @inspections[later].day < final.day }
    }
  }

  day = @last_day()
  @inspections.last_where(own => own.day == day)
}
