// One try at a joint: a weld, and the inspections of that weld and no other.
import json { Json }
import time { Date }
import ./terms { Defect, Method }
import ./weld { Seam, Weld }

pub type Verdict = accepted | rejected(Defect)

pub data Inspection { inspector: Text, day: Date, method: Method, verdict: Verdict, note: Text }

pub data Attempt { weld: Weld, inspections: List<Inspection> }

pub Attempt is Json {
  version = 2
  fn upgrade(take old: AttemptV1) -> Attempt {
    Attempt { weld: old.weld, inspections: if old.inspection is some(only) { [only] } else { [] } }
  }
}

// Older records and files have at most one inspection for a weld.
data AttemptV1 { weld: Weld, inspection: Inspection? = none }
pub AttemptV1 is Json

pub table Status | label: Str {
  failed         | "Needs repair"
  uninspected    | "Needs inspection"
  unwelded       | "Not welded"
  accepted       | "Accepted"
}

pub fn Attempt.new(weld: Weld) -> Attempt {
  claim result.weld == weld and result.inspections.is_empty()

  Attempt { weld, inspections: [] }
}

pub fn Attempt.rejection(self) -> read Inspection? {
  claim (result is none) == every own in @inspections { own.verdict == :accepted }
  claim if result is some(found) { @inspections.has(found) and found.verdict is :rejected(_) }

  @inspections.last_where(inspection => inspection.verdict is :rejected(_))
}

pub fn Attempt.status(self, seam: Seam) -> Status {
  spec has_passed = not @inspections.is_empty()
    and every inspection in @inspections { inspection.verdict == :accepted }
  claim (result == :accepted) == (@weld.conforms(seam) and has_passed)
  claim (result == :uninspected) == (@weld.conforms(seam) and @inspections.is_empty())
  claim result != :unwelded

  if not @weld.conforms(seam) or @rejection() is not none { return :failed }
  if @inspections.is_empty() { :uninspected } else { :accepted }
}

pub fn Attempt.last_day(self) -> Date {
  spec count = @inspections.size
  claim result == if count == 0 { @weld.day } else { @inspections[count - 1].day }

  @inspections.last()?.day else @weld.day
}
