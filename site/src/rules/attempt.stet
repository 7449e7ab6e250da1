// One try at a joint: a weld, and the inspection of that weld and no other.
import time { Date }
import ./terms { Defect, Method }
import ./weld { Seam, Weld }

pub type Verdict = accepted | rejected(Defect)

pub data Inspection { inspector: Text, day: Date, method: Method, verdict: Verdict, note: Text }

pub data Attempt { weld: Weld, inspection: Inspection? = none }

pub table Status | label: Str {
  failed         | "Needs repair"
  uninspected    | "Needs inspection"
  unwelded       | "Not welded"
  accepted       | "Accepted"
}

pub fn Attempt.status(self, seam: Seam) -> Status {
  claim (result == :accepted) == (@weld.conforms(seam) and @inspection?.verdict == Verdict.accepted)
  claim (result == :uninspected) == (@weld.conforms(seam) and @inspection is none)
  claim result != :unwelded

  if not @weld.conforms(seam) { return :failed }
  inspection = @inspection else return :uninspected
  if inspection.verdict is :accepted { :accepted } else { :failed }
}

pub fn Attempt.last_day(self) -> Date { @inspection?.day else @weld.day }
