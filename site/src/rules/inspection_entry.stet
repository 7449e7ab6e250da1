// An inspection as it's being entered.
import time { Date }
import ./attempt { Verdict }
import ./terms { Defect, Method }
import ./weld { Weld }

pub type Decision = accept | reject

pub data InspectionEntry {
  inspector: Text,
  day: Date?,
  method: Method,
  decided: (Weld, Decision)? = none,
  defect: Defect? = none,
  note: Text = "",
}

// A decision counts only for the weld that it was made on, which may have been corrected since.
pub fn InspectionEntry.decision_on(self, weld: Weld) -> Decision? {
  (seen, decision) = try @decided
  if seen == weld { decision } else { none }
}

pub fn InspectionEntry.verdict_on(self, weld: Weld) -> Verdict? {
  claim (result == Verdict.accepted) == (@decided == some((weld, Decision.accept)))

  match try @decision_on(weld) {
    :accept => Verdict.accepted
    :reject => Verdict.rejected(try @defect)
  }
}
