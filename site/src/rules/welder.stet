// The welders and their qualifications, which are all made up.
import time { Date }
import ./terms { Position, Process }
import ./units { Limits, Plates, Tenths, between, known_date }

pub table Welder | full_name: Str   | stamp: Str {
  okafor         | "Ada Okafor"     | "W11"
  lindqvist      | "Nils Lindqvist" | "W14"
  reyes          | "Marta Reyes"    | "W23"
  tanaka         | "Jun Tanaka"     | "W27"
  novak          | "Petr Novak"     | "W32"
}

pub data Qualification {
  number: Text,
  welder: Welder,
  process: Process,
  positions: List<Position>,
  plates: Limits<Tenths>,
  valid: Limits<Date>,
}

const level: List<Position> = [:flat, :horizontal]
const upright: List<Position> = [:flat, :horizontal, :vertical]
const anywhere: List<Position> = [:flat, :horizontal, :vertical, :overhead]

// Saved welds are judged by these rows. So a renewal is a new row, and the old one stays. Enter
// each new row in register.tests too.
pub const qualifications: List<Qualification> = [
  issue("Q-1101", :okafor, :flux_cored, anywhere, (3.0, 60.0), "2025-09-01", "2028-08-31"),
  issue("Q-1102", :okafor, :stick, anywhere, (3.0, 40.0), "2026-10-01", "2031-09-30"),
  issue("Q-1401", :lindqvist, :flux_cored, upright, (3.0, 40.0), "2024-12-01", "2026-11-30"),
  issue("Q-1402", :lindqvist, :flux_cored, upright, (3.0, 40.0), "2026-12-21", "2029-12-20"),
  issue("Q-2301", :reyes, :flux_cored, level, (3.0, 60.0), "2026-03-15", "2029-03-14"),
  issue("Q-2302", :reyes, :flux_cored, anywhere, (3.0, 20.0), "2026-06-01", "2028-05-31"),
  issue("Q-2701", :tanaka, :submerged_arc, [:flat], (10.0, 80.0), "2026-02-01", "2031-01-31"),
  issue("Q-2702", :tanaka, :solid_wire, level, (3.0, 20.0), "2025-05-01", "2028-04-30"),
  issue("Q-3201", :novak, :stick, upright, (3.0, 25.0), "2024-07-01", "2026-06-30"),
  issue("Q-3202", :novak, :solid_wire, level, (3.0, 12.0), "2025-02-01", "2027-01-31"),
]

fn issue(
  number: Str,
  welder: Welder,
  process: Process,
  positions: [Position],
  plates: (Tenths, Tenths),
  first_day: Str,
  last_day: Str,
) -> Qualification {
  valid = between(known_date(first_day), known_date(last_day))
  Qualification { number, welder, process, positions, plates: between(plates.0, plates.1), valid }
}

// What a welder is asked to do.
pub data Work { process: Process, position: Position, plates: Plates }

// This leaves the date aside.
pub fn Qualification.covers(self, work: Work) -> Bool {
  @process == work.process and @positions.has(work.position) and work.plates.fit(@plates)
}

pub spec fn qualifies(held: Qualification, welder: Welder, work: Work, day: Date) -> Bool {
  held.welder == welder
    and held.valid.low <= day <= held.valid.high
    and held.process == work.process
    and held.positions.has(work.position)
    and held.plates.low <= work.plates.first <= held.plates.high
    and held.plates.low <= work.plates.second <= held.plates.high
}

// Finds the one qualification that lets this welder do all of the work on that day.
pub fn Welder.qualification_for(self, work: Work, day: Date) -> Qualification? {
  claim if result is some(held) {
    qualifications.has(held) and qualifies(held, self, work, day)
  }

  claim (result is none) == every held in qualifications { not qualifies(held, self, work, day) }

  qualifications.first_where(
    held => held.welder == self and held.covers(work) and held.valid.has(day)
  )
}

pub fn Welder.holds(self) -> List<Qualification> {
  qualifications.filter(held => held.welder == self)
}
