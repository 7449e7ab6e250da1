import messages { Intl }
import ./rules/fixtures { fillet, gentle_pass, good_weld, strong_pass }
import ./rules/attempt { Attempt }
import ./rules/terms { Shape }
import ./rules/units { Limits, Plates, Tenths }
import ./rules/welder { qualifications }
import ./words { failure_text }

with Intl = messages.English {}

fn complaints(weld: Weld, seam: Seam) -> List<Text> {
  checks_of(weld, seam).filter(it => it.answer == :not_met).flat_map(it => it.reasons)
}

test "the sentences agree with the verdict, for every procedure, welder and position" {
  for procedure in Procedure.all {
    for welder in Welder.all {
      for position in Position.all {
        for pass in [strong_pass, gentle_pass] {
          weld = Weld { ..good_weld(), procedure, welder, position, passes: [pass] }
          expect complaints(weld, fillet).is_empty() == weld.conforms(fillet)
        }
      }
    }
  }
}

test "each way that a procedure and a welder fall short is named" {
  thick = Seam { shape: :groove, plates: Plates { first: 12.0, second: 45.0 } }
  expect complaints(Weld { ..good_weld(), welder: :reyes, position: :overhead }, thick) == [
    "It isn't approved for groove welds.",
    "It isn't approved for the overhead position.",
    "It's for 6–40 mm plate, and this is 12 + 45 mm.",
    "Q-2301 is only for 3–60 mm plate (flat, horizontal).",
    "Q-2302 is only for 3–20 mm plate (all positions).",
  ]
  expect complaints(Weld { ..good_weld(), welder: :novak }, fillet)
    == ["There's no FCAW qualification on file."]
}

// A weld that's drawn from all possible readings would always fail, so these lie around the limits.
fn spot(roll: u8, low: Int, high: Int) -> Int {
  match roll {
    1 => low - 1
    2 => low
    3 => high
    4 => high + 1
    else => (low + high) / 2
  }
}

fn whole_near(limits: Limits<Int>, roll: u8) -> Int { spot(roll % 16, limits.low, limits.high) }

fn tenths_near(limits: Limits<Tenths>, roll: u8) -> Tenths {
  Tenths.units(spot(roll % 16, limits.low.units, limits.high.units))
}

fn day_near(valid: Limits<Date>, roll: u8) -> Date {
  days = spot(roll % 8, 0, time.days_between(valid.low, valid.high))
  valid.low.plus_days(days) else panic("that's far from the calendar's end")
}

data Rolls {
  procedure: Procedure,
  shape: Shape,
  position: Position,
  qualification: u8,
  day: u8,
  plates: (u8, u8),
  passes: List<(u8, u8, u8)>,
} where 1 <= passes.size <= 5

fn rolled_weld(rolls: Rolls) -> (Weld, Seam) {
  (procedure, limits) = (rolls.procedure, rolls.procedure.limits())
  held = qualifications[Int(rolls.qualification) % qualifications.size]
  passes = rolls.passes.map(((current, voltage, speed)) => Pass {
    current: whole_near(limits.current, current),
    voltage: tenths_near(limits.voltage, voltage),
    speed: whole_near(limits.speed, speed),
  })

  day = day_near(held.valid, rolls.day)
  weld = Weld {
    extent: :whole,
    procedure,
    welder: held.welder,
    day,
    position: rolls.position,
    passes,
  }

  first = tenths_near(procedure.plates(), rolls.plates.0)
  second = tenths_near(held.plates, rolls.plates.1)
  (weld, Seam { shape: rolls.shape, plates: Plates { first, second } })
}

test "the sentences name just what's wrong, on any steel, day and passes" (rolls: Rolls) {
  (weld, seam) = rolled_weld(rolls)
  findings = weld.findings(seam)
  is_misfit = findings.any(it => it is :shape | :position | :plates)
  has_bad_pass = findings.any(it => it is :pass(_))

  checks = checks_of(weld, seam)
  expect checks[0].title.contains("doesn't cover") == is_misfit
  expect checks[1].title.contains("wasn't qualified") == findings.has(:welder)
  expect checks[2].title.contains("Not every pass") == has_bad_pass
  expect checks.all(it => it.answer == :met or not it.reasons.is_empty())
  for index in 0..weld.passes.size {
    expect checks[2].reasons.any(it => it.starts_with("Pass {index + 1}:"))
      == findings.has(:pass(index))
  }

  expect checks_so_far(Entry.from_weld(weld), seam) == checks

  cause = failure_text(Attempt(weld), seam)
  expect cause.contains("wrong procedure") == is_misfit
  expect cause.contains("welder not qualified") == findings.has(:welder)
  expect cause.contains("out of limits") == has_bad_pass

  // The run reports this line as not reached if no good weld of several passes is ever rolled.
  if weld.conforms(seam) and weld.passes.size > 1 { expect cause == "" }
}
