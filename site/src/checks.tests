import messages { Intl }
import ./rules/fixtures { fillet, gentle_pass, good_weld, strong_pass }
import ./rules/units { Plates }

with Intl = messages.English {}

fn complaints(weld: Weld, seam: Seam) -> List<Text> {
  checks_of(weld, seam).filter(it => it.status == :failed).flat_map(it => it.reasons)
}

test "the sentences agree with the verdict, for every procedure, welder and position" {
  for procedure in Procedure.all {
    for welder in Welder.all {
      for position in Position.all {
        for pass in [strong_pass, gentle_pass] {
          weld = Weld { ..good_weld(), procedure, welder, position, passes: [pass] }
          expect complaints(weld, fillet).is_empty() == weld.conforms(fillet)
        }
      }
    }
  }
}

test "each way that a procedure and a welder fall short is named" {
  thick = Seam { shape: :groove, plates: Plates { first: 12.0, second: 45.0 } }
  expect complaints(Weld { ..good_weld(), welder: :reyes, position: :overhead }, thick) == [
    "It isn't approved for groove welds.",
    "It isn't approved for the overhead position.",
    "It's for 6–40 mm plate, and this is 12 + 45 mm.",
    "Q-2301 is only for 3–60 mm plate (flat, horizontal).",
    "Q-2302 is only for 3–20 mm plate (all positions).",
  ]
  expect complaints(Weld { ..good_weld(), welder: :novak }, fillet)
    == ["There's no FCAW qualification on file."]
}
