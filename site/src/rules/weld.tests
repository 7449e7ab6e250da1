import ./fixtures { fillet, gentle_pass, good_weld, strong_pass }
import ./units { known_date }

test "a weld that keeps to its procedure, by a qualified welder, has no findings" {
  expect good_weld().findings(fillet) == [] and good_weld().conforms(fillet)
}

test "passes that each fit a different procedure fail under every one" {
  mixed = Weld { ..good_weld(), passes: [strong_pass, gentle_pass, strong_pass] }
  expect mixed.findings(fillet) == [:pass(1)]
  expect Weld { ..mixed, procedure: :wps_102 }.findings(fillet) == [:pass(0), :pass(2)]
  expect Procedure.all.all(procedure => not Weld { ..mixed, procedure }.conforms(fillet))
}

test "the procedure has to cover the shape, the position and both plates" {
  expect good_weld().findings(Seam { ..fillet, shape: :groove }) == [:shape]
  expect Weld { ..good_weld(), position: :overhead }.findings(fillet) == [:position]
  for plates in [Plates { first: 5.9, second: 20.0 }, Plates { first: 12.0, second: 40.1 }] {
    expect good_weld().findings(Seam { ..fillet, plates }) == [:plates]
  }
}

test "the welder is judged on the day of the weld" {
  weld = Weld { ..good_weld(), welder: :lindqvist }
  expect weld.findings(fillet) == []
  expect Weld { ..weld, day: known_date("2026-12-15") }.findings(fillet) == [:welder]
}
