fn refused(current: Int, voltage: Tenths, speed: Int) -> List<Reading> {
  pass = Pass { current, voltage, speed }
  Reading.all.filter(reading => not Procedure.wps_101.allows_reading(pass, reading))
}

test "a reading may sit on either limit, and go no further" {
  expect refused(220, 25.0, 250) == [] and refused(300, 30.0, 450) == []
  expect refused(219, 27.0, 330) == [:current] and refused(301, 27.0, 330) == [:current]
  expect refused(260, 24.9, 330) == [:voltage] and refused(260, 30.1, 330) == [:voltage]
  expect refused(260, 27.0, 249) == [:speed] and refused(260, 27.0, 451) == [:speed]
}

test "three readings that are each allowed can still be too hot or too cold together" {
  expect refused(300, 30.0, 250) == [:heat]
  expect refused(220, 25.0, 450) == [:heat]
}

test "every procedure allows a pass in the middle of its limits" {
  for procedure in Procedure.all {
    limits = procedure.limits()
    expect procedure.allows(Pass {
      current: (limits.current.low + limits.current.high) / 2,
      voltage: (limits.voltage.low + limits.voltage.high).div(2, :down),
      speed: (limits.speed.low + limits.speed.high) / 2,
    })
  }
}
