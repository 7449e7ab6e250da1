import ./units { between }

const limits: Limits<Heat> = between(1.00, 2.00)

fn heat(current: Amps, voltage: Volts, speed: Speed) -> Heat {
  Pass { current, voltage, speed }.heat_input(limits)
}

test "heat input is volts × amps × 60 ÷ speed ÷ 1000, to the nearest hundredth" {
  expect heat(250, 28.0, 300) == 1.40
  expect heat(265, 27.5, 320) == 1.37  // 1.3664
  expect heat(240, 26.0, 330) == 1.13  // 1.1345
}

test "a pass that's exactly on a limit stays on it" {
  expect heat(400, 25.0, 300) == 2.00
  expect heat(200, 25.0, 300) == 1.00
}

test "a pass that's just outside a limit isn't rounded into it" {
  expect heat(345, 29.0, 300) == 2.01  // 2.001
  expect heat(200, 25.0, 301) == 0.99  // 0.9967
}

test "the most extreme readings can be worked out" {
  expect heat(9999, 999.9, 1) == 599_880.01
  expect heat(1, 0.1, 99_999) == 0.00
}
