// A pass is one run of the torch. Its heat input is volts × amps × 60 ÷ speed ÷ 1000, in kJ/mm.
import ./units { Amps, Heat, Limits, Speed, Volts }

pub data Pass { current: Amps, voltage: Volts, speed: Speed }

// Whether the exact heat input lies between two figures, which count hundredths of a kJ/mm. Both
// sides are multiplied out, so nothing is rounded.
pub spec fn heat_is_between(pass: Pass, low: Int, high: Int) -> Bool {
  energy = pass.voltage.units * pass.current * 60 * 100
  length = pass.speed * 1000 * 10
  low * length <= energy and energy <= high * length
}

// The heat input to the nearest hundredth, unless that would round it into the limits from outside.
// So against a limit of 2.00, a pass of 2.001 reads 2.01, and the figure that the inspector sees
// always agrees with the verdict.
pub fn Pass.heat_input(self, limits: Limits<Heat>) -> Heat {
  claim heat_is_between(self, result.units - 1, result.units + 1)
  claim limits.has(result) == heat_is_between(self, limits.low.units, limits.high.units)

  joules_a_minute = @voltage.units * @current * 6
  divisor = @speed * 10
  rounded_down = Heat.units(joules_a_minute / divisor)
  rounded_up = Heat.units(joules_a_minute.ceil_div(divisor))
  if rounded_down < limits.low and rounded_up >= limits.low { return rounded_down }
  if rounded_up > limits.high and rounded_down <= limits.high { return rounded_up }
  Heat.units((joules_a_minute + divisor / 2) / divisor)
}
