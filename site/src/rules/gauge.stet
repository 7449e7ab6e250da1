// Where one of a pass's readings sits against a procedure's limits, ready to be shown.
import ./pass { Pass }
import ./procedure { Procedure, Reading }

pub type Side = under | within | over

// `percent` is 0 at the lower limit and 100 at the upper, and goes on past both.
pub data Gauge { figure: Text, side: Side, percent: Int }

pub fn gauge(procedure: Procedure, pass: Pass, reading: Reading) -> Gauge {
  claim (result.side == :within) == procedure.allows_reading(pass, reading)

  limits = procedure.limits()
  (volts, heat) = (pass.voltage, pass.heat_input(limits.heat))
  match reading {
    :current => place("{pass.current}", pass.current, limits.current.low, limits.current.high)
    :voltage => place("{volts}", volts.units, limits.voltage.low.units, limits.voltage.high.units)
    :speed => place("{pass.speed}", pass.speed, limits.speed.low, limits.speed.high)
    :heat => place("{heat}", heat.units, limits.heat.low.units, limits.heat.high.units)
  }
}

fn place(figure: Text, value: Int, low: Int, high: Int) -> Gauge {
  side: Side = if value < low { :under } else if value > high { :over } else { :within }
  Gauge { figure, side, percent: 100 * (value - low) / (high - low) }
}

pub fn range_text(procedure: Procedure, reading: Reading) -> Text {
  limits = procedure.limits()
  range = match reading {
    :current => "{limits.current.low}–{limits.current.high}"
    :voltage => "{limits.voltage.low}–{limits.voltage.high}"
    :speed => "{limits.speed.low}–{limits.speed.high}"
    :heat => "{limits.heat.low}–{limits.heat.high}"
  }

  "{range} {reading.unit}"
}
