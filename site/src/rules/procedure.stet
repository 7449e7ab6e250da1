// The approved welding procedures, which are all made up, and what each of them allows.
import ./pass { Pass, heat_is_between }
import ./terms { Position, Process, Shape }
import ./units { Heat, Limits, Tenths, between }

// Saved welds are judged by these rows. So a revised procedure is a new row, and the old one stays.
// Enter each new row in register.tests too.
pub table Procedure | code: Str | title: Str                  | process: Process {
  wps_101           | "WPS-101" | "Flux-cored fillets"        | :flux_cored
  wps_102           | "WPS-102" | "Flux-cored, all positions" | :flux_cored
  wps_103           | "WPS-103" | "Flux-cored, heavy grooves" | :flux_cored
  wps_201           | "WPS-201" | "Solid wire, light plate"   | :solid_wire
  wps_301           | "WPS-301" | "Low-hydrogen stick"        | :stick
  wps_401           | "WPS-401" | "Submerged arc"             | :submerged_arc
}

pub fn Procedure.shapes(self) -> List<Shape> {
  match self {
    :wps_101 => [:fillet]
    :wps_103 => [:groove]
    :wps_102 | :wps_201 | :wps_301 | :wps_401 => [:fillet, :groove]
  }
}

pub fn Procedure.positions(self) -> List<Position> {
  match self {
    :wps_401 => [:flat]
    :wps_101 | :wps_103 | :wps_201 => [:flat, :horizontal]
    :wps_102 | :wps_301 => [:flat, :horizontal, :vertical, :overhead]
  }
}

pub fn Procedure.plates(self) -> Limits<Tenths> {
  match self {
    :wps_101 => between(6.0, 40.0)
    :wps_102 => between(6.0, 30.0)
    :wps_103 => between(16.0, 60.0)
    :wps_201 => between(3.0, 16.0)
    :wps_301 => between(5.0, 40.0)
    :wps_401 => between(12.0, 80.0)
  }
}

// The limits on each pass.
pub data PassLimits {
  current: Limits<Int>,
  voltage: Limits<Tenths>,
  speed: Limits<Int>,
  heat: Limits<Heat>,
}

fn pass_limits(
  amps: (Int, Int),
  volts: (Tenths, Tenths),
  speed: (Int, Int),
  heat: (Heat, Heat),
) -> PassLimits {
  PassLimits {
    current: between(amps.0, amps.1),
    voltage: between(volts.0, volts.1),
    speed: between(speed.0, speed.1),
    heat: between(heat.0, heat.1),
  }
}

pub fn Procedure.limits(self) -> PassLimits {
  match self {
    :wps_101 => pass_limits((220, 300), (25.0, 30.0), (250, 450), (0.90, 1.80))
    :wps_102 => pass_limits((160, 230), (22.0, 26.0), (120, 300), (0.90, 2.20))
    :wps_103 => pass_limits((250, 340), (27.0, 32.0), (220, 420), (1.20, 2.40))
    :wps_201 => pass_limits((180, 280), (22.0, 29.0), (300, 550), (0.55, 1.40))
    :wps_301 => pass_limits((100, 180), (20.0, 26.0), (80, 220), (0.90, 2.50))
    :wps_401 => pass_limits((450, 700), (28.0, 36.0), (350, 650), (1.50, 3.50))
  }
}

pub table Reading | label: Str   | unit: Str {
  current         | "Current"    | "A"
  voltage         | "Voltage"    | "V"
  speed           | "Speed"      | "mm/min"
  heat            | "Heat input" | "kJ/mm"
}

pub fn Procedure.allows_reading(self, pass: Pass, reading: Reading) -> Bool {
  limits = @limits()
  match reading {
    :current => limits.current.has(pass.current)
    :voltage => limits.voltage.has(pass.voltage)
    :speed => limits.speed.has(pass.speed)
    :heat => limits.heat.has(pass.heat_input(limits.heat))
  }
}

pub spec fn is_inside(pass: Pass, limits: PassLimits) -> Bool {
  limits.current.low <= pass.current <= limits.current.high
    and limits.voltage.low <= pass.voltage <= limits.voltage.high
    and limits.speed.low <= pass.speed <= limits.speed.high
    and heat_is_between(pass, limits.heat.low.units, limits.heat.high.units)
}

pub fn Procedure.allows(self, pass: Pass) -> Bool {
  claim result == is_inside(pass, @limits())

  Reading.all.all(reading => @allows_reading(pass, reading))
}
