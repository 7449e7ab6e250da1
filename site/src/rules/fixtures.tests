// Values that several files of tests start from.
import time { Date }
import ./attempt { Inspection, Verdict }
import ./joint { Setup }
import ./pass { Pass }
import ./units { Plates }
import ./weld { Seam, Weld }

pub const fillet = Seam { shape: :fillet, plates: Plates { first: 12.0, second: 20.0 } }

// Of the flux-cored procedures for fillets, only WPS-101 allows the first, and only WPS-102 the
// second.
pub const strong_pass = Pass { current: 260, voltage: 27.0, speed: 330 }
pub const gentle_pass = Pass { current: 190, voltage: 24.0, speed: 200 }

// The samples, as the first version saved them (see formats.stet).
const first_version: [u8] = embed "first_version.json"

pub fn first_version_records() -> Text { first_version.utf8_lossy() }

// P-1's file, as it was downloaded when an acceptance still counted once its weld was cut out. It
// was released with a full reweld that had no magnetic particle inspection.
const earlier_file: [u8] = embed "earlier_release.json"

pub fn earlier_release() -> Text { earlier_file.utf8_lossy() }

pub fn january(day: Int) -> Date { Date.of(2027, 1, day) else panic("January has no such day") }

pub fn good_weld(day: Int = 4) -> Weld {
  Weld {
    extent: :whole,
    procedure: :wps_101,
    welder: :okafor,
    day: january(day),
    position: :flat,
    passes: [strong_pass, strong_pass],
  }
}

pub fn bad_weld(day: Int = 4) -> Weld {
  Weld { ..good_weld(day: day), passes: [strong_pass, gentle_pass] }
}

pub const friday = january(8)
pub const stiffener = Setup { detail: :stiffener, distance: 3000, plates: fillet.plates }

pub fn inspected(verdict: Verdict, day: Int = 4) -> Inspection {
  Inspection { inspector: "Ines", day: january(day), method: :ultrasonic, verdict, note: "" }
}
