// The quantities that an inspector writes down. They're exact, so that a reading which sits on a
// limit is never pushed over it by rounding. Their bounds are far beyond any real weld's.
import time { Date }

pub type Amps = Int where 1 <= it <= 9999

pub type Tenths = Decimal(1)
pub type Volts = Tenths where 0.1 <= it <= 999.9

// Reads a voltage or a thickness as it was typed, and never rounds it. Some keyboards for numbers
// have a comma, and no point.
pub fn read_tenths(typed: Str) -> Tenths? { Tenths.read(typed.trim().replace(",", ".")) }

// How fast the torch travels, in mm/min.
pub type Speed = Int where 1 <= it <= 99_999

// A plate's thickness, in mm.
pub type Thickness = Tenths where 0.1 <= it <= 999.9, "Enter from 0.1 to 999.9 mm."

// A distance along a beam, in mm.
pub type Distance = Int where 0 <= it <= 999_999, "Enter a whole number of millimeters."

// Heat input, in kJ/mm.
pub type Heat = Decimal(2)

// Both ends are inside the limits.
pub data Limits<T> { low: T, high: T }

pub fn between<T: Owned>(take low: T, take high: T) -> Limits<T> { Limits { low, high } }

pub fn Limits.has<T: Ordered>(self, value: T) -> Bool { @low <= value and value <= @high }

// The two plates that a joint joins.
pub data Plates { first: Thickness, second: Thickness }

pub fn Plates.fit(self, limits: Limits<Tenths>) -> Bool {
  limits.has(@first) and limits.has(@second)
}

// Reads a date that's written in the source.
pub fn known_date(text: Str) -> Date { Date.parse(text) else panic("that isn't a date") }
