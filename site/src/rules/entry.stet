// A weld as it's being entered, with its readings just as they were typed.
import time { Date }
import ./joint { Joint }
import ./pass { Pass }
import ./procedure { Procedure, Reading }
import ./terms { Position }
import ./units { Amps, Speed, Tenths, Volts, read_tenths }
import ./weld { Extent, Weld }
import ./welder { Welder }

pub data Row { current: Text = "", voltage: Text = "", speed: Text = "" }

pub data Entry {
  extent: Extent = :whole,
  procedure: Procedure? = none,
  welder: Welder? = none,
  day: Date? = none,
  position: Position? = none,
  rows: List<Row> = [Row {}],
}

// What's still to be entered. `pass` has the row's index.
pub type Gap = procedure | position | welder | day | pass(Int, Reading)

// Heat input is worked out, so it's never typed.
pub fn Row.typed(self, reading: Reading) -> Str {
  match reading {
    :current => @current
    :voltage => @voltage
    :speed => @speed
    :heat => ""
  }
}

pub fn Row.set(edit self, reading: Reading, text: Str) {
  claim every other: Reading {
    @typed(other)
      == if other == reading and other != :heat { text } else { (old self).typed(other) }
  }

  match reading {
    :current => @current = text
    :voltage => @voltage = text
    :speed => @speed = text
    :heat => {}
  }
}

fn Row.amps(self) -> Amps? { Amps.of(try @current.trim().to_int()) }

fn Row.volts(self) -> Volts? { Volts.of(try read_tenths(@voltage)) }

fn Row.travel(self) -> Speed? { Speed.of(try @speed.trim().to_int()) }

// Each of the pass's readings is the number in its own column.
spec fn reads_as(row: Row, pass: Pass) -> Bool {
  row.current.trim().to_int() == pass.current
    and Tenths.read(row.voltage.trim().replace(",", ".")) == pass.voltage
    and row.speed.trim().to_int() == pass.speed
}

pub fn Row.pass(self) -> Pass? {
  claim every pass: Pass { (result == pass) == reads_as(self, pass) }

  Pass { current: try @amps(), voltage: try @volts(), speed: try @travel() }
}

pub fn Row.is_blank(self) -> Bool {
  claim result == every reading: Reading { @typed(reading).is_blank() }

  @current.is_blank() and @voltage.is_blank() and @speed.is_blank()
}

fn Row.lacks(self, reading: Reading) -> Bool {
  match reading {
    :current => @amps() is none
    :voltage => @volts() is none
    :speed => @travel() is none
    :heat => @pass() is none
  }
}

// A repair starts from the weld that failed. Who made it and when are never assumed, since its
// qualification depends on them.
pub fn Entry.next_for(joint: Joint) -> Entry {
  failed = joint.attempts.last() else return Entry {}
  Entry {
    extent: if joint.local_procedure() is none { :whole } else { :local },
    procedure: failed.weld.procedure,
    position: failed.weld.position,
  }
}

pub fn Entry.from_weld(weld: Weld) -> Entry {
  Entry {
    extent: weld.extent,
    procedure: weld.procedure,
    welder: weld.welder,
    day: weld.day,
    position: weld.position,
    rows: weld.passes.map(it => Row {
      current: "{it.current}",
      voltage: "{it.voltage}",
      speed: "{it.speed}",
    }),
  }
}

// Whether it holds anything that the joint's form doesn't start with.
pub fn Entry.is_begun_for(self, joint: Joint) -> Bool {
  Entry { ..self, rows: [] } != Entry { ..Entry.next_for(joint), rows: [] }
    or @rows.any(row => not row.is_blank())
}

// A pass for each row, which is none if it can't be read. Blank rows at the end don't count.
pub fn Entry.passes(self) -> List<Pass?> {
  claim result.size <= @rows.size and (result.is_empty() or not @rows[result.size - 1].is_blank())
  claim every i in 0..@rows.size {
    if i < result.size { result[i] == @rows[i].pass() } else { @rows[i].is_blank() }
  }

  last = @rows.find_last_where(row => not row.is_blank()) else return []
  @rows[..last + 1].map(row => row.pass())
}

// Something has been typed, and every row down to it can be read.
spec fn are_filled_in(rows: [Row]) -> Bool {
  any row in rows { not row.is_blank() } and every last in 0..rows.size {
    rows[last].is_blank() or every i in 0..=last { rows[i].pass() is not none }
  }
}

// The weld is the one that was entered. It has each pass that was typed, in order, and no other.
// So a pass that's hard to read is never just left out and unchecked.
pub spec fn is_entry_of(entry: Entry, weld: Weld) -> Bool {
  entry.extent == weld.extent
    and entry.procedure == weld.procedure
    and entry.position == weld.position
    and entry.welder == weld.welder
    and entry.day == weld.day
    and weld.passes.size <= entry.rows.size
    and not entry.rows[weld.passes.size - 1].is_blank()
    and every i in 0..entry.rows.size {
      if i < weld.passes.size {
        reads_as(entry.rows[i], weld.passes[i])
      } else {
        entry.rows[i].is_blank()
      }
    }
}

pub fn Entry.to_weld(self) -> Weld {
  spec has_fields = (@procedure, @position, @welder, @day) is (some(_), some(_), some(_), some(_))
  claim succeeds == (has_fields and are_filled_in(@rows))
  claim if succeeds { is_entry_of(self, result) }

  Weld {
    extent: @extent,
    procedure: @procedure else fail Gap.procedure,
    position: @position else fail Gap.position,
    welder: @welder else fail Gap.welder,
    day: @day else fail Gap.day,
    passes: @complete_passes(),
  }
}

fn Entry.complete_passes(self) -> List<Pass> {
  var passes = List<Pass>()
  for index, entered in @passes() {
    pass = entered else {
      lacking = Reading.all.first_where(reading => @rows[index].lacks(reading))
      fail Gap.pass(index, lacking else panic("a row with no pass lacks a reading"))
    }

    passes.push(pass)
  }

  if passes.is_empty() { fail Gap.pass(0, :current) }
  passes
}
