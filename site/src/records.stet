// The records, which are saved in the browser. Other files change them only by these functions.
import locale
import storage
import time { Date }
import widgets/toasts
import ./drafts
import ./rules/beam { Beam }
import ./rules/joint { Setup }
import ./rules/plant { Change, Plant }
import ./rules/refusal { Refusal }
import ./rules/samples { sample_plant }
import ./words { refusal_text }

live store = storage.slot("records", sample_plant(), area: :unsent)

pub live beams = @store.value.beams
pub live is_unreadable = @store.is_unreadable

pub fn today() -> Date {
  // It's the inspector's own date, whenever the browser knows her time zone.
  claim any locale.local_date(now, zone) returned local {
    Clock.now returned now and zone == "" and (local is none or local == result)
  }

  locale.local_date(Clock.now()) else time.date(Clock.now())
}

// A slot goes on showing a change that it couldn't save, so this takes such a change back.
fn save<R: Owned>(make_change: pure fn(edit Plant) -> R fails Refusal) -> R {
  (earlier, answer) = @store.change(plant => (copy plant, make_change(edit plant)))
  if @store.has_failed {
    @store.change(plant => plant = copy earlier)
    fail Refusal.not_saved
  }

  answer
}

// Returns the beam's id.
pub fn add_beam(beam: Beam) -> Int {
  day = today()
  id = save(plant => plant.add(beam, day))

  // Ids and numbers start over if the records are damaged, so an old draft may have this one.
  drafts.forget_beam(id)
  id
}

pub fn remove_beam(id: Int, seen: Beam) { save(plant => plant.remove(id, seen)) }

// Returns the joint's number.
pub fn add_joint(id: Int, setup: Setup) -> Int {
  number = save(plant => plant.add_joint(id, setup))
  drafts.forget_joint(id, number)
  number
}

pub fn apply(id: Int, change: Change) {
  day = today()
  save(plant => plant.change(id, change, day))
}

// For a refusal that has no form left to show it in.
pub fn warn(refusal: Refusal) { toasts.show(refusal_text(refusal), kind: :warning) }

// Returns whether the change was made.
pub fn apply_or_warn(id: Int, change: Change) -> Bool {
  apply(id, change) catch refusal {
    warn(refusal)
    return false
  }

  true
}
