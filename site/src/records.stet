// The records, which are saved in the browser. Other files change them only by these functions.
import json
import locale
import storage
import time { Date }
import widgets/toasts
import ./damaged_texts
import ./drafts
import ./rules/beam { Beam }
import ./rules/joint { Joint, Setup }
import ./rules/plant { Change, Opening, Plant }
import ./rules/refusal { Refusal }
import ./rules/salvage { salvage }
import ./rules/samples { sample_plant }
import ./rules/saved_text { saved_text }
import ./words { refusal_text }

const key = "records"

live store = storage.slot(key, sample_plant(), to_text: saved_text, area: :unsent)

// The saved text, while it can't be read whole. It stays in place until there's a change to save.
var unreadable = find_unreadable()
live salvaged = salvage(try @unreadable)
live other_tabs = storage.watch(key, on.outside_change: look_again())

pub live beams = if @salvaged is some(plant) { plant.beams } else { @store.value.beams }
pub live are_stand_ins = @unreadable is not none and @salvaged is none

// Each damaged text that hasn't been discarded, even one that there's no room to set aside.
pub live damaged = if @unreadable is some(text) and not damaged_texts.all.has(text) {
  damaged_texts.all + [text]
} else {
  damaged_texts.all
}

fn find_unreadable() -> Text? {
  if @store.is_unreadable { Storage.get(:unsent, key) } else { none }
}

fn look_again() {
  @store.read_again()
  @unreadable = find_unreadable()
}

// This doesn't wait for a save, since more damage may come first. If it fails, a save tries again.
task set_aside {
  restart on @unreadable

  if @unreadable is some(text) { _ = damaged_texts.keep(text) }
}

// Saves the records that are shown in place of the damaged text.
fn write_over(text: Str) {
  shown = saved_text(@salvaged else @store.value)
  if not Storage.set_if_unchanged(:unsent, key, text, shown) { fail Refusal.not_saved }
  look_again()
}

pub fn discard_damaged(text: Str) {
  look_again()
  if @unreadable == text { write_over(text) }
  damaged_texts.discard(text)
}

pub fn today() -> Date {
  // It's the inspector's own date, whenever the browser knows her time zone.
  claim any locale.local_date(now, zone) returned local {
    Clock.now returned now and zone == "" and (local is none or local == result)
  }

  locale.local_date(Clock.now()) else time.date(Clock.now())
}

// A slot goes on showing a change that it couldn't save, so this takes such a change back.
fn save<R: Owned>(make_change: pure fn(edit Plant) -> R fails Refusal) -> R {
  look_again()
  if copy @unreadable is some(text) {
    if not damaged_texts.keep(text) { fail Refusal.damage_not_kept }
    write_over(text)
  }

  (earlier, answer) = @store.change(plant => (copy plant, make_change(edit plant)))
  if @store.has_failed {
    @store.change(plant => plant = copy earlier)
    fail Refusal.not_saved
  }

  drop_needless_copy(earlier)
  answer
}

// A slot keeps a copy of any text whose fields a save leaves out. The second version's text loses
// nothing by being shortened, and its copy could take up half of the storage for good.
fn drop_needless_copy(earlier: Plant) {
  copy_key = "{key}.replaced"
  if Storage.get(:unsent, copy_key) is some(text) and text == json.encode(earlier) {
    _ = Storage.set(:unsent, copy_key, none)
  }
}

// Returns the beam's id.
pub fn add_beam(beam: Beam) -> Int {
  day = today()
  new_id = save(plant => plant.add(beam, day))

  // Ids and numbers start over if the records are damaged, so an old draft may have this one.
  drafts.forget_beam(new_id)
  new_id
}

// This reads the storage afresh, since a tab that was frozen may not have heard of a change yet.
pub fn opening_of(file: Beam) -> Opening {
  look_again()
  day = today()
  (@salvaged else @store.value).opening_of(file, day)
}

// The joint as it's saved now, even if this tab hasn't heard of a change to it.
pub fn current_joint(id: Int, number: Int) -> Joint? {
  look_again()
  (@salvaged else @store.value).beams.get(id)?.joints.get(number)
}

pub fn update_beam(id: Int, seen: Beam, file: Beam) {
  day = today()
  save(plant => plant.update(id, seen, file, day))
  drafts.forget_changed_joints(id, seen, file)
}

pub fn remove_beam(id: Int, seen: Beam) {
  save(plant => plant.remove(id, seen))
  drafts.forget_beam(id)
}

// Returns the joint's number.
pub fn add_joint(id: Int, setup: Setup) -> Int {
  number = save(plant => plant.add_joint(id, setup))
  drafts.forget_joint(id, number)
  number
}

pub fn apply(id: Int, change: Change) {
  day = today()
  save(plant => plant.change(id, change, day))
  drafts.forget_ended_by(id, change)
}

// For a refusal that has no form left to show it in.
pub fn warn(refusal: Refusal) { toasts.show(refusal_text(refusal), kind: :warning) }

// Returns whether the change was made.
pub fn apply_or_warn(id: Int, change: Change) -> Bool {
  apply(id, change) catch refusal {
    warn(refusal)
    return false
  }

  true
}
