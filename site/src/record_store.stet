// Reads and writes the one saved text that holds all the records.
import json
import storage
import ./formats { records_key, replaced_records_key }
import ./rules/plant { Plant }
import ./rules/refusal { Refusal }
import ./rules/salvage { salvage }
import ./rules/samples { sample_plant }
import ./rules/saved_text { saved_text }

live store = storage.slot(records_key, sample_plant(), to_text: saved_text, area: :unsent)
live other_tabs = storage.watch(records_key, on.outside_change: look_again())

// The saved text, while it can't be read whole. It stays in place until there's a change to save.
pub var unreadable = find_unreadable()
live salvaged = salvage(try @unreadable)

// The records that are shown. If nothing can be salvaged from damaged text, the slot has the
// samples.
pub live plant = @salvaged else @store.value
pub live has_stand_ins = @unreadable is not none and @salvaged is none

fn find_unreadable() -> Text? {
  if @store.is_unreadable { Storage.get(:unsent, records_key) } else { none }
}

pub fn look_again() {
  @store.read_again()
  @unreadable = find_unreadable()
}

// Saves the records that are shown in place of the damaged text.
pub fn write_over(text: Str) {
  if not Storage.set_if_unchanged(:unsent, records_key, text, saved_text(@plant)) {
    fail Refusal.not_saved
  }

  look_again()
}

// A slot goes on showing a change that it couldn't save, so this takes such a change back.
pub fn change<R: Owned>(make_change: pure fn(edit Plant) -> R fails Refusal) -> R {
  (before, answer) = @store.change(it => (copy it, make_change(edit it)))
  if @store.has_failed {
    @store.change(it => it = copy before)
    fail Refusal.not_saved
  }

  drop_needless_copy(before)
  answer
}

// Text loses nothing by having its welds shortened, and the slot's copy of it could take up half of
// the storage for good.
fn drop_needless_copy(before: Plant) {
  if Storage.get(:unsent, replaced_records_key) is some(text) and text == json.encode(before) {
    _ = Storage.set(:unsent, replaced_records_key, none)
  }
}
