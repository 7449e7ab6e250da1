// Saved records that couldn't be read, as they were found. Each text has a key of its own, and
// isn't wrapped in anything, so damage to one can't reach another.
import storage
import ./formats { damaged_prefix, first_version_damaged_key }
import ./record_store
import ./rules/refusal { Refusal }

// The oldest is first.
var kept = read_all()

live other_tabs = storage.watch("", on.outside_change: @kept = read_all())

// Each text that hasn't been discarded, even one that there's no room to set aside.
pub live all = if record_store.unreadable is some(text) and not @kept.has(text) {
  @kept + [text]
} else {
  @kept
}

fn numbers() -> List<u32> {
  names = Storage.keys(:unsent)
  names.filter_map(name => u32.of(try (try name.strip_prefix(damaged_prefix)).to_int())).sorted()
}

fn keys() -> List<Text> {
  [Text(first_version_damaged_key)] + numbers().map(number => "{damaged_prefix}{number}")
}

fn read_all() -> List<Text> { keys().filter_map(key => Storage.get(:unsent, key)) }

// Returns whether the text is now kept.
fn keep(text: Str) -> Bool {
  key = "{damaged_prefix}{Int(numbers().last() else 0) + 1}"
  is_kept = read_all().has(text) or Storage.set_if_unchanged(:unsent, key, none, text)
  @kept = read_all()
  is_kept
}

// This doesn't wait for a save, since more damage may come first. If it fails, a save tries again.
task set_aside {
  restart on record_store.unreadable

  if record_store.unreadable is some(text) { _ = keep(text) }
}

// Before a save, moves any damaged text out of the records' place.
pub fn make_way() {
  record_store.look_again()
  if copy record_store.unreadable is some(text) {
    if not keep(text) { fail Refusal.damage_not_kept }
    record_store.write_over(text)
  }
}

pub fn discard(text: Str) {
  record_store.look_again()
  if record_store.unreadable == text { record_store.write_over(text) }
  for key in keys() {
    if Storage.get(:unsent, key) == text { _ = Storage.set(:unsent, key, none) }
  }

  @kept = read_all()
}
