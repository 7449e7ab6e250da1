// Saved records that couldn't be read, as they were found. Each text has a key of its own, and
// isn't wrapped in anything, so damage to one can't reach another.
import storage

const prefix = "damaged/"

// Earlier versions of the page set one text aside here.
const earlier_key = "records.unread"

// The oldest is first.
pub var all = read_all()

live other_tabs = storage.watch("", on.outside_change: @all = read_all())

fn numbers() -> List<u32> {
  names = Storage.keys(:unsent)
  names.filter_map(name => u32.of(try (try name.strip_prefix(prefix)).to_int())).sorted()
}

fn keys() -> List<Text> {
  [Text(earlier_key)] + numbers().map(number => "{prefix}{number}")
}

fn read_all() -> List<Text> { keys().filter_map(key => Storage.get(:unsent, key)) }

// Returns whether the text is now kept.
pub fn keep(text: Str) -> Bool {
  key = "{prefix}{Int(numbers().last() else 0) + 1}"
  is_kept = read_all().has(text) or Storage.set_if_unchanged(:unsent, key, none, text)
  @all = read_all()
  is_kept
}

pub fn discard(text: Str) {
  for key in keys() {
    if Storage.get(:unsent, key) == text { _ = Storage.set(:unsent, key, none) }
  }

  @all = read_all()
}
