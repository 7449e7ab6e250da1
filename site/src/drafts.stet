// Welds that have been begun and not recorded. They're kept in the browser, so that an inspector
// who's called away, or who looks up a procedure, loses nothing.
import json { Json }
import storage
import ./rules/entry { Entry }

// `attempt` is the index that the weld will have in its joint's history.
pub data Place { beam: Int, joint: Int, attempt: Int }

data Drafts { entries: Map<Place, Entry> = Map() }
Drafts is Json

live store = storage.slot("drafts", Drafts {})

pub fn find(place: Place) -> Entry? { @store.value.entries.get(place) }

// Returns whether it was saved. The page says so by itself if it wasn't.
pub fn keep(place: Place, entry: Entry) -> ignorable Bool {
  @store.change(it => it.entries[place] = entry)
  not @store.has_failed
}

pub fn forget(place: Place) {
  @store.change(it => it.entries.retain((other, _) => other != place))
}

pub fn forget_beam(id: Int) {
  @store.change(it => it.entries.retain((place, _) => place.beam != id))
}

live last_inspector = storage.slot<Text>("inspector", "")

// The name that was last signed in this browser, which the next form starts with.
pub live inspector = @last_inspector.value

pub fn remember_inspector(name: Text) { @last_inspector.set(name) }
