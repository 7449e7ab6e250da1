// Welds and inspections that have been begun and not recorded. They're kept in the browser, so that
// an inspector who's called away, or who looks up a procedure, loses nothing.
import json { Json }
import storage
import ./rules/beam { Beam }
import ./rules/entry { Entry }
import ./rules/inspection_entry { InspectionEntry }
import ./rules/joint { Joint }

// `attempt` is the index that the weld has, or will have, in its joint's history. `inspection` is
// how many inspections that weld has had, so that one's draft is never taken for the next one's.
pub data Place { beam: Int, joint: Int, attempt: Int, inspection: Int = 0 }

pub fn Place.of_next_inspection(id: Int, number: Int, joint: Joint) -> Place {
  count = joint.attempts.last()?.inspections.size else 0
  Place { beam: id, joint: number, attempt: joint.attempts.size - 1, inspection: count }
}

data Drafts { entries: Map<Place, Entry> = Map(), inspections: Map<Place, InspectionEntry> = Map() }
Drafts is Json

// Drafts have to outlast a crash, as the records do, since a weld that's being corrected is kept
// nowhere else. They start from any that an earlier version of the page left in :local.
live earlier = storage.slot("drafts", Drafts {})
live store = storage.slot("drafts", @earlier.value, area: :unsent)

pub fn find(place: Place) -> Entry? { @store.value.entries.get(place) }

pub fn has_first_weld(id: Int, number: Int) -> Bool {
  find(Place { beam: id, joint: number, attempt: 0 }) is some(entry) and not entry.is_blank()
}

// Returns whether it was saved. The page says so by itself if it wasn't.
pub fn keep(place: Place, entry: Entry) -> ignorable Bool {
  @store.change(it => it.entries[place] = entry)
  not @store.has_failed
}

pub fn forget_welds(id: Int, number: Int) {
  @store.change(it => it.entries.retain((place, _) => place.beam != id or place.joint != number))
}

pub fn find_inspection(place: Place) -> InspectionEntry? { @store.value.inspections.get(place) }

pub fn keep_inspection(place: Place, entry: InspectionEntry) {
  @store.change(it => it.inspections[place] = entry)
}

pub fn forget_inspection(place: Place) {
  @store.change(it => it.inspections.retain((other, _) => other != place))
}

fn Drafts.forget_where(edit self, is_over: pure fn(Place) -> Bool) {
  @entries.retain((place, _) => not is_over(place))
  @inspections.retain((place, _) => not is_over(place))
}

pub fn forget_joint(id: Int, number: Int) {
  @store.change(it => it.forget_where(place => place.beam == id and place.joint == number))
}

pub fn forget_beam(id: Int) {
  @store.change(it => it.forget_where(place => place.beam == id))
}

// A draft at any other place is left over from a step that's been recorded, and no form shows it.
fn is_half_entered(id: Int, beam: Beam, number: Int) -> Bool {
  joint = beam.joints[number]
  if beam.status_of(joint) is :needs_inspection | :accepted {
    return find_inspection(Place.of_next_inspection(id, number, joint)) is not none
  }

  // A weld that's being corrected keeps the inspection that was begun for it.
  next = Place { beam: id, joint: number, attempt: joint.attempts.size }
  (find(next) is some(entry) and entry.is_begun_for(joint)) or find_inspection(next) is not none
}

// The joints that have work in a form, which includes a weld that's being corrected.
pub fn half_entered(id: Int, beam: Beam) -> List<Int> {
  if beam.release is not none { return [] }
  @store.read_again()
  beam.joints.keys().filter(number => is_half_entered(id, beam, number))
}

// The joints whose half-entered weld or inspection an update from this file would end. A release
// ends them all, since it locks the record.
pub fn ended_by_update(id: Int, seen: Beam, file: Beam) -> List<Int> {
  half_entered(id, seen).filter(number => {
    file.joints.get(number) != seen.joints[number] or file.release is not none
  })
}

pub fn forget_changed_joints(id: Int, was: Beam, now: Beam) {
  @store.change(it => it.forget_where(place => {
    place.beam == id and was.joints.get(place.joint) != now.joints.get(place.joint)
  }))
}

live last_inspector = storage.slot<Text>("inspector", "")

// The name that was last signed in this browser, which the next form starts with.
pub live inspector = @last_inspector.value

pub fn remember_inspector(name: Text) { @last_inspector.set(name) }
