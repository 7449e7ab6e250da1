// Welds and inspections that have been begun and not recorded. They're kept in the browser, so that
// an inspector who's called away, or who looks up a procedure, loses nothing.
import json { Json }
import storage
import ./formats { drafts_key, inspector_key }
import ./rules/beam { Beam }
import ./rules/entry { Entry }
import ./rules/inspection_entry { InspectionEntry }
import ./rules/joint { Joint }
import ./rules/plant { Change }

// `attempt` is the index that the weld has, or will have, in its joint's history. `inspection` is
// how many inspections that weld has had, so that one's draft is never taken for the next one's.
pub data Place { beam: Int, joint: Int, attempt: Int, inspection: Int = 0 }

pub fn Place.of_next_weld(id: Int, number: Int, joint: Joint) -> Place {
  Place { beam: id, joint: number, attempt: joint.attempts.size }
}

pub fn Place.of_next_inspection(id: Int, number: Int, joint: Joint) -> Place {
  count = joint.attempts.last()?.inspections.size else 0
  Place { beam: id, joint: number, attempt: joint.attempts.size - 1, inspection: count }
}

data Drafts { entries: Map<Place, Entry> = Map(), inspections: Map<Place, InspectionEntry> = Map() }
Drafts is Json

// Drafts have to outlast a crash, as the records do, since a weld that's being corrected is kept
// nowhere else. So they're in :unsent.
live first_version_store = storage.slot(drafts_key, Drafts {})
live store = storage.slot(drafts_key, @first_version_store.value, area: :unsent)

pub fn find(place: Place) -> Entry? { @store.value.entries.get(place) }

// Returns whether it was saved. The page says so by itself if it wasn't.
pub fn keep(place: Place, entry: Entry) -> ignorable Bool {
  @store.change(it => it.entries[place] = entry)
  not @store.has_failed
}

pub fn find_inspection(place: Place) -> InspectionEntry? { @store.value.inspections.get(place) }

pub fn keep_inspection(place: Place, entry: InspectionEntry) {
  @store.change(it => it.inspections[place] = entry)
}

pub fn cancel_inspection(place: Place) {
  @store.change(it => it.inspections.retain((other, _) => other != place))
}

// What's half entered
//
// A download and three questions speak of it. A tab that was frozen may not have heard of another
// tab's draft yet, so the download and the update read the storage afresh. The release and the
// removal go by what this tab has heard, and so can miss that draft (see README.md's limits).

fn has_weld(id: Int, number: Int, joint: Joint) -> Bool {
  find(Place.of_next_weld(id, number, joint)) is some(entry) and entry.is_begun_for(joint)
}

// A draft at any other place is left over from a step that's been recorded, and no form shows it.
fn is_half_entered(id: Int, beam: Beam, number: Int) -> Bool {
  joint = beam.joints[number]
  if beam.status_of(joint) is :needs_inspection | :accepted {
    return find_inspection(Place.of_next_inspection(id, number, joint)) is not none
  }

  // A weld that's being corrected keeps the inspection that was begun for it.
  has_weld(id, number, joint) or find_inspection(Place.of_next_weld(id, number, joint)) is not none
}

// The numbers of the joints that have work in a form, which includes a weld that's being corrected.
fn half_entered(id: Int, beam: Beam) -> List<Int> {
  beam.joints.keys().filter(number => is_half_entered(id, beam, number))
}

// A released beam has no forms, whatever drafts were left in them.
pub fn missing_from_file(id: Int, beam: Beam) -> List<Int> {
  if beam.release is not none { return [] }
  @store.read_again()
  half_entered(id, beam)
}

// An update ends the work on each joint that it changes, or on all of them if it releases the beam.
pub fn ended_by_update(id: Int, seen: Beam, file: Beam) -> List<Int> {
  missing_from_file(id, seen).filter(number => {
    file.joints.get(number) != seen.joints[number] or file.release is not none
  })
}

// Every joint is accepted by now, so this work is all inspections.
pub fn ended_by_release(id: Int, beam: Beam) -> List<Int> { half_entered(id, beam) }

// The question speaks only of a weld, though an inspection that was begun for it goes as well.
pub fn removal_ends_weld(id: Int, number: Int, joint: Joint) -> Bool { has_weld(id, number, joint) }

// Dropping drafts
//
// Only records.stet calls these, once it has saved the change that ends the drafts.

fn Drafts.forget_where(edit self, is_over: pure fn(Place) -> Bool) {
  @entries.retain((place, _) => not is_over(place))
  @inspections.retain((place, _) => not is_over(place))
}

pub fn forget_beam(id: Int) {
  @store.change(it => it.forget_where(place => place.beam == id))
}

pub fn forget_joint(id: Int, number: Int) {
  @store.change(it => it.forget_where(place => place.beam == id and place.joint == number))
}

pub fn forget_changed_joints(id: Int, was: Beam, now: Beam) {
  @store.change(it => it.forget_where(place => {
    place.beam == id and was.joints.get(place.joint) != now.joints.get(place.joint)
  }))
}

pub fn forget_ended_by(id: Int, change: Change) {
  match change {
    // A corrected weld gets back the inspection that was begun for it.
    :joint(number, _, :weld(_)) => forget_welds(id, number)
    :joint(number, _, :inspect(_)) | :remove_joint(number, _) => forget_joint(id, number)
    :joint(_, _, :set_up(_) | :plan(_) | :withdraw) | :describe(_, _) | :sign(_, _) => {}
  }
}

fn forget_welds(id: Int, number: Int) {
  @store.change(it => it.entries.retain((place, _) => place.beam != id or place.joint != number))
}

// The inspector's name

live last_inspector = storage.slot<Text>(inspector_key, "")

// The name that was last signed in this browser, which the next form starts with.
pub live inspector = @last_inspector.value

pub fn remember_inspector(name: Text) { @last_inspector.set(name) }
