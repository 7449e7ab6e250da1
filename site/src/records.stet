// The records, and each way to change them. A change is saved, and then its drafts are dropped.
import ./clock
import ./damaged_texts
import ./drafts
import ./record_store
import ./rules/beam { Beam }
import ./rules/joint { Joint, Setup }
import ./rules/plant { Change, Opening, Plant }
import ./rules/refusal { Refusal }

pub live beams = record_store.plant.beams

fn save<R: Owned>(make_change: pure fn(edit Plant) -> R fails Refusal) -> R {
  damaged_texts.make_way()
  record_store.change(make_change)
}

// Returns the beam's id.
pub fn add_beam(beam: Beam) -> Int {
  day = clock.today()
  new_id = save(plant => plant.add(beam, day))

  // Ids and numbers start over if the records are damaged, so an old draft may have this one.
  drafts.forget_beam(new_id)
  new_id
}

// This reads the storage afresh, since a tab that was frozen may not have heard of a change yet.
pub fn opening_of(file: Beam) -> Opening {
  record_store.look_again()
  day = clock.today()
  record_store.plant.opening_of(file, day)
}

// The joint as it's saved now, even if this tab hasn't heard of a change to it.
pub fn current_joint(id: Int, number: Int) -> Joint? {
  record_store.look_again()
  record_store.plant.beams.get(id)?.joints.get(number)
}

pub fn update_beam(id: Int, seen: Beam, file: Beam) {
  day = clock.today()
  save(plant => plant.update(id, seen, file, day))
  drafts.forget_changed_joints(id, seen, file)
}

pub fn remove_beam(id: Int, seen: Beam) {
  save(plant => plant.remove(id, seen))
  drafts.forget_beam(id)
}

// Returns the joint's number.
pub fn add_joint(id: Int, setup: Setup) -> Int {
  number = save(plant => plant.add_joint(id, setup))
  drafts.forget_joint(id, number)
  number
}

pub fn apply(id: Int, change: Change) {
  day = clock.today()
  save(plant => plant.change(id, change, day))
  drafts.forget_ended_by(id, change)
}
