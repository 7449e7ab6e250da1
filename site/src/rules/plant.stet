// All of the plant's records. This is what the browser saves.
import json { Json }
import time { Date }
import unicode
import ./beam {
  Beam, Piece, added_joint, can_change_joint, can_describe, can_remove_joint, can_sign, can_update,
  changed_joint, differs_only_at, keeps_history, keeps_welded_joints, took_file,
}
import ./joint { Joint, JointChange, Setup }
import ./refusal { Refusal }
import ./release { Release }

pub type Plant { pub readonly beams: Map<Int, Beam>, pub readonly next_id: Int }
  // A new record can't take the place of an old one.
  claim every id, _ in @beams { id < @next_id }
  // Short of deleting a whole record, nothing loses a result.
  claim every method except [remove] {
    every id, beam in old @beams { @beams.get(id) is some(kept) and keeps_history(beam, kept) }
  }
  claim every method except [remove, update] {
    every id, beam in old @beams {
      @beams.get(id) is some(kept) and keeps_welded_joints(beam, kept)
    }
  }
  // Nor does anything change a released beam's record.
  claim every method except [remove] {
    every id, beam in old @beams { beam.release is none or @beams.get(id) == beam }
  }
  claim every method {
    if marks_differ(old @beams) { marks_differ(@beams) }
  }

pub Plant is Json { is_saved = true }

spec fn has_mark(beam: Beam, mark: Str) -> Bool {
  unicode.name_key(beam.piece.mark) == unicode.name_key(mark)
}

// No beam has this mark, unless it's the one with this id.
spec fn is_free_for(beams: Map<Int, Beam>, mark: Str, id: Int) -> Bool {
  every other, beam in beams { other == id or not has_mark(beam, mark) }
}

spec fn marks_differ(beams: Map<Int, Beam>) -> Bool {
  every id, beam in beams { is_free_for(beams, beam.piece.mark, id) }
}

spec fn leaves_other_beams(was: Plant, now: Plant, id: Int) -> Bool {
  every other: Int { other == id or now.beams.get(other) == was.beams.get(other) }
}

// `seen` is what the inspector saw when she began, since another tab may have changed it since.
pub type Change =
  | describe(seen: Piece, piece: Piece)
  | joint(number: Int, seen: Joint, step: JointChange)
  | remove_joint(number: Int, seen: Joint)
  | sign(seen: Beam, release: Release)

spec fn is_as_seen(beam: Beam, change: Change) -> Bool {
  match change {
    :describe(seen, _) => beam.piece == seen
    :joint(number, seen, _) | :remove_joint(number, seen) => beam.joints.get(number) == seen
    :sign(seen, _) => beam == seen
  }
}

// When each change may be made.
spec fn allows_change(plant: Plant, id: Int, change: Change, today: Date) -> Bool {
  beam = plant.beams.get(id) else return false
  is_as_seen(beam, change) and match change {
    :describe(_, piece) => can_describe(beam, piece) and is_free_for(plant.beams, piece.mark, id)
    :joint(number, _, step) => can_change_joint(beam, number, step, today)
    :remove_joint(number, _) => can_remove_joint(beam, number)
    :sign(_, release) => can_sign(beam, release.day, today)
  }
}

// `now` is `was` with this change made, and with no other.
spec fn made_change(was: Beam, change: Change, now: Beam) -> Bool {
  match change {
    :describe(_, piece) => now.piece == piece and now.joints == was.joints and now.release is none
    :joint(number, _, step) => changed_joint(was, number, step, now)
    :remove_joint(number, _) => not now.joints.has(number) and differs_only_at(was, now, number)
    :sign(_, release) =>
      now.release == release and now.piece == was.piece and now.joints == was.joints
  }
}

pub fn Plant.new() -> Plant { Plant { beams: Map(), next_id: 1 } }

// Each beam keeps its id, unless that's missing, repeated or not below `first_free`.
pub fn Plant.restore(found: [(Int?, Beam)], first_free: Int) -> Plant {
  claim result.beams.values() == found.map(((_, beam)) => beam)

  var beams = Map<Int, Beam>(), next_id = first_free
  for at, (saved_id, beam) in found {
    invariant first_free <= next_id and every id, _ in beams { id < next_id }
    invariant beams.values() == found[..at].map(((_, earlier)) => earlier)

    if saved_id is some(id) and id < first_free and not beams.has(id) {
      beams[id] = beam
    } else {
      beams[next_id] = beam
      next_id += 1
    }
  }

  Plant { beams, next_id }
}

fn Plant.is_taken(self, mark: Str, own_id: Int) -> Bool {
  key = unicode.name_key(mark)
  @beams.any((id, beam) => id != own_id and unicode.name_key(beam.piece.mark) == key)
}

// Returns the record's id.
pub fn Plant.add(edit self, beam: Beam, today: Date) -> Int {
  claim every id, other in old @beams { @beams.get(id) == other }
  spec is_new = every _, other in old @beams { not has_mark(other, beam.piece.mark) }
  claim succeeds == (is_new and beam.is_well_formed() and beam.is_dated_by(today))
  claim if fails { identical(self, old self) }
  claim if succeeds {
    @beams.get(result) == beam and leaves_other_beams(old self, self, result)
  }

  if not beam.is_well_formed() { fail Refusal.malformed }
  if @is_taken(beam.piece.mark, @next_id) { fail Refusal.mark_taken }
  if not beam.is_dated_by(today) { fail Refusal.in_the_future }
  @beams[@next_id] = beam
  @next_id += 1
  @next_id - 1
}

// What there is to do with a file. The numbers are the ids of the beams that have its mark.
pub type Opening = new_beam | up_to_date(id: Int) | update(id: Int)

spec fn is_only_beam_of(plant: Plant, id: Int, mark: Str) -> Bool {
  plant.beams.get(id) is some(beam) and has_mark(beam, mark) and is_free_for(plant.beams, mark, id)
}

spec fn is_up_to_date(plant: Plant, id: Int, file: Beam) -> Bool {
  is_only_beam_of(plant, id, file.piece.mark)
    and plant.beams[id].piece == file.piece
    and plant.beams[id].joints == file.joints
    and plant.beams[id].release == file.release
}

spec fn allows_update(plant: Plant, id: Int, file: Beam, today: Date) -> Bool {
  is_only_beam_of(plant, id, file.piece.mark)
    and file.is_well_formed()
    and file.is_dated_by(today)
    and can_update(plant.beams[id], file)
}

// Fails if the file's mark is here, but the file can't be used. So nobody is asked about that one.
pub fn Plant.opening_of(self, file: Beam, today: Date) -> Opening {
  spec is_new = every _, beam in @beams { not has_mark(beam, file.piece.mark) }
  claim if succeeds {
    match result {
      :new_beam => is_new
      :up_to_date(id) => is_up_to_date(self, id, file)
      :update(id) => allows_update(self, id, file, today) and not is_up_to_date(self, id, file)
    }
  } else {
    not is_new and every id, _ in @beams {
      not is_up_to_date(self, id, file) and not allows_update(self, id, file, today)
    }
  }

  key = unicode.name_key(file.piece.mark)
  for id, beam in @beams {
    if unicode.name_key(beam.piece.mark) != key { continue }
    @check_mark(id, file.piece.mark)
    if beam.reads_the_same(file) { return :up_to_date(id) }
    check_file(file, today)
    beam.check_update(file)
    return :update(id)
  }

  :new_beam
}

// Only saved text that was edited by hand repeats a mark. There's no telling which beam is meant.
fn Plant.check_mark(self, id: Int, mark: Str) {
  if @is_taken(mark, id) { fail Refusal.mark_repeated }
}

fn check_file(file: Beam, today: Date) {
  if not file.is_well_formed() { fail Refusal.malformed }
  if not file.is_dated_by(today) { fail Refusal.in_the_future }
}

pub fn Plant.update(edit self, id: Int, seen: Beam, file: Beam, today: Date) {
  claim succeeds == ((old @beams).get(id) == seen and allows_update(old self, id, file, today))
  claim if succeeds { took_file(seen, file, @beams[id]) } else { identical(self, old self) }
  claim leaves_other_beams(old self, self, id)

  // The list of beams is in this order.
  claim @beams.keys() == old @beams.keys()

  // Even among records that already repeat some other mark.
  claim if succeeds { is_free_for(@beams, @beams[id].piece.mark, id) }

  if not @beams.has(id) { fail Refusal.no_such_beam }
  if @beams[id] != seen { fail Refusal.out_of_date }
  if unicode.name_key(seen.piece.mark) != unicode.name_key(file.piece.mark) {
    fail Refusal.out_of_date
  }

  @check_mark(id, file.piece.mark)
  check_file(file, today)
  @beams[id].update(file)
}

pub fn Plant.remove(edit self, id: Int, seen: Beam) {
  claim succeeds == ((old @beams).get(id) == seen)
  claim if succeeds { not @beams.has(id) } else { identical(self, old self) }
  claim leaves_other_beams(old self, self, id)

  if @beams.get(id) != seen { fail Refusal.out_of_date }
  @beams.retain((other, _) => other != id)
}

// Returns the joint's number.
pub fn Plant.add_joint(edit self, id: Int, setup: Setup) -> Int {
  spec was = (old @beams).get(id)
  claim succeeds == (was is some(it) and it.release is none and setup.distance <= it.piece.length)
  claim if fails { identical(self, old self) }
  claim if succeeds { added_joint((old @beams)[id], result, setup, @beams[id]) }
  claim leaves_other_beams(old self, self, id)

  edit beam = @beams.get(id) else fail Refusal.no_such_beam
  beam.add_joint(setup)
}

pub fn Plant.change(edit self, id: Int, change: Change, today: Date) {
  claim succeeds == allows_change(old self, id, change, today)
  claim if fails { identical(self, old self) }
  claim if succeeds { made_change((old @beams)[id], change, @beams[id]) }
  claim leaves_other_beams(old self, self, id)

  if change is :describe(_, piece) and @is_taken(piece.mark, id) { fail Refusal.mark_taken }

  edit beam = @beams.get(id) else fail Refusal.no_such_beam
  match change {
    :describe(seen, piece) => {
      if beam.piece != seen { fail Refusal.out_of_date }
      beam.describe(piece)
    }
    :joint(number, seen, step) => {
      if beam.joints.get(number) != seen { fail Refusal.out_of_date }
      beam.change_joint(number, step, today)
    }
    :remove_joint(number, seen) => {
      if beam.joints.get(number) != seen { fail Refusal.out_of_date }
      beam.remove_joint(number)
    }
    :sign(seen, release) => {
      if beam != seen { fail Refusal.out_of_date }
      beam.sign(release, today)
    }
  }
}
