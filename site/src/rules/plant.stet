// All of the plant's records. This is what the browser saves.
import json { Json }
import time { Date }
import unicode
import ./beam { Beam, Piece, Release, keeps_history }
import ./joint { Joint, JointChange, Setup }
import ./refusal { Refusal }

pub type Plant { pub readonly beams: Map<Int, Beam>, next_id: Int }
  // A new record can't take the place of an old one.
  claim every id, _ in @beams { id < @next_id }
  // Short of deleting a whole record, nothing loses a result.
  claim every method except [remove] {
    every id, beam in old @beams { @beams.get(id) is some(kept) and keeps_history(beam, kept) }
  }

pub Plant is Json

// `seen` is the joint as the inspector saw it, since another tab may have changed it since.
pub type Change =
  | describe(Piece)
  | joint(number: Int, seen: Joint, step: JointChange)
  | remove_joint(Int)
  | sign(Release)

pub fn Plant.new() -> Plant { Plant { beams: Map(), next_id: 1 } }

fn Plant.id_of(self, mark: Str) -> Int? {
  for id, beam in @beams {
    if unicode.name_key(beam.piece.mark) == unicode.name_key(mark) { return id }
  }

  none
}

// Returns the record's id.
pub fn Plant.add(edit self, beam: Beam) -> Int {
  claim every id, other in old @beams { @beams.get(id) == other }

  if @id_of(beam.piece.mark) is not none { fail Refusal.mark_taken }
  @beams[@next_id] = beam
  @next_id += 1
  @next_id - 1
}

pub fn Plant.remove(edit self, id: Int) {
  claim every other, beam in old @beams { other == id or @beams.get(other) == beam }

  @beams.retain((other, _) => other != id)
}

// Returns the joint's number.
pub fn Plant.add_joint(edit self, id: Int, setup: Setup) -> Int {
  edit beam = @beams.get(id) else fail Refusal.no_such_beam
  beam.add_joint(setup)
}

pub fn Plant.change(edit self, id: Int, change: Change, today: Date) {
  if change is :describe(piece) and @id_of(piece.mark) is some(owner) and owner != id {
    fail Refusal.mark_taken
  }

  edit beam = @beams.get(id) else fail Refusal.no_such_beam
  match change {
    :describe(piece) => beam.describe(piece)
    :joint(number, seen, step) => {
      if beam.joints.get(number) != seen { fail Refusal.out_of_date }
      beam.change_joint(number, step, today)
    }
    :remove_joint(number) => beam.remove_joint(number)
    :sign(release) => beam.sign(release, today)
  }
}
