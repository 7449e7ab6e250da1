// What can still be read of saved records that can't be read whole.
import json { Json, RawJson }
import ./beam { Beam }
import ./plant { Plant }

// A saved Plant, with its parts left unread, so that one bad part spoils no other.
data Parts { beams: List<RawJson>, next_id: RawJson? = none }
Parts is Json

// Returns each beam that's sound by itself, or none if the text can't be separated into beams.
pub fn salvage(text: Str) -> Plant? {
  parts = try json.try_decode<Parts>(text)
  var sound = List<(Int?, Beam)>()
  var next_id = number_in(parts.next_id?.text() else "") else 1
  for entry in parts.beams {
    (id_text, beam_text) = json.try_decode<(RawJson, RawJson)>(entry.text()) else continue
    id = number_in(id_text.text())

    // A damaged beam's id isn't used again either, since links and drafts may still have it.
    if id is some(used) { next_id = max(next_id, used + 1) }
    if json.try_decode<Beam>(beam_text.text()) is some(beam) { sound.push((id, beam)) }
  }

  Plant.restore(sound, next_id)
}

// A number that's too large to count on from is damage too.
fn number_in(text: Str) -> Int? { Int(try json.try_decode<u32>(text)) }
