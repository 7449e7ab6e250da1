// A record as a file, to keep or to carry to another browser.
import json
import router
import widgets/toasts
import ./records
import ./rules/beam { Beam }
import ./words { refusal_text }

pub fn download(beam: Beam) {
  name = "weld-record-{beam.piece.mark}.json"
  Files.download(Files.from_bytes(name, "application/json", json.encode(beam)))
}

// Reading a Beam tests the claims on its type, so a history that breaks a rule isn't opened.
pub action open(file: File) {
  queue if running

  text = await Files.read_text(file)
  beam = json.try_decode<Beam>(text else "") else return toasts.show(
    "That file isn't a weld record, or its history breaks the rules.",
    kind: :error,
  )

  id = records.add_beam(beam) catch refusal {
    return toasts.show("{beam.piece.mark} wasn't opened. {refusal_text(refusal)}", kind: :error)
  }

  router.push("/beams/{id}")
}
