// A record as a file, to keep or to carry to another browser.
import json
import router
import widgets/dialog
import widgets/toasts
import ./drafts
import ./records
import ./rules/beam { Beam }
import ./rules/losses { losses_of }
import ./rules/refusal { Refusal }
import ./words { joints_text, refusal_text, update_text }

pub fn download(id: Int, beam: Beam) {
  name = "weld-record-{beam.piece.mark}.json"
  Files.download(Files.from_bytes(name, "application/json", json.encode(beam)))
  unrecorded = drafts.missing_from_file(id, beam)
  if not unrecorded.is_empty() {
    toasts.show(
      "The file lacks what's half entered or being corrected for {joints_text(unrecorded)}. Record that work, and download it again.",
      kind: :warning,
      duration: 15s,  // The browser's own prompt to save may cover it at first.
    )
  }
}

var chosen = List<File>()

pub fn open(file: File) { @chosen.push(file) }

// A file goes by way of a task, since Stet declines a handler's question on a page that hasn't had
// a click or a key yet, and a tool can choose a file without either.
task read_chosen {
  run while not @chosen.is_empty()

  for file in replace(edit @chosen, []) { read_in(file) }
}

// Reading a Beam tests the claims on its type, so a history that breaks a rule isn't opened.
action read_in(file: File) {
  queue if running

  text = await Files.read_text(file)
  beam = json.try_decode<Beam>(text else "") else return toasts.show(
    "That file isn't a weld record, or its history breaks the rules.",
    kind: :error,
  )

  await bring_in(beam) catch refusal {
    toasts.show("{beam.piece.mark} wasn't opened. {refusal_text(refusal)}", kind: :error)
  }
}

fn bring_in(file: Beam) {
  match records.opening_of(file) {
    :new_beam => router.push("/beams/{records.add_beam(file)}")
    :up_to_date(id) => {
      router.push("/beams/{id}")
      toasts.show("{file.piece.mark} is already up to date.")
    }
    :update(id) => await ask_to_update(id, copy records.beams[id], file)
  }
}

fn ask_to_update(id: Int, seen: Beam, file: Beam) {
  named = drafts.ended_by_update(id, seen, file)
  losses = losses_of(seen, file)
  if not await dialog.confirm(
    "Update {seen.piece.mark} from this file?",
    detail: update_text(losses, named),
    accept: "Update",
    is_destructive: not losses.is_empty() or not named.is_empty(),
  ) {
    return
  }

  {
    if not drafts.ended_by_update(id, seen, file).all(it => named.has(it)) {
      fail Refusal.out_of_date
    }

    records.update_beam(id, seen, file)
  } catch refusal {
    return toasts.show("{seen.piece.mark} wasn't updated. {refusal_text(refusal)}", kind: :error)
  }

  router.push("/beams/{id}")
  toasts.show("{file.piece.mark} was updated from the file.", kind: :success)
}
