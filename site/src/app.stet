// A fabrication record for the welds on steel beams.
import widgets/dialog
import ./clock
import ./damaged_texts
import ./drafts { Place }
import ./layout { Layout, Missing }
import ./record_store
import ./records
import ./rules/entry { Entry }
import ./rules/losses
import ./rules/plant { Change, Plant }
import ./rules/samples
import ./screens/beam_screen
import ./screens/due_screen
import ./screens/home
import ./screens/joint_screen
import ./screens/procedures_screen
import ./screens/record_screen
import ./screens/welders_screen
import ./words

// Deleting a whole record is the one way to lose a result, so the page always asks first.
claim before Plant.remove(_, _, _) { dialog.confirm returned true }

// It asks before it updates a beam from a file, too, and that question names each loss.
claim before Plant.update(_, _, seen, file, _) {
  any words.update_text(named, _) returned text {
    losses.losses_of(seen, file) returned named and dialog.confirm(detail: text) returned true
  }
}

// The drafts that an update ends are dropped only once it has been saved.
claim before drafts.forget_changed_joints(_, _, _) { records.save returned _ }

// It also asks before it releases a beam, removes a joint, records a weld that fails its checks,
// takes a weld off the record, or changes the plan of a joint that has a result.
claim before Plant.change(_, _, change, _) {
  if needs_a_yes(change) { dialog.confirm returned true }
}

spec fn needs_a_yes(change: Change) -> Bool {
  match change {
    :sign(_, _) | :remove_joint(_, _) => true
    :joint(_, seen, step) => match step {
      :weld(weld) => not weld.conforms(seen.seam())
      :plan(_) => seen.has_result()
      :withdraw => true
      :set_up(_) | :inspect(_) => false
    }
    :describe(_, _) => false
  }
}

// No new signature passes for an earlier release, which is held to less.
claim before Plant.change(_, _, change, _) {
  if change is :sign(_, release) { not release.is_earlier() }
}

// A weld is taken off the record, to be corrected, only once it has been saved as a draft.
claim before Plant.change(_, id, change, _) {
  if change is :joint(_, _, :withdraw) {
    any drafts.keep(place, entry) returned is_saved {
      is_saved and holds_latest_weld(place, entry, id, change)
    }
  }
}

spec fn holds_latest_weld(place: Place, entry: Entry, id: Int, change: Change) -> Bool {
  change is :joint(number, seen, _)
    and seen.attempts.last() is some(latest)
    and entry == Entry.from_weld(latest.weld)
    and place == Place { beam: id, joint: number, attempt: seen.attempts.size - 1 }
}

// Damaged text is discarded only after a yes, and is otherwise written over only once it's kept.
claim before damaged_texts.discard(_) { dialog.confirm returned true }

claim before record_store.write_over(text) {
  damaged_texts.keep(text) returned true or dialog.confirm returned true
}

// No save goes around the one that first moves damaged text out of its way.
claim never uses record_store.change except [records.save]

// The rules judge each date against today's. Only the samples are added as of a fixed day.
claim before Plant.change(_, _, _, day) { clock.today returned day }

claim before Plant.update(_, _, _, _, day) { clock.today returned day }

claim before Plant.add(_, beam, day) {
  clock.today returned day or samples.roof_beam returned beam or samples.bridge_girder returned beam
}

view NotFound() at else in Layout { <Missing what="page"/> }
