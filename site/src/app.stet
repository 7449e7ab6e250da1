// A fabrication record for the welds on steel beams.
import widgets/dialog
import ./layout { Layout, Missing }
import ./records
import ./rules/plant { Change, Plant }
import ./rules/samples
import ./screens/beam_screen
import ./screens/home
import ./screens/joint_screen
import ./screens/procedures_screen
import ./screens/record_screen
import ./screens/welders_screen

// Deleting a whole record is the one way to lose a result, so the page always asks first.
claim before Plant.remove(_, _, _) { dialog.confirm returned true }

// It also asks before it releases a beam, removes a joint, or records a weld that fails its checks.
claim before Plant.change(_, _, change, _) {
  if needs_a_yes(change) { dialog.confirm returned true }
}

spec fn needs_a_yes(change: Change) -> Bool {
  match change {
    :sign(_, _) | :remove_joint(_, _) => true
    :joint(_, seen, step) => step is :weld(weld) and not weld.conforms(seen.seam())
    :describe(_, _) => false
  }
}

// The rules judge each date against today's. Only the samples are added as of a fixed day.
claim before Plant.change(_, _, _, day) { records.today returned day }
claim before Plant.add(_, _, day) { records.today returned day or day == samples.last_day }

view NotFound() at else in Layout { <Missing what="page"/> }
