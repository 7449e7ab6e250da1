// The corrections that are allowed while a joint's latest step has no result.
import icons { Icon }
import router
import widgets/dialog
import ../drafts { Place }
import ../forms/joint_dialog { JointDialog }
import ../records
import ../rules/beam { Beam }
import ../rules/entry { Entry }
import ../rules/joint { Joint }
import ../warnings { apply_or_warn, warn }

pub view Corrections(id: Int, beam: Beam, number: Int, joint: Joint) {
  var is_editing = false

  if beam.status_of(joint) == :unwelded {
    <button class="ghost" on.click={@is_editing = true}>
      <Icon name={icons.pencil}/>"Edit joint"
    </button>
    <button class="ghost" on.click={ask_to_remove(id, number, joint)}>
      <Icon name={icons.trash}/>"Remove joint"
    </button>
    if @is_editing {
      <JointDialog
        id={id}
        beam={beam}
        number={number}
        joint={joint}
        on.close={@is_editing = false}
      />
    }
  } else if joint.can_withdraw() {
    <button class="ghost" on.click={ask_to_reopen(id, number, joint)}>
      <Icon name={icons.pencil}/>"Correct the latest weld"
    </button>
  }
}

action ask_to_reopen(id: Int, number: Int, seen: Joint) {
  skip if running

  if not await dialog.confirm(
    "Correct J{number}'s latest weld?",
    detail: "The weld will be off the record until it's recorded again.",
    accept: "Correct the weld",
    is_destructive: true,
  ) {
    return
  }

  // Another tab may have begun to correct it meanwhile, and that draft mustn't be written over.
  if records.current_joint(id, number) != seen { return warn(:out_of_date) }
  reopen(id, number, seen)
}

// Moves the latest weld from the record back into the form.
fn reopen(id: Int, number: Int, joint: Joint) {
  latest = joint.attempts.last() else return
  index = joint.attempts.size - 1
  place = Place { beam: id, joint: number, attempt: index }
  if not drafts.keep(place, Entry.from_weld(latest.weld)) { return warn(:not_saved) }
  if apply_or_warn(id, :joint(number, joint, :withdraw)) { router.replace("#j{number}-{index}") }
}

action ask_to_remove(id: Int, number: Int, seen: Joint) {
  skip if running

  has_weld = drafts.removal_ends_weld(id, number, seen)
  detail = if has_weld { "The weld entered for it goes too." } else { "" }
  if not await dialog.confirm(
    "Remove J{number}?",
    detail: detail,
    accept: "Remove",
    is_destructive: true,
  ) {
    return
  }

  if drafts.removal_ends_weld(id, number, seen) and not has_weld { return warn(:out_of_date) }

  if apply_or_warn(id, :remove_joint(number, seen)) { router.replace("/beams/{id}") }
}
