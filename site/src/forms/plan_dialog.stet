import icons { Icon }
import widgets/dialog
import ../parts/problem { Problem }
import ../rules/joint { Joint }
import ../rules/plan { Plan, Wait, plan_of, required_methods }
import ../warnings { apply_or_warn }
import ../words { plan_text, refusal_text }
import ./plan_fields { PlanFields }

pub view EditPlan(id: Int, number: Int, joint: Joint) {
  var is_editing = false

  <button class="ghost" on.click={@is_editing = true}>
    <Icon name={icons.pencil}/>"Edit plan"
  </button>
  if @is_editing {
    <PlanDialog id={id} number={number} joint={joint} on.close={@is_editing = false}/>
  }
}

view PlanDialog(id: Int, number: Int, joint: Joint, on.close) {
  // The fields start from this, and don't follow a change that another tab makes.
  var seen: Joint = joint
  var methods = required_methods(joint.setup.plan)
  var wait: Wait? = joint.wait()
  var problem: Text? = none
  live kept = required_methods(if @seen.has_result() { @seen.setup.plan } else { none })

  action save() {
    skip if running

    @problem = none
    days = @wait else return
    is_done = await change_plan(id, number, copy @seen, plan_of(@methods, days)) catch refusal {
      @problem = refusal_text(refusal)
      return
    }

    if is_done { await on.close() }
  }

  <dialog.AlertDialog aria-label="Inspection plan" style.width="38rem" on.close={on.close()}>
    <form on.submit={save()}>
      <h2>"J{number}'s inspection plan"</h2>
      if @seen.has_result() { <p class="muted">{refusal_text(:weaker_plan)}</p> }
      <PlanFields methods={@methods} wait={edit @wait} kept={@kept} on.choose={@methods = value}/>
      <Problem text={@problem}/>
      <footer>
        <button type="button" on.click={on.close()}>"Cancel"</button>
        <button class="primary">"Save plan"</button>
      </footer>
    </form>
  </dialog.AlertDialog>
}

// Returns whether the joint now has this plan.
fn change_plan(id: Int, number: Int, seen: Joint, plan: Plan?) -> Bool {
  if plan == seen.setup.plan { return true }

  // The plan is tried on a copy first, so that nobody is asked to confirm one that's then refused.
  var trial = copy seen
  trial.set_plan(plan)
  if seen.has_result() {
    reopens = seen.status_if_unreleased() == :accepted and trial.status_if_unreleased() != :accepted
    detail = "It will require {plan_text(plan)}. This can't be undone."
      + if reopens { " The joint will need inspection again." } else { "" }
    if not await dialog.confirm(
      "Strengthen J{number}'s plan?",
      detail: detail,
      accept: "Strengthen plan",
    ) {
      return false
    }
  }

  // If another tab has released the beam meanwhile, the dialog has gone, and can't show why.
  apply_or_warn(id, :joint(number, seen, :plan(plan)))
}
