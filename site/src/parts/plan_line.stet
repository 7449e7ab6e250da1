import ../rules/plan { Plan }
import ../words { plan_text }

pub view PlanLine(plan: Plan?) {
  <p class="plan"><b>"Inspection plan:"</b>" {plan_text(plan)}."</p>
}
