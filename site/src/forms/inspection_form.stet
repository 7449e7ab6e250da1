import time { Date }
import unicode
import ../drafts
import ../parts/problem { Problem }
import ../records
import ../rules/attempt { Inspection, Verdict }
import ../rules/joint { Joint }
import ../rules/terms { Defect, Method }
import ../rules/weld { Weld }
import ../words { refusal_text }

type Decision = accept | reject

pub view InspectionForm(id: Int, number: Int, joint: Joint) {
  var inspector = drafts.inspector
  var day: Date? = records.today()
  var method = joint.required_method() else Method.visual
  var decided: (Weld, Decision)? = none
  var defect: Defect? = none
  var note = ""
  var problem: Text? = none

  live weld = joint.attempts[joint.attempts.size - 1].weld

  // A decision counts only for the weld that it was made on, which may have been corrected since.
  live decision: Decision? = if @decided is some((seen, made)) and seen == @weld {
    made
  } else {
    none
  }

  live verdict: Verdict? = match @decision {
    some(:accept) => Verdict.accepted
    some(:reject) => @defect.map(found => Verdict.rejected(found))
    none => none
  }

  // Returns what's missing, if the inspection can't be recorded yet.
  fn record() -> Text? {
    inspection = Inspection {
      inspector: unicode.trim(@inspector),
      day: @day else return "Enter the inspection date.",
      method: @method,
      verdict: @verdict else return "Accept the weld, or reject it and choose the defect.",
      note: unicode.trim(@note),
    }

    if inspection.inspector.is_empty() { return "Enter the inspector's name." }
    records.apply(id, :joint(number, joint, :inspect(inspection)))
    drafts.remember_inspector(inspection.inspector)
    none
  }

  <form
    aria-label="Inspection"
    on.input={@problem = none}
    on.submit={@problem = record() catch refusal { refusal_text(refusal) }}
  >
    <h4>
      if joint.attempts.size > 1 {
        "This repair needs its own inspection"
      } else {
        "Inspect this weld"
      }
    </h4>
    <div class="fields">
      <label>"Inspector" <input autocomplete="name" value={edit @inspector}/></label>
      <label>"Inspection date" <input type="date" value={edit @day}/></label>
      <label>
        "Method"
        <select
          aria-label="Method"
          disabled={joint.required_method() is not none}
          value={edit @method}
        >
          for choice in Method.all { <option value={choice.name}>{choice.label}</option> }
        </select>
        if joint.required_method() is not none {
          <small>"It has to be the one that found the defect."</small>
        }
      </label>
    </div>
    <div class="fields">
      <div class="verdict" role="radiogroup" aria-label="Result">
        <label data-status="accepted">
          <input
            type="radio"
            name="decision"
            checked={@decision == Decision.accept}
            on.change={@decided = (@weld, Decision.accept)}
          />
          "Accept"
        </label>
        <label data-status="failed">
          <input
            type="radio"
            name="decision"
            checked={@decision == Decision.reject}
            on.change={@decided = (@weld, Decision.reject)}
          />
          "Reject"
        </label>
      </div>
      if @decision == Decision.reject {
        <label>
          "Defect"
          <select value={edit @defect}>
            <option value="">"Choose…"</option>
            for choice in Defect.all { <option value={choice.name}>{choice.label}</option> }
          </select>
        </label>
      }
      <label>"Note (optional)" <input value={edit @note}/></label>
    </div>
    <Problem text={@problem}/>
    <footer>
      <button class="primary">"Record inspection"</button>
      <small class="muted">"A result can't be changed afterward."</small>
    </footer>
  </form>
}
