import icons { Icon }
import unicode
import ../clock
import ../drafts { Place }
import ../parts/problem { Problem }
import ../records
import ../rules/attempt { Inspection }
import ../rules/inspection_entry { Decision, InspectionEntry }
import ../rules/joint { Joint }
import ../rules/terms { Defect, Method }
import ../words { refusal_text }

// An accepted weld is finished, so its form stays shut until it's asked for, or has been begun.
pub view LaterInspection(place: Place, joint: Joint) {
  var is_asked_for = false

  fn open() {
    @is_asked_for = true
    Window.focus("inspector")
  }

  fn cancel() {
    @is_asked_for = false
    drafts.cancel_inspection(place)
    Window.focus("inspect-again")
  }

  if @is_asked_for or drafts.find_inspection(place) is not none {
    <InspectionForm place={place} joint={joint} can_cancel={true} on.cancel={cancel()}/>
  } else {
    <div class="row offer">
      <button id="inspect-again" on.click={open()}>
        <Icon name={icons.search}/>"Inspect again"
      </button>
    </div>
  }
}

pub view InspectionForm(place: Place, joint: Joint, can_cancel: Bool = false, on.cancel) {
  var inspector = drafts.inspector
  var opened_on = clock.today()
  live saved = drafts.find_inspection(place) else InspectionEntry {
    inspector: @inspector,
    day: @opened_on,
    method: joint.owed_methods().first() else Method.visual,
  }

  var entry = @saved
  var problem: Text? = none
  live weld = joint.attempts[place.attempt].weld
  live decision = @entry.decision_on(@weld)

  task keep_draft {
    restart on @entry

    if @entry != @saved { drafts.keep_inspection(place, copy @entry) }
  }

  task follow_other_tabs {
    restart on @saved

    @entry = @saved
  }

  // Returns what's missing, if the inspection can't be recorded yet.
  fn record() -> Text? {
    inspection = Inspection {
      inspector: unicode.trim(@entry.inspector),
      day: @entry.day else return "Enter the inspection date.",
      method: @entry.method,
      verdict: @entry.verdict_on(@weld)
        else return "Accept the weld, or reject it and choose the defect.",
      note: unicode.trim(@entry.note),
    }

    if inspection.inspector.is_empty() { return "Enter the inspector's name." }
    records.apply(place.beam, :joint(place.joint, joint, :inspect(inspection)))
    drafts.remember_inspector(inspection.inspector)
    none
  }

  <form
    aria-label="Inspection"
    on.input={@problem = none}
    on.submit={@problem = record() catch refusal { refusal_text(refusal) }}
  >
    <h4>
      if place.inspection > 0 {
        "Inspect this weld again"
      } else if joint.attempts.size > 1 {
        "This repair needs its own inspection"
      } else {
        "Inspect this weld"
      }
    </h4>
    <div class="fields">
      <label>
        "Inspector" <input id="inspector" autocomplete="name" value={edit @entry.inspector}/>
      </label>
      <label>"Inspection date" <input type="date" value={edit @entry.day}/></label>
      <label>
        "Method"
        <select aria-label="Method" value={edit @entry.method}>
          for choice in Method.all { <option value={choice.name}>{choice.label}</option> }
        </select>
      </label>
    </div>
    <div class="fields">
      <div class="verdict" role="radiogroup" aria-label="Result">
        <label data-tone="good">
          <input
            type="radio"
            name="decision"
            checked={@decision == Decision.accept}
            on.change={@entry.decided = (@weld, Decision.accept)}
          />
          "Accept"
        </label>
        <label data-tone="bad">
          <input
            type="radio"
            name="decision"
            checked={@decision == Decision.reject}
            on.change={@entry.decided = (@weld, Decision.reject)}
          />
          "Reject"
        </label>
      </div>
      if @decision == Decision.reject {
        <label>
          "Defect"
          <select value={edit @entry.defect}>
            <option value="">"Choose…"</option>
            for choice in Defect.all { <option value={choice.name}>{choice.label}</option> }
          </select>
        </label>
      }
      <label>"Note (optional)" <input value={edit @entry.note}/></label>
    </div>
    <Problem text={@problem}/>
    <footer>
      <button class="primary">"Record inspection"</button>
      if can_cancel {
        <button type="button" on.click={on.cancel()}>"Cancel"</button>
      }
      <small class="muted">"A result can't be changed afterward."</small>
    </footer>
  </form>
}
