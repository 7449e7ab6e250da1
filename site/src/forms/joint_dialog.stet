import time { Date }
import widgets/dialog
import ../clock
import ../drawings/beam_drawing { BeamDrawing }
import ../parts/problem { Problem }
import ../records
import ../rules/beam { Beam }
import ../rules/joint { Joint, Setup }
import ../rules/plan { Wait, plan_of, required_methods, usual_methods, wait_of }
import ../rules/terms { Detail, Method }
import ../rules/units { Distance, Plates, Thickness, read_tenths }
import ../words { refusal_text }
import ./plan_fields { PlanFields }

// A field that's tied to a plain Thickness would refuse "12.50" and "12,5".
data TypedThickness { mm: Thickness }

TypedThickness is Shown {
  fn text(self) -> Text { "{@mm}" }
}

TypedThickness is FromText {
  fn read(text: Str) -> TypedThickness? {
    TypedThickness { mm: try Thickness.of(try read_tenths(text)) }
  }
}

// Edits the joint that has this number, or without one, adds a joint.
pub view JointDialog(
  id: Int,
  beam: Beam,
  number: Int? = none,
  joint: read Joint? = none,
  on.close,
) {
  // The fields start from this, and don't follow a change that another tab makes.
  var seen: Joint? = joint
  var detail = joint?.setup.detail else Detail.stiffener
  var distance: Distance? = joint?.setup.distance else (beam.piece.length / 2)
  var first = (joint?.setup.plates.first).map(mm => TypedThickness { mm })
  var second = (joint?.setup.plates.second).map(mm => TypedThickness { mm })
  var chosen: List<Method>? = chosen_methods(joint)
  live methods = @chosen else usual_methods(@detail.shape)
  var wait: Wait? = wait_of(joint?.setup.plan)
  var problem: Text? = none
  var today = clock.today()

  fn save() {
    plates = Plates { first: @first?.mm else return, second: @second?.mm else return }
    plan = plan_of(@methods, @wait else return)
    entered = Setup { detail: @detail, distance: @distance else return, plates, plan }
    if number is some(existing) and @seen is some(seen) {
      records.apply(id, :joint(existing, seen, :set_up(entered)))
    } else {
      _ = records.add_joint(id, entered)
    }

    on.close()
  }

  <dialog.AlertDialog aria-label="Joint details" style.width="38rem" on.close={on.close()}>
    <form on.submit={save() catch refusal { @problem = refusal_text(refusal) }}>
      <h2>
        if number is none { "Add a joint" } else { "Joint details" }
      </h2>
      <BeamDrawing beam={preview(copy beam, number, @detail, @distance, @today)}/>
      <div class="fields">
        <label>
          "Kind of joint"
          <select value={edit @detail}>
            for choice in Detail.all { <option value={choice.name}>{choice.label}</option> }
          </select>
        </label>
        <label>
          "From the left end, in mm" <input required inputmode="numeric" value={edit @distance}/>
        </label>
        <label>
          "First plate's thickness, in mm" <input required inputmode="decimal" value={edit @first}/>
        </label>
        <label>
          "Second plate's thickness, in mm"
          <input required inputmode="decimal" value={edit @second}/>
        </label>
      </div>
      <PlanFields methods={@methods} wait={edit @wait} on.choose={@chosen = value}/>
      <Problem text={@problem}/>
      <footer>
        <button type="button" on.click={on.close()}>"Cancel"</button>
        <button class="primary">"Save joint"</button>
      </footer>
    </form>
  </dialog.AlertDialog>
}

// Returns none while a joint's methods are the usual ones, which follow its kind.
fn chosen_methods(joint: read Joint?) -> List<Method>? {
  setup = try joint?.setup
  methods = required_methods(setup.plan)
  if methods == usual_methods(setup.detail.shape) { none } else { methods }
}

// The beam as it would be with this joint, or as it is if the joint doesn't fit. The drawing shows
// no thickness, so any will do.
fn preview(
  take beam: Beam,
  number: Int?,
  detail: Detail,
  distance: Distance?,
  today: Date,
) -> Beam {
  plates = Plates { first: 10.0, second: 10.0 }
  setup = Setup { detail, distance: distance else return beam, plates }
  if number is some(existing) {
    beam.change_joint(existing, :set_up(setup), today) catch _ {}
  } else {
    _ = beam.add_joint(setup) catch _ {}
  }

  beam
}
