import router
import unicode
import widgets/dialog
import ../parts/problem { Problem }
import ../records
import ../rules/beam { Beam, Length, Piece }
import ../words { refusal_text }

// Edits the beam that has this id, or without one, starts a record.
pub view BeamDialog(id: Int? = none, piece: Piece? = none, on.close) {
  // The fields start from this, and don't follow a change that another tab makes.
  var seen: Piece? = piece
  var mark: Text = piece?.mark else ""
  var project: Text = piece?.project else ""
  var section: Text = piece?.section else ""
  var length: Length? = piece?.length
  var problem: Text? = none

  fn save() {
    entered = Piece {
      mark: unicode.trim(@mark),
      project: unicode.trim(@project),
      section: unicode.trim(@section),
      length: @length else return,
    }

    if entered.mark.is_empty() {
      @problem = "Enter the mark that's painted on the beam."
      return
    }

    if id is some(existing) and @seen is some(seen) {
      records.apply(existing, :describe(seen, entered))
    } else {
      router.push("/beams/{records.add_beam(Beam(entered))}")
    }

    on.close()
  }

  <dialog.AlertDialog aria-label="Beam details" on.close={on.close()}>
    <form on.submit={save() catch refusal { @problem = refusal_text(refusal) }}>
      <h2>
        if id is none { "Start a beam's record" } else { "Beam details" }
      </h2>
      <label>"Piece mark" <input required autofocus placeholder="G-205" value={edit @mark}/></label>
      <label>"Length in mm" <input required inputmode="numeric" value={edit @length}/></label>
      <label>"Project (optional)" <input value={edit @project}/></label>
      <label>"Section (optional)" <input placeholder="IPE 600" value={edit @section}/></label>
      <Problem text={@problem}/>
      <footer>
        <button type="button" on.click={on.close()}>"Cancel"</button>
        <button class="primary">"Save beam"</button>
      </footer>
    </form>
  </dialog.AlertDialog>
}
