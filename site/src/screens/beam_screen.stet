import icons { Icon }
import router
import widgets/dialog
import widgets/menus
import ../drawings/beam_drawing { BeamDrawing }
import ../forms/beam_dialog { BeamDialog }
import ../forms/joint_dialog { JointDialog }
import ../forms/release_form { ReleaseForm }
import ../layout { Layout, Missing }
import ../parts/badges { Progress }
import ../parts/joints_table { JointsTable }
import ../parts/sheet_mark { SheetMark }
import ../record_files
import ../records
import ../rules/beam { Beam }
import ../warnings { warn }

view BeamScreen(id: Int) at "/beams/{id}" in Layout {
  if records.beams.get(id) is some(beam) {
    <Overview id={id} beam={beam}/>
    <SheetMark mark={beam.piece.mark}/>
  } else {
    <Missing what="beam"/>
  }
}

view Overview(id: Int, beam: Beam) {
  var is_adding = false

  <title>"{beam.piece.mark} · Steel Weld Record"</title>
  <header>
    <hgroup><h1>"Beam {beam.piece.mark}"</h1><p>{beam.piece.summary()}</p></hgroup>
    <div class="row">
      <BeamMenu id={id} beam={beam}/>
      <a class="button" href="/beams/{id}/record"><Icon name={icons.file_text}/>"Full record"</a>
      if beam.release is none {
        <button class.primary={not beam.is_complete()} on.click={@is_adding = true}>
          <Icon name={icons.plus}/>"Add joint"
        </button>
      }
    </div>
  </header>
  if beam.is_complete() and beam.release is none { <ReleaseForm id={id} beam={beam}/> }
  <BeamDrawing beam={beam} id={id}/>
  <section>
    <header><h2>"Joints"</h2><Progress beam={beam}/></header>
    <JointsTable id={id} beam={beam}/>
    if not beam.is_complete() {
      <p class="muted">"The beam can be released once every joint is accepted."</p>
    }
  </section>
  if @is_adding {
    <JointDialog id={id} beam={beam} on.close={@is_adding = false}/>
  }
}

view BeamMenu(id: Int, beam: Beam) {
  var is_editing = false

  <menus.Menu aria-label="More" class="icon">
    view label() { <Icon name={icons.ellipsis}/> }
    if beam.release is none {
      <menus.MenuItem on.click={@is_editing = true}>"Edit details"</menus.MenuItem>
    }
    <menus.MenuItem on.click={record_files.download(id, beam)}>"Download a copy"</menus.MenuItem>
    <menus.MenuItem on.click={ask_to_delete(id, beam)}>"Delete this record"</menus.MenuItem>
  </menus.Menu>
  if @is_editing {
    <BeamDialog id={id} piece={beam.piece} on.close={@is_editing = false}/>
  }
}

action ask_to_delete(id: Int, seen: Beam) {
  skip if running

  detail = "All of its welds, inspections and repairs go with it. This can't be undone."
  if await dialog.confirm(
    "Delete the whole record of {seen.piece.mark}?",
    detail: detail,
    accept: "Delete",
    is_destructive: true,
  ) {
    records.remove_beam(id, seen) catch refusal { return warn(refusal) }
    router.replace("/")
  }
}
