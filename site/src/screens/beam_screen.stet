import ../drawings/beam_drawing { BeamDrawing }
import ../layout { Layout, Missing }
import ../parts/badges { Progress }
import ../parts/joints_table { JointsTable }
import ../records
import ../rules/beam { Beam }

view BeamScreen(id: Int) at "/beams/{id}" in Layout {
  if records.beams.get(id) is some(beam) {
    <Overview id={id} beam={beam}/>
  } else {
    <Missing what="beam"/>
  }
}

view Overview(id: Int, beam: Beam) {
  <title>"{beam.piece.mark} · Steel Weld Record"</title>
  <header>
    <hgroup><h1>"Beam {beam.piece.mark}"</h1><p>{beam.piece.summary()}</p></hgroup>
  </header>
  <BeamDrawing beam={beam} id={id}/>
  <section>
    <header><h2>"Joints"</h2><Progress beam={beam}/></header>
    <JointsTable id={id} beam={beam}/>
  </section>
}
