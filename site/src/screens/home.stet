import icons { Icon }
import uploads
import ../drawings/beam_drawing { BeamDrawing }
import ../forms/beam_dialog { BeamDialog }
import ../layout { Layout }
import ../parts/badges { Progress }
import ../record_files
import ../records
import ../rules/beam { Beam }

view Home() at "/" in Layout {
  var is_adding = false
  live newest_first = records.beams.map((id, beam) => (id, beam)).reversed()

  <title>"Steel Weld Record"</title>
  <header>
    <hgroup>
      <h1>"Every pass checked. Every joint traced."</h1>
      <p>"Document a steel beam's welds before it leaves the plant. Open a beam to begin."</p>
    </hgroup>
    <div class="row">
      <uploads.FileButton
        accept=".json"
        multiple={false}
        on.files={for file in value { record_files.open(file) }}
      >
        <Icon name={icons.folder_open}/>"Open a file"
      </uploads.FileButton>
      <button class="primary" on.click={@is_adding = true}>
        <Icon name={icons.plus}/>"New beam"
      </button>
    </div>
  </header>
  if @is_adding { <BeamDialog on.close={@is_adding = false}/> }
  if records.beams.is_empty() {
    <p class="empty">"There are no beams yet. Choose New beam to start a record."</p>
  }
  <div class="beams">
    for (id, beam) in @newest_first key id { <BeamCard id={id} beam={beam}/> }
  </div>
  <section class="columns rules" aria-label="The rules">
    <Rule title="One procedure">
      "It has to cover every pass in a joint. Limits are never borrowed from another."
    </Rule>
    <Rule title="Qualified on the day">
      "A welder's qualification counts only if it was valid on the welding date."
    </Rule>
    <Rule title="Failures stay on record">
      "A repair never erases the failed result, and it needs its own inspection."
    </Rule>
  </section>
}

view BeamCard(id: Int, beam: Beam) {
  <article class="card stack">
    <BeamDrawing beam={beam}/>
    <div>
      <h2><a href="/beams/{id}">{beam.piece.mark}</a></h2>
      <p class="muted">{beam.piece.summary()}</p>
    </div>
    <Progress beam={beam}/>
  </article>
}

view Rule(title: Str, children: view()) {
  <div><h2>{title}</h2><p class="muted">children()</p></div>
}
