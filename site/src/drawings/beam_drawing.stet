// A beam from the side, with each joint in the color of its status. Only distances are to scale.
import ../rules/attempt { Status }
import ../rules/beam { Beam }
import ../rules/terms { Detail }
import ../tone { tone_of }
import ./callouts { Callout, callouts }

const row_height = 44

// With an `id`, each label is a link to its joint.
pub view BeamDrawing(beam: Beam, id: Int? = none) {
  live placed = callouts(beam)
  live above = extra_height(@placed, true)
  live below = extra_height(@placed, false)

  <svg
    class="blueprint"
    viewBox="0 {-@above} 1000 {@above + 300 + @below}"
    role="group"
    aria-label="Drawing of {beam.piece.mark}"
  >
    <rect class="web" x="70" y="95" width="860" height="90"/>
    <path class="plate" d="M70 95h860v9H70zM70 176h860v9H70z"/>
    <path class="center-line" d="M40 140h920"/>
    <path class="dimension" d="M70 {268 + @below}v16m860-16v16m-860-8h370m120 0h370"/>
    <text class="length" x="500" y={282 + @below}>"{beam.piece.length.with_commas()} mm"</text>
    // The outer rows come first, so that their leaders pass behind the inner rows' labels.
    for callout in @placed.sorted_by(it => -it.row) {
      <g class="joint" data-tone={tone_of(callout.status)} data-joint={callout.number}>
        <g class="part" transform="translate({callout.x} 140)"><Part detail={callout.detail}/></g>
        if id is some(beam_id) {
          <a
            href="/beams/{beam_id}/joints/{callout.number}"
            aria-label="J{callout.number}: {callout.status.label}"
          >
            <Label callout={callout}/>
          </a>
        } else {
          <Label callout={callout}/>
        }
      </g>
    }
  </svg>
}

// How much the rows after the first add to one side of the drawing.
fn extra_height(placed: [Callout], is_above: Bool) -> Int {
  row_height * (placed.filter(it => it.is_above == is_above).map(it => it.row).max() else 0)
}

// The origin is on the beam's center line.
view Part(detail: Detail) {
  match detail {
    :stiffener => {
      <path class="plate" d="M-5-36h10v72h-10z"/>
      <path class="weld" d="M-8-31v62M8-31v62"/>
    }
    :end_plate => {
      <path class="plate" d="M-7-57h14v114h-14z"/>
      <path class="weld" d="M0-43v86"/>
    }
    :shear_tab => {
      <path class="plate" d="M0-26h30v52H0z"/>
      for y in [-15, 0, 15] { <circle class="hole" cx="18" cy={y} r="3.5"/> }
      <path class="weld" d="M0-26v52"/>
    }
    :cover_plate => {
      <path class="plate" d="M-60 45h120v10h-120z"/>
      <path class="weld" d="M-58 45h116"/>
    }
    :lifting_lug => {
      <path class="plate" d="M-22-45l7-22a16 16 0 0 1 30 0l7 22z"/>
      <circle class="hole" cx="0" cy="-62" r="6"/>
      <path class="weld" d="M-22-45h44"/>
    }
    :flange_splice => <path class="weld" d="M-4-45h8l-4 8zM-4 45h8l-4-8z"/>
    :web_splice => <path class="weld" d="M0-33v66"/>
  }
}

view Label(callout: Callout) {
  live side = if callout.is_above { -1 } else { 1 }
  live y = 136 + @side * (100 + row_height * callout.row)

  <path
    class="leader"
    d="M{callout.x} {140 + @side * reach(callout.detail)} L{callout.label_x} {@y}"
  />
  <g class="label" transform="translate({callout.label_x} {@y})">
    <rect x="-40" y="-18" width="80" height="36" rx="18"/>
    <g transform="translate(-21 0)"><Sign status={callout.status}/></g>
    <text x="10" y="8">"J{callout.number}"</text>
  </g>
}

// How far from the center line a leader ends.
table reach(detail: Detail) -> Int {
  :lifting_lug               => 78
  :end_plate or :cover_plate => 56
  :flange_splice             => 46
  :stiffener or :web_splice  => 34
  :shear_tab                 => 26
}

// The status is drawn as a shape too, for those who can't tell the colors apart.
view Sign(status: Status) {
  match status {
    :accepted => <path class="sign" d="M-6 0l4 5 8-10"/>
    :failed => <path class="sign" d="M-5-5l10 10M5-5l-10 10"/>
    :needs_inspection => <path class="sign" d="M2 2l5 5M-1-6a5 5 0 1 0 .1 0"/>
    :unwelded => <path class="sign" d="M-5 0h10"/>
  }
}
