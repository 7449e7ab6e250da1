// A sketch of a joint cut through, with a numbered bead for each pass.
import ../rules/pass { Pass }
import ../rules/procedure { Procedure }
import ../rules/units { Plates, Thickness }
import ../rules/weld { Extent, Seam }
import ../tone { Tone }
import ../words { thickness_text }
import ./beads { Point, Wedge, point }

data Sketch { plates: Text, first_label: Point, second_label: Point, wedge: Wedge }

// A pass that's none hasn't been filled in yet.
pub view CrossSection(seam: Seam, extent: Extent, procedure: Procedure?, passes: [Pass?]) {
  live sketch = if seam.shape == :fillet { corner(seam.plates) } else { edge_to_edge(seam.plates) }
  live filled = if extent == :local { @sketch.wedge.excavation() } else { @sketch.wedge }
  live beads = @filled.beads(passes.size)

  <svg
    class="blueprint"
    viewBox="0 0 340 190"
    role="img"
    aria-label="A {seam.shape.name} weld of {passes.size.with_noun("pass", "passes")}"
  >
    <path class="plate" d={@sketch.plates}/>
    <PlateLabel at={@sketch.first_label} thickness={seam.plates.first}/>
    <PlateLabel at={@sketch.second_label} thickness={seam.plates.second}/>
    if extent == :local {
      for bead in @sketch.wedge.beads(1) key bead.outline {
        <path class="old-metal" d={bead.outline}/>
      }
    }
    // The last bead is drawn first, so that each one's crown shows over the next.
    for step in 0..@beads.size {
      index = @beads.size - 1 - step
      bead = @beads[index]
      <g class="bead" data-tone={bead_tone(procedure, passes[index])}>
        <path d={bead.outline}/>
        if passes.size <= 15 {
          <text x={bead.middle.x} y={bead.middle.y}>"{index + 1}"</text>
        }
      </g>
    }
  </svg>
}

view PlateLabel(at: Point, thickness: Thickness) {
  <text class="thickness" x={at.x} y={at.y}>"{thickness_text(thickness)} mm"</text>
}

fn bead_tone(procedure: Procedure?, pass: Pass?) -> Tone {
  (some(chosen), some(readings)) = (procedure, pass) else return :neutral
  if chosen.allows(readings) { :good } else { :bad }
}

// The thicker plate is drawn `most` units thick, and the other in proportion, down to `least`.
fn drawn_sizes(plates: Plates, least: F64, most: F64) -> (F64, F64) {
  (first, second) = (F64(plates.first.units), F64(plates.second.units))
  scale = most / max(first, second)
  (max(least, first * scale), max(least, second * scale))
}

// The second plate stands on the first.
fn corner(plates: Plates) -> Sketch {
  (base, upright) = drawn_sizes(plates, 18.0, 44.0)
  Sketch {
    plates: "M24 132h292v{base}H24z M150 132V14h{-upright}V132z",
    first_label: point(60.0, 132.0 + base / 2.0),
    second_label: point(124.0 - upright, 28.0),
    wedge: Wedge {
      root: point(150.0, 132.0),
      first_toe: point(252.0, 132.0),
      second_toe: point(150.0, 30.0),
    },
  }
}

fn edge_to_edge(plates: Plates) -> Sketch {
  (left, right) = drawn_sizes(plates, 70.0, 130.0)
  Sketch {
    plates: "M14 166H170L88 {166.0 - left}H14z M326 166H170L252 {166.0 - right}H326z",
    first_label: point(50.0, 148.0),
    second_label: point(290.0, 148.0),
    wedge: Wedge {
      root: point(170.0, 166.0),
      first_toe: point(88.0, 166.0 - left),
      second_toe: point(252.0, 166.0 - right),
    },
  }
}
