// Stacks a weld's passes in the triangle that they fill, from the root outward.

pub data Point { x: F64, y: F64 }

pub fn point(x: F64, y: F64) -> Point { Point { x, y } }

fn Point.toward(self, other: Point, share: F64) -> Point {
  point(@x + (other.x - @x) * share, @y + (other.y - @y) * share)
}

fn Point.text(self) -> Text { "{@x.to_fixed(1)} {@y.to_fixed(1)}" }

// The toes are the two edges of the weld's face.
pub data Wedge { root: Point, first_toe: Point, second_toe: Point }

// `depth` goes from 0 at the root to 1 at the face, and `across` from one toe to the other.
fn Wedge.at(self, depth: F64, across: F64) -> Point {
  @root.toward(@first_toe.toward(@second_toe, across), depth)
}

// The part that's dug out for a local repair.
pub fn Wedge.excavation(self) -> Wedge {
  Wedge { root: @at(0.3, 0.5), first_toe: @at(1.05, 0.18), second_toe: @at(1.05, 0.82) }
}

// `outline` is an SVG path.
pub data Bead { outline: Text, middle: Point }

pub fn Wedge.beads(self, count: Size) -> List<Bead> {
  var beads = List<Bead>()
  for width in layers(count) {
    // The square roots give every bead the same area.
    floor = (F64(beads.size) / F64(count)).sqrt()
    face = (F64(beads.size + width) / F64(count)).sqrt()
    for i in 0..width {
      beads.push(@bead(floor, face, F64(i) / F64(width), F64(i + 1) / F64(width)))
    }
  }

  beads
}

fn Wedge.bead(self, floor: F64, face: F64, from: F64, to: F64) -> Bead {
  center = (from + to) / 2.0
  crown = "{@at(face, from).text()} Q{@at(face + 0.18, center).text()} {@at(face, to).text()}"
  Bead {
    outline: "M{@at(floor, from).text()} L{crown} L{@at(floor, to).text()} Z",
    middle: @at(floor * 0.35 + face * 0.65 + 0.04, center),
  }
}

// How many beads lie side by side in each layer. No layer is narrower than the one under it.
fn layers(count: Size) -> List<Int> {
  claim result.sum() == count

  var widths = List<Int>(), left: Int = count
  while left > 0 {
    width = min(left, widths.size + 1)
    widths.push(width)
    left -= width
  }

  widths.sorted()
}

expect layers(0) == [] and layers(6) == [1, 2, 3] and layers(7) == [1, 1, 2, 3]
