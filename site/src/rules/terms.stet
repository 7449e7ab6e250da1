// The welding shop's vocabulary.

pub table Process | code: Str | label: Str {
  stick           | "SMAW"    | "Stick"
  solid_wire      | "GMAW"    | "Solid wire"
  flux_cored      | "FCAW"    | "Flux-cored"
  submerged_arc   | "SAW"     | "Submerged arc"
}

pub table Position | label: Str {
  flat             | "Flat"
  horizontal       | "Horizontal"
  vertical         | "Vertical"
  overhead         | "Overhead"
}

// A fillet weld fills the corner between two plates, and a groove weld joins them edge to edge.
pub table Shape | label: Str {
  fillet        | "Fillet"
  groove        | "Groove"
}
