// The welding shop's vocabulary.

pub table Process | code: Str {
  stick           | "SMAW"
  solid_wire      | "GMAW"
  flux_cored      | "FCAW"
  submerged_arc   | "SAW"
}

pub table Position | label: Str {
  flat             | "Flat"
  horizontal       | "Horizontal"
  vertical         | "Vertical"
  overhead         | "Overhead"
}

// A fillet weld fills the corner between two plates, and a groove weld joins them edge to edge.
pub table Shape | label: Str {
  fillet        | "Fillet"
  groove        | "Groove"
}

// What a joint attaches to the beam.
pub table Detail | label: Str      | shape: Shape {
  stiffener      | "Stiffener"     | :fillet
  end_plate      | "End plate"     | :fillet
  shear_tab      | "Shear tab"     | :fillet
  cover_plate    | "Cover plate"   | :fillet
  lifting_lug    | "Lifting lug"   | :fillet
  flange_splice  | "Flange splice" | :groove
  web_splice     | "Web splice"    | :groove
}

pub table Method | label: Str {
  visual         | "Visual"
  magnetic       | "Magnetic particle"
  ultrasonic     | "Ultrasonic"
  radiographic   | "Radiographic"
}

pub table Defect | label: Str {
  porosity       | "Porosity"
  crack          | "Crack"
  lack_of_fusion | "Lack of fusion"
  slag           | "Slag inclusion"
  undercut       | "Undercut"
  undersize      | "Undersize weld"
  other          | "Other defect"
}
