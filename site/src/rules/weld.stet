// Checks one welder's work on a joint against its procedure and the welder's qualifications.
import time { Date }
import ./pass { Pass }
import ./procedure { Procedure, is_inside }
import ./terms { Position, Shape }
import ./units { Plates }
import ./welder { Qualification, Welder, Work, qualifications, qualifies }

// The steel that's to be joined.
pub data Seam { shape: Shape, plates: Plates }

// A whole weld is a joint's first, or one that's made after all the old metal has been cut out. A
// local repair replaces just the defect, so the earlier passes stay in the joint.
pub type Extent = whole | local

pub data Weld {
  extent: Extent,
  procedure: Procedure,
  welder: Welder,
  day: Date,
  position: Position,
  passes: List<Pass>,
} where passes.size >= 1

// A reason that a weld fails. `pass` has the pass's index.
pub type Finding = shape | position | plates | pass(Int) | welder

pub fn Weld.work(self, seam: Seam) -> Work {
  Work { process: @procedure.process, position: @position, plates: seam.plates }
}

pub fn Weld.qualification(self, seam: Seam) -> Qualification? {
  @welder.qualification_for(@work(seam), @day)
}

pub spec fn is_approved(procedure: Procedure, seam: Seam, position: Position) -> Bool {
  procedure.shapes().has(seam.shape)
    and procedure.positions().has(position)
    and procedure.plates().low <= seam.plates.first <= procedure.plates().high
    and procedure.plates().low <= seam.plates.second <= procedure.plates().high
}

pub spec fn follows(weld: Weld, seam: Seam, procedure: Procedure) -> Bool {
  is_approved(procedure, seam, weld.position)
    and every pass in weld.passes { is_inside(pass, procedure.limits()) }
}

pub spec fn was_qualified(weld: Weld, seam: Seam) -> Bool {
  work = Work { process: weld.procedure.process, position: weld.position, plates: seam.plates }
  any held in qualifications { qualifies(held, weld.welder, work, weld.day) }
}

pub fn Weld.conforms(self, seam: Seam) -> Bool {
  claim result == (follows(self, seam, @procedure) and was_qualified(self, seam))

  @findings(seam).is_empty()
}

// The findings that are known before any pass is made.
pub fn Seam.misfits(self, procedure: Procedure, position: Position) -> List<Finding> {
  var found = List<Finding>()
  if not procedure.shapes().has(@shape) { found.push(:shape) }
  if not procedure.positions().has(position) { found.push(:position) }
  if not @plates.fit(procedure.plates()) { found.push(:plates) }
  found
}

// Whether any procedure is approved for this steel, in any position.
pub fn Seam.is_weldable(self) -> Bool {
  Procedure.all.any(procedure => Position.all.any(it => @misfits(procedure, it).is_empty()))
}

pub fn Weld.findings(self, seam: Seam) -> List<Finding> {
  claim result.is_empty() == (follows(self, seam, @procedure) and was_qualified(self, seam))

  var found = seam.misfits(@procedure, @position)
  for index, pass in @passes {
    if not @procedure.allows(pass) { found.push(:pass(index)) }
  }

  if @qualification(seam) is none { found.push(:welder) }
  found
}
