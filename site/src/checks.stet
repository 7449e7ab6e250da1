// The three checks on a weld, in sentences. The rules decide, and this file says why.
import locale
import time { Date }
import unicode
import ./rules/entry { Entry, is_entry_of }
import ./rules/gauge { gauge, range_text }
import ./rules/pass { Pass }
import ./rules/procedure { Procedure, Reading, is_inside }
import ./rules/terms { Position }
import ./rules/weld { Seam, Weld, is_approved, was_qualified }
import ./rules/welder { Qualification, Welder, Work }
import ./words { plate_range, plates_text, positions_text }

pub type Answer = met | not_met | not_checked

pub data Check { title: Text, answer: Answer, reasons: List<Text> = [] }

spec fn shows(check: Check, is_met: Bool) -> Bool {
  check.answer == if is_met { Answer.met } else { Answer.not_met }
}

// Each of the three checks passes or fails with its own part of the rules.
spec fn tell_the_truth(checks: [Check], weld: Weld, seam: Seam) -> Bool {
  checks.size == 3
    and shows(checks[0], is_approved(weld.procedure, seam, weld.position))
    and shows(checks[1], was_qualified(weld, seam))
    and shows(checks[2], every pass in weld.passes { is_inside(pass, weld.procedure.limits()) })
}

pub fn checks_of(weld: Weld, seam: Seam) -> List<Check> {
  claim tell_the_truth(result, weld, seam)
  claim weld.conforms(seam) == every it in result { it.answer == :met }

  [
    check_procedure(weld.procedure, seam, weld.position),
    check_welder(weld.welder, weld.work(seam), weld.day),
    check_passes(weld.procedure, seam, weld.position, weld.passes.map(pass => some(pass))),
  ]
}

fn check_procedure(procedure: Procedure, seam: Seam, position: Position) -> Check {
  misfits = seam.misfits(procedure, position)
  if misfits.is_empty() {
    return Check { title: "{procedure.code} covers this joint", answer: :met }
  }

  var reasons = List<Text>()
  if misfits.has(:shape) {
    reasons.push("It isn't approved for {seam.shape.name} welds.")
  }

  if misfits.has(:position) {
    reasons.push("It isn't approved for the {position.name} position.")
  }

  if misfits.has(:plates) {
    reasons.push(
      "It's for {plate_range(procedure.plates())} plate, and this is {plates_text(seam.plates)}."
    )
  }

  Check { title: "{procedure.code} doesn't cover this joint", answer: :not_met, reasons }
}

fn check_welder(welder: Welder, work: Work, day: Date) -> Check {
  if welder.qualification_for(work, day) is some(held) {
    (from, until) = (locale.date(held.valid.low), locale.date(held.valid.high))
    return Check {
      title: "{welder.full_name} was qualified on {locale.date(day)}",
      answer: :met,
      reasons: ["{held.number} runs from {from} to {until}."],
    }
  }

  for_process = welder.holds().filter(held => held.process == work.process)
  var reasons = for_process.map(held => shortfall(held, work, day))
  if reasons.is_empty() {
    reasons.push("There's no {work.process.code} qualification on file.")
  }

  Check {
    title: "{welder.full_name} wasn't qualified on {locale.date(day)}",
    answer: :not_met,
    reasons,
  }
}

// Why a qualification for the right process doesn't count.
fn shortfall(held: Qualification, work: Work, day: Date) -> Text {
  if not held.covers(work) {
    "{held.number} is only for {plate_range(held.plates)} plate ({positions_text(held.positions)})."
  } else if day < held.valid.low {
    "{held.number} didn't begin until {locale.date(held.valid.low)}."
  } else {
    "{held.number} ended on {locale.date(held.valid.high)}."
  }
}

spec fn is_outside(entered: Pass?, procedure: Procedure) -> Bool {
  entered is some(pass) and not is_inside(pass, procedure.limits())
}

// A pass that's none hasn't been filled in yet.
fn check_passes(procedure: Procedure, seam: Seam, position: Position?, passes: [Pass?]) -> Check {
  claim shows(result, every entered in passes { not is_outside(entered, procedure) })

  var reasons = List<Text>()
  for index, entered in passes {
    pass = entered else continue
    reasons.extend(breaches(procedure, pass, index + 1))
    if lender(procedure, seam, position, pass) is some(other) {
      reasons.push("Pass {index + 1} would fit {other.code}, but limits can't be borrowed.")
    }
  }

  if reasons.is_empty() {
    return Check { title: "Every pass is within {procedure.code}", answer: :met }
  }

  Check { title: "Not every pass is within {procedure.code}", answer: :not_met, reasons }
}

fn breaches(procedure: Procedure, pass: Pass, number: Int) -> List<Text> {
  claim result.is_empty() == procedure.allows(pass)

  var found = List<Text>()
  for reading in Reading.all {
    shown = gauge(procedure, pass, reading)
    if shown.side == :within { continue }
    (name, range) = (unicode.lower(reading.label), range_text(procedure, reading))
    found.push("Pass {number}: {name} of {shown.figure} is {shown.side.name} {range}.")
  }

  found
}

// Another procedure for the same work, which would have allowed a pass that this one doesn't.
fn lender(procedure: Procedure, seam: Seam, position: Position?, pass: Pass) -> Procedure? {
  if procedure.allows(pass) { return none }
  chosen = try position
  Procedure.all.first_where(other => {
    other.process == procedure.process
      and seam.misfits(other, chosen).is_empty()
      and other.allows(pass)
  })
}

// The checks that can be made so far. Each of the others says what it's waiting for.
pub fn checks_so_far(entry: Entry, seam: Seam) -> List<Check> {
  // Once the form is filled in, it shows the verdict that the weld will be recorded with.
  claim every weld: Weld {
    if is_entry_of(entry, weld) { tell_the_truth(result, weld, seam) }
  }

  // A filled-in form has the same passes as its weld, so their check is the same.
  prove every weld: Weld {
    if is_entry_of(entry, weld) { entry.passes() == weld.passes.map(pass => some(pass)) }
  }

  [
    procedure_so_far(entry, seam) else waiting("Procedure", "the procedure and the position"),
    welder_so_far(entry, seam) else waiting("Welder", "the procedure, position, welder and date"),
    passes_so_far(entry, seam) else waiting("Passes", "the procedure, and each pass's readings"),
  ]
}

fn waiting(subject: Str, needs: Str) -> Check {
  Check {
    title: "{subject} not checked yet",
    answer: :not_checked,
    reasons: ["This needs {needs}."],
  }
}

fn procedure_so_far(entry: Entry, seam: Seam) -> Check? {
  check_procedure(try entry.procedure, seam, try entry.position)
}

fn welder_so_far(entry: Entry, seam: Seam) -> Check? {
  process = try entry.procedure?.process
  work = Work { process, position: try entry.position, plates: seam.plates }
  check_welder(try entry.welder, work, try entry.day)
}

// One bad pass fails this at once, but it takes all of them to pass it.
fn passes_so_far(entry: Entry, seam: Seam) -> Check? {
  spec typed = entry.passes()
  spec has_bad_pass = entry.procedure is some(chosen) and any it in typed { is_outside(it, chosen) }
  spec can_pass = entry.procedure is not none
    and not typed.is_empty()
    and every it in typed { it is not none }
  claim (result is not none) == (has_bad_pass or can_pass)
  claim if result is some(made) { shows(made, not has_bad_pass) }

  passes = entry.passes()
  verdict = check_passes(try entry.procedure, seam, entry.position, passes)
  is_unfinished = passes.is_empty() or passes.has(none)
  if is_unfinished and verdict.answer != :not_met { none } else { verdict }
}
