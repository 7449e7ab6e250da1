// What an update from a file would take from a beam's record, which its question has to name.
import ./beam { Beam, Length }
import ./joint { Joint, Setup }
import ./plan { Plan, asks_as_much }
import ./terms { Detail }
import ./units { Distance, Plates }
import ./weld { Weld }

// A case with two values has the one that's here, and then the file's. A release takes away the
// chance to change anything.
pub type Loss =
  | release
  | mark(Text, Text)
  | project(Text, Text)
  | section(Text, Text)
  | length(Length, Length)
  | joint(Int, JointLoss)

pub type JointLoss =
  | removed
  | kind(Detail, Detail)
  | place(Distance, Distance)
  | plates(Plates, Plates)
  | weaker_plan(Plan?, Plan?)
  | removed_weld(Weld)
  | changed_weld(Weld)

spec fn is_loss(loss: Loss, was: Beam, file: Beam) -> Bool {
  match loss {
    :release => was.release is none and file.release is not none
    :mark(from, to) => from != to and from == was.piece.mark and to == file.piece.mark
    :project(from, to) => from != to and from == was.piece.project and to == file.piece.project
    :section(from, to) => from != to and from == was.piece.section and to == file.piece.section
    :length(from, to) => from != to and from == was.piece.length and to == file.piece.length
    :joint(number, lost) =>
      was.joints.get(number) is some(own) and is_joint_loss(lost, own, file.joints.get(number))
  }
}

spec fn is_joint_loss(loss: JointLoss, own: Joint, in_file: Joint?) -> Bool {
  theirs = in_file else return match loss {
    :removed => true
    :removed_weld(weld) => any attempt in own.attempts { attempt.weld == weld }
    else => false
  }

  (was, now) = (own.setup, theirs.setup)
  match loss {
    :removed => false
    :kind(from, to) => from != to and from == was.detail and to == now.detail
    :place(from, to) => from != to and from == was.distance and to == now.distance
    :plates(from, to) => from != to and from == was.plates and to == now.plates
    :weaker_plan(from, to) => not asks_as_much(to, from) and from == was.plan and to == now.plan
    :removed_weld(weld) => any i in 0..own.attempts.size {
      own.attempts[i].weld == weld and i >= theirs.attempts.size
    }
    :changed_weld(weld) => any i in 0..own.attempts.size {
      own.attempts[i].weld == weld and i < theirs.attempts.size and theirs.attempts[i].weld != weld
    }
  }
}

spec fn only_adds(was: Joint, now: Joint) -> Bool {
  now.setup == Setup { ..was.setup, plan: now.setup.plan }
    and asks_as_much(now.setup.plan, was.setup.plan)
    and was.attempts.size <= now.attempts.size
    and every i in 0..was.attempts.size { now.attempts[i].weld == was.attempts[i].weld }
}

spec fn names_each_harmed_joint(losses: [Loss], was: Beam, file: Beam) -> Bool {
  every number, own in was.joints {
    (any loss in losses { loss is :joint(named, _) and named == number })
      or (file.joints.get(number) is some(theirs) and only_adds(own, theirs))
  }
}

// The beam's own losses come first, and then each joint's.
pub fn losses_of(was: Beam, file: Beam) -> List<Loss> {
  claim every loss: Loss { result.has(loss) == is_loss(loss, was, file) }

  // The harm is a loss that goes unnamed. These compare whole records, so they cover a field that's
  // added later.
  claim was.piece == file.piece or any loss in result { loss is not :release | :joint(_, _) }
  claim names_each_harmed_joint(result, was, file)

  (here, there) = (was.piece, file.piece)
  var found = List<Loss>()
  if was.release is none and file.release is not none { found.push(:release) }
  if here.mark != there.mark { found.push(:mark(here.mark, there.mark)) }
  if here.project != there.project { found.push(:project(here.project, there.project)) }
  if here.section != there.section { found.push(:section(here.section, there.section)) }
  if here.length != there.length { found.push(:length(here.length, there.length)) }
  found + all_joint_losses(was, file)
}

fn all_joint_losses(was: Beam, file: Beam) -> List<Loss> {
  claim every loss in result { loss is :joint(_, _) and is_loss(loss, was, file) }
  claim every number, own in was.joints {
    every lost: JointLoss {
      if is_joint_loss(lost, own, file.joints.get(number)) { result.has(:joint(number, lost)) }
    }
  }

  claim names_each_harmed_joint(result, was, file)

  var found = List<Loss>()
  for number, own in was.joints {
    found += joint_losses(own, file.joints.get(number)).map(lost => Loss.joint(number, lost))
  }

  found
}

fn joint_losses(own: Joint, in_file: read Joint?) -> List<JointLoss> {
  claim every loss: JointLoss { result.has(loss) == is_joint_loss(loss, own, in_file) }
  claim result.is_empty() == (in_file is some(theirs) and only_adds(own, theirs))

  theirs = in_file
    else return [JointLoss.removed] + own.attempts.map(it => JointLoss.removed_weld(it.weld))
  (was, now) = (own.setup, theirs.setup)
  var found = List<JointLoss>()
  if was.detail != now.detail { found.push(:kind(was.detail, now.detail)) }
  if was.distance != now.distance { found.push(:place(was.distance, now.distance)) }
  if was.plates != now.plates { found.push(:plates(was.plates, now.plates)) }
  if not asks_as_much(now.plan, was.plan) { found.push(:weaker_plan(was.plan, now.plan)) }
  for i, attempt in own.attempts {
    if i >= theirs.attempts.size {
      found.push(:removed_weld(attempt.weld))
    } else if theirs.attempts[i].weld != attempt.weld {
      found.push(:changed_weld(attempt.weld))
    }
  }

  found
}
