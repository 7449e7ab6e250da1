// Why a change to a record can't be made.
import time { Date }

pub type Refusal =
  | no_repair_needed
  | nothing_to_inspect
  | needs_whole_weld
  | has_result
  | has_welds
  | wait_needs_method
  | weaker_plan
  | before_the_last_step(Date)
  | before_the_weld(Date)
  | in_the_future
  | off_the_beam
  | no_such_joint
  | not_all_accepted
  | released
  | no_such_beam
  | mark_taken
  | mark_repeated
  | loses_result(joint: Int)
  | weakens_plan(joint: Int)
  | malformed
  | out_of_date
  | not_saved
  | damage_not_kept
