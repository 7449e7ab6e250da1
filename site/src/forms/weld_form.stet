// The form for a joint's next weld, which is checked as it's typed.
import widgets/dialog
import ../checks { checks_so_far }
import ../clock
import ../drafts { Place }
import ../drawings/cross_section { CrossSection }
import ../parts/check_list { CheckList }
import ../parts/problem { Problem }
import ../records
import ../rules/attempt { Attempt }
import ../rules/entry { Entry, Gap }
import ../rules/joint { Joint }
import ../rules/weld { Seam, Weld }
import ../warnings { warn }
import ../words { failure_text, refusal_text }
import ./pass_editor { PassEditor, focus_reading }
import ./weld_fields { ExtentField, WeldFields }

pub view WeldForm(place: Place, joint: Joint) {
  live saved = drafts.find(place) else Entry.next_for(joint)
  var entry = @saved
  var problem: Text? = none
  live checks = checks_so_far(@entry, joint.seam())
  live is_failing = @checks.any(it => it.answer == :not_met)

  task keep_draft {
    restart on @entry

    @problem = none
    if @entry != @saved { drafts.keep(place, copy @entry) }
  }

  task follow_other_tabs {
    restart on @saved

    @entry = @saved
  }

  action submit() {
    skip if running

    weld = @entry.to_weld() catch gap {
      @problem = gap_text(gap)
      return focus_gap(gap)
    }

    await record(place, copy joint, weld) catch refusal {
      @problem = refusal_text(refusal)

      // If another tab recorded a weld first, this form has gone, and can't show why.
      if refusal is :out_of_date { warn(refusal) }
    }
  }

  <form class="weld-sheet" on.submit={submit()}>
    <div class="stack">
      if not joint.seam().is_weldable() {
        <p class="alert warning">
          "No procedure is approved for these plates, so this joint can't be accepted. "
          "Their thicknesses can be corrected only before a weld is recorded."
        </p>
      }
      if place.attempt > 0 {
        <ExtentField entry={edit @entry} local_procedure={joint.local_procedure()}/>
      }
      <WeldFields entry={edit @entry}/>
      <PassEditor rows={edit @entry.rows} procedure={@entry.procedure}/>
    </div>
    <div class="stack">
      <CrossSection
        seam={joint.seam()}
        extent={@entry.extent}
        procedure={@entry.procedure}
        passes={@entry.rows.map(row => row.pass())}
      />
      <CheckList checks={@checks}/>
      <Problem text={@problem}/>
      <button class={if @is_failing { "danger" } else { "primary" }}>
        if @is_failing { "Record failed weld" } else { "Record weld" }
      </button>
    </div>
  </form>
}

fn record(place: Place, seen: Joint, weld: Weld) {
  // The weld is tried on a copy first, so that nobody is asked to confirm one that's then refused.
  var trial = copy seen
  trial.add_weld(weld, clock.today())
  if trial.status_if_unreleased() == :failed and not await confirm_failure(weld, trial.seam()) {
    return
  }

  records.apply(place.beam, :joint(place.joint, seen, :weld(weld)))
}

fn confirm_failure(weld: Weld, seam: Seam) -> Bool {
  cause = failure_text(Attempt(weld), seam)
  await dialog.confirm(
    "Record this weld as failed?",
    detail: "It fails its checks: {cause}. A failure stays on record and opens a repair, so look for typing slips first.",
    accept: "Record failure",
    decline: "Check again",
    is_destructive: true,
  )
}

fn gap_text(gap: Gap) -> Text {
  match gap {
    :procedure => "Choose the procedure."
    :position => "Choose the position."
    :welder => "Choose the welder."
    :day => "Enter the welding date."
    :pass(index, :voltage) => "Pass {index + 1} needs a voltage such as 27.5."
    :pass(index, reading) =>
      "Pass {index + 1} needs a {reading.name} in whole {reading.unit}, such as 250."
  }
}

fn focus_gap(gap: Gap) {
  match gap {
    :procedure => Window.focus("procedure")
    :position => Window.focus("position")
    :welder => Window.focus("welder")
    :day => Window.focus("day")
    :pass(index, reading) => focus_reading(index, reading)
  }
}
