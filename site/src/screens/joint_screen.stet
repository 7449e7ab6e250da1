import icons { Icon }
import ../drafts { Place }
import ../forms/inspection_form { InspectionForm, LaterInspection }
import ../forms/plan_dialog { EditPlan }
import ../forms/weld_form { WeldForm }
import ../layout { Layout, Missing }
import ../parts/attempt_card { AttemptCard, RecordedWelds }
import ../parts/badges { Badge, StatusIcon }
import ../parts/corrections { Corrections }
import ../parts/plan_line { PlanLine }
import ../parts/sheet_mark { SheetMark }
import ../records
import ../rules/attempt { Status }
import ../rules/beam { Beam }
import ../rules/joint { Joint }
import ../tone { tone_of }
import ../words { setup_text }

view JointScreen(id: Int, number: Int) at "/beams/{id}/joints/{number}" in Layout {
  if records.beams.get(id) is some(beam) and beam.joints.get(number) is some(joint) {
    status = beam.status_of(joint)
    <title>"{beam.piece.mark} J{number} · Steel Weld Record"</title>
    <JointLinks id={id} beam={beam} current={number}/>
    <header>
      <hgroup>
        <h1>"J{number} {joint.setup.detail.label}"</h1>
        <p>{setup_text(joint.setup)}</p>
      </hgroup>
      <div class="row standing">
        <Corrections id={id} beam={beam} number={number} joint={joint}/>
        <OpenStepLink number={number} joint={joint} status={status}/>
        <Badge tone={tone_of(status)}>{status.label}</Badge>
      </div>
    </header>
    <div class="row">
      <PlanLine plan={joint.setup.plan}/>
      if beam.release is none { <EditPlan id={id} number={number} joint={joint}/> }
    </div>
    <History id={id} beam={beam} number={number} joint={joint}/>
    if status == :accepted and beam.release is none { <NextStep id={id} beam={beam}/> }
    <SheetMark mark={beam.piece.mark}/>
  } else {
    <Missing what="joint"/>
  }
}

// The step that's waiting is at the foot of the history, which may be long.
view OpenStepLink(number: Int, joint: Joint, status: Status) {
  live count = joint.attempts.size

  if status == :failed {
    <a class="button" href="#j{number}-{@count}">
      <Icon name={icons.arrow_down}/>"Enter the repair"
    </a>
  } else if status == :needs_inspection {
    <a class="button" href="#j{number}-{@count - 1}"><Icon name={icons.arrow_down}/>"Inspect"</a>
  }
}

view JointLinks(id: Int, beam: Beam, current: Int) {
  <nav class="row" aria-label="Joints">
    <a class="back" href="/beams/{id}"><Icon name={icons.arrow_left}/>"Beam {beam.piece.mark}"</a>
    for number, joint in beam.joints key number {
      status = beam.status_of(joint)
      <a
        class="pill"
        href="/beams/{id}/joints/{number}"
        data-tone={tone_of(status)}
        aria-label="J{number}: {status.label}"
        aria-current={if number == current { "page" }}
      >
        <StatusIcon status={status}/>"J{number}"
      </a>
    }
  </nav>
}

view History(id: Int, beam: Beam, number: Int, joint: Joint) {
  live next = joint.attempts.size
  live place = Place.of_next_inspection(id, number, joint)

  <div class="stack history">
    <h2 class="sr-only">"History"</h2>
    <RecordedWelds beam={beam} number={number} joint={joint}>
      view form(status) {
        if status == :needs_inspection {
          <InspectionForm key={@place.inspection} place={@place} joint={joint}/>
        } else if status == :accepted and beam.release is none {
          <LaterInspection key={@place.inspection} place={@place} joint={joint}/>
        }
      }
    </RecordedWelds>
    if beam.status_of(joint) is :unwelded | :failed {
      <AttemptCard key={@next} number={number} joint={joint} index={@next} status={:unwelded}>
        <WeldForm place={Place.of_next_weld(id, number, joint)} joint={joint}/>
      </AttemptCard>
    }
  </div>
}

view NextStep(id: Int, beam: Beam) {
  live open =
    beam.joints.keys().first_where(number => beam.status_of(beam.joints[number]) != :accepted)

  <div class="row">
    if @open is some(number) {
      <a class="button primary" href="/beams/{id}/joints/{number}">
        "Go on to J{number}"<Icon name={icons.arrow_right}/>
      </a>
    } else {
      <a class="button primary" href="/beams/{id}">
        "Every joint is accepted. Back to the beam"<Icon name={icons.arrow_right}/>
      </a>
    }
  </div>
}
