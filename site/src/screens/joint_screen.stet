import icons { Icon }
import ../drafts { Place }
import ../forms/weld_form { WeldForm }
import ../layout { Layout, Missing }
import ../parts/attempt_card { AttemptCard, RecordedAttempt }
import ../parts/badges { StatusBadge, StatusIcon }
import ../records
import ../rules/beam { Beam }
import ../rules/joint { Joint }
import ../words { setup_text }

view JointScreen(id: Int, number: Int) at "/beams/{id}/joints/{number}" in Layout {
  if records.beams.get(id) is some(beam) and beam.joints.get(number) is some(joint) {
    <title>"{beam.piece.mark} J{number} · Steel Weld Record"</title>
    <JointLinks id={id} beam={beam} current={number}/>
    <header>
      <hgroup>
        <h1>"J{number} {joint.setup.detail.label}"</h1>
        <p>{setup_text(joint.setup)}</p>
      </hgroup>
      <div class="row standing">
        <StatusBadge status={joint.status()}>{joint.status().label}</StatusBadge>
      </div>
    </header>
    <History id={id} number={number} joint={joint}/>
  } else {
    <Missing what="joint"/>
  }
}

view JointLinks(id: Int, beam: Beam, current: Int) {
  <nav class="row" aria-label="Joints">
    <a class="back" href="/beams/{id}"><Icon name={icons.arrow_left}/>"Beam {beam.piece.mark}"</a>
    for number, joint in beam.joints key number {
      <a
        class="pill"
        href="/beams/{id}/joints/{number}"
        data-status={joint.status()}
        aria-label="J{number}: {joint.status().label}"
        aria-current={if number == current { "page" }}
      >
        <StatusIcon status={joint.status()}/>"J{number}"
      </a>
    }
  </nav>
}

view History(id: Int, number: Int, joint: Joint) {
  live next = joint.attempts.size

  <div class="stack history">
    <h2 class="sr-only">"History"</h2>
    for index, attempt in joint.attempts key index {
      <AttemptCard number={number} joint={joint} index={index}>
        <RecordedAttempt attempt={attempt} seam={joint.seam()} is_repair={index > 0}/>
      </AttemptCard>
    }
    if joint.status() is :unwelded | :failed {
      <AttemptCard key={@next} number={number} joint={joint} index={@next}>
        <WeldForm place={Place { beam: id, joint: number, attempt: @next }} joint={joint}/>
      </AttemptCard>
    }
  </div>
}
