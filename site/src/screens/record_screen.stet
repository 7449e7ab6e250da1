// The whole record as one document, to read or to print.
import icons { Icon }
import locale
import ../drawings/beam_drawing { BeamDrawing }
import ../layout { Layout, Missing }
import ../parts/attempt_card { RecordedWelds }
import ../parts/joints_table { JointsTable }
import ../parts/plan_line { PlanLine }
import ../parts/sheet_mark { SheetMark }
import ../records
import ../rules/beam { Beam }
import ../rules/joint { Joint }
import ../tone { tone_of }
import ../words { acceptance_text, setup_text }

view RecordScreen(id: Int) at "/beams/{id}/record" in Layout {
  if records.beams.get(id) is some(beam) {
    <title>"Weld record {beam.piece.mark}"</title>
    <div class="row tools">
      <a class="back" href="/beams/{id}"><Icon name={icons.arrow_left}/>"Beam {beam.piece.mark}"</a>
      <button class="primary" on.click={Window.print()}><Icon name={icons.printer}/>"Print"</button>
    </div>
    <header>
      <hgroup><h1>"Weld record {beam.piece.mark}"</h1><p>{beam.piece.summary()}</p></hgroup>
      <Stamp beam={beam}/>
    </header>
    <BeamDrawing beam={beam}/>
    <Totals beam={beam}/>
    <JointsTable id={id} beam={beam}/>
    for number, joint in beam.joints key number {
      <Trace beam={beam} number={number} joint={joint}/>
    }
    <p class="muted small-print">
      "Heat input is volts × amps × 60 ÷ speed ÷ 1000, in kJ/mm. The procedures and qualifications are made up, so this record certifies no real steel."
    </p>
    <SheetMark mark={beam.piece.mark}/>
  } else {
    <Missing what="beam"/>
  }
}

view Stamp(beam: Beam) {
  if beam.release is some(release) {
    <p class="stamp" data-tone="good">
      <b>"Released"</b>"{release.inspector}, {locale.date(release.day)}"
    </p>
  } else {
    <p class="stamp" data-tone="bad">
      <b>"Not released"</b>"This beam may not leave the plant"
    </p>
  }
}

view Totals(beam: Beam) {
  <dl class="stats">
    <div><dt>"Joints accepted"</dt><dd>"{beam.count(:accepted)} of {beam.joints.size}"</dd></div>
    <div>
      <dt>"Passes checked"</dt><dd>"{beam.joints.values().sum(joint => joint.pass_count())}"</dd>
    </div>
    <div>
      <dt>"Failures"</dt><dd>"{beam.joints.values().sum(joint => joint.failure_count())}"</dd>
    </div>
    <div>
      <dt>"Repairs"</dt><dd>"{beam.joints.values().sum(joint => joint.repair_count())}"</dd>
    </div>
  </dl>
}

view Trace(beam: Beam, number: Int, joint: Joint) {
  live standing = beam.status_of(joint)

  <section class="trace">
    <header>
      <hgroup>
        <h2>"J{number} {joint.setup.detail.label}"</h2><p>{setup_text(joint.setup)}</p>
      </hgroup>
      <p class="acceptance" data-tone={tone_of(@standing)}>{acceptance_text(joint, @standing)}</p>
    </header>
    <PlanLine plan={joint.setup.plan}/>
    <div class="stack history"><RecordedWelds beam={beam} number={number} joint={joint}/></div>
  </section>
}
