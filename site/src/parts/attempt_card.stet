// The sections of a joint's history, as it stands on record.
import icons { Icon }
import locale
import unicode
import ../checks { checks_of }
import ../drawings/cross_section { CrossSection }
import ../rules/attempt { Attempt, Inspection, Status }
import ../rules/beam { Beam }
import ../rules/joint { Joint }
import ../rules/plan { Wait }
import ../rules/weld { Seam, Weld }
import ../tone { Tone, tone_of }
import ../words { attempt_title, extent_text, failure_text, outcome, owed_text }
import ./badges { Badge, StatusIcon }
import ./check_list { CheckList }
import ./pass_table { PassTable }

// A card for each recorded weld. `form` is given the weld's status, and is drawn at the card's
// foot.
pub view RecordedWelds(beam: Beam, number: Int, joint: Joint, form: view(Status) = view(_) {}) {
  for index, attempt in joint.attempts key index {
    status = beam.status_of_weld(joint, index)
    <AttemptCard number={number} joint={joint} index={index} status={status}>
      <RecordedAttempt
        attempt={attempt}
        seam={joint.seam()}
        wait={joint.wait()}
        is_repair={index > 0}
      />
      if status == :needs_inspection { <Owed joint={joint} latest={attempt}/> }
      form(status)
    </AttemptCard>
  }
}

// The frame of the attempt at `index`, which may not be recorded yet. A repair's frame links to the
// failure that it answers.
pub view AttemptCard(number: Int, joint: Joint, index: Int, status: Status, children: view()) {
  <article
    class="attempt card stack"
    id="j{number}-{index}"
    data-tone={tone_of(status)}
    tabindex="-1"
  >
    <header>
      <div class="row">
        <span class="joint-name">"J{number}"</span>
        <h3>{attempt_title(index)}</h3>
        <Badge tone={tone_of(status)}><StatusIcon status={status}/>{outcome(status)}</Badge>
        if joint.attempts.get(index - 1) is some(failed) {
          <a class="cause end" href="#j{number}-{index - 1}">
            <Icon name={icons.corner_left_up}/>
            "{attempt_title(index - 1)} failed: {failure_text(failed, joint.seam())}"
          </a>
        }
      </div>
    </header>
    children()
  </article>
}

view RecordedAttempt(attempt: Attempt, seam: Seam, wait: Wait, is_repair: Bool) {
  <div class="weld-sheet">
    <div class="stack">
      <WeldFacts weld={attempt.weld} is_repair={is_repair}/>
      <PassTable weld={attempt.weld}/>
    </div>
    <div class="stack">
      <CrossSection
        seam={seam}
        extent={attempt.weld.extent}
        procedure={attempt.weld.procedure}
        passes={attempt.weld.passes.map(pass => some(pass))}
      />
      <CheckList checks={checks_of(attempt.weld, seam)}/>
    </div>
  </div>
  for index, inspection in attempt.inspections key index {
    <InspectionResult
      inspection={inspection}
      is_too_early={inspection.is_too_early(attempt.weld, wait)}
    />
  }
}

// What `latest`, the joint's latest weld, still needs.
view Owed(joint: Joint, latest: Attempt) {
  <p class="owed">
    <b>"Owes: {owed_text(joint.owed_methods())}."</b>
    " First day that counts: {locale.date(latest.first_day_that_counts(joint.wait()))}."
  </p>
}

view WeldFacts(weld: Weld, is_repair: Bool) {
  <dl class="facts">
    <div><dt>"Welder"</dt><dd>"{weld.welder.full_name} ({weld.welder.stamp})"</dd></div>
    <div><dt>"Welded on"</dt><dd>{locale.date(weld.day)}</dd></div>
    <div><dt>"Procedure"</dt><dd>"{weld.procedure.code}, {weld.procedure.process.code}"</dd></div>
    <div><dt>"Position"</dt><dd>{weld.position.label}</dd></div>
    if is_repair {
      <div><dt>"Extent"</dt><dd>{extent_text(weld.extent)}</dd></div>
    }
  </dl>
}

view InspectionResult(inspection: Inspection, is_too_early: Bool) {
  live tone: Tone = match inspection.verdict {
    :accepted => if is_too_early { :caution } else { :good }
    :rejected(_) => :bad
  }

  <p class="inspection" data-tone={@tone}>
    <b>
      match inspection.verdict {
        :accepted => "Accepted."
        :rejected(defect) => "Rejected: {unicode.lower(defect.label)}."
      }
    </b>
    if is_too_early { " " <b>"Too early to count"</b>"." }
    " {inspection.method.label} inspection by {inspection.inspector} on {locale.date(inspection.day)}. {inspection.note}"
  </p>
}
