import icons { Icon }
import locale
import ../rules/attempt { Status }
import ../rules/beam { Beam }
import ../rules/joint { Joint }
import ../tone { Tone, tone_of }
import ../words { outcome }

pub view Badge(tone: Tone, children: view()) {
  <span class="badge" data-tone={tone}>children()</span>
}

// How many of a beam's joints have each status, or that it has been released.
pub view Progress(beam: Beam) {
  <div class="row progress">
    if beam.release is some(release) {
      <Badge tone={:good}>
        <Icon name={icons.lock}/>"Released {locale.date(release.day)}"
      </Badge>
    } else if beam.joints.is_empty() {
      <Badge tone={:neutral}>"No joints yet"</Badge>
    } else {
      for status in Status.all if beam.count(status) > 0 {
        <Badge tone={tone_of(status)}>"{status.label}: {beam.count(status)}"</Badge>
      }
    }
  </div>
}

pub view StatusIcon(status: Status) {
  match status {
    :accepted => <Icon name={icons.check}/>
    :failed => <Icon name={icons.x}/>
    :needs_inspection => <Icon name={icons.search}/>
    :unwelded => <Icon name={icons.minus}/>
  }
}

// A joint's attempts in a line, each with its own outcome.
pub view Trail(beam: Beam, joint: Joint) {
  <span class="trail">
    for index in 0..joint.attempts.size {
      status = beam.status_of_weld(joint, index)
      if index > 0 { <Icon name={icons.chevron_right}/> }
      <Badge tone={tone_of(status)}>
        <StatusIcon status={status}/>
        if index == 0 { "Weld" } else { "R{index}" }
        <span class="sr-only">" {outcome(status)}. "</span>
      </Badge>
    }
  </span>
}
