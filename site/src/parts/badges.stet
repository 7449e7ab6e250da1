import icons { Icon }
import locale
import ../rules/attempt { Status }
import ../rules/beam { Beam }

pub view StatusBadge(status: Status, children: view()) {
  <span class="badge" data-status={status}>children()</span>
}

// How many of a beam's joints have each status, or that it has been released.
pub view Progress(beam: Beam) {
  <div class="row progress">
    if beam.release is some(release) {
      <StatusBadge status={:accepted}>
        <Icon name={icons.lock}/>"Released {locale.date(release.day)}"
      </StatusBadge>
    } else if beam.joints.is_empty() {
      <StatusBadge status={:unwelded}>"No joints yet"</StatusBadge>
    } else {
      for status in Status.all if beam.count(status) > 0 {
        <StatusBadge status={status}>"{status.label}: {beam.count(status)}"</StatusBadge>
      }
    }
  </div>
}
