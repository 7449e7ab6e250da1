// Shows a refusal that has no form left to show it in.
import widgets/toasts
import ./records
import ./rules/plant { Change }
import ./rules/refusal { Refusal }
import ./words { refusal_text }

pub fn warn(refusal: Refusal) { toasts.show(refusal_text(refusal), kind: :warning) }

// Returns whether the change was made.
pub fn apply_or_warn(id: Int, change: Change) -> Bool {
  records.apply(id, change) catch refusal {
    warn(refusal)
    return false
  }

  true
}
