// How the page names things.
import ./rules/units { Plates, Tenths }
import ./rules/attempt { Status }

pub fn thickness_text(thickness: Tenths) -> Text { thickness.text().without_trailing_zeros() }

pub fn plates_text(plates: Plates) -> Text {
  "{thickness_text(plates.first)} + {thickness_text(plates.second)} mm"
}

pub fn attempt_title(index: Int) -> Text {
  if index == 0 { "First weld" } else { "Repair {index}" }
}

// A status as it's said of one attempt. A failure that's been repaired no longer "needs repair".
pub table outcome(status: Status) -> Str {
  :accepted    => "Accepted"
  :failed      => "Failed"
  :uninspected => "Needs inspection"
  :unwelded    => "Not recorded yet"
}
