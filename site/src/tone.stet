// The page's four colors, which style.css gives to whatever has a `data-tone`.
import ./rules/attempt { Status }

pub type Tone = good | bad | caution | neutral

pub table tone_of(status: Status) -> Tone {
  :accepted         => :good
  :failed           => :bad
  :needs_inspection => :caution
  :unwelded         => :neutral
}
