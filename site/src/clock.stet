import locale
import time { Date }

pub fn today() -> Date {
  // It's the inspector's own date, whenever the browser knows her time zone.
  claim any locale.local_date(now, zone) returned local {
    Clock.now returned now and zone == "" and (local is none or local == result)
  }

  locale.local_date(Clock.now()) else time.date(Clock.now())
}
