fn flux_cored(position: Position, first: Tenths = 12.0, second: Tenths = 12.0) -> Work {
  Work { process: :flux_cored, position, plates: Plates { first, second } }
}

fn found(welder: Welder, work: Work, day: Str) -> Text {
  welder.qualification_for(work, known_date(day))?.number else "none"
}

test "a qualification counts from its first day to its last" {
  expect found(:lindqvist, flux_cored(:flat), "2024-11-30") == "none"
  expect found(:lindqvist, flux_cored(:flat), "2024-12-01") == "Q-1401"
  expect found(:lindqvist, flux_cored(:flat), "2026-11-30") == "Q-1401"
  expect found(:lindqvist, flux_cored(:flat), "2026-12-01") == "none"
  expect found(:lindqvist, flux_cored(:flat), "9999-12-31") == "none"
}

test "a renewal doesn't cover the days before it" {
  expect found(:lindqvist, flux_cored(:flat), "2026-12-20") == "none"
  expect found(:lindqvist, flux_cored(:flat), "2026-12-21") == "Q-1402"
}

test "the position can't come from one qualification and the thickness from another" {
  expect found(:reyes, flux_cored(:flat, 25.0, 25.0), "2027-01-04") == "Q-2301"
  expect found(:reyes, flux_cored(:vertical, 20.0, 20.0), "2027-01-04") == "Q-2302"
  expect found(:reyes, flux_cored(:vertical, 20.0, 25.0), "2027-01-04") == "none"
  expect found(:reyes, flux_cored(:vertical, 25.0, 20.0), "2027-01-04") == "none"
}

test "a qualification is for one process" {
  expect found(:tanaka, flux_cored(:flat), "2027-01-04") == "none"
}
