import ./fixtures { good_weld, january }

const typed = Row { current: " 260", voltage: "27,0", speed: "330 " }

fn with_rows(rows: List<Row>) -> Entry {
  Entry { procedure: :wps_101, welder: :okafor, day: january(4), position: :flat, rows }
}

test "readings may have spaces or a decimal comma, and blank rows at the end don't count" {
  expect with_rows([typed, typed, Row {}, Row {}]).to_weld() == good_weld()
}

test "a pass that's skipped or half filled stops the weld" {
  expect with_rows([]).to_weld() fails :pass(0, :current)
  expect with_rows([typed, Row {}, typed]).to_weld() fails :pass(1, :current)
  expect with_rows([typed, Row { ..typed, speed: "" }]).to_weld() fails :pass(1, :speed)
}

test "a reading has to be a number above zero" {
  text = each("0", "-5", "fast", "27.55", "99999999999999999999")
  expect with_rows([Row { ..typed, current: text }]).to_weld() fails :pass(0, :current)
  expect with_rows([Row { ..typed, voltage: text }]).to_weld() fails :pass(0, :voltage)
  expect with_rows([Row { ..typed, speed: text }]).to_weld() fails :pass(0, :speed)
}

test "a weld that's put back in the form reads as the same weld" (weld: Weld) {
  expect Entry.from_weld(weld).to_weld() == weld
}
