import test_tabs { css, open_tab }

with test_tabs

test "a label in the drawing opens its joint, where each repair links to its failure" {
  tab = open_tab("/beams/2")
  tab.click(css("[data-joint='3'] .label"))
  expect tab.texts(css("hgroup > *"))
    == ["J3 Flange splice", "Groove weld · 25 + 30 mm · 4,300 mm from the left end"]
  expect tab.texts(css(".attempt h3")) == ["First weld", "Repair 1", "Repair 2"]
  expect tab.texts(css(".attempt .badge")) == ["Failed", "Failed", "Needs inspection"]
  expect tab.texts(css(".cause"))
    == ["First weld failed: 1 pass out of limits", "Repair 1 failed: lack of fusion"]
  tab.click("Repair 1 failed: lack of fusion")
  expect tab.address() == "/beams/2/joints/3#j3-1"
}

test "a weld shows its readings, its limits and each pass's heat input" {
  tab = open_tab("/beams/2/joints/3")
  expect tab.texts(css("#j3-0 dd"))
    == ["Marta Reyes (W23)", "Dec 16, 2026", "WPS-103, FCAW", "Flat"]
  expect tab.texts(css("#j3-0 th small"))
    == ["250–340 A", "27.0–32.0 V", "220–420 mm/min", "1.20–2.40 kJ/mm"]
  expect tab.texts(css("#j3-0 td:last-child .figure"))
    == ["1.42", "1.80", "2.71 over", "1.93", "1.68", "1.60"]
  expect tab.texts(css("#j3-2 .figure"))
    == ["280", "28.5", "300", "1.60", "285", "29.0", "310", "1.60"]
  expect tab.attribute(css(".needle[data-side=over]"), "style") == "left: 95%;"
}

test "a pass that would fit another procedure still fails" {
  expect open_tab("/beams/2/joints/2").texts(css(".checks [data-tone=bad] p")) == [
    "Pass 3: current of 195 is under 220–300 A.",
    "Pass 3: voltage of 24.0 is under 25.0–30.0 V.",
    "Pass 3 would fit WPS-102, but limits can't be borrowed.",
  ]
}

test "a welder who is qualified today wasn't on the day of this weld" {
  expect open_tab("/beams/2/joints/4").texts(css(".checks [data-tone=bad] div > *")) == [
    "Nils Lindqvist wasn't qualified on Dec 15, 2026",
    "Q-1401 ended on Nov 30, 2026.",
    "Q-1402 didn't begin until Dec 21, 2026.",
  ]
}

test "the cross section has a bead for each pass, and marks the one that failed" {
  tab = open_tab("/beams/2/joints/3")
  expect tab.texts(css("#j3-0 .bead[data-tone=good]")) == ["6", "5", "4", "2", "1"]
  expect tab.texts(css("#j3-0 .bead[data-tone=bad]")) == ["3"]
  expect tab.texts(css("#j3-0 .thickness")) == ["25 mm", "30 mm"]
  expect tab.count(css(".old-metal")) == 1 and tab.count(css("#j3-2 .old-metal")) == 1
}

test "a repair shows its own date, position, extent and gauges" {
  tab = open_tab("/beams/1/joints/3")
  expect tab.texts(css("#j3-1 dd"))
    == ["Petr Novak (W32)", "Dec 9, 2026", "WPS-201, GMAW", "Horizontal", "Local repair"]

  // 205 A is a quarter of the way from 180 to 280, and the band runs from 20% to 80%.
  expect tab.attribute(css("#j3-1 td:nth-child(2) .needle"), "style") == "left: 35%;"
}
