import test_tabs { css, open_tab }

test "the list says which qualifications were valid on the chosen day" with test_tabs {
  tab = open_tab("/welders")
  expect tab.texts(css("tr:has([data-tone=bad]) b + small")) == ["Q-1401", "Q-3201", "Q-3202"]
  tab.type("Who was qualified on", "2026-11-30")
  expect tab.texts(css("tr:has([data-tone=bad]) b + small")) == ["Q-3201"]
  expect tab.texts(css(".badge[data-tone=bad]")) == ["Expired"]
  expect tab.count(css(".badge", text: "Valid")) == 8
  expect tab.texts(css("tr:has([data-tone=neutral]) > *")) == [
    "Nils Lindqvist (W14) Q-1402",
    "FCAW, 3–40 mm flat, horizontal, vertical",
    "Dec 21, 2026 to Dec 20, 2029",
    "Not yet valid",
  ]
  expect tab.count(css(".bar.valid")) == 8
  tab.type("Who was qualified on", "2040-01-01")
  expect tab.count(css(".bar.valid")) == 0 and tab.count(css(".day[style='left: 100%;']")) == 10
}

test "every qualification fits on the bar" {
  expect qualifications.all(held => first_day <= held.valid.low <= held.valid.high <= last_day)
  expect percent(known_date("2028-01-01")).round() == 50.0
}
