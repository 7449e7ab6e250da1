import test_tabs { css, open_tab }

test "each procedure is listed with its limits" with test_tabs {
  tab = open_tab("/")
  tab.click("Procedures")
  expect tab.count(css("tbody b")) == 6
  expect tab.texts(css("tr", showing: "WPS-103")) == [
    "WPS-103, FCAW Flux-cored, heavy grooves Groove flat, horizontal 16–60 mm 250–340 A 27.0–32.0 V 220–420 mm/min 1.20–2.40 kJ/mm",
  ]
}
