import test_tabs { css, open_tab }
import ../steps { outcomes }

with test_tabs

test "a finished record traces each joint to its final acceptance" {
  tab = open_tab("/beams/1/record")
  expect tab.texts(css(".stamp")) == ["Released Ines Carvalho, Dec 11, 2026"]
  expect tab.texts(css(".stats dd")) == ["4 of 4", "10", "1", "1"]
  expect outcomes(tab) == ["Accepted", "Accepted", "Failed", "Accepted", "Accepted"]
  expect tab.texts(css(".acceptance")) == [
    "Final acceptance: first weld, by Ines Carvalho on Dec 8, 2026",
    "Final acceptance: first weld, by Ines Carvalho on Dec 8, 2026",
    "Final acceptance: repair 1, by Ines Carvalho on Dec 10, 2026",
    "Final acceptance: first weld, by Ines Carvalho on Dec 10, 2026",
  ]
}

test "an unfinished record says so, and lists every pass" {
  tab = open_tab("/beams/2/record")
  expect tab.texts(css(".stamp b")) == ["Not released"]
  expect tab.texts(css(".stats dd")) == ["3 of 7", "28", "4", "2"]
  expect tab.count(css("td:last-child .figure")) == 28
  expect tab.texts(css(".acceptance"))[2] == "Not accepted: needs inspection"
}

test "the record gives each weld of a repaired joint with its own facts, readings and result" {
  tab = open_tab("/beams/2/record")
  expect tab.texts(css(".trace:has(#j3-0) hgroup > *"))
    == ["J3 Flange splice", "Groove weld · 25 + 30 mm · 4,300 mm from the left end"]
  expect tab.texts(css("#j3-0 dd"))
    == ["Marta Reyes (W23)", "Dec 16, 2026", "WPS-103, FCAW", "Flat"]
  expect tab.texts(css("#j3-1 dd"))
    == ["Ada Okafor (W11)", "Dec 18, 2026", "WPS-103, FCAW", "Flat", "Full reweld"]
  expect tab.texts(css("#j3-2 dd"))
    == ["Ada Okafor (W11)", "Jan 6, 2027", "WPS-103, FCAW", "Flat", "Local repair"]
  expect tab.texts(css("#j3-2 tr:has(.figure)")) == ["1 280 28.5 300 1.60", "2 285 29.0 310 1.60"]
  expect tab.texts(css(".trace:has(#j3-0) .inspection")) == [
    "Rejected: lack of fusion. Ultrasonic inspection by Ines Carvalho on Dec 21, 2026. 40 mm long, 9 mm deep, by the north edge.",
  ]
}
