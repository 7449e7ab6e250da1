import test_tabs { BrowserTab, css, open_tab }
import ../steps { fill_weld, lengthen_weld, outcomes, problems, type_pass }

with test_tabs

fn filled_form() -> BrowserTab {
  tab = open_tab("/beams/2/joints/7")
  fill_weld(tab)
  tab
}

test "a conforming weld is recorded once, and then needs inspection" {
  tab = filled_form()
  tab.press("enter")
  expect tab.is_focused("Pass 2 current")
  type_pass(tab, 2, "265", "27.5", "320")
  tab.press("enter")
  expect tab.texts(css("output")) == ["1.40", "1.37", "–"]
  expect tab.count(css(".checks [data-tone=good]")) == 3
  tab.double_click("Record weld")
  expect outcomes(tab) == ["Needs inspection"]
  expect tab.texts(css(".figure")) == ["250", "28.0", "300", "1.40", "265", "27.5", "320", "1.37"]
  expect tab.texts(css("dd")) == ["Ada Okafor (W11)", "Feb 1, 2027", "WPS-101, FCAW", "Flat"]
}

test "changing the procedure moves the failure from one pass to the other" {
  tab = filled_form()
  tab.click("Add pass")
  type_pass(tab, 2, "190", "24", "200")
  expect tab.texts(css(".bead[data-tone=bad]")) == ["2"]
  tab.type("Procedure", "WPS-102 Flux-cored, all positions")
  expect tab.texts(css(".bead[data-tone=bad]")) == ["1"]
  tab.click("Remove pass 1")
  expect tab.value("Pass 1 current") == "190" and tab.is_visible("Record weld")
}

test "a failure is recorded only after a yes, and opens an empty repair" {
  tab = filled_form()
  tab.type("Welding date", "2025-08-31")
  tab.click("Record failed weld")
  tab.click("Check again")
  expect outcomes(tab) == ["Not recorded yet"]
  tab.click("Record failed weld")
  tab.click("Record failure")
  expect outcomes(tab) == ["Failed", "Not recorded yet"]
  expect tab.is_visible("First weld failed: welder not qualified")
  expect tab.value("Pass 1 current") == "" and tab.value("Welding date") == ""
}

test "a qualification that has run out since the weld still counts" {
  tab = open_tab("/beams/2/joints/7")
  fill_weld(tab, day: "2026-11-30")
  tab.type("Welder", "Nils Lindqvist (W14)")
  expect tab.is_visible("Q-1401 runs from Dec 1, 2024 to Nov 30, 2026.")
}

test "an unfinished form says what's missing, and goes there" {
  tab = open_tab("/beams/2/joints/7")
  tab.click("Record weld")
  expect problems(tab) == ["Choose the procedure."] and tab.is_focused("Procedure")
  fill_weld(tab, day: "2027-03-02")
  tab.click("Add pass")
  tab.type("Pass 2 current", "250")
  expect tab.is_visible("Passes not checked yet")
  tab.click("Record weld")
  expect problems(tab) == ["Pass 2 needs a voltage such as 27.5."]
    and tab.is_focused("Pass 2 voltage")
  tab.click("Remove pass 2")
  tab.click("Record weld")
  expect problems(tab) == ["The date can't be in the future."]
}

test "a half-filled form outlasts a reload, and stays with its own joint" {
  tab = filled_form()
  tab.click("J2: Needs repair")
  expect tab.value("Pass 1 current") == ""
  tab.reload()
  tab.click("J7: Not welded")
  expect tab.value("Pass 1 speed") == "300" and tab.value("Welding date") == "2027-02-01"
}

test "a failure that two tabs are both confirming is recorded once" {
  set_time_limit(120s)
  first = filled_form()
  first.type("Pass 1 current", "400")
  second = open_tab("/beams/2/joints/7")
  for tab in [first, second] { tab.click("Record failed weld") }
  first.click("Record failure")
  second.click("Record failure")
  expect second.has_text(css(".toast"), "Another tab changed this record")
  expect outcomes(second) == ["Failed", "Not recorded yet"]
}

test "a bad pass fails as soon as there's a procedure to check it against" {
  tab = open_tab("/beams/2/joints/7")
  tab.type("Procedure", "WPS-101 Flux-cored fillets")
  type_pass(tab, 1, "277", "27.1", "250")  // 1.8016 kJ/mm
  expect tab.texts(css("output")) == ["1.81 over"]
  expect tab.texts(css(".checks b"))
    == ["Procedure not checked yet", "Welder not checked yet", "Not every pass is within WPS-101"]
}

test "a long weld can be typed to its end, and a slip far above is found" {
  set_time_limit(120s)
  tab = filled_form()
  lengthen_weld(tab, 59)
  tab.type("Pass 1 speed", "30o")
  tab.press_in("Pass 59 speed", "enter")
  expect tab.is_focused("Pass 60 current")
  type_pass(tab, 60, "250", "28", "300")
  tab.click("Record weld")
  expect tab.is_focused("Pass 1 speed")
  tab.type("Pass 1 speed", "300")
  tab.click("Record weld")
  expect tab.count(css("td:last-child .figure")) == 60
}

test "each procedure, position and welder that's chosen is the one that's entered" {
  tab = open_tab("/beams/2/joints/7")
  choices: List<(Str, Str, Str)> = [
    ("Procedure", "WPS-101 Flux-cored fillets", "wps_101"),
    ("Procedure", "WPS-102 Flux-cored, all positions", "wps_102"),
    ("Procedure", "WPS-103 Flux-cored, heavy grooves", "wps_103"),
    ("Procedure", "WPS-201 Solid wire, light plate", "wps_201"),
    ("Procedure", "WPS-301 Low-hydrogen stick", "wps_301"),
    ("Procedure", "WPS-401 Submerged arc", "wps_401"),
    ("Position", "Flat", "flat"),
    ("Position", "Horizontal", "horizontal"),
    ("Position", "Vertical", "vertical"),
    ("Position", "Overhead", "overhead"),
    ("Welder", "Ada Okafor (W11)", "okafor"),
    ("Welder", "Nils Lindqvist (W14)", "lindqvist"),
    ("Welder", "Marta Reyes (W23)", "reyes"),
    ("Welder", "Jun Tanaka (W27)", "tanaka"),
    ("Welder", "Petr Novak (W32)", "novak"),
  ]

  for (field, choice, saved_as) in choices {
    tab.type(field, choice)
    expect (tab.stored(:unsent, "drafts") else "").contains("\"{saved_as}\"")
  }
}

test "a double click removes just the pass that it began on" {
  set_time_limit(120s)
  number = each(1..=3)
  tab = filled_form()
  var currents: List<Text> = ["250", "400", "260"]
  for index in 1..3 {
    tab.click("Add pass")
    tab.type("Pass {index + 1} current", currents[index])
  }

  tab.double_click("Remove pass {number}")
  _ = currents.remove(number - 1)
  expect tab.count(css("output")) == 2
  expect [tab.value("Pass 1 current"), tab.value("Pass 2 current")] == currents
}
