import test_tabs { BrowserTab, css, open_tab }
import ../rules/entry { Row }
import ../steps { add_stiffener, fill_splice, plans, problems, start_beam, wait_field }

with test_tabs

fn ticked(tab: BrowserTab) -> Text {
  Method.all.map(method => method.label).filter(label => tab.is_checked(label)).join(", ")
}

test "a new joint's methods follow its kind, until one of them is changed" {
  tab = open_tab("/beams/2")
  tab.click("Add joint")
  expect ticked(tab) == "Visual" and tab.value(wait_field) == "0"
  tab.type("Kind of joint", "Flange splice")
  expect ticked(tab) == "Visual, Ultrasonic"
  tab.type(wait_field, "2")
  tab.type("Kind of joint", "Lifting lug")
  expect ticked(tab) == "Visual" and tab.value(wait_field) == "2"
  tab.click("Magnetic particle")
  tab.type("Kind of joint", "Web splice")
  expect ticked(tab) == "Visual, Magnetic particle"
}

test "a wait is from 0 to 7 whole days, and needs a method" {
  set_time_limit(120s)
  tab = open_tab("/")
  start_beam(tab, "P-1")
  fill_splice(tab)
  for wait in ["8", "-1", "1.5", ""] {
    tab.type(wait_field, wait)
    tab.click("Save joint")
    expect tab.is_visible(css("dialog input:invalid")) and tab.count(css(".row-link")) == 0
  }

  tab.type(wait_field, "2")
  for method in ["Visual", "Ultrasonic"] { tab.click(method) }
  tab.click("Save joint")
  expect problems(tab) == ["A wait needs at least one method."]
  tab.type(wait_field, "0")
  tab.click("Save joint")
  fill_splice(tab)
  tab.type(wait_field, "7")
  tab.click("Save joint")
  tab.click("Full record")
  expect plans(tab)
    == ["Inspection plan: none.", "Inspection plan: Visual and Ultrasonic, with a wait of 7 days."]
}

fn change_kind(tab: BrowserTab, kind: Str) {
  tab.click("Edit joint")
  tab.type("Kind of joint", kind)
  tab.click("Save joint")
}

test "correcting a joint's kind brings the usual methods with it, but leaves chosen ones alone" {
  set_time_limit(120s)
  tab = open_tab("/beams/2")
  add_stiffener(tab)
  tab.click("J8 Stiffener at 2,000 mm")
  change_kind(tab, "Web splice")
  expect plans(tab) == ["Inspection plan: Visual and Ultrasonic, with no wait."]
  tab.click("Edit joint")
  tab.click("Visual")
  tab.type(wait_field, "1")
  tab.click("Save joint")
  change_kind(tab, "Stiffener")
  expect plans(tab) == ["Inspection plan: Ultrasonic, with a wait of 1 day."]

  tab.visit("/beams/2/joints/7")
  change_kind(tab, "Web splice")
  expect plans(tab) == ["Inspection plan: none."]
}

const plate_fields: List<Str> = [
  "First plate's thickness, in mm",
  "Second plate's thickness, in mm",
]

// Types this for one of the plates in the open dialog, and 20 for the other.
fn save_plates(tab: BrowserTab, field: Str, typed: Str) {
  for label in plate_fields {
    tab.type(label, if label == field { typed } else { "20" })
  }

  tab.click("Save joint")
}

test "a plate may have spare zeros or a decimal comma, and is never rounded" {
  set_time_limit(240s)
  (button, address) = each(("Add joint", "/beams/2"), ("Edit joint", "/beams/2/joints/7"))
  field = each(plate_fields)
  tab = open_tab(address)
  tab.click(button)
  for typed in ["12.55", "12,55", "0,0", "1000"] {
    save_plates(tab, field, typed)
    expect tab.is_visible(css("dialog input:invalid")) and tab.stored(:unsent, "records") is none
  }

  for (typed, read) in [("12.50", "12.5"), ("12.00", "12"), ("12,5", "12.5")] {
    tab.visit(address)
    tab.click(button)
    save_plates(tab, field, typed)
    expect not tab.is_visible(css("dialog"))
    tab.visit("/beams/2")
    plates = if field == plate_fields[0] { "{read} + 20 mm" } else { "20 + {read} mm" }
    expect tab.texts(css("tbody tr")).last()?.contains(plates) == true
  }
}

test "a plate takes just the spellings that a voltage takes" {
  set_time_limit(240s)
  field = each(plate_fields)
  tab = open_tab("/beams/2/joints/7")
  tab.click("Edit joint")
  for whole in ["", "0", " 012", "999", "1000", "-1"] {
    for fraction in [".", ",5", ".90", ",00 ", ".05", ",500", ",5,0"] {
      typed = "{whole}{fraction}"
      is_voltage = Row { current: "250", voltage: typed, speed: "300" }.pass() is not none
      tab.type(field, typed)
      expect (typed, tab.is_visible(css("dialog input:invalid"))) == (typed, not is_voltage)
    }
  }
}
