import test_tabs { css, open_tab }
import ../steps { add_stiffener, edit_details, problems, start_beam }

with test_tabs

test "the table gives each joint's latest weld, its history and its status" {
  tab = open_tab("/")
  tab.click("G-204")
  expect tab.texts(css("tbody td:last-child .badge")) == [
    "Accepted", "Needs repair", "Needs inspection", "Needs repair", "Accepted", "Accepted",
    "Not welded",
  ]
  expect tab.texts(css("tr:has(a[href$='/3']) > *")) == [
    "J3 Flange splice at 4,300 mm",
    "25 + 30 mm",
    "WPS-103",
    "Ada Okafor",
    "Weld Failed. R1 Failed. R2 Needs inspection.",
    "Needs inspection",
  ]
}

test "a beam that isn't in this browser says so" {
  expect open_tab("/beams/9").is_visible("There's no such beam")
}

test "a new beam and its joint are still there after a reload" {
  tab = open_tab("/")
  start_beam(tab, " C-1 ")
  expect tab.is_visible("Add the first joint to begin this record.")
  add_stiffener(tab)
  tab.reload()
  expect tab.texts(css("h1")) == ["Beam C-1"]
  expect tab.is_visible("J1 Stiffener at 2,000 mm") and tab.has_text(css("tbody"), "12.5 + 20 mm")
}

test "a blank mark, a mark that's taken and a joint off the end are refused" {
  tab = open_tab("/")
  start_beam(tab, "  ")
  expect problems(tab) == ["Enter the mark that's painted on the beam."]
  tab.click("Cancel")
  start_beam(tab, "g-204")
  expect problems(tab) == ["Another beam already has that mark."]
  tab.visit("/beams/2")
  add_stiffener(tab, distance: "12001")
  expect problems(tab) == ["That would put a joint beyond the end of the beam."]
}

test "a beam's details can be edited" {
  tab = open_tab("/beams/2")
  edit_details(tab)
  tab.type("Project (optional)", "Pier 4")
  tab.click("Save beam")
  expect tab.texts(css("hgroup p")) == ["Pier 4 · Plate girder 900 × 300 · 12,000 mm"]
}

test "a record is deleted only after a yes" {
  tab = open_tab("/beams/2")
  for answer in ["Cancel", "Delete"] {
    tab.click("More")
    tab.click("Delete this record")
    tab.click(answer)
  }

  expect tab.texts(css("article h2")) == ["B-117"]
}

test "a new joint is drawn where it will go, and is saved as the kind that was chosen" {
  tab = open_tab("/beams/2")
  tab.click("Add joint")
  tab.type("Kind of joint", "Web splice")
  tab.type("From the left end, in mm", "3000")
  expect tab.attribute(css("dialog [data-joint='8'] .part"), "transform") == "translate(285 140)"
  tab.type("First plate's thickness, in mm", "10")
  tab.type("Second plate's thickness, in mm", "0")
  tab.click("Save joint")
  expect tab.count(css(".row-link")) == 7
  tab.type("Second plate's thickness, in mm", "12")
  tab.click("Save joint")
  expect tab.is_visible("J8 Web splice at 3,000 mm")
}
