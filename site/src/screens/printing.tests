// The printout is what leaves the plant with the beam, and it has styles of its own.
import json
import test_tabs { BrowserTab, css, open_tab }
import ../rules/fixtures { stiffener }
import ../rules/samples { sample_plant }
import ../steps { fill_weld, lengthen_weld, outcomes }

with test_tabs

// An A4 sheet inside its margins, in pixels.
const paper_width = 718
const paper_height = 1047

const whole_record = css("main > :not(.tools)")

// Text that's cut off still counts as showing, so this looks at where each piece of a weld lies.
fn expect_nothing_cut_off(tab: BrowserTab, section: Str) {
  frame = tab.bounding_box(css(section))
  for piece in tab.bounding_boxes(css("{section} :is(h3, dd, .figure, .checks li, .inspection)")) {
    expect frame.x <= piece.x and piece.x + piece.width <= frame.x + frame.width
    expect frame.y <= piece.y and piece.y + piece.height <= frame.y + frame.height
  }

  expect 0.0 <= frame.x and frame.x + frame.width <= F64(paper_width)
}

test "the printout has every word of the record that's on the screen" {
  tab = open_tab(each("/beams/1/record", "/beams/2/record"))
  on_screen = tab.texts(whole_record)
  expect tab.is_visible("Print")
  tab.resize(paper_width, paper_height)
  tab.set_printing(true)
  expect not tab.is_visible("Print")
  expect tab.texts(whole_record) == on_screen
}

test "the printout keeps each failed weld whole, with why it failed" {
  tab = open_tab("/beams/2/record")
  tab.resize(paper_width, paper_height)
  tab.set_printing(true)
  expect outcomes(tab) == [
    "Accepted", "Failed", "Failed", "Failed", "Needs inspection", "Failed", "Accepted", "Accepted",
  ]
  expect tab.texts(css(".figure:not([data-side=within])"))
    == ["195 under", "24.0 under", "2.71 over"]
  expect tab.texts(css(".checks [data-tone=bad] b")) == [
    "Not every pass is within WPS-101",
    "Not every pass is within WPS-103",
    "Nils Lindqvist wasn't qualified on Dec 15, 2026",
  ]
  expect tab.texts(css("#j3-1 .inspection b")) == ["Rejected: lack of fusion."]
  expect tab.texts(css(".stamp")) == ["Not released This beam may not leave the plant"]
  for section in ["#j1-0", "#j2-0", "#j3-0", "#j3-1", "#j3-2", "#j4-0"] {
    expect_nothing_cut_off(tab, section)
  }
}

// On a screen, a table this long draws only the rows that are in sight.
test "every pass of a long weld is printed" {
  set_time_limit(120s)
  tab = open_tab("/beams/2/joints/7")
  fill_weld(tab)
  lengthen_weld(tab, 250)
  tab.click("Record weld")
  tab.visit("/beams/2/record")
  tab.resize(paper_width, paper_height)
  tab.set_printing(true)
  expect tab.texts(css("#j7-0 td:last-child .figure")).count(heat => heat == "1.40") == 250
  expect_nothing_cut_off(tab, "#j7-0")
}

test "every joint of a crowded beam is printed" {
  set_time_limit(120s)
  var plant = sample_plant()
  for _ in 8..=120 { _ = plant.add_joint(2, stiffener) }
  tab = open_tab("/beams/2/record")
  tab.store(:unsent, "records", json.encode(plant))
  tab.resize(paper_width, paper_height)
  tab.set_printing(true)
  expect tab.texts(css(".row-link")).size == 120 and tab.texts(css(".acceptance")).size == 120
}
