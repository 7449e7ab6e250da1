import json
import test_tabs { BrowserTab, css, open_tab }
import ../rules/beam { Piece }
import ../rules/fixtures { friday, stiffener }
import ../rules/joint { Setup }
import ../rules/plant { Plant }

with test_tabs

// Opens a window 1,280 pixels wide, in a browser whose beam 1 is 8,000 mm long and has these
// joints.
fn with_joints(joints: [(Detail, Int)]) -> BrowserTab {
  var plant = Plant()
  _ = plant.add(Beam(Piece { mark: "C-1", project: "", section: "", length: 8000 }), friday)
  for (detail, distance) in joints {
    _ = plant.add_joint(1, Setup { ..stiffener, detail, distance })
  }

  tab = open_tab("/")
  tab.resize(1280, 800)
  tab.store(:unsent, "records", json.encode(plant))
  tab
}

// `place` holds one drawing.
fn expect_readable(tab: BrowserTab, place: Str, count: Int) {
  frame = tab.bounding_box(css("{place} .blueprint"))
  labels = tab.bounding_boxes(css("{place} .blueprint :is(.label, .length, .web)"))
  expect labels.size == count + 2
  for a in labels {
    expect frame.x <= a.x and a.x + a.width <= frame.x + frame.width
    expect frame.y <= a.y and a.y + a.height <= frame.y + frame.height
    expect labels.count(b => {
      a.x < b.x + b.width and b.x < a.x + a.width and a.y < b.y + b.height and b.y < a.y + a.height
    }) == 1
  }

  // A label's text is 22 units in size, in a pill that's 36 high.
  for pill in tab.bounding_boxes(css("{place} .label rect")) {
    expect pill.height * 22.0 / 36.0 >= 11.0
  }

  expect tab.bounding_boxes(css("{place} .label text")).all(text => text.height >= 11.0)
}

test "the labels of 60 joints don't overlap, and their text is at least 11 pixels in size" {
  set_time_limit(120s)
  detail = each(Detail.stiffener, :flange_splice, :cover_plate)
  tab = with_joints(List.filled_by(60, i => (detail, i * 8000 / 59)))
  addresses: List<Str> = ["/", "/beams/1/record", "/beams/1"]
  for address in addresses {
    tab.visit(address)
    expect_readable(tab, "main", 60)
  }

  tab.click("Add joint")
  expect_readable(tab, "dialog", 61)
}

test "a cover plate, a lug or a shear tab at or near an end is drawn within the beam's length" {
  set_time_limit(120s)
  detail = each(Detail.cover_plate, :lifting_lug, :shear_tab)
  tab = with_joints([(detail, 0), (detail, 8000), (detail, 100), (detail, 7900), (detail, 2000)])
  tab.visit("/beams/1")
  (web, parts) = (tab.bounding_box(css(".web")), tab.bounding_boxes(css(".part")))
  expect parts.size == 5
  for part in parts {
    expect web.x <= part.x and part.x + part.width <= web.x + web.width
  }

  expect tab.attribute(css("[data-joint='5'] .part"), "transform") == "translate(285 140)"
}
