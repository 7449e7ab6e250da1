// What the page shows and keeps when the saved records can't be read whole.
import json
import test_tabs { BrowserTab, css, open_tab }
import ./rules/samples { sample_plant }
import ./steps {
  Job, begin, bring_back, download, marks, open_file, problems, saved_records, start_beam, start_p1,
  storage_quota, update_opening,
}

with test_tabs

const warning = "Some records couldn't be read"

// Downloads each damaged text that's offered.
fn offered(tab: BrowserTab) -> List<Text> {
  earlier = tab.downloads().size
  for number in 1..=tab.count(css(".damage li")) {
    tab.click(css(".damage li:nth-child({number}) button:first-of-type"))
  }

  tab.downloads()[earlier..].map(file => file.text())
}

test "one damaged beam hides no other, and its text stays until it's discarded with a yes" {
  set_time_limit(120s)
  tab = open_tab("/")
  start_beam(tab, "C-1")
  edited = saved_records(tab).replace("2026-12-11", "2026-12-01")
  tab.store(:unsent, "records", edited, is_heard: false)
  tab.reload()
  expect marks(tab) == ["C-1", "G-204"] and tab.is_visible(warning)
  start_beam(tab, "C-2")
  tab.reload()
  expect marks(tab) == ["C-2", "C-1", "G-204"] and tab.is_visible(warning)
  expect offered(tab) == [edited]

  tab.click("Discard damaged text 1")
  tab.click("Cancel")
  tab.reload()
  expect tab.is_visible(warning) and offered(tab) == [edited]
  tab.click("Discard damaged text 1")
  tab.click("Discard for good")
  expect not tab.is_visible(warning)
  tab.reload()
  expect marks(tab) == ["C-2", "C-1", "G-204"] and not tab.is_visible(warning)
}

test "later damage doesn't replace earlier text" {
  set_time_limit(120s)
  tab = open_tab("/")
  tab.store(:unsent, "records", `{"beams":[[1,`)
  expect marks(tab) == ["G-204", "B-117"] and tab.is_visible(warning)
  start_beam(tab, "C-1")
  tab.click("Beams")
  tab.store(:unsent, "records", "junk")
  start_beam(tab, "C-2")
  tab.reload()
  expect offered(tab) == [`{"beams":[[1,`, "junk"]
}

// Each edits the text of B-117 and G-205. `marks` are the beams that are then to be listed.
table Damage     | real: Str        | forged: Str                     | marks: Str {
  broken_rule    | `"current":560`  | `"current":760`                 | "G-205"
  unknown_welder | `"lindqvist"`    | " \"Løvås\"\r\n"                | "B-117"
  repeated_name  | `"mark":"B-117"` | `"mark":"B-117","mark":"B-1"`   | "G-205"
  stray_entry    | `"beams":[`      | `"beams":[null,[7],`            | "G-205 B-117"
  every_beam     | `"whole"`        | `"local"`                       | ""
  repeated_id    | `[2,{"piece"`    | `[1,{"piece"`                   | "G-205 B-117"
  huge_id        | `[1,{"piece"`    | `[9223372036854775807,{"piece"` | "G-205 B-117"
  lost_counter   | `"next_id":3`    | `"next_id":"x"`                 | "G-205 B-117"
  cut_short      | `"next_id":3}`   | ""                              | "G-204 B-117"
}

test "whatever the damage, the sound beams stay, and the text is offered just as it was found" {
  set_time_limit(240s)
  damage = each(Damage.all)
  text = json.encode(sample_plant()).replace("G-204", "G-205").replace(damage.real, damage.forged)
  tab = open_tab("/")
  tab.store(:unsent, "records", text)
  expect marks(tab).join(" ") == damage.marks and offered(tab) == [text]
  start_beam(tab, "C-1")
  tab.reload()
  expect marks(tab).join(" ") == "C-1 {damage.marks}".trim() and offered(tab) == [text]
}

test "every job can be finished beside a damaged beam, and none loses its text" {
  set_time_limit(240s)
  job = each(Job.all)
  tab = begin(job)
  damaged = saved_records(tab).replace(`"beams":[`, `"beams":[[9,{}],`)
  tab.store(:unsent, "records", damaged, is_heard: false)
  tab.click(job.button)
  expect problems(tab) == [] and saved_records(tab) != damaged
  tab.reload()
  expect offered(tab) == [damaged]
}

test "text is kept from when it's found, though nothing is saved before more damage comes" {
  tab = open_tab("/")
  for text in ["first", "", "third"] {
    tab.store(:unsent, "records", text, is_heard: text != "first")
    if text == "first" { tab.reload() }
  }

  expect offered(tab) == ["first", "", "third"]
  expect tab.has_text(css(".damage"), "These are the samples instead.")
}

test "text that the first version set aside is offered too, and outlasts later damage" {
  set_time_limit(120s)
  tab = open_tab("/")
  tab.store(:unsent, "records.unread", "earlier")
  tab.store(:unsent, "records", "later")
  start_beam(tab, "C-1")
  tab.reload()
  expect offered(tab) == ["earlier", "later"]
  tab.click("Discard damaged text 1")
  tab.click("Discard for good")
  tab.reload()
  expect offered(tab) == ["later"]
}

fn without_roof_beam() -> Text {
  json.encode(sample_plant()).replace("2026-12-11", "2026-12-01")
}

test "a yes discards only the text that was asked about, and does so in every tab" {
  set_time_limit(120s)
  (first, second) = (open_tab("/"), open_tab("/"))
  first.store(:unsent, "records", "junk")
  first.click("Discard damaged text 1")
  second.store(:unsent, "records", without_roof_beam())
  first.click("Discard for good")
  for tab in [first, second] { expect offered(tab) == [without_roof_beam()] }

  second.click("Discard damaged text 1")
  second.click("Discard for good")
  second.reload()
  for tab in [first, second] {
    expect marks(tab) == ["G-204"] and not tab.is_visible(warning)
  }
}

test "with no room for a copy, damaged text is still offered, and isn't written over unasked" {
  set_time_limit(120s)
  tab = open_tab("/")
  damaged = without_roof_beam()
  tab.store(:local, "filler", "x".repeat(storage_quota - damaged.size - 1000))
  tab.store(:unsent, "records", damaged)
  start_beam(tab, "C-1")
  expect tab.has_text(css("form .alert"), "There's no room to keep the damaged text")
  tab.reload()
  expect marks(tab) == ["G-204"] and offered(tab) == [damaged]

  tab.click("Discard damaged text 1")
  tab.click("Discard for good")
  start_beam(tab, "C-1")
  expect marks(tab) == ["C-1", "G-204"] and not tab.is_visible(warning)
}

test "every screen has the warning, and no printout does" {
  set_time_limit(120s)
  tab = open_tab("/")
  tab.resize(360, 740)
  tab.store(:unsent, "records", without_roof_beam())
  addresses: List<Str> = [
    "/", "/beams/1", "/beams/2", "/beams/2/joints/3", "/beams/2/record", "/procedures", "/welders",
    "/due", "/nowhere",
  ]
  for address in addresses {
    tab.visit(address)
    expect tab.is_visible(warning) and not tab.overflows_horizontally(css("html"))
    tab.set_printing(true)
    expect not tab.is_visible(warning) and not tab.is_visible("Download damaged text 1")
    tab.set_printing(false)
  }
}

test "damaged records are set aside, and not lost, by the next save" {
  tab = open_tab("/")
  tab.store(:unsent, "records", `{"beams":[[1,`)
  start_beam(tab, "C-1")
  expect tab.stored(:unsent, "damaged/1") == `{"beams":[[1,`
}

test "damaged records are reported" {
  tab = open_tab("/")
  expect not tab.is_visible(css(".alert"))
  tab.store(:unsent, "records", "[")
  expect tab.has_text(css(".alert"), "damaged")
}

test "files update a sound beam and bring back a damaged one, and the text stays as it was found" {
  set_time_limit(240s)
  tab = open_tab("/beams/1")
  roof_beam = download(tab)
  tab.visit("/beams/2")
  girder = download(tab)
  tab.click("Beams")
  start_p1(tab)
  edited = saved_records(tab).replace("2026-12-11", "2026-12-01")
  tab.store(:unsent, "records", edited, is_heard: false)
  tab.reload()
  expect marks(tab) == ["P-1", "G-204"] and tab.is_visible(warning)

  open_file(tab, girder.replace("Sample: harbor footbridge", "Pier"))
  expect tab.texts(css("dialog p"))
    == ["{update_opening} The project would change from “Sample: harbor footbridge” to “Pier”."]
  tab.click("Update")
  expect tab.texts(css("hgroup p")) == ["Pier · Plate girder 900 × 300 · 12,000 mm"]
  bring_back(tab, roof_beam)
  expect not tab.is_visible(css("dialog")) and tab.is_visible("Released Dec 11, 2026")
  tab.reload()
  expect marks(tab) == ["B-117", "P-1", "G-204"] and offered(tab) == [edited]
}
