import json
import test_tabs { BrowserTab, css, open_tab }
import ./rules/samples { sample_plant }
import ./steps { Job, begin, problems, saved_records, start_beam }

with test_tabs

const warning = "Some records couldn't be read"

fn marks(tab: BrowserTab) -> List<Text> {
  tab.click("Beams")
  tab.texts(css("article h2"))
}

// Downloads each damaged text that's offered.
fn offered(tab: BrowserTab) -> List<Text> {
  earlier = tab.downloads().size
  for number in 1..=tab.count(css(".damage li")) {
    tab.click(css(".damage li:nth-child({number}) button:first-of-type"))
  }

  tab.downloads()[earlier..].map(file => file.text())
}

test "one damaged beam hides no other, and its text stays until it's discarded with a yes" {
  set_time_limit(120s)
  tab = open_tab("/")
  start_beam(tab, "C-1")
  edited = saved_records(tab).replace("2026-12-11", "2026-12-01")
  tab.store(:unsent, "records", edited, is_heard: false)
  tab.reload()
  expect marks(tab) == ["C-1", "G-204"] and tab.is_visible(warning)
  start_beam(tab, "C-2")
  tab.reload()
  expect marks(tab) == ["C-2", "C-1", "G-204"] and tab.is_visible(warning)
  expect offered(tab) == [edited]

  tab.click("Discard damaged text 1")
  tab.click("Cancel")
  tab.reload()
  expect tab.is_visible(warning) and offered(tab) == [edited]
  tab.click("Discard damaged text 1")
  tab.click("Discard")
  expect not tab.is_visible(warning)
  tab.reload()
  expect marks(tab) == ["C-2", "C-1", "G-204"] and not tab.is_visible(warning)
}

test "later damage doesn't replace earlier text" {
  set_time_limit(120s)
  tab = open_tab("/")
  tab.store(:unsent, "records", `{"beams":[[1,`)
  expect marks(tab) == ["G-204", "B-117"] and tab.is_visible(warning)
  start_beam(tab, "C-1")
  tab.click("Beams")
  tab.store(:unsent, "records", "junk")
  start_beam(tab, "C-2")
  tab.reload()
  expect offered(tab) == [`{"beams":[[1,`, "junk"]
}

// Each edits the text of B-117 and G-205. `marks` are the beams that are then to be listed.
table Damage     | real: Str        | forged: Str                     | marks: Str {
  broken_rule    | `"current":560`  | `"current":760`                 | "G-205"
  unknown_welder | `"lindqvist"`    | " \"Løvås\"\r\n"                | "B-117"
  repeated_name  | `"mark":"B-117"` | `"mark":"B-117","mark":"B-1"`   | "G-205"
  stray_entry    | `"beams":[`      | `"beams":[null,[7],`            | "G-205 B-117"
  every_beam     | `"whole"`        | `"local"`                       | ""
  repeated_id    | `[2,{"piece"`    | `[1,{"piece"`                   | "G-205 B-117"
  huge_id        | `[1,{"piece"`    | `[9223372036854775807,{"piece"` | "G-205 B-117"
  lost_counter   | `"next_id":3`    | `"next_id":"x"`                 | "G-205 B-117"
  cut_short      | `"next_id":3}`   | ""                              | "G-204 B-117"
}

test "whatever the damage, the sound beams stay, and the text is offered just as it was found" {
  set_time_limit(240s)
  damage = each(Damage.all)
  text = json.encode(sample_plant()).replace("G-204", "G-205").replace(damage.real, damage.forged)
  tab = open_tab("/")
  tab.store(:unsent, "records", text)
  expect marks(tab).join(" ") == damage.marks and offered(tab) == [text]
  start_beam(tab, "C-1")
  tab.reload()
  expect marks(tab).join(" ") == "C-1 {damage.marks}".trim() and offered(tab) == [text]
}

test "every job can be finished beside a damaged beam, and none loses its text" {
  set_time_limit(240s)
  job = each(Job.all)
  tab = begin(job)
  damaged = saved_records(tab).replace(`"beams":[`, `"beams":[[9,{}],`)
  tab.store(:unsent, "records", damaged, is_heard: false)
  tab.click(job.button)
  expect problems(tab) == [] and saved_records(tab) != damaged
  tab.reload()
  expect offered(tab) == [damaged]
}
