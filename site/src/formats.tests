// What each version of the page saved or downloaded still opens.
import json
import test_tabs { css, open_blank_tab, open_tab }
import ./rules/fixtures { first_version_records }
import ./rules/samples { sample_plant }
import ./steps { correct_weld, open_file, plans }

with test_tabs

test "a file that the first version made opens with the same results" {
  beam = json.parse(first_version_records()).at("beams").item(1).item(1).json()
  tab = open_tab("/")
  open_file(tab, beam.replace("G-204", "G-205"))
  tab.click("Full record")
  expect tab.texts(css("h1")) == ["Weld record G-205"]
  expect tab.texts(css(".stats dd")) == ["3 of 7", "28", "4", "2"]
}

test "a released file from before there were plans opens, released and with none" {
  first_version = json.parse(first_version_records()).at("beams").item(0).item(1).json()
  second_version = first_version
    .replace(`{"weld"`, `{"stet_version":2,"weld"`)
    .replace(`"inspection":`, `"inspections":[`)
    .replace(`"}}`, `"}]}`)
  tab = open_tab("/")
  open_file(tab, each(first_version, second_version).replace("B-117", "B-118"))
  tab.click("Full record")
  expect tab.texts(css("h1, .stamp b")) == ["Weld record B-118", "Released"]
  expect plans(tab) == List.filled(4, "Inspection plan: none.")
}

test "saving what the second version saved leaves no copy of it to take up the room" {
  tab = open_tab("/beams/2/joints/3")
  tab.store(:unsent, "records", json.encode(sample_plant()))
  correct_weld(tab)
  expect tab.stored_keys(:unsent) == ["drafts", "records"]
}

test "a draft that the first version kept is still there, even once another has been saved" {
  set_time_limit(120s)
  tab = open_blank_tab()
  earlier_text = `{"entries":[[{"beam":2,"joint":7,"attempt":0},{"rows":[{"current":"251"}]}]]}`
  tab.store(:local, "drafts", earlier_text)
  tab.visit("/beams/2/joints/2")
  tab.type("Pass 1 current", "262")
  tab.visit("/beams/2/joints/7")
  expect tab.value("Pass 1 current") == "251"
}

test "an inspection that the first version kept is still there, but isn't taken for a later one" {
  set_time_limit(120s)
  entry = `{"inspector":"Mei Lin","day":"2027-02-03","method":"ultrasonic","note":"No echo."}`
  (waiting, accepted) = (`{"beam":2,"joint":3,"attempt":2}`, `{"beam":2,"joint":6,"attempt":0}`)
  tab = open_tab("/")
  tab.store(:unsent, "drafts", "\{\"inspections\":[[{waiting},{entry}],[{accepted},{entry}]]}")
  tab.visit("/beams/2/joints/3")
  expect tab.value("Note (optional)") == "No echo." and tab.value("Inspection date") == "2027-02-03"
  tab.visit("/beams/2/joints/6")
  tab.click("Inspect again")
  expect tab.value("Note (optional)") == ""
}
