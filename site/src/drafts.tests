// That what's typed in a form is kept, and stays with its own weld or inspection.
import json
import test_tabs { BrowserTab, css, open_tab }
import ./rules/entry { Row }
import ./rules/samples { sample_plant }
import ./steps {
  Form, add_stiffener, correct_weld, delete_beam, fill_weld, open_file, open_form, start_beam,
  type_pass,
}

with test_tabs

test "an inspection's note outlasts a look at the procedures" {
  tab = open_tab("/beams/2/joints/3")
  tab.type("Note (optional)", "12 mm long, by the south edge.")
  tab.click("Procedures")
  tab.back()
  expect tab.value("Note (optional)") == "12 mm long, by the south edge."
}

test "a tab that was left on an empty form doesn't erase the passes that another has typed" {
  set_time_limit(120s)
  (first, second) = (open_tab("/beams/2/joints/7"), open_tab("/beams/2/joints/7"))
  fill_weld(second)
  second.close()
  first.click("Today")
  first.reload()
  expect first.value("Pass 1 current") == "250" and first.value("Welding date") == "2027-03-01"
}

test "a weld that's being corrected outlasts a crash" {
  tab = open_tab("/beams/2/joints/3")
  correct_weld(tab)
  crash(tab)
  expect tab.value("Pass 2 current") == "285"
}

// A browser that's killed can lose what it has just stored, unless that's in :unsent.
fn crash(tab: BrowserTab) {
  for name in tab.stored_keys(:local) { tab.store(:local, name, none, is_heard: false) }
  tab.reload()
}

fn fill_every_field(tab: BrowserTab, form: Form) {
  if form is :inspection | :later_inspection {
    tab.type("Inspector", "Mei Lin")
    tab.type("Inspection date", "2027-02-03")
    tab.click("Reject")
    tab.type("Defect", "Crack")
    tab.type("Note (optional)", "At the crater.")
  } else {
    fill_weld(tab)
    tab.click("Add pass")
    type_pass(tab, 2, "265", "27,", "")
  }
}

type Interruption = link | reload | crash | other_tab

test "each form on a joint is just as it was left, whatever interrupts it" {
  set_time_limit(240s)
  form = each(Form.all)
  other = open_tab(form.address())
  var tab = open_form(form)
  fill_every_field(tab, form)
  as_left = tab.screen()
  match each(Interruption.all) {
    :link => {
      tab.click("Welders")
      tab.back()
    }
    :reload => tab.reload()
    :crash => {
      other.close()
      crash(tab)
    }
    :other_tab => tab = other
  }

  expect tab.screen() == as_left
}

test "correcting a weld keeps its inspection's note, but not the decision" {
  set_time_limit(120s)
  tab = open_tab("/beams/2/joints/3")
  tab.click("Accept")
  tab.type("Note (optional)", "No echo.")
  correct_weld(tab)
  tab.type("Pass 2 speed", "290")
  tab.click("Record weld")
  expect tab.value("Note (optional)") == "No echo." and not tab.is_checked("Accept")
}

test "a beam that's started after the records were damaged doesn't get a lost beam's weld" {
  set_time_limit(120s)
  tab = open_tab("/")
  for mark in ["C-1", "D-1"] {
    start_beam(tab, mark)
    add_stiffener(tab)
    tab.click("J1 Stiffener at 2,000 mm")
    expect tab.address() == "/beams/3/joints/1" and tab.value("Pass 1 current") == ""
    fill_weld(tab)
    tab.click("Beams")
    tab.store(:unsent, "records", "[")
    tab.reload()
  }
}

type Origin = new_joint | opened_file | new_repair

test "a weld that has just become due starts empty, whatever drafts were left behind" {
  set_time_limit(120s)
  var stray = Drafts {}
  for (beam, joint, attempt) in [(2, 8, 0), (3, 7, 0), (2, 7, 1)] {
    stray.entries[Place { beam, joint, attempt }] = Entry { rows: [Row { current: "999" }] }
  }

  tab = open_tab("/beams/2")
  tab.store(:unsent, "drafts", json.encode(stray))
  match each(Origin.all) {
    :new_joint => {
      add_stiffener(tab)
      tab.click("J8 Stiffener at 2,000 mm")
    }
    :opened_file => {
      tab.click("Beams")
      open_file(tab, json.encode(sample_plant().beams[2]).replace("G-204", "G-205"))
      tab.click("J7 End plate at 12,000 mm")
    }
    :new_repair => {
      tab.click("J7 End plate at 12,000 mm")
      fill_weld(tab, day: "2025-08-31")
      tab.click("Record failed weld")
      tab.click("Record failure")
    }
  }

  expect tab.value("Pass 1 current") == ""
}

test "a deleted record leaves no half-entered weld behind" {
  tab = open_tab("/beams/2/joints/7")
  tab.type("Pass 1 current", "251")
  expect (tab.stored(:unsent, "drafts") else "").contains("251")
  tab.click("Beam G-204")
  delete_beam(tab)
  expect not (tab.stored(:unsent, "drafts") else "").contains("251")
}

test "deleting a record leaves another beam's half-entered weld alone" {
  tab = open_tab("/beams/2/joints/7")
  tab.type("Pass 1 current", "251")
  tab.visit("/beams/1")
  delete_beam(tab)
  tab.visit("/beams/2/joints/7")
  expect tab.value("Pass 1 current") == "251"
}
