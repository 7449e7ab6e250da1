// A beam that was signed under the earlier rule stays released, and no other is let off today's.
import test_tabs { BrowserTab, css, open_tab }
import ./rules/fixtures { earlier_release }
import ./steps {
  bring_back, download, figures, inspect, open_file, outcomes, owed, start_beam, update_opening,
}

with test_tabs

// A browser whose saved records hold just this, as beam 3.
fn saved_earlier(beam: Str) -> BrowserTab {
  tab = open_tab("/")
  tab.store(:unsent, "records", "\{\"beams\":[[3,{beam}]],\"next_id\":4}")
  tab
}

fn expect_released_and_accepted(tab: BrowserTab) {
  for address in ["/beams/3/joints/1", "/beams/3/record", "/due", "/beams/3"] {
    tab.visit(address)
    expect tab.count(css("[data-tone=caution], .alert, .owed, form")) == 0
    match address {
      "/beams/3/joints/1" => expect outcomes(tab) == ["Failed", "Failed", "Accepted"]
      "/beams/3/record" => expect tab.texts(css(".stamp b, .stats div:first-child dd, .acceptance"))
        == ["Released", "1 of 1", "Final acceptance: repair 2, by Mei Lin on Feb 7, 2027"]
      "/due" => expect not tab.has_text(css("main"), "P-1")
      else => expect not tab.screen().contains("can be released")
    }
  }
}

test "a beam that was released before rewelds owed this stays released, wherever it's opened" {
  set_time_limit(240s)
  office = saved_earlier(earlier_release())
  expect_released_and_accepted(office)
  office.click("Beams")
  start_beam(office, "P-2")
  expect_released_and_accepted(office)

  files = [earlier_release(), download(office)]
  for first, file in files {
    tablet = open_tab("/", browser: "tablet {first}")
    open_file(tablet, file)
    expect_released_and_accepted(tablet)
    tablet.click("Beams")
    open_file(tablet, files[1 - first])
    expect tablet.is_visible("P-1 is already up to date.")
  }
}

fn unsigned() -> Text {
  earlier_release().replace(`"release":{"inspector":"Mei Lin","day":"2027-03-01"},`, "")
}

test "a saved reweld that wasn't released now owes the method, and can't be signed" {
  set_time_limit(120s)
  tab = saved_earlier(unsigned())
  tab.visit("/beams/3/joints/1")
  expect owed(tab) == ["Owes: Magnetic particle. First day that counts: Feb 6, 2027."]
  tab.click("Beam P-1")
  expect not tab.is_visible("Sign and release") and not tab.is_visible(css(".alert"))
}

test "a file that's released today isn't opened with a reweld's acceptance edited out" {
  set_time_limit(240s)
  office = saved_earlier(unsigned())
  office.visit("/beams/3/joints/1")
  inspect(office, "Magnetic particle", "2027-02-08")
  office.click("Beam P-1")
  office.click("Sign and release")
  office.click("Release")
  office.visit("/beams/3")
  file = download(office)

  tablet = open_tab("/", browser: "tablet")
  open_file(tablet, file.replace(`-08","method":"magnetic"`, `-08","method":"visual"`))
  expect tablet.is_visible("That file isn't a weld record, or its history breaks the rules.")
  open_file(tablet, file)
  expect tablet.is_visible("Released Mar 1, 2027")
}

test "an earlier release that comes as an update ends what its joint owed, and its draft" {
  set_time_limit(240s)
  tab = open_tab("/")
  open_file(tab, unsigned())
  tab.click("J1 Stiffener at 4,000 mm")
  tab.type("Note (optional)", "At the toe.")
  tab.click("Inspections due")
  expect tab.texts(css("tbody tr"))
    == ["G-204 J3 Ultrasonic Jan 6, 2027", "P-1 J1 Magnetic particle Feb 6, 2027"]

  bring_back(tab, earlier_release())
  expect tab.texts(css("dialog p")) == [
    "{update_opening} What's half entered for J1 will be lost. The beam would be released and locked.",
  ]
  tab.click("Update")
  expect figures(tab, id: 3) == ["1 of 1", "3", "2", "2"]
  expect_released_and_accepted(tab)
  tab.click("J1 Stiffener at 4,000 mm")
  expect tab.texts(css(".standing .badge")) == ["Accepted"]
}
