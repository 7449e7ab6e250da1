// What a joint owes once the metal that a method passed has been cut out.
import test_tabs { BrowserTab, css, open_tab }
import ./steps { figures, inspect, outcomes, owed, weld_splice }

with test_tabs

// G-204's J3, whose repair has passed ultrasound and then been rejected visually.
fn cracked_splice() -> BrowserTab {
  tab = open_tab("/beams/2/joints/3")
  inspect(tab, "Ultrasonic", "2027-01-07")
  tab.click("Inspect again")
  inspect(tab, "Visual", "2027-01-08", is_rejected: true)
  tab
}

fn rewelded_splice() -> BrowserTab {
  tab = cracked_splice()
  tab.click("Full reweld")
  weld_splice(tab, "2027-01-11")
  tab
}

test "a full reweld owes every method that has rejected its joint" {
  set_time_limit(240s)
  tab = rewelded_splice()
  expect owed(tab) == ["Owes: Visual and Ultrasonic. First day that counts: Jan 11, 2027."]
  tab.click("Inspections due")
  expect tab.texts(css("tbody tr")) == ["G-204 J3 Visual and Ultrasonic Jan 11, 2027"]
  tab.back()
  inspect(tab, "Visual", "2027-01-12")
  expect owed(tab) == ["Owes: Ultrasonic. First day that counts: Jan 11, 2027."]
  inspect(tab, "Ultrasonic", "2027-01-12")
  expect outcomes(tab) == ["Failed", "Failed", "Failed", "Accepted"]
  expect figures(tab) == ["4 of 7", "29", "5", "3"]
}

test "a local repair cuts out no acceptance" {
  set_time_limit(240s)
  tab = cracked_splice()
  weld_splice(tab, "2027-01-11")
  expect owed(tab) == ["Owes: Visual. First day that counts: Jan 11, 2027."]
}

test "a local repair of a full reweld keeps that weld's acceptances" {
  set_time_limit(240s)
  tab = rewelded_splice()
  inspect(tab, "Ultrasonic", "2027-01-12")
  inspect(tab, "Visual", "2027-01-12", is_rejected: true)
  weld_splice(tab, "2027-01-13")
  expect owed(tab) == ["Owes: Visual. First day that counts: Jan 13, 2027."]
}
