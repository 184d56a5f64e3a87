import json
import test_tabs { BrowserTab, css, open_tab, role, wait }
import time
import ../helpers/evacuation { ben, clean_run, order_out, report_rear, sweep }
import ../record { Record }
import ../session { Stopwatch }
import ../helpers/browsing { click_all, note, open_saved, open_session, start_drill }

with test_tabs

fn saved(tab: BrowserTab, id: Str) -> Text? { tab.stored_file("sessions/{id}")?.text() }

// A test can't freeze a tab. But one that wakes with an old copy can't tell it from a drill that
// was really left running, so whatever this tab saved would go over the other tab's work.
test "a tab that finds its stopwatch past the hour shows it stopped, and saves nothing" {
  tab = start_drill()
  id = tab.address().replace("/sheet/", "")
  wait(3s)
  tab.click("Amara: Order evacuation")
  tab.click("Assessments")
  before = saved(tab, id)

  wait(2h)
  tab.back()
  expect tab.texts(role(:timer)) == ["3600.0 of 90 s"] and tab.is_visible("Resume")
  expect note(tab, "Amara: Order evacuation") == "3.0 s"
  expect before is not none and saved(tab, id) == before
}

// How long the stopwatch has been running, if it is.
type Age = not_started | seconds | nearly_an_hour | hours | stopped

fn stopwatch_of(age: Age) -> Stopwatch {
  // A test's tabs start at this time.
  now = time.parse("2027-03-01T09:00:00Z") else panic("it's a moment")
  match age {
    :not_started => :ready
    :seconds => :running(now - 95s)
    :nearly_an_hour => :running(now - 3599s)
    :hours => :running(now - 2h)
    :stopped => :stopped
  }
}

fn aged(age: Age) -> Session { Session { ..clean_run(), stopwatch: stopwatch_of(age) } }

test "the hour stops a stopwatch on every screen, and the record can then be corrected" {
  sheet = open_session(aged(:nearly_an_hour))
  (list, debrief) = (open_tab("/"), open_tab("/debrief/saved"))
  expect sheet.is_visible("Stop") and list.is_visible("Running")

  wait(2s)
  expect sheet.is_visible("Resume") and list.is_visible("4 of 4")
  expect debrief.texts(css(".crew-result .verdict")) == ["Pass"]

  click_all(sheet, ["Resume", "Amara: Order crew out", "Not done"])
  sheet.reload()
  expect sheet.texts(role(:timer)) == ["3600.0 of 90 s"]
  expect note(sheet, "Amara: Order crew out") == "Not done"
}

test "an old tab shows what became of its assessment, once it hears" {
  tab = open_session(Session { ..aged(:hours), record: Record {} })
  expect tab.texts(role(:timer)) == ["3600.0 of 90 s"]

  var finished =
    clean_run(changes: [(sweep, :done(700)), (report_rear, :done(720)), (order_out, :done(740))])
  finished.record.length = 750
  finished.notes[ben] = "Good voice."
  tab.store_file("sessions/saved", json.encode(finished).bytes)
  wait(1s)
  expect tab.texts(role(:timer)) == ["75.0 of 90 s"]
  expect tab.has_text(css(".hint"), "The record is finished.")
  tab.visit("/")
  expect tab.is_visible("4 of 4") and tab.texts(css(".verdict")) == ["Pass"]
  tab.visit("/debrief/saved?trainee=2")
  expect tab.value("Assessor's note") == "Good voice."

  tab.store_file("sessions/saved", json.encode(aged(:hours)).bytes)
  tab.visit("/sheet/saved")
  tab.store_file("sessions/saved", none)
  wait(1s)
  expect tab.texts(css("h1")) == ["There's no such assessment"] and saved(tab, "saved") is none
}

// Any tab's copy may be old, so only the assessor's own changes may be saved.
test "looking at an assessment saves nothing, on any screen and at any time" {
  set_time_limit(120s)

  // The page would save it without the space.
  text = json.encode(aged(Age.all[each(0..Age.all.size)])) + " "
  tab = open_saved(text.bytes)
  tab.visit(each("/sheet/saved", "/debrief/saved", "/debrief/saved?trainee=2", "/"))
  wait(2s)
  tab.hide()
  wait(2s)
  tab.show()
  tab.reload()
  tab.back()
  wait(2s)
  expect saved(tab, "saved") == text
}
