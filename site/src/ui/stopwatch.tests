// Correcting the time of the stop.
import test_tabs { BrowserTab, css, role, wait }
import ../drill { StepId }
import ../helpers/browsing { click_all, correct_stop, note, open_session, open_sheet, reading }
import ../helpers/browsing { shown_results, start_drill, tap_after }
import ../helpers/oven_fire { declare_out, extinguisher, fight, hood, move_oxygen, oven_fire_run }
import ../record { Time }

with test_tabs

const all_pass: List<Text> = ["Pass", "Pass", "Pass", "Pass", "3 of 3", "Pass"]
const ben_fails: List<Text> = ["Not passed", "Pass", "Not passed", "Pass", "2 of 3", "Not passed"]

// Ben leaves out two minor actions, and the second is due at 61.0 s.
fn stopped_at_a_minute() -> BrowserTab {
  times: List<(StepId, Time)> = [
    (extinguisher, 100),
    (hood, 120),
    (fight, 150),
    (move_oxygen, 220),
    (declare_out, 550),
  ]
  tab = open_session(oven_fire_run(times, 600))
  tab.click("All not done")
  tab
}

test "a slip on Resume is put right by correcting the stop, which is saved and can be undone" {
  tab = stopped_at_a_minute()
  expect shown_results() == all_pass
  tab.click("Resume")
  tap_after(tab, 2s, ["Stop"])
  expect shown_results() == ben_fails

  correct_stop(tab, "60")
  expect tab.texts(role(:timer)) == ["60.0 of 60 s"] and shown_results() == all_pass
  tab.click("Undo")
  expect reading(tab) == "62.0" and shown_results() == ben_fails

  correct_stop(tab, "60.0")
  tab.reload()
  expect reading(tab) == "60.0" and shown_results() == all_pass
}

test "whatever follows a slip on Resume, the assessment can be put back exactly" {
  set_time_limit(120s)
  tab = stopped_at_a_minute()
  before = tab.stored_file("sessions/saved")?.text()

  tab.click("Resume")
  wait(each(100ms, 20s))
  tab.click(each("Ben: Move passengers", "Announce Interphone dead", "Clear Ana: Declare fire out"))
  click_all(tab, each(["Stop", "Undo"], ["Undo", "Stop"]))
  correct_stop(tab, "60")
  expect before is not none and tab.stored_file("sessions/saved")?.text() == before
}

test "any time from the last action up to an hour is accepted, and is judged as the stop" {
  tab = stopped_at_a_minute()
  for (typed, expected) in [
    ("55.0", all_pass),
    ("60.9", all_pass),
    ("61.0", ben_fails),
    ("3600.0", ben_fails),
  ] {
    correct_stop(tab, typed)
    expect reading(tab) == typed and shown_results() == expected
  }

  // The last Undo is that of "All not done".
  for earlier in ["61.0", "60.9", "55.0", "60.0", "60.0"] {
    tab.click("Undo")
    expect reading(tab) == earlier
  }

  expect tab.is_disabled("Undo")
}

test "any other time is refused with the range, and changes nothing" {
  tab = stopped_at_a_minute()
  tab.reload()
  for typed in ["54.9", "3600.1", "-1", ""] {
    correct_stop(tab, typed)
    expect tab.texts(role(:alert)) == ["Give a time from 55.0 to 3600.0 s."]
    tab.click("Cancel")
  }

  expect reading(tab) == "60.0" and tab.is_disabled("Undo")
}

test "saving the stop's own time is no step for Undo" {
  tab = stopped_at_a_minute()
  tab.reload()
  correct_stop(tab, "60")
  expect tab.count(css("dialog")) == 0 and tab.is_disabled("Undo")
}

test "Resume runs on from the corrected time, and Undo still takes the correction back" {
  tab = stopped_at_a_minute()
  correct_stop(tab, "58")
  tab.click("Resume")
  wait(1s)
  expect reading(tab) == "59.0"
  tab.click("Undo")
  wait(1s)
  expect reading(tab) == "62.0"
}

test "tapping the stopwatch does nothing until it's stopped" {
  tab = open_sheet()
  for next in ["Start drill", "Stop"] {
    tab.click(role(:timer))
    expect tab.count(css("dialog")) == 0
    tab.click(next)
  }

  tab.click(role(:timer))
  expect tab.count(css("dialog")) == 1 and tab.value("Stopped at (seconds)") == "0.0"
}

test "the stop of a stopwatch that was forgotten can be corrected" {
  tab = start_drill()
  wait(3s)
  click_all(tab, ["Amara: Order evacuation", "Assessments"])
  wait(2h)
  tab.back()
  correct_stop(tab, "75")
  tab.reload()
  expect reading(tab) == "75.0" and tab.is_visible("Resume")
  expect note(tab, "Amara: Order evacuation") == "3.0 s"
}
