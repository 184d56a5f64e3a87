// Correcting the time of the stop.
import test_tabs { BrowserTab, css, open_tab, role, wait }
import ../oven_fire
import ../steps { click_all, open_session }

with test_tabs

const all_pass: List<Text> = ["Pass", "Pass", "Pass", "Pass"]
const ben_fails: List<Text> = ["Not passed", "Pass", "Not passed", "Pass"]

// Ben leaves out two minor actions, and the second is due at 61.0 s.
fn stopped_at_a_minute() -> BrowserTab {
  tab = open_session(
    oven_fire.run(
      [(1, 30), (2, 60), (3, 80), (5, 100), (6, 120), (7, 150), (9, 220), (11, 550)],
      600,
    )
  )
  tab.click("All not done")
  tab
}

// The crew's result, and then each trainee's. It leaves the sheet open, with all that it can undo.
fn verdicts(tab: BrowserTab) -> List<Text> {
  other = open_tab("/debrief/saved")
  all = other.texts(css(".verdict"))
  other.close()
  all
}

fn reading(tab: BrowserTab) -> Text { tab.texts(css("[role=timer] b")).join("") }

fn run_on(tab: BrowserTab, time: Duration) {
  tab.click("Resume")
  wait(time)
  tab.click("Stop")
}

fn correct_stop(tab: BrowserTab, typed: Str) {
  tab.click(role(:timer))
  tab.type("Stopped at (seconds)", typed)
  tab.click("Save time")
}

test "a slip on Resume is put right by correcting the stop, which is saved and can be undone" {
  tab = stopped_at_a_minute()
  expect verdicts(tab) == all_pass
  run_on(tab, 2s)
  expect verdicts(tab) == ben_fails

  correct_stop(tab, "60")
  expect tab.texts(role(:timer)) == ["60.0 of 60 s"] and verdicts(tab) == all_pass
  tab.click("Undo")
  expect reading(tab) == "62.0" and verdicts(tab) == ben_fails

  correct_stop(tab, "60.0")
  tab.reload()
  expect reading(tab) == "60.0" and verdicts(tab) == all_pass
}

test "whatever follows a slip on Resume, the assessment can be put back exactly" {
  tab = stopped_at_a_minute()
  before = tab.stored_file("sessions/saved")?.text()

  tab.click("Resume")
  wait(each(100ms, 20s))
  tab.click(each("Ben: Move passengers", "Announce Interphone dead", "Clear Ana: Declare fire out"))
  click_all(tab, each(["Stop", "Undo"], ["Undo", "Stop"]))
  correct_stop(tab, "60")
  expect before is not none and tab.stored_file("sessions/saved")?.text() == before
}
