import json
import test_tabs { BrowserTab, css, open_tab, role, wait }
import time
import ../clean_run { run }
import ../session { Stopwatch }
import ../steps { note, open_saved, start_drill }

with test_tabs

fn saved(tab: BrowserTab, id: Str) -> Text? { tab.stored_file("sessions/{id}")?.text() }

// A test can't freeze a tab. But one that wakes with an old copy can't tell it from a drill that
// was really left running, so whatever this tab saved would go over the other tab's work.
test "a tab that finds its stopwatch past the hour shows it stopped, and saves nothing" {
  tab = start_drill()
  id = tab.address().replace("/sheet/", "")
  wait(3s)
  tab.click("Amara: Order evacuation")
  tab.click("Assessments")
  before = saved(tab, id)

  wait(2h)
  tab.back()
  expect tab.texts(role(:timer)) == ["3600.0 of 90 s"] and tab.is_visible("Resume")
  expect note(tab, "Amara: Order evacuation") == "3.0 s"
  expect before is not none and saved(tab, id) == before
}

type Look = at_sheet | at_debrief | at_list | reload | switch_away | linger
type Looks = List<Look> where it.size <= 5

// How long the stopwatch has been running, if it is.
type Age = not_started | seconds | nearly_an_hour | hours | stopped

fn stopwatch_of(age: Age) -> Stopwatch {
  // A test's tabs start at this time.
  now = time.parse("2027-03-01T09:00:00Z") else panic("it's a moment")
  match age {
    :not_started => :ready
    :seconds => :running(now - 95s)
    :nearly_an_hour => :running(now - 3599s)
    :hours => :running(now - 2h)
    :stopped => :stopped
  }
}

// Any tab's copy may be old, so only the assessor's own changes may be saved.
test "looking at an assessment saves nothing, on any screen and at any time" (
  age: Age,
  looks: Looks,
) {
  // The page would save it without the space.
  text = json.encode(Session { ..run(), stopwatch: stopwatch_of(age) }) + " "
  tab = open_saved(text.bytes)
  for look in looks + [Look.linger] {
    match look {
      :at_sheet => tab.visit("/sheet/saved")
      :at_debrief => tab.visit("/debrief/saved")
      :at_list => tab.visit("/")
      :reload => tab.reload()
      :switch_away => {
        tab.hide()
        wait(2s)
        tab.show()
      }
      :linger => wait(2s)
    }

    expect saved(tab, "saved") == text
  }
}
