import json
import test_tabs { BrowserTab, css, role, wait }
import ../steps { note, start_drill }

with test_tabs

fn saved(tab: BrowserTab, id: Str) -> Text? { tab.stored_file("sessions/{id}")?.text() }

// A test can't freeze a tab. But one that wakes with an old copy can't tell it from a drill that
// was really left running, so whatever this tab saved would go over the other tab's work.
test "a tab that finds its stopwatch past the hour shows it stopped, and saves nothing" {
  tab = start_drill()
  id = tab.address().replace("/sheet/", "")
  wait(3s)
  tab.click("Amara: Order evacuation")
  tab.click("Assessments")
  before = saved(tab, id)

  wait(2h)
  tab.back()
  expect tab.texts(role(:timer)) == ["3600.0 of 90 s"] and tab.is_visible("Resume")
  expect note(tab, "Amara: Order evacuation") == "3.0 s"
  expect before is not none and saved(tab, id) == before
}
