// What the page tests do again and again.
import json
import test_tabs { BrowserTab, css, open_tab, role, wait }
import ../session { Session }

// Opens the evacuation drill's tap sheet for a crew of four.
pub fn open_sheet() -> BrowserTab {
  tab = open_tab("/")
  for (door, name) in [("L1", "Amara"), ("R1", "Ben"), ("L2", "Chloe"), ("R2", "Dev")] {
    tab.type("Door {door}", name)
  }

  tab.click("Open the tap sheet")
  tab
}

pub fn start_drill() -> BrowserTab {
  tab = open_sheet()
  tab.click("Start drill")
  tab
}

// What a tile says under its title.
pub fn note(tab: BrowserTab, tile: Str) -> Text {
  tab.texts(css("button[aria-label='{tile}'] small")).join("")
}

// What the stopwatch shows.
pub fn reading(tab: BrowserTab) -> Text { tab.texts(css("[role=timer] b")).join("") }

pub fn open_example() -> BrowserTab {
  tab = open_tab("/")
  tab.click("See an example debrief")
  tab
}

// Opens the tap sheet of an assessment that's saved as this text.
pub fn open_saved(saved: [u8]) -> BrowserTab {
  tab = open_tab("/")
  tab.store_file("sessions/saved", saved)
  tab.visit("/sheet/saved")
  tab
}

pub fn open_session(session: Session) -> BrowserTab { open_saved(json.encode(session).bytes) }

pub fn click_all(tab: BrowserTab, controls: [Str]) {
  for control in controls { tab.click(control) }
}

pub fn tap_after(tab: BrowserTab, pause: Duration, controls: [Str]) {
  wait(pause)
  click_all(tab, controls)
}

// Taps each of a run's actions and calls at its time, on a sheet that has just been started. The
// clock is left running at the last of them.
pub fn tap_through(tab: BrowserTab, run: Session) {
  calls = run.record.calls.map((id, at) => (at, "Announce {run.drill.complication_name(id)}"))
  actions = run.drill.steps.filter_map(step => {
    (try run.record.done_at(step.id), "{run.name_at(step.station)}: {step.title}")
  })

  var now = 0
  for (at, control) in (calls + actions).sorted_by(tap => tap.0) {
    tap_after(tab, 100ms * (at - now), [control])
    now = at
  }
}

// Gives an action a time, on a sheet that has been stopped.
pub fn correct_time(tab: BrowserTab, tile: Str, typed: Str) {
  tab.click(tile)
  tab.type("Done at (seconds)", typed)
  tab.click("Save time")
}

pub fn correct_stop(tab: BrowserTab, typed: Str) {
  tab.click(role(:timer))
  tab.type("Stopped at (seconds)", typed)
  tab.click("Save time")
}

// The only saved assessment's results: the crew's, each card's, and then the two in the list. They
// are read in another tab, so that an open sheet keeps all that it can undo.
pub fn shown_results() -> List<Text> {
  other = open_tab("/")
  listed = other.texts(css("tbody td:nth-child(4), tbody td:nth-child(5)"))
  other.click(css(".row-link"))
  all = other.texts(css(".verdict")) + listed
  other.close()
  all
}
