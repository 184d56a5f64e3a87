// What the page tests do again and again.
import json
import test_tabs { BrowserTab, css, open_tab }
import ../session { Session }

// Opens the evacuation drill's tap sheet for a crew of four.
pub fn open_sheet() -> BrowserTab {
  tab = open_tab("/")
  for (door, name) in [("L1", "Amara"), ("R1", "Ben"), ("L2", "Chloe"), ("R2", "Dev")] {
    tab.type("Door {door}", name)
  }

  tab.click("Open the tap sheet")
  tab
}

pub fn start_drill() -> BrowserTab {
  tab = open_sheet()
  tab.click("Start drill")
  tab
}

// What a tile says under its title.
pub fn note(tab: BrowserTab, tile: Str) -> Text {
  tab.texts(css("button[aria-label='{tile}'] small")).join("")
}

pub fn open_example() -> BrowserTab {
  tab = open_tab("/")
  tab.click("See an example debrief")
  tab
}

// Opens the tap sheet of an assessment that's saved as this text.
pub fn open_saved(saved: [u8]) -> BrowserTab {
  tab = open_tab("/")
  tab.store_file("sessions/saved", saved)
  tab.visit("/sheet/saved")
  tab
}

pub fn open_session(session: Session) -> BrowserTab { open_saved(json.encode(session).bytes) }

pub fn click_all(tab: BrowserTab, controls: [Str]) {
  for control in controls { tab.click(control) }
}
