// What the page tests do again and again.
import test_tabs { BrowserTab, css, open_tab }

// Opens the evacuation drill's tap sheet for a crew of four.
pub fn open_sheet() -> BrowserTab {
  tab = open_tab("/")
  for (door, name) in [("L1", "Amara"), ("R1", "Ben"), ("L2", "Chloe"), ("R2", "Dev")] {
    tab.type("Door {door}", name)
  }

  tab.click("Open the tap sheet")
  tab
}

pub fn start_drill() -> BrowserTab {
  tab = open_sheet()
  tab.click("Start drill")
  tab
}

// What a tile says under its title.
pub fn note(tab: BrowserTab, tile: Str) -> Text {
  tab.texts(css("button[aria-label='{tile}'] small")).join("")
}

pub fn open_example() -> BrowserTab {
  tab = open_tab("/")
  tab.click("See an example debrief")
  tab
}
