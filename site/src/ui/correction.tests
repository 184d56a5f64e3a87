import test_tabs { BrowserTab, css, role, wait }
import ../helpers/browsing { correct_time, note, start_drill }

with test_tabs

// The order was tapped at 10 s, which is too late to be a close call, and the clock was stopped
// at 20 s.
fn stopped_sheet() -> BrowserTab {
  tab = start_drill()
  wait(10s)
  tab.click("Amara: Order evacuation")
  wait(10s)
  tab.click("Stop")
  tab
}

test "a tap that came late can be given its real time, and that can be undone" {
  tab = stopped_sheet()
  tab.click("Amara: Order evacuation")
  expect tab.value("Done at (seconds)") == "10.0"
  tab.type("Done at (seconds)", "5.5")
  tab.click("Save time")
  expect note(tab, "Amara: Order evacuation") == "5.5 s"
  tab.click("Undo")
  expect note(tab, "Amara: Order evacuation") == "10.0 s · 4.0 s late"
}

test "a time outside the drill is refused, and canceling keeps the old one" {
  tab = stopped_sheet()
  for typed in ["", "-1", "20.1", "99999"] {
    correct_time(tab, "Amara: Order evacuation", typed)
    expect tab.texts(role(:alert)) == ["Give a time from 0 to 20.0 s, when the clock was stopped."]
    tab.click("Cancel")
  }

  expect note(tab, "Amara: Order evacuation") == "10.0 s · 4.0 s late"
}

test "the actions left over can be marked singly or all at once" {
  tab = stopped_sheet()
  expect tab.texts(css(".hint b")) == ["17 actions need a mark."]
  tab.click("Ben: Shout commands")
  tab.click(css("dialog button", text: "Unseen"))
  expect tab.texts(css(".hint b")) == ["16 actions need a mark."]
  tab.click("All not done")
  expect [note(tab, "Ben: Shout commands"), note(tab, "Ben: Open door")] == ["Unseen", "Not done"]
  expect note(tab, "Chloe: Report rear clear") == "Not done · never cued"
  expect note(tab, "Amara: Order evacuation") == "10.0 s · 4.0 s late"
  expect tab.has_text(css(".hint"), "The record is finished.")

  // Those that weren't called for got no mark, so they need one if the call is added.
  tab.click("Announce L2 slide fails")
  tab.type("Announced at (seconds)", "12")
  tab.click("Save time")
  expect tab.texts(css(".hint b")) == ["1 action needs a mark."]
  tab.click("Announce L2 slide fails")
  tab.click("Not announced")
  expect note(tab, "Chloe: Inflate by hand") == "If L2 slide fails"
}

test "a canceled action needs a mark if somebody went past it before the call" {
  tab = start_drill()
  wait(10s)
  tab.click("Ben: Report front clear")
  wait(5s)
  tab.click("Announce R1 blocked")
  expect note(tab, "Ben: Report front clear") == "10.0 s · cue unknown"
  expect note(tab, "Ben: Open door") == "Must not: R1 blocked"

  tab.click("Stop")
  expect note(tab, "Ben: Open door") == "Needs a mark"
  tab.click("All not done")
  expect note(tab, "Ben: Report front clear") == "10.0 s · out of order"
  expect note(tab, "Ben: Open door") == "Must not: R1 blocked"
}

test "close calls don't interrupt the drill, are counted after Stop, and aren't marked with the rest" {
  for mark_all in ["All not done", "All unseen"] {
    tab = start_drill()
    wait(7s)
    for tile in ["Ben: Shout commands", "Amara: Order evacuation"] {
      wait(500ms)
      tab.double_click(tile)
    }

    expect note(tab, "Amara: Order evacuation") == "8.0 s · close call"
    expect tab.count(css("dialog, .hint b, [data-look=faulty]")) == 0

    tab.click("Stop")
    expect tab.texts(css(".hint b")) == ["2 close calls need a ruling.", "16 actions need a mark."]
    tab.click(mark_all)
    expect tab.texts(css(".hint")) == ["2 close calls need a ruling. Tap each one to rule on it."]
    expect tab.texts(css("[data-look=unruled] small"))
      == ["8.0 s · close call", "7.5 s · close call"]
  }
}
