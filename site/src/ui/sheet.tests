import test_tabs { BrowserTab, css, open_tab, role, wait }
import ../helpers/browsing { note, open_sheet, start_drill }

with test_tabs

test "the stopwatch runs through a reload, and not while it's stopped" {
  tab = open_sheet()
  wait(5s)
  expect tab.texts(role(:timer)) == ["0.0 of 90 s"]
  tab.click("Start drill")
  wait(2s)
  tab.reload()
  wait(1500ms)
  tab.click("Stop")
  wait(10s)
  expect tab.texts(role(:timer)) == ["3.5 of 90 s"]
  tab.click("Resume")
  wait(1s)
  expect tab.texts(role(:timer)) == ["4.5 of 90 s"]
}

test "a deadline counts down from the colleague's action" {
  tab = start_drill()
  wait(10s)
  expect note(tab, "Amara: Order evacuation") == "4.0 s over"
  expect note(tab, "Ben: Shout commands") == "After Amara: Order evacuation"
  tab.click("Amara: Order evacuation")
  wait(1s)
  expect note(tab, "Amara: Order evacuation") == "10.0 s · 4.0 s late"
  expect note(tab, "Ben: Shout commands") == "3.0 s left"
  tab.click("Ben: Shout commands")
  expect note(tab, "Ben: Shout commands") == "11.0 s"
  expect note(tab, "Ben: Open door") == "After Check outside"
}

test "a complication rules out one action and starts the clock on another" {
  tab = start_drill()
  expect note(tab, "Ben: Call exit blocked") == "If R1 blocked"
  wait(2s)
  tab.click("Announce R1 blocked")
  wait(1s)
  tab.click("Announce R1 blocked")
  expect tab.texts(css(".called b")) == ["R1 blocked at 2.0 s"]
  expect note(tab, "Ben: Call exit blocked") == "4.0 s left"
  expect note(tab, "Ben: Open door") == "Must not: R1 blocked"
  wait(3s)
  tab.click("Ben: Open door")
  expect note(tab, "Ben: Open door") == "6.0 s · ruled out"
}

test "a second tap changes nothing, and one Undo takes the first back" {
  tab = start_drill()
  wait(1s)
  tab.click("Amara: Order evacuation")
  wait(1s)
  tab.click("Amara: Order evacuation")
  expect note(tab, "Amara: Order evacuation") == "1.0 s"
  tab.press("control+z")
  expect note(tab, "Amara: Order evacuation") == "4.0 s left"
  expect tab.is_disabled("Undo")
}

test "an action can be marked unseen, and the mark cleared" {
  tab = start_drill()
  tab.click("Unseen Chloe: Check outside")
  expect [note(tab, "Chloe: Check outside"), note(tab, "Chloe: Open door")] == ["Unseen", "Ready"]
  tab.click("Chloe: Open door")
  expect note(tab, "Chloe: Open door") == "0.0 s · cue unknown"
  tab.click("Clear Chloe: Check outside")
  expect note(tab, "Chloe: Check outside") == "After Amara: Order evacuation"
}

test "an unseen action that a call cancels leaves the next one to be judged" {
  tab = start_drill()
  for control in [
    "Unseen Ben: Open door",
    "Announce R1 blocked",
    "Ben: Call exit blocked",
    "Ben: Redirect to L1",
    "Ben: Report front clear",
  ] {
    tab.click(control)
  }

  expect [note(tab, "Ben: Open door"), note(tab, "Ben: Report front clear")] == ["Unseen", "0.0 s"]
}

test "nothing can be tapped before the drill starts" {
  tab = open_sheet()
  expect tab.is_disabled("Amara: Order evacuation") and tab.is_disabled("Announce R1 blocked")
}

test "two tabs share a sheet, and neither undoes the other's taps" {
  first = start_drill()
  second = open_tab(first.address())
  first.click("Amara: Order evacuation")
  wait(1s)
  second.click("Ben: Shout commands")
  wait(1s)
  expect note(first, "Ben: Shout commands") == "1.0 s"
  expect note(second, "Amara: Order evacuation") == "0.0 s"
  expect first.is_disabled("Undo") and second.is_enabled("Undo")
}

fn tap_together(tab: BrowserTab, first: Str, second: Str) {
  tab.finger_down(first, 20.0, 20.0, finger: 1)
  tab.finger_down(second, 20.0, 20.0, finger: 2)
  tab.finger_up(finger: 1)
  tab.finger_up(finger: 2)
}

test "two fingers can tap two trainees at once" {
  tab = start_drill()
  tab.click("Amara: Order evacuation")
  wait(1s)
  tap_together(tab, "Ben: Shout commands", "Dev: Shout commands")
  expect [note(tab, "Ben: Shout commands"), note(tab, "Dev: Shout commands")] == ["1.0 s", "1.0 s"]
}

test "a complication that's announced while another finger taps is recorded" {
  tab = start_drill()
  wait(1s)
  tap_together(tab, "Amara: Order evacuation", "Announce R1 blocked")
  expect note(tab, "Amara: Order evacuation") == "1.0 s"
  expect tab.texts(css(".called b")) == ["R1 blocked at 1.0 s"]
}

// All that the sheet shows of the record.
fn noted(tab: BrowserTab) -> List<Text> { tab.texts(css(".tile small, .call b")) }

test "any two observations are recorded alike with a mouse, one finger or two at once" {
  set_time_limit(120s)
  tab = start_drill()
  blank = noted(tab)
  for first in ["Amara: Open door", "Unseen Ben: Check outside", "Announce R1 blocked"] {
    for second in ["Dev: Open door", "Unseen Chloe: Open door", "Announce L2 slide fails"] {
      var results = List<List<Text>>()
      for fingers in 0..=2 {
        match fingers {
          0 => for control in [first, second] { tab.click(control) }
          1 => for control in [first, second] { tab.tap(control) }
          else => tap_together(tab, first, second)
        }

        results.push(noted(tab))
        for _ in 0..2 { tab.press("control+z") }
        expect noted(tab) == blank and tab.is_disabled("Undo")
      }

      expect results[1] == results[0]
      expect results[2] == results[0]
    }
  }
}

test "a double tap on Start leaves the stopwatch running" {
  tab = open_sheet()
  tab.double_click(css(".controls button:nth-of-type(2)"))
  wait(1s)
  expect tab.texts(role(:timer)) == ["1.0 of 90 s"]
}

test "a stopwatch that's forgotten stops after an hour" {
  tab = start_drill()
  address = tab.address()
  tab.visit("/")
  wait(2h)
  tab.visit(address)
  expect tab.texts(role(:timer)) == ["3600.0 of 90 s"] and tab.is_visible("Resume")
}

test "the bars show how much of a deadline is left, and how much of the limit has gone" {
  tab = start_drill()
  wait(4500ms)
  expect tab.attribute(css(".fuse"), "style") == "width: 25%;"
  expect tab.attribute(css(".gauge"), "style") == "width: 5%;"
}
