// README.md's example on the page, and what becomes of it with a few changes.
import test_tabs { BrowserTab, css, open_tab, role }
import ../helpers/browsing { click_all, correct_stop, correct_time, note, open_session, reading }
import ../helpers/browsing { shown_results, tap_after }
import ../helpers/oven_fire { declare_out, extinguisher, fight, late_extinguisher }
import ../helpers/oven_fire { update_flight_deck }
import ../record { Mark }

with test_tabs

const bring = "Cat: Bring extinguisher"

test "README.md's example runs as it's shown" {
  set_time_limit(120s)
  tab = open_tab("/")
  tab.type("Drill", "Galley oven fire")
  for (station, name) in [("Firefighter", "Ana"), ("Communicator", "Ben"), ("Backup", "Cat")] {
    tab.type(station, name)
  }

  click_all(tab, ["Open the tap sheet", "Start drill"])
  tap_after(tab, 1s, ["Stop"])
  correct_stop(tab, "41.0")
  for (tile, typed) in [
    ("Ana: Raise the alarm", "3.0"),
    ("Ana: Cut oven power", "6.0"),
    ("Ben: Call flight deck", "8.0"),
    ("Ana: Put on smoke hood", "12.0"),
    ("Ben: Move passengers", "14.0"),
    ("Cat: Bring extinguisher", "20.0"),
    ("Ana: Fight the fire", "24.0"),
    ("Cat: Move oxygen away", "26.0"),
    ("Ana: Declare fire out", "35.0"),
    ("Ben: Update flight deck", "38.0"),
  ] {
    correct_time(tab, tile, typed)
  }

  tab.click("Debrief")
  expect tab.texts(css(".verdict")) == ["Not passed", "Pass", "Pass", "Not passed"]
  for name in ["Ana", "Ben"] {
    tab.click(role(:tab, name))
    expect tab.texts(css(".own p, .received p"))
      == ["None.", "Held up by 7.0 s. Cat's “Bring extinguisher” was 7.0 s late."]
  }

  tab.click(role(:tab, "Cat"))
  expect tab.texts(css(".own p"))
    == ["7.0 s late. It took 17.0 s from Ana's “Raise the alarm”, and 10.0 s is allowed."]
}

test "an extinguisher that never comes is Cat's mistake, and is passed on to all who waited" {
  undone = [extinguisher, fight, declare_out, update_flight_deck].map(id => (id, Mark.missed))
  tab = open_session(late_extinguisher(changes: undone))
  tab.click("Debrief")
  expect tab.texts(css(".verdict")) == ["Incomplete", "Incomplete", "Pass", "Not passed"]
  expect tab.texts(css(".timing"))
    == ["Last action at 26.0 s, within the 60 s limit. 4 actions weren't done."]
  expect tab.texts(css(".counts > :first-child"))
    == ["0 own mistakes", "0 own mistakes", "1 own mistake"]
  expect tab.texts(css(".counts > :last-child"))
    == ["2 delays from colleagues", "1 delay from colleagues", "0 delays from colleagues"]

  no_cue: Text = "The cue never came, since Cat's “Bring extinguisher” wasn't done."
  for (name, count) in [("Ana", 2), ("Ben", 1)] {
    tab.click(role(:tab, name))
    expect tab.texts(css(".received p")) == List.filled(count, no_cue)
  }
}

// The extinguisher is corrected to be 2.0 s late, which is a close call.
fn with_ruling(ruling: Str) -> BrowserTab {
  tab = open_session(late_extinguisher())
  correct_time(tab, bring, "15.0")
  correct_time(tab, "Ana: Fight the fire", "19.0")
  click_all(tab, [bring, ruling])
  tab
}

test "Undo takes back a corrected stop and a ruling one at a time" {
  tab = with_ruling("Trainee's mistake")
  correct_stop(tab, "38.0")
  expect reading(tab) == "38.0" and note(tab, bring) == "15.0 s · 2.0 s late"
  tab.press("control+z")
  expect reading(tab) == "41.0" and note(tab, bring) == "15.0 s · 2.0 s late"
  tab.press("control+z")
  expect reading(tab) == "41.0" and note(tab, bring) == "15.0 s · close call"
  expect tab.texts(css(".hint b")) == ["1 close call needs a ruling."]
}

test "a ruling is still shown once its trainee is made a stand-in" {
  tab = with_ruling("Can't say")
  click_all(tab, ["Debrief", role(:tab, "Cat")])
  expect tab.texts(css(".verdict")) == ["Incomplete"]
  tab.click("Stand-in at Backup")
  expect tab.texts(css("td.finding")) == ["Close call: Can't say", "Correct"]
  expect tab.texts(css("svg .note")) == ["15.0 s · close call, can't say", "26.0 s"]
  tab.click(role(:tab, "Ana"))
  expect tab.texts(css(".received p")) == ["None."]
  expect shown_results() == ["Pass", "Pass", "Pass", "Stand-in", "2 of 2", "Pass"]
}

test "Undo takes back a later call and then a corrected stop, and keeps the time run since" {
  tab = open_session(late_extinguisher())
  correct_stop(tab, "100.0")
  tab.click("Resume")
  tap_after(tab, 1s, ["Announce Interphone dead"])
  tap_after(tab, 1s, ["Stop"])
  expect reading(tab) == "102.0" and tab.texts(css(".called b")) == ["Interphone dead at 101.0 s"]

  correct_stop(tab, "100.9")
  expect tab.texts(role(:alert)) == ["Give a time from 101.0 to 3600.0 s."]
  click_all(tab, ["Cancel", "Undo"])
  expect reading(tab) == "102.0" and tab.count(css(".called")) == 0
  tab.click("Undo")
  expect reading(tab) == "43.0"
}
