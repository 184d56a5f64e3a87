// Ruling on close calls at the tap sheet.
import test_tabs { BrowserTab, css, open_tab, wait }
import ../helpers/browsing { click_all, correct_time, note, open_saved, open_session }
import ../helpers/browsing { shown_results, start_drill }
import ../helpers/evacuation { late_check, saved_before_margins }

with test_tabs

const check = "Chloe: Check outside"

// What `shown_results` gives when the other three pass.
fn with_chloe(verdict: Text) -> List<Text> {
  passed = if verdict == "Pass" { "4 of 4" } else { "3 of 4" }
  [verdict, "Pass", "Pass", verdict, "Pass", passed, verdict]
}

fn question(tab: BrowserTab, tile: Str) -> List<Text> {
  tab.click(tile)
  asked = tab.texts(css(".close-call p"))
  tab.click("Cancel")
  asked
}

test "a close call offers its sentence, the corrections and three rulings" {
  tab = open_session(late_check())
  expect tab.texts(css(".hint b")) == ["1 close call needs a ruling."]
  expect question(tab, check)
    == ["0.4 s late. It took 6.4 s from Amara's “Order evacuation”, and 6.0 s is allowed."]

  corrections: List<Text> = ["Not done", "Unseen", "Cancel", "Save time"]
  tab.click(check)
  expect tab.texts(css("dialog button"))
    == ["My tap was off", "Trainee's mistake", "Can't say"] + corrections
  expect tab.is_focused("Done at (seconds)") and tab.count(css("[aria-pressed=true]")) == 0

  tab.click("Cancel")
  correct_time(tab, check, "12.1")
  tab.click(check)
  expect tab.texts(css("dialog button")) == corrections
}

test "a ruling can be changed, and Undo takes each one back" {
  tab = open_session(late_check())
  expect shown_results() == with_chloe("Incomplete")
  for (ruling, verdict) in [
    ("My tap was off", "Pass"),
    ("Trainee's mistake", "Not passed"),
    ("Can't say", "Incomplete"),
  ] {
    click_all(tab, [check, ruling])
    expect shown_results() == with_chloe(verdict)
    expect tab.has_text(css(".hint"), "The record is finished.")

    // Giving the same ruling again isn't a step for Undo.
    tab.click(check)
    expect tab.texts(css("[aria-pressed=true]")) == [ruling]
    tab.click(ruling)
  }

  for shown in ["9.4 s · 0.4 s late", "9.4 s · close call, my tap", "9.4 s · close call"] {
    tab.click("Undo")
    expect note(tab, check) == shown
  }

  expect tab.is_disabled("Undo")
}

test "a ruling lasts until a correction changes what was ruled on" {
  tab = open_session(late_check())
  click_all(tab, [check, "My tap was off"])
  tab.reload()
  tab.click("Resume")
  wait(1s)
  tab.click("Stop")
  correct_time(tab, "Dev: Take survival kit", "31.0")
  expect shown_results() == with_chloe("Pass")

  correct_time(tab, "Amara: Order evacuation", "2.9")
  expect shown_results() == with_chloe("Incomplete")
  expect question(tab, check)[0].starts_with("0.5 s late.")
  tab.click("Undo")
  expect note(tab, "Amara: Order evacuation") == "3.0 s"
  expect shown_results() == with_chloe("Pass")

  correct_time(tab, "Amara: Order evacuation", "3.4")
  expect note(tab, check) == "9.4 s" and shown_results() == with_chloe("Pass")
  correct_time(tab, "Amara: Order evacuation", "3.0")
  expect tab.texts(css(".hint b")) == ["1 close call needs a ruling."]
}

test "clearing a mark or adding a call drops a ruling too" {
  tab = open_session(late_check())
  click_all(tab, [check, "My tap was off", "Clear {check}"])
  correct_time(tab, check, "9.4")
  expect note(tab, check) == "9.4 s · close call"

  correct_time(tab, "Ben: Open door", "15.5")
  click_all(tab, ["Ben: Open door", "My tap was off", "Announce R1 blocked"])
  tab.type("Announced at (seconds)", "15")
  tab.click("Save time")
  expect note(tab, "Ben: Open door") == "15.5 s · close call"
}

test "a dialog that's open asks about the record as another tab has left it" {
  first = open_session(late_check())
  second = open_tab(first.address())
  first.click(check)
  correct_time(second, "Amara: Order evacuation", "2.9")
  expect first.has_text(css(".close-call"), "0.5 s late.")
  first.click("Can't say")
  expect note(second, check) == "9.4 s · close call, can't say" and second.is_disabled("Undo")
}

test "an assessment from before there was a margin opens, with no close call" {
  tab = open_saved(saved_before_margins)
  expect note(tab, check) == "9.4 s · 0.4 s late" and question(tab, check).is_empty()
  expect shown_results() == with_chloe("Not passed")
}

test "changing a drill's margin changes only the assessments that come after" {
  tab = start_drill()
  first = tab.address()
  wait(7s)
  click_all(tab, ["Amara: Order evacuation", "Stop"])
  tab.visit("/drills/evacuation")
  tab.type("Tap margin (seconds)", "0")
  click_all(tab, ["Assess a crew", "Open the tap sheet", "Start drill"])
  wait(7s)
  tab.click("Door L1: Order evacuation")
  expect note(tab, "Door L1: Order evacuation") == "7.0 s · 1.0 s late"
  tab.visit(first)
  expect note(tab, "Amara: Order evacuation") == "7.0 s · close call"
}
