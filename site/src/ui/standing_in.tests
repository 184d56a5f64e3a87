// What the page shows when somebody stands in at a station.
import test_tabs { BrowserTab, css, open_tab }
import ../helpers/browsing { click_all, note, open_saved, open_session, shown_results, tap_after }
import ../helpers/browsing { tap_through }
import ../helpers/evacuation { amara, ben, chloes_check, chloes_door, clean_run, devs_check }
import ../helpers/evacuation { devs_door, over_the_limit, saved_before_stand_ins, slow_door }
import ../helpers/evacuation { stood_in }

with test_tabs

const three_pass: List<Text> = ["Pass", "Pass", "Pass", "Pass", "Stand-in", "3 of 3", "Pass"]

const dev_fails: List<Text> = [
  "Not passed", "Pass", "Pass", "Pass", "Not passed", "3 of 4", "Not passed",
]

test "a stand-in's card and tab say so in place of a result, on the screen and on paper" {
  tab = open_session(slow_door())
  expect shown_results() == three_pass
  for is_printing in [false, true] {
    tab.set_printing(is_printing)
    tab.visit("/debrief/saved")
    expect tab.texts(css(".trainee .verdict")) == ["Pass", "Pass", "Pass", "Stand-in"]
    tab.visit("/debrief/saved?trainee=4")
    expect tab.texts(css(".summary, .verdict")) == ["Not assessed.", "Stand-in"]
    expect tab.texts(css(".caused p")) == [
      "Held up Amara's “Order crew out” by 4.0 s.",
      "Held up Chloe's “Report rear clear” by 4.0 s.",
    ]
  }
}

test "a stand-in's door that's ahead of their check fails nobody" {
  _ = open_session(stood_in(changes: [(devs_door, :done(30))]))
  expect shown_results() == three_pass
}

test "a trainee's mistake still fails her and the crew" {
  _ = open_session(stood_in(changes: [(chloes_check, :done(121)), (chloes_door, :done(140))]))
  expect shown_results()
    == ["Not passed", "Pass", "Pass", "Not passed", "Stand-in", "2 of 3", "Not passed"]
}

test "a stand-in's action after the limit fails the crew, and no trainee" {
  _ = open_session(over_the_limit())
  expect shown_results()
    == ["Not passed", "Stand-in", "Pass", "Pass", "Pass", "3 of 3", "Not passed"]
}

test "the crew's result says when it's a stand-in's action that keeps it from passing" {
  not_done = "A stand-in's critical action wasn't done, so the crew can't pass."
  tab = open_session(stood_in(by: [amara]))
  debrief = open_tab("/debrief/saved")
  shown = css(".crew-result .verdict, .gap")
  expect debrief.texts(shown) == ["Pass"]

  click_all(tab, ["Amara: Order crew out", "Unseen"])
  expect debrief.texts(shown)
    == ["Incomplete", "A stand-in's critical action went unseen, so the crew can't pass."]
  tab.click("Clear Amara: Order crew out")
  expect debrief.texts(shown)
    == ["Incomplete", "A stand-in's action has no mark yet. Finish the record on the tap sheet."]
  tab.click("All not done")
  expect debrief.texts(shown) == ["Not passed", not_done]
  click_all(tab, ["Chloe: Report rear clear", "Not done"])
  expect debrief.texts(shown) == ["Incomplete", not_done]
}

test "an assessment from before there were stand-ins opens with none" {
  _ = open_saved(saved_before_stand_ins)
  expect shown_results() == dev_fails
}

test "a stand-in's close call needs no ruling, and none that it's given changes a result" {
  tab = open_session(stood_in(changes: [(devs_check, :done(94))]))
  expect note(tab, "Dev: Check outside") == "9.4 s · close call"
  expect tab.has_text(css(".hint"), "The record is finished.") and shown_results() == three_pass

  sentence = "0.4 s late. It took 6.4 s from Amara's “Order evacuation”, and 6.0 s is allowed."
  dev = open_tab("/debrief/saved?trainee=4")
  expect dev.texts(css(".close-calls p")) == ["{sentence} Needs no ruling."]
  expect dev.texts(css("td.finding"))[1] == "Close call: Needs no ruling"

  for ruling in ["My tap was off", "Trainee's mistake", "Can't say"] {
    click_all(tab, ["Dev: Check outside", ruling])
    expect dev.texts(css(".close-calls p")) == ["{sentence} Assessor's ruling: {ruling}."]
    expect shown_results() == three_pass
  }
}

test "the hint counts a trainee's close call, and not a stand-in's" {
  tab = open_session(stood_in(changes: [(devs_check, :done(94)), (chloes_check, :done(94))]))
  expect tab.texts(css(".hint b")) == ["1 close call needs a ruling."]
  expect shown_results()
    == ["Incomplete", "Pass", "Pass", "Incomplete", "Stand-in", "2 of 3", "Incomplete"]
}

fn ticked(tab: BrowserTab, stations: [Str]) -> List<Bool> {
  stations.map(station => tab.is_checked("Stand-in at {station}"))
}

const doors = ["Door L1", "Door R1", "Door L2", "Door R2"]
const galley = ["Firefighter", "Communicator", "Backup"]

fn name_the_crew(tab: BrowserTab, stand_ins: [Str]) {
  for at, name in ["Amara", "Ben", "Chloe", "Dev"] { tab.type(doors[at], name) }
  for station in stand_ins { tab.click("Stand-in at {station}") }
}

fn assess_the_clean_run(tab: BrowserTab) {
  click_all(tab, ["Open the tap sheet", "Start drill"])
  tap_through(tab, clean_run())
  tap_after(tab, 6s, ["Stop"])
}

test "a stand-in who's ticked for a new assessment stays one, and the next has nobody ticked" {
  set_time_limit(120s)
  tab = open_tab("/")
  expect ticked(tab, doors) == [false, false, false, false]
  name_the_crew(tab, ["Door R2"])
  assess_the_clean_run(tab)
  for _ in 0..2 {
    expect tab.texts(css("h2 .stand-in")) == ["Stand-in"]
    expect tab.has_text(css("section[aria-label=Dev] h2"), "Stand-in")
    expect shown_results() == three_pass
    tab.reload()
  }

  tab.click("Assessments")
  expect ticked(tab, doors) == [false, false, false, false]
}

test "the last trainee can't be ticked for a new assessment" {
  set_time_limit(120s)
  tab = open_tab("/")
  name_the_crew(tab, ["Door L1", "Door R1", "Door R2"])
  expect doors.map(door => tab.is_disabled("Stand-in at {door}")) == [false, false, true, false]
  tab.click("Stand-in at Door R1")
  expect not tab.is_disabled("Stand-in at Door L2")
  tab.click("Stand-in at Door R1")
  assess_the_clean_run(tab)
  expect shown_results() == ["Pass", "Stand-in", "Stand-in", "Pass", "Stand-in", "1 of 1", "Pass"]
}

test "changing to a drill with fewer stations still leaves a trainee" {
  tab = open_tab("/")
  name_the_crew(tab, ["Door L2", "Door L1", "Door R1"])
  tab.type("Drill", "Galley oven fire")
  expect ticked(tab, galley) == [true, false, true] and tab.is_disabled("Stand-in at Communicator")
  tab.click("Stand-in at Backup")
  expect ticked(tab, galley) == [true, false, false]
  tab.click("Open the tap sheet")
  expect tab.count(css(".stand-in")) == 1
  expect tab.has_text(css("section[aria-label=Amara] h2"), "Stand-in")
}

test "unticking a stand-in on their tab brings back the results, and changes no colleague's tab" {
  tab = open_session(slow_door())
  tab.visit("/debrief/saved?trainee=4")
  chloe = open_tab("/debrief/saved?trainee=3")
  before = chloe.texts(css("article"))
  expect chloe.texts(css(".received p")) == ["Held up by 4.0 s. Dev's “Open door” was 4.0 s late."]
  expect tab.is_checked("Stand-in at Door R2")

  tab.click("Stand-in at Door R2")
  expect tab.texts(css(".summary, .verdict"))
    == ["There was a mistake in a critical action.", "Not passed"]
  expect shown_results() == dev_fails and chloe.texts(css("article")) == before

  tab.click("Stand-in at Door R2")
  tab.reload()
  expect tab.is_checked("Stand-in at Door R2") and shown_results() == three_pass
}

test "the last trainee can't be ticked on her tab, once another window has ticked the rest" {
  first = open_session(stood_in(by: [amara, ben]))
  first.visit("/debrief/saved?trainee=3")
  second = open_tab("/debrief/saved?trainee=4")
  expect not first.is_disabled("Stand-in at Door L2")
  second.click("Stand-in at Door R2")
  expect first.is_disabled("Stand-in at Door L2") and not first.is_checked("Stand-in at Door L2")
  expect shown_results() == ["Pass", "Stand-in", "Stand-in", "Pass", "Stand-in", "1 of 1", "Pass"]
}

test "a trainee's printed debrief doesn't say Stand-in" {
  tab = open_session(stood_in())
  tab.visit("/debrief/saved?trainee=3")
  expect tab.is_visible("Stand-in")
  tab.set_printing(true)
  expect not tab.is_visible("Stand-in")
}
