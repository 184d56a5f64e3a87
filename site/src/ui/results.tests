import test_tabs { css, open_tab, role, wait }
import ../helpers/browsing { click_all, correct_time, note, open_example, open_session }
import ../helpers/browsing { start_drill, tap_after, tap_through }
import ../helpers/evacuation { blocked_at, carry, injury_run, late_check, order_out, report_rear }
import ../helpers/evacuation { sweep }

with test_tabs

test "the crew's tab gives each result, and counts own mistakes apart from delays" {
  tab = open_example()
  expect tab.texts(css(".crew-result .verdict")) == ["Incomplete"]
  expect tab.texts(css(".timing")) == ["Last action at 79.6 s, within the 90 s limit."]
  expect tab.texts(css(".trainee .verdict")) == ["Pass", "Not passed", "Incomplete", "Pass"]
  expect tab.texts(css(".counts > :first-child"))
    == ["0 own mistakes", "1 own mistake", "0 own mistakes", "1 own mistake"]
  expect tab.texts(css(".counts > :last-child")).map(text => text.first_bytes(1))
    == ["2", "0", "1", "0"]
}

test "a trainee's tab separates their mistakes from what was passed on" {
  tab = open_example()
  tab.click(role(:tab, "Amara"))
  expect tab.texts(css(".own p")) == ["None."]
  expect tab.texts(css(".received p")) == [
    "Held up by 6.3 s. Ben's “Call exit blocked” was 6.3 s late.",
    "Held up by 4.5 s. Dev's “Call for help” was 4.5 s late.",
  ]

  tab.click(role(:tab, "Ben"))
  expect tab.texts(css(".own p"))
    == ["6.3 s late. It took 11.3 s from the call, and 5.0 s is allowed."]
  expect tab.texts(css(".received p")) == ["None."]
  expect tab.texts(css(".caused p")) == ["Held up Amara's “Start dual lane” by 6.3 s."]
}

test "an unseen critical action keeps a trainee from passing until it's given a time" {
  tab = open_example()
  tab.click(role(:tab, "Chloe"))
  expect tab.texts(css(".summary")) == ["A critical action went unseen, so there can be no pass."]
  expect tab.texts(css(".doubts p")) == [
    "The assessor didn't see this.",
    "This can't be judged, since the record has no time for “Check outside”.",
  ]

  tab.click("Tap sheet")
  correct_time(tab, "Chloe: Check outside", "8")
  tab.click("Debrief")
  expect tab.texts(css(".verdict")) == ["Not passed", "Pass", "Not passed", "Pass", "Pass"]
}

test "a note stays with its trainee, through a reload" {
  tab = open_example()
  tab.click(role(:tab, "Ben"))
  tab.type("Assessor's note", "Call it at once.")
  tab.reload()
  expect tab.value("Assessor's note") == "Call it at once."
  tab.click(role(:tab, "Dev"))
  expect tab.value("Assessor's note") == ""
}

test "there's no result while the clock runs, and no pass from an unfinished record" {
  tab = start_drill()
  other = open_tab(tab.address().replace("/sheet/", "/debrief/"))
  expect other.has_text(css(".empty"), "This drill isn't over.")
  wait(93s)
  tab.click("Amara: Order evacuation")
  tab.click("Stop")
  tab.click("Debrief")
  expect tab.texts(css(".verdict")) == List.filled(5, "Incomplete")
  expect tab.texts(css(".timing")) == ["Last action at 93.0 s, 3.0 s over the 90 s limit."]
}

test "a misspelled name can be put right, in colleagues' debriefs too" {
  tab = open_example()
  tab.click(role(:tab, "Ben"))
  tab.type("Trainee's name", "Benoît")
  tab.click(role(:tab, "Amara"))
  expect tab.has_text(css(".received"), "Benoît's “Call exit blocked” was 6.3 s late.")
}

test "stopping at ninety seconds blames nobody who had time, and says what wasn't done" {
  set_time_limit(120s)
  tab = start_drill()
  tap_through(tab, injury_run())
  expect note(tab, "Dev: Sweep rear cabin") == "Ready"
  tap_after(tab, 1s, ["Stop", "All not done"])
  expect note(tab, "Dev: Sweep rear cabin") == "Not done · had time left"

  tab.click("Debrief")
  expect tab.texts(css(".verdict")) == ["Incomplete", "Incomplete", "Pass", "Pass", "Incomplete"]
  expect tab.texts(css(".timing"))
    == ["Last action at 89.0 s, within the 90 s limit. 3 actions weren't done."]
  for name in ["Amara", "Chloe", "Dev"] {
    tab.click(role(:tab, name))
    expect tab.texts(css(".doubts p")) == ["The clock was stopped while there was still time."]
  }

  expect tab.texts(css(".own p")) == ["None."] and tab.count(css(".caused")) == 0
  expect tab.texts(css(".received p"))
    == ["Held up by 33.0 s. Chloe's “Carry passenger” was 33.0 s late."]

  click_all(tab, ["Tap sheet", "Ben: Report front clear", "Not done", "Debrief"])
  expect tab.texts(css(".timing"))
    == ["Last action at 89.0 s, within the 90 s limit. 4 actions weren't done."]
}

test "a crew that finishes after the limit is told only by how much" {
  set_time_limit(120s)
  tab = start_drill()
  session = injury_run(
    changes: [(sweep, :done(1100)), (report_rear, :done(1130)), (order_out, :done(1160))],
    stopped: 1180,
  )
  tap_through(tab, session)
  tap_after(tab, 2s, ["Stop", "Debrief"])
  expect tab.texts(css(".verdict")) == ["Not passed", "Pass", "Pass", "Pass", "Pass"]
  expect tab.texts(css(".timing")) == ["Last action at 116.0 s, 26.0 s over the 90 s limit."]
}

test "the crew's line counts down what wasn't done, and says nothing once all is done" {
  set_time_limit(120s)
  tab = start_drill()
  tap_through(tab, injury_run(changes: [(carry, :done(540)), (sweep, :done(870))]))
  tap_after(tab, 3s, ["Stop", "All not done", "Debrief"])
  expect tab.texts(css(".timing"))
    == ["Last action at 87.0 s, within the 90 s limit. 2 actions weren't done."]

  for (tile, line) in [
    ("Chloe: Report rear clear", "93.0 s, 3.0 s over the 90 s limit. 1 action wasn't done."),
    ("Amara: Order crew out", "96.0 s, 6.0 s over the 90 s limit."),
  ] {
    click_all(tab, ["Tap sheet", "Resume"])
    tap_after(tab, 3s, [tile, "Stop", "Debrief"])
    expect tab.texts(css(".timing")) == ["Last action at {line}"]
  }
}

test "a door that was overdue when it was blocked needs a mark, and is shown as a mistake" {
  set_time_limit(120s)
  tab = start_drill()
  tap_through(tab, blocked_at(700, none))
  expect note(tab, "Ben: Open door") == "Must not: R1 blocked"
  tap_after(tab, 6s, ["Stop"])
  expect note(tab, "Ben: Open door") == "Needs a mark"
  tab.click("All not done")
  expect note(tab, "Ben: Open door") == "Not done"
  expect tab.count(css(".tile[data-look=faulty]")) == 1

  tab.click("Debrief")
  expect tab.texts(css(".verdict")) == ["Not passed", "Pass", "Not passed", "Pass", "Pass"]
  expect tab.texts(css(".timing"))
    == ["Last action at 84.0 s, within the 90 s limit. 1 action wasn't done."]
  expect tab.texts(css("[data-step='6'][data-look=faulty] .note")) == ["Not done"]

  tab.click(role(:tab, "Ben"))
  expect tab.texts(css(".own p"))
    == ["Not done. It was due at 15.0 s, before the call “R1 blocked” at 70.0 s."]
  expect tab.texts(css("tbody tr"))[2].words().list()
    == "Open door (critical) 7.0 8 Mistake: not done".words().list()
}

test "the debrief shows that the assessor stepped in, on the screen and on paper" {
  tab = open_session(late_check())
  click_all(tab, ["Chloe: Check outside", "My tap was off", "Debrief"])
  for is_printing in [false, true] {
    tab.set_printing(is_printing)
    tab.visit("/debrief/saved")
    expect tab.texts(css(".timing")) == [
      "Last action at 84.0 s, within the 90 s limit. 1 close call was put down to the assessor's taps.",
    ]

    tab.visit("/debrief/saved?trainee=2")
    expect tab.texts(css("h3")) == ["Own mistakes", "Passed on by colleagues"]
    tab.visit("/debrief/saved?trainee=3")
    expect tab.is_visible("Close calls") and tab.texts(css(".own p")) == ["None."]
    expect tab.texts(css(".close-calls p")) == [
      "0.4 s late. It took 6.4 s from Amara's “Order evacuation”, and 6.0 s is allowed. Assessor's ruling: My tap was off.",
    ]
  }
}
