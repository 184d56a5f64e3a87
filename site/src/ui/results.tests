import test_tabs { css, open_tab, role, wait }
import ../steps { open_example, start_drill }

with test_tabs

test "the crew's tab gives each result, and counts own mistakes apart from delays" {
  tab = open_example()
  expect tab.texts(css(".crew-result .verdict")) == ["Incomplete"]
  expect tab.texts(css(".timing")) == ["Last action at 79.6 s, within the 90 s limit."]
  expect tab.texts(css(".trainee .verdict")) == ["Pass", "Not passed", "Incomplete", "Pass"]
  expect tab.texts(css(".counts > :first-child"))
    == ["0 own mistakes", "1 own mistake", "0 own mistakes", "1 own mistake"]
  expect tab.texts(css(".counts > :last-child")).map(text => text.first_bytes(1))
    == ["2", "0", "1", "0"]
}

test "a trainee's tab separates their mistakes from what was passed on" {
  tab = open_example()
  tab.click(role(:tab, "Amara"))
  expect tab.texts(css(".own p")) == ["None."]
  expect tab.texts(css(".received p")) == [
    "Held up by 6.3 s. Ben's “Call exit blocked” was 6.3 s late.",
    "Held up by 4.5 s. Dev's “Call for help” was 4.5 s late.",
  ]

  tab.click(role(:tab, "Ben"))
  expect tab.texts(css(".own p"))
    == ["6.3 s late. It took 11.3 s from the call, and 5.0 s is allowed."]
  expect tab.texts(css(".received p")) == ["None."]
  expect tab.texts(css(".caused p")) == ["Held up Amara's “Start dual lane” by 6.3 s."]
}

test "an unseen critical action keeps a trainee from passing until it's given a time" {
  tab = open_example()
  tab.click(role(:tab, "Chloe"))
  expect tab.texts(css(".summary")) == ["A critical action went unseen, so there can be no pass."]
  expect tab.texts(css(".doubts p")) == [
    "The assessor didn't see this.",
    "This can't be judged, since the record has no time for “Check outside”.",
  ]

  tab.click("Tap sheet")
  tab.click("Chloe: Check outside")
  tab.type("Done at (seconds)", "8")
  tab.click("Save time")
  tab.click("Debrief")
  expect tab.texts(css(".verdict")) == ["Not passed", "Pass", "Not passed", "Pass", "Pass"]
}

test "a note stays with its trainee, through a reload" {
  tab = open_example()
  tab.click(role(:tab, "Ben"))
  tab.type("Assessor's note", "Call it at once.")
  tab.reload()
  expect tab.value("Assessor's note") == "Call it at once."
  tab.click(role(:tab, "Dev"))
  expect tab.value("Assessor's note") == ""
}

test "there's no result while the clock runs, and no pass from an unfinished record" {
  tab = start_drill()
  other = open_tab(tab.address().replace("/sheet/", "/debrief/"))
  expect other.has_text(css(".empty"), "This drill isn't over.")
  wait(93s)
  tab.click("Amara: Order evacuation")
  tab.click("Stop")
  tab.click("Debrief")
  expect tab.texts(css(".verdict")) == List.filled(5, "Incomplete")
  expect tab.texts(css(".timing")) == ["Last action at 93.0 s, 3.0 s over the 90 s limit."]
}

test "a misspelled name can be put right, in colleagues' debriefs too" {
  tab = open_example()
  tab.click(role(:tab, "Ben"))
  tab.type("Trainee's name", "Benoît")
  tab.click(role(:tab, "Amara"))
  expect tab.has_text(css(".received"), "Benoît's “Call exit blocked” was 6.3 s late.")
}
