// What the page shows when somebody stands in at a station.
import test_tabs { BrowserTab, css, open_tab, role }
import ../drill { StationId, StepId }
import ../stand_ins { over_the_limit, saved_before_stand_ins, slow_door, stood_in }
import ../steps { click_all, open_saved, open_session }

with test_tabs

// The crew's result and the four cards', and then the row in the saved assessments.
fn results(tab: BrowserTab) -> List<Text> {
  other = open_tab("/")
  row = other.texts(css("tbody td:nth-child(4), tbody td:nth-child(5)"))
  other.click(css(".row-link"))
  all = other.texts(css(".verdict")) + row
  other.close()
  all
}

const three_pass: List<Text> = ["Pass", "Pass", "Pass", "Pass", "Stand-in", "3 of 3", "Pass"]

const dev_fails: List<Text> = [
  "Not passed", "Pass", "Pass", "Pass", "Not passed", "3 of 4", "Not passed",
]

test "a stand-in's card and tab say so in place of a result, on the screen and on paper" {
  tab = open_session(slow_door())
  expect results(tab) == three_pass
  for is_printing in [false, true] {
    tab.set_printing(is_printing)
    tab.visit("/debrief/saved")
    expect tab.texts(css(".trainee .verdict")) == ["Pass", "Pass", "Pass", "Stand-in"]
    tab.visit("/debrief/saved?trainee=4")
    expect tab.texts(css(".summary, .verdict")) == ["Not assessed.", "Stand-in"]
    expect tab.texts(css(".caused p")) == [
      "Held up Amara's “Order crew out” by 4.0 s.",
      "Held up Chloe's “Report rear clear” by 4.0 s.",
    ]
  }
}

test "a stand-in's door that's ahead of their check fails nobody" {
  expect results(open_session(stood_in(changes: [(StepId(16), :done(30))]))) == three_pass
}

test "a trainee's mistake still fails her and the crew" {
  tab = open_session(stood_in(changes: [(StepId(11), :done(121)), (StepId(12), :done(140))]))
  expect results(tab)
    == ["Not passed", "Pass", "Pass", "Not passed", "Stand-in", "2 of 3", "Not passed"]
}

test "a stand-in's action after the limit fails the crew, and no trainee" {
  expect results(open_session(over_the_limit()))
    == ["Not passed", "Stand-in", "Pass", "Pass", "Pass", "3 of 3", "Not passed"]
}

test "the crew's result says when it's a stand-in's action that keeps it from passing" {
  not_done = "A stand-in's critical action wasn't done, so the crew can't pass."
  tab = open_session(stood_in(by: [StationId(1)]))
  debrief = open_tab("/debrief/saved")
  shown = css(".crew-result .verdict, .gap")
  expect debrief.texts(shown) == ["Pass"]

  click_all(tab, ["Amara: Order crew out", "Unseen"])
  expect debrief.texts(shown)
    == ["Incomplete", "A stand-in's critical action went unseen, so the crew can't pass."]
  tab.click("Clear Amara: Order crew out")
  expect debrief.texts(shown)
    == ["Incomplete", "A stand-in's action has no mark yet. Finish the record on the tap sheet."]
  tab.click("All not done")
  expect debrief.texts(shown) == ["Not passed", not_done]
  click_all(tab, ["Chloe: Report rear clear", "Not done"])
  expect debrief.texts(shown) == ["Incomplete", not_done]
}

test "an assessment from before there were stand-ins opens with none" {
  expect results(open_saved(saved_before_stand_ins)) == dev_fails
}
