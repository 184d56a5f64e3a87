import test_tabs { css, open_tab, role }

with test_tabs

test "a blank drill can be given a crew and a complication, which reach the sheet" {
  tab = open_tab("/drills")
  tab.click("New drill")
  tab.click("Blank")
  tab.type("Name of station 1", "Purser")
  tab.click("Delete Station 2")
  expect tab.is_disabled("Delete Purser")
  for _ in 0..5 { tab.click("Add a station") }
  expect tab.is_disabled("Add a station")
  tab.click("Add a complication")
  tab.type("What you say for Complication 1", "The lights are out.")
  tab.type("Name of complication 1", "Darkness")
  tab.click("Assess a crew")
  tab.click("Open the tap sheet")
  expect tab.count(css(".lanes section")) == 6 and tab.is_visible(role(:region, "Purser"))
  expect tab.texts(css(".call b, .call q")) == ["Darkness", "The lights are out."]
}

test "deleting a station asks about its actions, and can be undone" {
  tab = open_tab("/drills/evacuation")
  tab.click("Delete Door R1")
  expect tab.has_text(css("dialog"), "Delete “Door R1” and its 6 actions?")
  tab.click("Cancel")
  expect tab.count(css(".step")) == 24
  tab.click("Delete Door R1")
  tab.click("Delete")
  expect tab.texts(css("h3")) == ["Door L1", "Door L2", "Door R2"] and tab.count(css(".step")) == 18
  tab.click("Undo")
  expect tab.count(css(".step")) == 24
}

test "deleting a complication takes its responses, and lifts its ban" {
  tab = open_tab("/drills/evacuation")
  tab.click("Delete R1 blocked")
  expect tab.has_text(css("dialog"), "Delete “R1 blocked” and its 3 actions?")
  tab.click("Delete")
  expect tab.count(css(".step")) == 21
  expect tab.count(css(".condition"), showing: "R1 blocked") == 0
}
