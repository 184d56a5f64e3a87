import test_tabs { BrowserTab, css, open_tab, role, wait }
import ../helpers/browsing { note }

with test_tabs

fn timing(tab: BrowserTab, step: Str) -> List<Text> {
  tab.texts(css("[aria-label='Edit {step}'] small"))
}

fn titles_in(tab: BrowserTab, cards: Str) -> List<Text> {
  tab.texts(css("{cards} b")).map(title => title.replace("◆", "").trim())
}

fn titles(tab: BrowserTab, column: Int) -> List<Text> {
  titles_in(tab, ".station:nth-child({column}) .step")
}

test "each card says what its action waits for" {
  tab = open_tab("/drills/evacuation")
  expect timing(tab, "Door L1: Order evacuation") == ["Within 6 s of the start"]
  expect timing(tab, "Door L1: Check flight deck") == ["After “Open door”"]
  expect timing(tab, "Door R1: Open door")
    == ["Within 8 s of “Check outside”", "Forbidden once “R1 blocked” is called"]
  expect timing(tab, "Door L2: Carry passenger") == [
    "Within 12 s of the last of “Door R2: Call for help” and the call",
    "Only once “Injured passenger” is called",
  ]
}

test "a new action with a deadline on a colleague is enforced on the sheet" {
  tab = open_tab("/drills/oven-fire")
  tab.click("Add an action to Backup")
  tab.click("Save")
  expect tab.texts(role(:alert)) == ["Say what the trainee has to do."]
  tab.type("Action", "Fetch gloves")
  tab.type("Must come after", "oven power")
  tab.click(role(:option, "Firefighter: Cut oven power"))
  tab.type(css("#within"), "3")
  tab.type("Applies", "Forbidden once “Interphone dead” is called")
  tab.click("Save")

  tab.click("Assess a crew")
  tab.click("Open the tap sheet")
  tab.click("Start drill")
  wait(7s)
  tab.click("Firefighter: Cut oven power")
  wait(1s)
  expect note(tab, "Backup: Fetch gloves") == "2.0 s left"
  tab.click("Announce Interphone dead")
  expect note(tab, "Backup: Fetch gloves") == "Must not: Interphone dead"
}

test "a form that's canceled, or has a bad deadline, changes nothing" {
  tab = open_tab("/drills/oven-fire")
  tab.click("Edit Firefighter: Raise the alarm")
  tab.type("Action", "Shout")
  tab.type(css("#within"), "0")
  tab.click("Save")
  tab.click("Cancel")
  expect tab.is_disabled("Undo")
  tab.click("Edit Firefighter: Raise the alarm")
  expect tab.value("Action") == "Raise the alarm" and tab.value(css("#within")) == "5"
}

test "deleting an action hands its prerequisites on" {
  tab = open_tab("/drills/evacuation")
  tab.click("Edit Door R2: Check outside")
  tab.click("Delete action")
  expect timing(tab, "Door R2: Open door") == ["Within 8 s of “Door L1: Order evacuation”"]
}

test "editing a drill leaves an earlier assessment as it was" {
  tab = open_tab("/?drill=oven-fire")
  tab.click("Open the tap sheet")
  sheet = tab.address()
  tab.visit("/drills/oven-fire")
  tab.click("Edit Firefighter: Raise the alarm")
  tab.click("Delete action")
  tab.visit(sheet)
  expect note(tab, "Firefighter: Raise the alarm") == "5.0 s left"
}

fn move(tab: BrowserTab, title: Str, key: Str, places: Int = 1) {
  tab.press_in("Move {title}", "space")
  for _ in 0..places { tab.press(key) }
  tab.press("space")
}

test "an action can be moved, but not above one that it waits for" {
  tab = open_tab("/drills/oven-fire")
  move(tab, "Put on smoke hood", "up")
  expect titles(tab, 1)[..3] == ["Raise the alarm", "Put on smoke hood", "Cut oven power"]
  move(tab, "Put on smoke hood", "up")
  expect titles(tab, 1)[..3] == ["Raise the alarm", "Put on smoke hood", "Cut oven power"]
  expect tab.is_visible("An action stays below those that it waits for.")
  move(tab, "Cut oven power", "right")
  expect titles(tab, 2).has("Cut oven power") and not titles(tab, 1).has("Cut oven power")
}

fn columns(tab: BrowserTab) -> List<List<Text>> { [1, 2, 3, 4].map(column => titles(tab, column)) }

fn make_wait(tab: BrowserTab, step: Str, earlier: Str) {
  tab.click("Edit {step}")
  tab.type("Must come after", earlier)
  tab.click(role(:option, earlier))
  tab.click("Save")
}

test "an edit at one station leaves the others in their order, also on a new sheet" {
  tab = open_tab("/drills/evacuation")
  var expected = columns(tab)
  expected[0].insert(0, "Call the captain")

  tab.click("Add an action to Door L1")
  tab.type("Action", "Call the captain")
  tab.click("Save")
  make_wait(tab, "Door L1: Order evacuation", "Door L1: Call the captain")
  expect columns(tab) == expected
  tab.reload()
  expect columns(tab) == expected

  tab.click("Assess a crew")
  tab.click("Open the tap sheet")
  expect titles_in(tab, ".tile") == expected.flat_map(column => column)
}

test "a refused move changes nothing, and another station gives way only as it must" {
  tab = open_tab("/drills/evacuation")
  var expected = columns(tab)
  move(tab, "Order evacuation", "down", places: 4)
  expect tab.is_visible("An action stays below those that it waits for.")
  expect columns(tab) == expected and tab.is_disabled("Undo")

  make_wait(tab, "Door L2: Carry passenger", "Door R2: Take survival kit")
  expected[3].swap(4, 5)
  expect expected[3][4..] == ["Take survival kit", "Sweep rear cabin"] and columns(tab) == expected
}
