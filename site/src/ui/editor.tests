import test_tabs { BrowserTab, css, open_tab, role, wait }

with test_tabs

test "a blank name or an impossible limit isn't saved" {
  tab = open_tab("/drills/evacuation")
  tab.type("Name", " ")
  tab.type("Crew's time limit (seconds)", "0")
  tab.type("Minor mistakes allowed each", "-1")
  tab.press("enter")
  expect tab.is_disabled("Undo")
  tab.reload()
  expect tab.value("Name") == "Land evacuation" and tab.value("Crew's time limit (seconds)") == "90"
}

const margin = "Tap margin (seconds)"

test "the samples and a blank drill have a margin of 3" {
  for address in ["/drills/evacuation", "/drills/oven-fire"] {
    expect open_tab(address).value(margin) == "3"
  }

  tab = open_tab("/drills")
  for control in ["New drill", "Blank"] { tab.click(control) }
  expect tab.value(margin) == "3"
}

test "a margin is saved only if it's a whole number from 0 to 5" {
  tab = open_tab("/drills/evacuation")
  for (typed, kept) in [("6", "3"), ("-1", "3"), ("2.5", "3"), ("", "3"), ("0", "0"), ("5", "5")] {
    tab.type(margin, typed)
    tab.press("enter")
    tab.reload()
    expect tab.value(margin) == kept
  }
}

test "a change can be undone, and the drill can be taken straight to a crew" {
  tab = open_tab("/drills/oven-fire")
  for name in ["Lavatory fire", "Mistake"] {
    tab.type("Name", name)
    tab.press("enter")
  }

  tab.click("Undo")
  tab.click("Assess a crew")
  tab.click("Open the tap sheet")
  expect tab.texts(css("h1")) == ["Lavatory fire"]
}

test "a name that's being typed is saved on going Back, unless it's blank" {
  (typed, listed) = each(("Ditching", "Ditching"), (" ", "New drill"))
  tab = open_tab("/drills")
  tab.click("New drill")
  tab.click("Blank")
  tab.type("Name", typed)
  tab.back()
  expect tab.texts(css("h2")) == ["Land evacuation", "Galley oven fire", listed]
  tab.reload()
  expect tab.texts(css("h2")) == ["Land evacuation", "Galley oven fire", listed]
}

test "Back saves a name even if the editor was opened by its address, and Forward still works" {
  tab = open_tab("/drills")
  tab.visit("/drills/oven-fire")
  tab.type("Name", "Ditching")
  tab.back()
  expect tab.texts(css("h2")) == ["Land evacuation", "Ditching"]
  tab.forward()
  expect tab.value("Name") == "Ditching"
}

const fields: List<Text> = [
  "Name",
  "Crew's time limit (seconds)",
  "Minor mistakes allowed each",
  "Tap margin (seconds)",
  "Name of station 2",
  "Name of complication 1",
  "What you say for Extinguisher empty",
]

test "Back and Forward save just what leaving any field would" {
  set_time_limit(120s)
  field = fields[each(0..7)]
  typed = each("4", " 7x ", " ")
  saved = ["leave", "back", "forward"].map(way => {
    tab = open_tab("/drills", browser: way)
    for control in ["Edit Galley oven fire", "Add a station", "Assess a crew"] {
      tab.click(control)
    }

    tab.back()
    tab.type(field, typed)
    match way {
      "back" => tab.back()
      "forward" => tab.forward()
      else => tab.press("tab")
    }

    tab.stored(:unsent, "drills")
  })

  expect saved[0] is not none and saved.all(it => it == saved[0])
}

// Makes a drill with one action, and returns what's said of a trainee who leaves it out.
fn summary_of_an_omission(tab: BrowserTab, is_critical: Bool, allowed: Int) -> List<Text> {
  tab.visit("/drills")
  tab.click("New drill")
  tab.click("Blank")
  tab.type("Minor mistakes allowed each", "{allowed}")
  tab.click("Add an action to Station 1")
  tab.type("Action", "Arm the door")
  if is_critical { tab.click(role(:checkbox)) }
  for control in ["Save", "Assess a crew", "Open the tap sheet", "Start drill"] {
    tab.click(control)
  }

  wait(15s)  // Any less would excuse the omission.
  for control in ["Stop", "All not done", "Debrief"] { tab.click(control) }
  tab.click(role(:tab, "Station 1"))
  tab.texts(css(".summary"))
}

test "what's critical, and how many slips are allowed, decide the result" {
  tab = open_tab("/")
  expect summary_of_an_omission(tab, true, 3) == ["There was a mistake in a critical action."]
  expect summary_of_an_omission(tab, false, 0) == ["1 minor mistake, where the drill allows 0."]
}

test "Undo doesn't take back another tab's work" {
  (first, second) = (open_tab("/drills/oven-fire"), open_tab("/drills/oven-fire"))
  first.click("Add a station")
  expect first.is_enabled("Undo")
  second.click("Add a complication")
  expect first.is_visible("Delete Complication 3") and second.is_visible("Delete Station 4")
  expect first.is_disabled("Undo")
}

test "a form that was left open doesn't overwrite an action that another tab has added" {
  (first, second) = (open_tab("/drills/oven-fire"), open_tab("/drills/oven-fire"))
  first.click("Edit Backup: Move oxygen away")
  for control in [
    "Edit Backup: Move oxygen away",
    "Delete action",
    "Add an action to Firefighter",
  ] {
    second.click(control)
  }

  second.type("Action", "Fetch gloves")
  second.click("Save")
  first.click("Save")
  expect second.is_visible("Edit Firefighter: Fetch gloves")
  expect first.has_text(role(:alert), "changed in another tab")
}

// Each leaves a question open in one tab, while another deletes that part and adds a new one.
data StaleQuestion { ask: Text, replace: List<Text>, answer: Text }

const stale_questions: List<StaleQuestion> = [
  StaleQuestion {
    ask: "Edit Backup: Move oxygen away",
    replace: ["Edit Backup: Move oxygen away", "Delete action", "Add an action to Backup"],
    answer: "Save",
  },
  StaleQuestion {
    ask: "Edit Backup: Move oxygen away",
    replace: ["Edit Backup: Move oxygen away", "Delete action", "Add an action to Backup"],
    answer: "Delete action",
  },
  StaleQuestion {
    ask: "Delete Backup",
    replace: ["Delete Backup", "Delete", "Add a station"],
    answer: "Delete",
  },
  StaleQuestion {
    ask: "Delete Interphone dead",
    replace: ["Delete Interphone dead", "Delete", "Add a complication"],
    answer: "Delete",
  },
]

test "no answer is applied to a part that has been replaced since it was asked for" {
  question = stale_questions[each(0..4)]
  (first, second) = (open_tab("/drills/oven-fire"), open_tab("/drills/oven-fire"))
  first.click(question.ask)
  for control in question.replace { second.click(control) }
  if second.is_visible(css("dialog")) {
    second.type("Action", "Fetch gloves")
    second.click("Save")
  }

  saved = second.stored(:unsent, "drills")
  expect saved is not none
  first.click(question.answer)
  expect second.stored(:unsent, "drills") == saved
  expect first.has_text(css("body"), "changed in another tab")
}
