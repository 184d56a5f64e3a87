import test_tabs { css, open_tab, role }

with test_tabs

test "a blank name or an impossible limit isn't saved" {
  tab = open_tab("/drills/evacuation")
  tab.type("Name", " ")
  tab.type("Crew's time limit (seconds)", "0")
  tab.type("Minor mistakes allowed each", "-1")
  tab.press("enter")
  expect tab.is_disabled("Undo")
  tab.reload()
  expect tab.value("Name") == "Land evacuation" and tab.value("Crew's time limit (seconds)") == "90"
}

test "a change can be undone, and the drill can be taken straight to a crew" {
  tab = open_tab("/drills/oven-fire")
  for name in ["Lavatory fire", "Mistake"] {
    tab.type("Name", name)
    tab.press("enter")
  }

  tab.click("Undo")
  tab.click("Assess a crew")
  tab.click("Open the tap sheet")
  expect tab.texts(css("h1")) == ["Lavatory fire"]
}
