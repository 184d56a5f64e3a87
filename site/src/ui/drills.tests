import test_tabs { css, open_tab }

with test_tabs

test "a copy of a drill is edited apart from its original" {
  tab = open_tab("/drills")
  tab.click("Copy Galley oven fire")
  tab.type("Crew's time limit (seconds)", "75")
  tab.press("enter")
  tab.visit("/drills")
  expect tab.texts(css("h2")) == ["Land evacuation", "Galley oven fire", "Galley oven fire (copy)"]
  expect tab.texts(css(".facts")) == [
    "90 s · 24 actions · 3 complications",
    "60 s · 12 actions · 2 complications",
    "75 s · 12 actions · 2 complications",
  ]
}

test "a deleted drill can be brought back, and with none left the first screen says so" {
  tab = open_tab("/drills")
  tab.click("Delete Land evacuation")
  tab.click("Undo")
  expect tab.texts(css("h2")) == ["Galley oven fire", "Land evacuation"]
  tab.click("Delete Land evacuation")
  tab.click("Delete Galley oven fire")
  tab.visit("/")
  tab.click("Make a drill")
  tab.click("New drill")
  tab.click("From the oven fire sample")
  expect tab.texts(css("h1")) == ["Galley oven fire"]
}
