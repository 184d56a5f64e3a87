import test_tabs { css, open_tab }

with test_tabs

test "the form asks for the chosen drill's crew, and the plan shows them" {
  tab = open_tab("/")
  tab.type("Drill", "Galley oven fire")
  expect tab.texts(css(".crew label"))
    == ["Firefighter", "Stand-in", "Communicator", "Stand-in", "Backup", "Stand-in"]
  tab.type("Backup", "Ines")
  expect tab.texts(css(".named text")) == ["Backup", "Ines"]
  tab.click("Open the tap sheet")
  expect tab.texts(css("h1")) == ["Galley oven fire"]
}
