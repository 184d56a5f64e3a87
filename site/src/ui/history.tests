import test_tabs { css, role, wait }
import ../helpers/browsing { click_all, open_example }

with test_tabs

test "assessments are listed newest first, and each opens where it was left" {
  tab = open_example()
  tab.click("Assessments")
  wait(1m)
  tab.type(role(:field, "Drill"), "Galley oven fire")
  tab.type("Firefighter", "Ines")
  tab.click("Open the tap sheet")
  tab.click("Assessments")
  expect tab.texts(css("tbody td:nth-child(2)"))
    == ["Ines, Communicator, Backup", "Amara, Ben, Chloe, Dev"]
  expect tab.texts(css("tbody td:nth-child(4)")) == ["", "2 of 4"]
  expect tab.texts(css("tbody td:nth-child(5)")) == ["Not started", "Incomplete"]

  tab.click(css("a", text: "Galley oven fire"))
  expect tab.is_visible("Start drill")
  tab.back()
  tab.type("Search by name", "chloe")
  wait(1s)
  tab.click(css(".row-link"))
  expect tab.address() == "/debrief/example"
}

test "a deleted assessment can be brought back" {
  tab = open_example()
  tab.click("Assessments")
  tab.click("Delete the assessment of Amara, Ben, Chloe, Dev")
  expect tab.count(css(".row-link")) == 0
  tab.click("Undo")
  tab.reload()
  expect tab.texts(css(".row-link")) == ["Land evacuation (example)"]
}

test "the example is added just once, and starts afresh only after it's deleted" {
  to_bens_tab = ["Assessments", "See an example debrief", role(:tab, "Ben")]
  tab = open_example()
  tab.click(role(:tab, "Ben"))
  tab.type("Assessor's note", "Call it at once.")
  click_all(tab, to_bens_tab)
  expect tab.value("Assessor's note") == "Call it at once."

  tab.click("Assessments")
  expect tab.texts(css(".row-link")) == ["Land evacuation (example)"]
  tab.click("Delete the assessment of Amara, Ben, Chloe, Dev")
  click_all(tab, to_bens_tab)
  expect tab.value("Assessor's note") == ""
}
