import test_tabs { role, wait }
import ../steps { open_sheet }

with test_tabs

test "the stopwatch runs through a reload, and not while it's stopped" {
  tab = open_sheet()
  wait(5s)
  expect tab.texts(role(:timer)) == ["0.0 of 90 s"]
  tab.click("Start drill")
  wait(2s)
  tab.reload()
  wait(1500ms)
  tab.click("Stop")
  wait(10s)
  expect tab.texts(role(:timer)) == ["3.5 of 90 s"]
  tab.click("Resume")
  wait(1s)
  expect tab.texts(role(:timer)) == ["4.5 of 90 s"]
}
