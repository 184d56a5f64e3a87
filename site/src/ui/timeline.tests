import test_tabs { BrowserTab, css, role }
import ../helpers/browsing { click_all, correct_time, open_example, open_session }
import ../helpers/evacuation { late_check }

with test_tabs

// The example's axis has 80 seconds across 790 units, and starts 180 units in.
fn tenths_at(x: F64) -> Int {
  ((x - 180.0) * 800.0 / 790.0).round().to_int_clamped(-1, 9999)
}

fn number(tab: BrowserTab, selector: Str, name: Str) -> F64 {
  tab.attribute(css(selector), name)?.to_float() else panic("{selector} has no {name}")
}

fn bar(tab: BrowserTab, step: Int, kind: Str) -> (Int, Int) {
  selector = "[data-step='{step}'] .{kind}"
  x = number(tab, selector, "x")
  (tenths_at(x), tenths_at(x + number(tab, selector, "width")))
}

test "the chart shows Ben's lateness, and the same time lost by Amara" {
  tab = open_example()
  expect tab.texts(css(".tick")) == List.filled_by(9, n => "{n * 10} s")
  expect [bar(tab, 7, "taken"), bar(tab, 7, "overrun")] == [(105, 155), (155, 218)]
  expect [bar(tab, 9, "held-up"), bar(tab, 9, "taken"), bar(tab, 9, "allowed")]
    == [(194, 257), (257, 301), (257, 317)]
  expect tenths_at(number(tab, "[data-step='9'] circle", "cx")) == 301
  expect tab.count(css("svg .overrun")) == 2
  expect tab.texts(css(".call-name")) == ["R1 blocked", "Injured passenger"]
  expect tab.count(css("svg .handover")) == 11
}

test "a trainee's own chart and table have only their actions" {
  tab = open_example()
  tab.click(role(:tab, "Ben"))
  expect tab.texts(css("svg .name")) == ["Ben"]
  expect tab.texts(css("svg .note"))
    == ["5.5 s", "8.0 s", "21.8 s · 6.3 s late", "25.7 s", "60.4 s"]
  expect tab.texts(css("tbody tr"))[2].words().list()
    == "Call exit blocked (critical) 10.5 21.8 5 Mistake: 6.3 s late".words().list()
  tab.click(role(:tab, "Amara"))
  expect tab.texts(css("tbody tr"))[3] == "Start dual lane 25.7 30.1 6 6.3 Correct"
}

test "a cue's line runs from the colleague's action to the row that waited" {
  tab = open_example()
  expect tab.attribute(css("[data-step='8']"), "transform") == "translate(0 321)"
  expect tab.attribute(css("[data-step='9']"), "transform") == "translate(0 161)"
  x = number(tab, "[data-step='8'] circle", "cx")
  expect tab.count(css(".handover[d='M{x} 321V161']")) == 1
}

test "the limit is drawn at its time, once the axis reaches it" {
  tab = open_example()
  expect tab.count(css(".limit")) == 0
  tab.click("Tap sheet")
  correct_time(tab, "Amara: Order crew out", "82")
  tab.click("Debrief")
  expect tab.texts(css(".tick")).last() == "90 s"
  expect tab.attribute(css(".limit"), "d")?.starts_with("M970") == true
}

test "no words are cut off at the end of the chart" {
  tab = open_example()
  for control in ["Tap sheet", "Chloe: Report rear clear"] { tab.click(control) }
  tab.type("Done at (seconds)", "79.9")
  for control in ["Save time", "Amara: Order crew out", "Not done", "Announce Injured passenger"] {
    tab.click(control)
  }

  tab.type("Announced at (seconds)", "79.9")
  for control in ["Save time", "Debrief"] { tab.click(control) }
  expect tab.texts(css("[data-step='24'] .note")) == ["Not done · had time left"]

  chart = tab.bounding_box(css("figure svg"))
  for words in tab.bounding_boxes(css("figure text")) {
    expect words.x + words.width <= chart.x + chart.width
  }
}

test "the table names a close call and its ruling, and the chart shows only a mistake as one" {
  tab = open_session(late_check())
  for (ruling, finding, mistakes) in [
    ("Cancel", "Needs a ruling", 0),
    ("My tap was off", "My tap was off", 0),
    ("Can't say", "Can't say", 0),
    ("Trainee's mistake", "Trainee's mistake, 0.4 s late", 1),
  ] {
    click_all(tab, ["Chloe: Check outside", ruling, "Debrief", role(:tab, "Chloe")])
    expect tab.texts(css("tbody tr"))[1].words().list()
      == "Check outside (critical) 3.0 9.4 6 Close call: {finding}".words().list()
    expect tab.count(css("svg .overrun")) == mistakes
    expect tab.count(css("svg [data-look=faulty]")) == mistakes
    tab.click("Tap sheet")
  }
}

test "a close call's finding isn't cut off in the table" {
  tab = open_session(late_check())
  click_all(tab, ["Chloe: Check outside", "Trainee's mistake", "Debrief", role(:tab, "Chloe")])
  cell = css("td", showing: "Close call")
  for window in [1024, 390] {
    tab.resize(window, 900)
    box = tab.bounding_box(cell)
    expect not tab.overflows_horizontally(cell) and box.x + box.width <= F64(window)
  }
}
