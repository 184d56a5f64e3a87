import test_tabs { css, open_tab, wait }
import ./helpers/browsing { open_example, start_drill, tap_after }

with test_tabs

test "an address that leads nowhere says so" {
  expect open_tab("/nowhere").texts(css("h1")) == ["There's no such page"]
  expect open_tab("/sheet/gone").texts(css("h1")) == ["There's no such assessment"]
  expect open_tab("/debrief/gone").texts(css("h1")) == ["There's no such assessment"]
  expect open_tab("/drills/gone").texts(css("h1")) == ["There's no such drill"]
}

// Ben and Dev check outside before they shout, which the drill leaves up to them.
test "a whole drill, in which a late order fails only the one who gave it" {
  set_time_limit(120s)
  tab = start_drill()
  wait(18s)
  tap_after(tab, 2s, ["Amara: Order evacuation"])
  tap_after(tab, 2s, ["Dev: Check outside", "Ben: Check outside", "Chloe: Shout commands"])
  tap_after(tab, 2s, ["Ben: Shout commands", "Dev: Shout commands", "Chloe: Check outside"])
  tap_after(tab, 2s, ["Amara: Check outside", "Announce R1 blocked", "Dev: Open door"])
  tap_after(tab, 2s, ["Ben: Call exit blocked", "Chloe: Open door", "Amara: Open door"])
  tap_after(tab, 2s, ["Ben: Redirect to L1", "Dev: Take survival kit", "Amara: Check flight deck"])
  tap_after(tab, 2s, ["Amara: Start dual lane", "Dev: Sweep rear cabin", "Ben: Report front clear"])
  tap_after(tab, 2s, ["Chloe: Report rear clear"])
  tap_after(tab, 2s, ["Amara: Order crew out", "Stop", "Debrief"])

  expect tab.texts(css(".trainee .verdict")) == ["Not passed", "Pass", "Pass", "Pass"]
  expect tab.texts(css(".timing")) == ["Last action at 36.0 s, within the 90 s limit."]
  tab.click(css(".trainee", showing: "Dev"))
  expect tab.texts(css(".own p")) == ["None."]
  expect tab.texts(css(".received p"))
    == ["Held up by 14.0 s. Amara's “Order evacuation” was 14.0 s late."]
}

test "every screen fits a phone, and the sheet shows all its tiles at once" {
  tab = open_example()
  tab.resize(390, 844)
  for address in [
    "/", "/drills", "/drills/evacuation", "/debrief/example", "/debrief/example?trainee=3",
    "/sheet/example",
  ] {
    tab.visit(address)
    expect not tab.overflows_horizontally(css("html"))
  }

  calls = tab.bounding_box(css(".calls"))
  expect tab.bounding_boxes(css(".tile"))
    .all(tile => tile.y + tile.height <= calls.y and tile.x + tile.width <= 390.0)
}

test "no tile moves when a complication is called or an action is marked" {
  tab = start_drill()
  tab.resize(1024, 700)
  before = tab.bounding_boxes(css(".tile"))
  tap_after(tab, 2s, ["Announce R1 blocked", "Ben: Open door", "Unseen Dev: Open door"])
  expect tab.bounding_boxes(css(".tile")) == before
}

test "random use of any screen breaks nothing" {
  set_time_limit(120s)
  tab = open_example()
  for address in ["/", "/sheet/example", "/debrief/example", "/drills/oven-fire", "/drills"] {
    tab.visit(address)
    tab.run_random_steps(40)
  }
}
