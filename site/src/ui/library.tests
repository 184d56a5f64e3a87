import test_tabs { BrowserTab, css, open_tab, role, wait }

with test_tabs

const warning = "Your saved drills couldn't be read. These are the samples."

// Renames a drill, and returns the text that's saved.
fn rename(tab: BrowserTab) -> Text {
  tab.type("Name", "Ditching")
  tab.press("enter")
  tab.stored(:unsent, "drills") else panic("a change is saved at once")
}

test "the samples don't pass for saved drills that can't be read" {
  tab = open_tab("/drills/evacuation")
  tab.store(:unsent, "drills", "{rename(tab)}x")
  tab.reload()
  wait(2s)
  for address in ["/", "/drills"] {
    tab.visit(address)
    expect tab.texts(role(:alert)) == [warning]
  }

  expect tab.texts(css("h2")) == ["Land evacuation", "Galley oven fire"]
}

test "there's no warning if no drill was ever saved, or if they can be read" {
  tab = open_tab("/drills/evacuation")
  for _ in 0..2 {
    for address in ["/", "/drills", "/drills/evacuation"] {
      tab.visit(address)
      expect not tab.has_text(css("body"), warning)
    }

    _ = rename(tab)
  }
}

test "drills that were saved before there was a margin open with 0" {
  tab = open_tab("/drills/evacuation")
  tab.store(:unsent, "drills", rename(tab).replace(`"tap_margin":3,`, ""))
  tab.reload()
  expect tab.value("Name") == "Ditching" and tab.value("Tap margin (seconds)") == "0"
}

test "wherever a drill is shown, it's the saved one or there's a warning" {
  tab = open_tab("/drills/evacuation")
  saved = rename(tab)
  damaged = [
    saved.first_bytes(200),
    "[]",
    saved.replace("Ditching", " "),
    saved.replace(`"after":[1]`, `"after":[99]`),
  ][each(0..4)]
  for (address, names) in [("/", "option"), ("/drills", "h2"), ("/drills/evacuation", "h1")] {
    tab.visit(address)

    // A tab that's open keeps the drills that it has read.
    tab.store(:unsent, "drills", damaged)
    expect tab.texts(css(names))[0] == "Ditching" and tab.count(role(:alert)) == 0

    tab.reload()
    expect tab.texts(css(names))[0] == "Land evacuation"
    expect tab.texts(role(:alert)) == [warning]

    tab.store(:unsent, "drills", saved)
    expect tab.texts(css(names))[0] == "Ditching" and tab.count(role(:alert)) == 0
  }
}
