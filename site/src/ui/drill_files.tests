import test_tabs { BrowserTab, css, open_tab }

with test_tabs

fn import_text(tab: BrowserTab, text: Str) {
  tab.add_file("drill.json", "application/json", text.bytes)
  tab.type(css("input[type=file]"), "drill.json")
}

fn exported(tab: BrowserTab) -> Text {
  tab.click("Export Galley oven fire")
  tab.downloads()[0].text()
}

test "an exported drill can be imported in another browser" {
  text = exported(open_tab("/drills"))
  tab = open_tab("/drills", browser: "colleague")
  tab.click("Delete Galley oven fire")
  import_text(tab, text)
  expect tab.texts(css("h2")) == ["Land evacuation", "Galley oven fire"]
  expect exported(tab) == text
}

test "a file that isn't a sound drill is refused" {
  tab = open_tab("/drills")
  text = exported(tab)
  circular = text.replace(`"after": []`, `"after": [12]`)
  misspelled = text.replace("is_critical", "is_critcal")
  too_wide = text.replace(`"tap_margin": 3`, `"tap_margin": 6`)
  for wrong in ["Dear all,", circular, misspelled, too_wide, text + " ".repeat(max_file_bytes)] {
    import_text(tab, wrong)
    expect tab.texts(css(".toast")).last()?.contains("drill.json isn't a drill") == true
    expect tab.count(css("h2")) == 2
  }
}

test "a margin goes through export and import, and a file from before there was one has 0" {
  tab = open_tab("/drills/oven-fire")
  tab.type("Tap margin (seconds)", "5")
  tab.click("Drills")
  text = exported(tab)
  older = text.replace(`"tap_margin": 5,`, "")
  for (file, margin) in [(text, "5"), (older, "0")] {
    tab.visit("/drills")
    tab.click("Delete Galley oven fire")
    import_text(tab, file)
    tab.click("Edit Galley oven fire")
    expect tab.value("Tap margin (seconds)") == margin
  }
}
