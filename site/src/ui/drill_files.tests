import test_tabs { BrowserTab, css, open_tab }

with test_tabs

fn import_text(tab: BrowserTab, text: Str) {
  tab.add_file("drill.json", "application/json", text.bytes)
  tab.type(css("input[type=file]"), "drill.json")
}

fn exported(tab: BrowserTab) -> Text {
  tab.click("Export Galley oven fire")
  tab.downloads()[0].text()
}

test "an exported drill can be imported in another browser" {
  text = exported(open_tab("/drills"))
  tab = open_tab("/drills", browser: "colleague")
  tab.click("Delete Galley oven fire")
  import_text(tab, text)
  expect tab.texts(css("h2")) == ["Land evacuation", "Galley oven fire"]
  expect exported(tab) == text
}

test "a file that isn't a sound drill is refused" {
  tab = open_tab("/drills")
  text = exported(tab)
  circular = text.replace(`"after": []`, `"after": [12]`)
  misspelled = text.replace("is_critical", "is_critcal")
  for wrong in ["Dear all,", circular, misspelled, text + " ".repeat(max_file_bytes)] {
    import_text(tab, wrong)
    expect tab.texts(css(".toast")).last()?.contains("drill.json isn't a drill") == true
    expect tab.count(css("h2")) == 2
  }
}
