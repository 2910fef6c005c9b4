import test_tabs { css, open_tab }

with test_tabs

test "a ready-made rule is added last, and isn't offered twice" {
  tab = open_tab("/")
  tab.click("Add rule")
  tab.click("Three-for")
  expect tab.texts(css(".sentence")) == ["When a bowler's haul of wickets reaches 3."]
  tab.click("All rules")
  expect tab.texts(css(".title")).last() == "8. Three-for" and tab.is_focused("Edit Three-for")
  tab.click("Add rule")
  expect tab.is_visible("Century") and not tab.texts(css("[role=menuitem]")).has("Three-for")
}

test "a longer lead-in starts the clip earlier, and run-on ends it later" {
  tab = open_tab("/")
  tab.click("Edit The finish")
  expect tab.texts(css(".clip .times .end")).last() == "01:07:10–01:07:33"
  tab.type("Lead-in", "10")
  tab.type("Run-on", "1")
  expect tab.texts(css(".clip .times .end")).last() == "01:07:08–01:07:24"
  expect tab.texts(css(".summary")) == ["1 of 1 in the reel, adding 16s"]
}

test "the preference decides which of a rule's picks get the room" {
  tab = open_tab("/")
  tab.type("Allowed length", "90")
  tab.click("Edit Fifty up")
  expect tab.is_visible("Prabhu hits Sastry for four to third man")
  tab.type("If its picks don't all fit, take", "Earliest first")
  expect tab.texts(css(".clip .headline"))[0] == "Varma hits Ansari for four to cover"
  expect not tab.is_visible("Prabhu hits Sastry for four to third man")
}

test "a rule can be renamed, and a blank name gets a stand-in" {
  tab = open_tab("/")
  tab.click("Edit The finish")
  tab.type("Rule name", "Winning hit")
  expect tab.texts(css(".clip .source")).has("Winning hit")
  tab.type("Rule name", "  ")
  tab.click("All rules")
  expect tab.texts(css(".title"))[0] == "1. Untitled rule"
}

test "with every rule deleted, each list says that it's empty" {
  tab = open_tab("/")
  for name in [
    "Fours", "The finish", "Hat-trick", "Fifty up", "Three big hits", "Wickets", "Sixes",
  ] {
    tab.click("Edit {name}")
    tab.click("Delete rule")
  }

  expect tab.texts(css(".used")) == ["0:00 of 6:00, 6:00 spare"]
  expect tab.is_visible("There are no rules yet. Add one to start picking highlights.")
  expect tab.is_visible("The reel is empty. Switch on a rule, or allow it more time.")
  tab.click("Cuts (0)")
  expect tab.is_visible("Nothing was cut.")
}

test "a new rule starts last, and gets room once it's given a higher priority" {
  tab = open_tab("/")
  tab.click("Add rule")
  tab.click("Monster six")
  expect tab.texts(css(".summary")) == ["0 of 1 in the reel, adding 0s"]
  tab.type("Priority", "3, after Hat-trick")
  expect tab.texts(css(".summary")) == ["1 of 1 in the reel, adding 11s"]
  tab.click("All rules")
  expect tab.texts(css(".title"))[1..4] == ["2. Hat-trick", "3. Monster six", "4. Fifty up"]
}

test "a rule that gets the id of one that was undone doesn't open by itself" {
  tab = open_tab("/")
  tab.click("Edit Fours")
  tab.click("Delete rule")
  tab.click("Add rule")
  tab.click("Century")
  tab.click("Undo")
  tab.click("Undo")
  expect tab.texts(css(".title")).last() == "7. Fours"
}
