import test_tabs { css, open_tab }

with test_tabs

test "each rule says how its picks fared, and the seconds add up to the reel's" {
  tab = open_tab("/")
  expect tab.texts(css(".summary")) == [
    "1 of 1 in the reel, adding 23s",
    "1 of 1 in the reel, adding 48s",
    "3 of 3 in the reel, adding 47s",
    "3 of 3 in the reel, adding 1:58",
    "11 of 11 in the reel, adding 1:36",
    "6 of 10 in the reel, adding 27s",
    "7 of 41 in the reel, adding 0s",
  ]
}

test "switching a rule off gives its time to the next" {
  tab = open_tab("/")
  tab.type("Allowed length", "75")
  tab.click("Use Hat-trick")
  expect tab.texts(css(".summary"))[1..3] == ["Switched off", "3 of 3 in the reel, adding 47s"]
  expect tab.texts(css(".used")) == ["1:10 of 1:15, 5s spare"]
}

test "a rule that's dragged up takes its pick of the reel first" {
  tab = open_tab("/")
  tab.type("Allowed length", "30")
  tab.press_in("Move Fifty up", "space")
  for key in ["up", "up", "space"] { tab.press(key) }
  expect tab.texts(css(".title"))[..3] == ["1. Fifty up", "2. The finish", "3. Hat-trick"]
  expect tab.texts(css(".summary"))[..2]
    == ["1 of 3 in the reel, adding 16s", "0 of 1 in the reel, adding 0s"]
}

test "a rule's meter shows the share of its picks that are in" {
  tab = open_tab("/")
  expect tab.attribute(css(".rule.tone-5 .meter span"), "style") is some(style)
    and style.contains("60%")
}

test "going back to the starter rules asks first, and can still be undone" {
  tab = open_tab("/")
  starters = tab.texts(css(".title"))
  tab.click("Add rule")
  tab.click("Century")
  tab.click("All rules")
  tab.click("Go back to the starter rules")
  expect tab.has_text(css("dialog"), "8 rules will be replaced")
  tab.click("Cancel")
  expect tab.texts(css(".title")) == starters + ["8. Century"]

  tab.click("Go back to the starter rules")
  tab.click("Replace")
  expect tab.texts(css(".title")) == starters and starters.size == 7
  tab.click("Undo")
  expect tab.texts(css(".title")) == starters + ["8. Century"]
}

test "a yes doesn't cover a rule that another tab added while the question was open" {
  (first, second) = (open_tab("/"), open_tab("/"))
  first.click("Use Fours")
  first.click("Go back to the starter rules")
  expect first.has_text(css("dialog"), "7 rules will be replaced")
  second.click("Add rule")
  second.click("Century")
  first.click("Replace")
  expect first.has_text(css("dialog"), "8 rules will be replaced")
  first.press("escape")
  expect first.count(css("dialog")) == 0 and first.count(css(".title")) == 8
}
