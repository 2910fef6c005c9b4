import test_tabs { css, open_tab }
import ../page_steps { open_edition, tab_with_length, used }

with test_tabs

test "each rule says how its picks fared, and the seconds add up to the reel's" {
  tab = open_tab("/")
  expect tab.texts(css(".summary")) == [
    "1 of 1 in the reel, adding 23s",
    "1 of 1 in the reel, adding 48s",
    "3 of 3 in the reel, adding 47s",
    "3 of 3 in the reel, adding 1:58",
    "11 of 11 in the reel, adding 1:36",
    "6 of 10 in the reel, adding 27s",
    "7 of 41 in the reel, adding 0s",
  ]
}

test "switching a rule off gives its time to the next" {
  tab = tab_with_length(75)
  tab.click("Use Hat-trick")
  expect tab.texts(css(".summary"))[1..3] == ["Switched off", "3 of 3 in the reel, adding 47s"]
  expect used(tab) == "1:10 of 1:15, 5s spare"
}

test "a rule that's dragged up takes its pick of the reel first" {
  tab = tab_with_length(30)
  tab.press_in("Move Fifty up", "space")
  for key in ["up", "up", "space"] { tab.press(key) }
  expect tab.texts(css(".title"))[..3] == ["1. Fifty up", "2. The finish", "3. Hat-trick"]
  expect tab.texts(css(".summary"))[..2]
    == ["1 of 3 in the reel, adding 16s", "0 of 1 in the reel, adding 0s"]
}

test "a rule's meter shows the share of its picks that are in" {
  tab = open_tab("/")
  expect tab.attribute(css(".rule.tone-5 .meter span"), "style") is some(style)
    and style.contains("60%")
}

test "going back to the starter rules asks first, and can still be undone" {
  tab = open_tab("/")
  starters = tab.texts(css(".title"))
  tab.click("Add rule")
  tab.click("Century")
  tab.click("All rules")
  tab.click("Go back to the starter rules")
  expect tab.has_text(css("dialog"), "8 rules will be replaced")
  tab.click("Cancel")
  expect tab.texts(css(".title")) == starters + ["8. Century"]

  tab.click("Go back to the starter rules")
  tab.click("Replace")
  expect tab.texts(css(".title")) == starters and starters.size == 7
  tab.click("Undo")
  expect tab.texts(css(".title")) == starters + ["8. Century"]
}

test "a yes doesn't cover a rule that another tab added while the question was open" {
  (first, second) = (open_tab("/"), open_tab("/"))
  first.click("Use Fours")
  first.click("Go back to the starter rules")
  expect first.has_text(css("dialog"), "7 rules will be replaced")
  second.click("Add rule")
  second.click("Century")
  first.click("Replace")
  expect first.has_text(css("dialog"), "8 rules will be replaced")
  first.press("escape")
  expect first.count(css("dialog")) == 0 and first.count(css(".title")) == 8
}

test "the starter rules come back on, at 100%, in every edition, which keeps all else" {
  tab = open_tab("/")
  expect not tab.is_visible("Go back to the starter rules")
  open_edition(tab, "Social")
  tab.click("Ball details")
  tab.click("Pin")
  open_edition(tab, "Short")
  tab.click("Go back to the starter rules")
  expect tab.has_text(css("dialog"), "Each starter rule will be on, at 100%, in every edition.")
  tab.click("Replace")
  for name in ["Short", "Social"] {
    open_edition(tab, name)
    expect not tab.texts(css(".summary")).any(it => it.contains("%") or it.contains("off"))
  }

  expect tab.value("Allowed length") == "60" and tab.value("Padding limit") == "1"
  expect tab.is_visible("Pinned by you at KOM 19.4, in")
}

test "a yes doesn't cover a switch that another tab changed, in any edition" {
  (first, second) = (open_tab("/"), open_tab("/"))
  open_edition(first, "Short")
  first.click("Go back to the starter rules")
  open_edition(second, "Social")
  second.click("Use Fours")
  open_edition(second, "Short")
  first.click("Replace")
  expect first.has_text(css("dialog"), "7 rules will be replaced")
}

test "a new rule is on, at 100%, in every edition, even with the id of one that wasn't" {
  tab = open_tab("/")
  open_edition(tab, "Social")
  tab.click("Use Fours")
  tab.click("Edit Fours")
  tab.type("Share", "5")
  expect tab.texts(css(".summary")) == ["Switched off (5% share)"]
  open_edition(tab, "Short")
  for button in ["Delete rule", "Add rule", "Century"] { tab.click(button) }
  open_edition(tab, "Social")
  expect tab.texts(css(".summary")) == ["Picks nothing in this match"]
    and tab.value("Share") == "100"
}

test "a dragged rule lands in the place that it was held over, though another tab deletes one" {
  (first, second) = (open_tab("/"), open_tab("/"))
  first.press_in("Move Hat-trick", "space")
  for key in ["down", "down"] { first.press(key) }
  second.click("Edit The finish")
  second.click("Delete rule")
  first.press("space")
  expect first.texts(css(".title"))[..4]
    == ["1. Fifty up", "2. Three big hits", "3. Wickets", "4. Hat-trick"]
}
