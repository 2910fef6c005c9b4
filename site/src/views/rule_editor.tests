import test_tabs { BrowserTab, css, open_tab }
import ../page_steps {
  clip_times, listed, open_edition, starter_editions, tab_with_length, totals, used,
}

with test_tabs

test "a ready-made rule is added last, and isn't offered twice" {
  tab = open_tab("/")
  tab.click("Add rule")
  tab.click("Three-for")
  expect tab.texts(css(".sentence")) == ["When a bowler's haul of wickets reaches 3."]
  tab.click("All rules")
  expect tab.texts(css(".title")).last() == "8. Three-for" and tab.is_focused("Edit Three-for")
  tab.click("Add rule")
  expect tab.is_visible("Century") and not tab.texts(css("[role=menuitem]")).has("Three-for")
}

test "a longer lead-in starts the clip earlier, and run-on ends it later" {
  tab = open_tab("/")
  tab.click("Edit The finish")
  expect tab.texts(css(".clip .times .end")).last() == "01:07:10–01:07:33"
  tab.type("Lead-in", "10")
  tab.type("Run-on", "1")
  expect tab.texts(css(".clip .times .end")).last() == "01:07:08–01:07:24"
  expect tab.texts(css(".summary")) == ["1 of 1 in the reel, adding 16s"]
}

test "the preference decides which of a rule's picks get the room" {
  tab = tab_with_length(90)
  tab.click("Edit Fifty up")
  expect tab.is_visible("Prabhu hits Sastry for four to third man")
  tab.type("If its picks don't all fit, take", "Earliest first")
  expect tab.texts(css(".clip .headline"))[0] == "Varma hits Ansari for four to cover"
  expect not tab.is_visible("Prabhu hits Sastry for four to third man")
}

test "a rule can be renamed, and a blank name gets a stand-in" {
  tab = open_tab("/")
  tab.click("Edit The finish")
  tab.type("Rule name", "Winning hit")
  expect tab.texts(css(".clip .source")).has("Winning hit")
  tab.type("Rule name", "  ")
  tab.click("All rules")
  expect tab.texts(css(".title"))[0] == "1. Untitled rule"
}

test "with every rule deleted, each list says that it's empty" {
  tab = open_tab("/")
  for name in [
    "Fours", "The finish", "Hat-trick", "Fifty up", "Three big hits", "Wickets", "Sixes",
  ] {
    tab.click("Edit {name}")
    tab.click("Delete rule")
  }

  expect used(tab) == "0:00 of 6:00, 6:00 spare"
  expect tab.is_visible("There are no rules yet. Add one to start picking highlights.")
  expect tab.is_visible("The reel is empty. Switch on a rule, or allow it more time.")
  tab.click("Cuts (0)")
  expect tab.is_visible("Nothing was cut.")
}

test "a new rule starts last, and gets room once it's given a higher priority" {
  tab = open_tab("/")
  tab.click("Add rule")
  tab.click("Monster six")
  expect tab.texts(css(".summary")) == ["0 of 1 in the reel, adding 0s"]
  tab.type("Priority", "3, after Hat-trick")
  expect tab.texts(css(".summary")) == ["1 of 1 in the reel, adding 11s"]
  tab.click("All rules")
  expect tab.texts(css(".title"))[1..4] == ["2. Hat-trick", "3. Monster six", "4. Fifty up"]
}

test "a rule that gets the id of one that was undone doesn't open by itself" {
  tab = open_tab("/")
  tab.click("Edit Fours")
  tab.click("Delete rule")
  tab.click("Add rule")
  tab.click("Century")
  tab.click("Undo")
  tab.click("Undo")
  expect tab.texts(css(".title")).last() == "7. Fours"
}

// "The finish" has a lead-in of 8 and a run-on of 10, and "Fours" has 2 and 1.
test "the editor says what the padding limit shortens, and the rule keeps its own padding" {
  tab = open_tab("/")
  tab.click("Edit The finish")
  expect tab.count(css(".shortening")) == 0
  tab.type("Padding limit", "8")
  expect tab.is_visible("In Highlights, the padding limit shortens the run-on to 8s.")
  tab.type("Padding limit", "0")
  expect tab.is_visible(
    "In Highlights, the padding limit shortens the lead-in and the run-on to 0s."
  )
  expect clip_times(tab).last() == "01:07:18–01:07:23" and tab.value("Run-on") == "10"
  expect listed(tab)[1..] == starter_editions[1..]

  tab.click("All rules")
  tab.click("Edit Fours")
  open_edition(tab, "Social")
  expect tab.is_visible("In Social, the padding limit shortens the lead-in to 1s.")
  open_edition(tab, "Short")
  expect tab.count(css(".shortening")) == 0
}

fn set_share(tab: BrowserTab, name: Str, share: Int) {
  tab.click("Edit {name}")
  tab.type("Share", "{share}")
  tab.click("All rules")
}

test "a share makes room for the rules below, in its own edition" {
  tab = open_tab("/")
  open_edition(tab, "Short")
  expect tab.texts(css(".summary"))[3..5] == [
    "1 of 3 in the reel, adding 27s (20% share)",
    "11 of 11 in the reel, adding 1:12 (40% share)",
  ]
  expect tab.is_visible("Three big hits at KOM 19.1, in")
    and tab.is_visible("Sixes at DEF 16.4, in")
  tab.click("Cuts (45)")
  expect tab.texts(css(".cut .why"))[0]
    == "Three big hits Balls 16.2, 16.3 and 16.4."
      + " It waited, since it needed 27s and its rule had used 27s of its 36s allowance."
      + " Second turn: Needed 18s, but the reel had only 1s left by then."
      + " The ball itself is still in clip 10."

  set_share(tab, "Three big hits", 100)
  summaries = tab.texts(css(".summary"))
  expect summaries[3] == "3 of 3 in the reel, adding 1:03" and summaries[4].starts_with("9 of 11")
  expect listed(tab)[0] == starter_editions[0] and listed(tab)[2] == starter_editions[2]
}

fn social_without(names: List<Text>) -> BrowserTab {
  tab = open_tab("/")
  open_edition(tab, "Social")
  for name in names { tab.click("Use {name}") }
  tab
}

test "the picks that waited take the time that's left, in the same order" {
  tab = social_without(["The finish", "Hat-trick", "Fifty up", "Fours"])
  set_share(tab, "Wickets", 50)
  set_share(tab, "Sixes", 20)
  expect totals(tab) == "Clips (8), Cuts (13), 0:56" and tab.is_visible("Sixes at KOM 18.6, in")
  expect tab.count(css(".clip", showing: "It waited")) == 3
  for (ball, left) in [("KOM 0.2", 25), ("DEF 13.4", 18), ("DEF 13.3", 11)] {
    expect tab.texts(css(".clip", showing: ball))[0]
      .ends_with("had used 28s of its 30s allowance. Second turn: Took 7s of the {left}s left.")
  }

  set_share(tab, "Sixes", 100)
  expect tab.texts(css(".summary"))[4..6]
    == ["4 of 11 in the reel, adding 28s (50% share)", "4 of 10 in the reel, adding 28s"]
}

test "an allowance is rounded down" {
  tab = social_without(["The finish", "Hat-trick", "Fifty up"])
  tab.type("Allowed length", "135")
  set_share(tab, "Wickets", 10)
  expect tab.texts(css(".summary"))[4..] == [
    "1 of 11 in the reel, adding 7s (10% share)",
    "10 of 10 in the reel, adding 1:10",
    "8 of 41 in the reel, adding 56s",
  ]
  expect tab.is_visible("Wickets at KOM 4.1, in") and listed(tab)[2] == "Social 2:13"
  tab.click("Edit Wickets")
  expect tab.texts(css(".allowance"))[0].starts_with("In Social, its allowance is 13s.")
}
