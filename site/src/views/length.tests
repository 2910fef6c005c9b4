import test_tabs { BrowserTab, css, open_tab }
import ../page_steps {
  clip_times, filled_tab, listed, open_edition, starter_editions, totals, used,
}
import ../rules/recipes

with test_tabs

fn leave_on_only(tab: BrowserTab, names: [Text]) {
  for rule in recipes.starters {
    if tab.is_checked("Use {rule.name}") != names.has(rule.name) { tab.click("Use {rule.name}") }
  }
}

fn held(seconds: Int, clips: Size) -> List<Text> {
  List.filled(clips, "Held {seconds}s longer to fill the slot.")
}

test "filling Social's slot holds its last five clips, changes no other edition, and is undone" {
  tab = open_tab("/")
  open_edition(tab, "Social")
  before = clip_times(tab)
  expect not tab.is_checked("Fill the slot")
  tab.click("Fill the slot")
  expect totals(tab) == "Clips (8), Cuts (55), 1:00" and clip_times(tab)[..3] == before[..3]
  expect tab.texts(css(".held")) == held(1, 5) and tab.count(css(".clip:nth-child(4) .held")) == 1
  expect clip_times(tab)[3] == "00:23:27–00:23:35"
  expect tab.texts(css(".clip .times span"))[14..] == ["at 0:52, for 8s", "01:07:17–01:07:25"]
  expect listed(tab) == ["Highlights 5:59", "Short 2:59", "Social 1:00"]
  tab.click("Undo")
  expect not tab.is_checked("Fill the slot") and listed(tab) == starter_editions
  expect tab.count(css(".held, .unfilled")) == 0
}

test "one spare second goes to the last clip, past the longest run-on" {
  tab = open_tab("/")
  before = clip_times(tab)
  tab.click("Fill the slot")
  expect clip_times(tab) == before[..19] + ["01:07:10–01:07:34"]
  expect used(tab) == "6:00 of 6:00, 0s spare"
  expect tab.texts(css(".held")) == held(1, 1) and tab.count(css(".unfilled")) == 0
}

test "the held seconds count in no rule's summary" {
  tab = open_tab("/")
  open_edition(tab, "Social")
  tab.type("Allowed length", "90")
  leave_on_only(tab, ["Wickets"])
  (summaries, reasons) = (tab.texts(css(".summary")), tab.texts(css(".why")))
  expect totals(tab) == "Clips (11), Cuts (0), 1:17"
  tab.click("Fill the slot")
  expect totals(tab) == "Clips (11), Cuts (0), 1:30"
  expect tab.texts(css(".held")) == held(1, 9) + held(2, 2)
  expect summaries[4].contains("11 of 11 in the reel, adding 1:17")
  expect tab.texts(css(".summary")) == summaries and tab.texts(css(".why")) == reasons
}

test "the monitor stays on a clip's ball for as long as it's held" {
  tab = filled_tab("Social")
  leave_on_only(tab, ["Hat-trick"])
  expect clip_times(tab) == ["00:22:30–00:22:50", "00:23:00–00:23:20", "00:23:27–00:23:47"]
  expect tab.texts(css(".held")) == held(13, 3)
  tab.click("Ball details")
  tab.type("Position in the reel", "19")
  expect tab.texts(css(".place, .slate")) == ["Clip 1 of 3 00:22:49", "DEF 13.3, in clip 1"]
  tab.type("Position in the reel", "20")
  expect tab.texts(css(".place, .slate")) == ["Clip 2 of 3 00:23:00", "DEF 13.4, in clip 2"]
}

test "the switch applies to every match, is saved, and is copied with its edition" {
  tab = filled_tab("Social")
  tab.click("Next match")
  tab.reload()
  expect tab.is_checked("Fill the slot") and listed(tab)[2] == "Social 1:00"
  expect clip_times(tab)[7..] == ["01:01:59–01:02:06"]
  tab.click("Add edition")
  expect tab.is_checked("Fill the slot")
  tab.click("Fill the slot")
  expect listed(tab)[2..] == ["Social 1:00", "Social copy 0:55"]
}

test "a reel with no clips stays empty" {
  tab = filled_tab("Social")
  leave_on_only(tab, [])
  expect totals(tab) == "Clips (0), Cuts (0), 0:00" and listed(tab)[2] == "Social 0:00"
  expect tab.count(css(".unfilled")) == 0
}

// DEF 13.4 is bowled at 00:23:01. The wicket at DEF 19.6 is held through the innings break.
test "no clip is held into a left-out ball or any other, and the page says why the reel is short" {
  tab = filled_tab("Social")
  for button in ["Wickets at DEF 13.3, in", "Next ball", "Leave out"] { tab.click(button) }
  tab.click(css("[role=tab]", showing: "Clips"))
  leave_on_only(tab, ["Wickets"])
  tab.type("Allowed length", "1200")
  expect clip_times(tab).has("00:22:30–00:23:01")
  expect tab.is_visible("Held 2:29 longer to fill the slot.")
  expect used(tab) == "7:02 of 20:00, 12:58 spare"
  expect tab.texts(css(".unfilled"))
    == ["Still short: every clip has reached the next ball or clip."]
}

test "going back to the starter rules leaves each edition's switch alone" {
  tab = filled_tab("Social")
  tab.click("Go back to the starter rules")
  tab.click("Replace")
  expect tab.is_checked("Use Three big hits") and tab.is_checked("Fill the slot")
  open_edition(tab, "Short")
  expect not tab.is_checked("Fill the slot")
}

test "another tab gets the switch, and keeps it through a change of its own" {
  other = open_tab("/")
  tab = filled_tab("Social")
  other.type("Allowed length", "75")
  expect other.is_checked("Fill the slot") and listed(tab)[2] == "Social 1:15"
}
