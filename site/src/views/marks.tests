import test_tabs { BrowserTab, css, open_tab }
import ../page_steps {
  choose_ball, listed, open_edition, starter_editions, tab_with_length, totals, used,
}

with test_tabs

const fifty = "Prabhu hits Sastry for four to third man"

fn in_reel(tab: BrowserTab) -> List<Text> { tab.texts(css(".clip .headline")) }

test "leaving out one ball of a hat-trick frees its time, until that's taken back" {
  tab = tab_with_length(75)
  before = in_reel(tab)
  choose_ball(tab, "Ansari bowls Thomas for 6")
  tab.click("Leave out")
  expect in_reel(tab).size == 4 and in_reel(tab).has(fifty) and not in_reel(tab).has(before[0])
  tab.click("Ball details")
  expect tab.texts(css(".verdict"))
    == ["Cut It leads up to 13.5. You left out one of its balls.", "Cut You left this ball out."]
  tab.click("Leave out")
  tab.click("Clips (4)")
  expect in_reel(tab) == before
}

// The pin takes 4 + 5 + 4 seconds, which leaves too few for the finish.
test "a pin goes ahead of every rule, and the reel still fits" {
  tab = tab_with_length(30)
  tab.click(css("[role=tab]", showing: "Cuts"))
  tab.click("Use Fours")
  choose_ball(tab, "Varma hits Ansari for four to cover")
  tab.click("Ball details")
  tab.click("Leave out")
  tab.click("Leave out")
  tab.click("Pin")
  expect tab.attribute("Leave out", "aria-pressed") == "false"
  expect tab.texts(css(".verdict"))[0] == "In Took 13s of the 30s left."
  tab.reload()
  expect in_reel(tab) == ["Varma hits Ansari for four to cover", fifty]
  expect used(tab) == "0:29 of 0:30, 1s spare"
}

test "a ball that's left out leaves every edition, and can't be pinned until it's put back" {
  tab = open_tab("/")
  open_edition(tab, "Short")
  for button in ["Hat-trick at DEF 13.5, in", "Previous ball", "Pin"] { tab.click(button) }
  expect tab.is_visible("Pinned by you at DEF 13.4, in")
  open_edition(tab, "Social")
  tab.click("Leave out")
  expect tab.is_visible("No edition shows this ball.")
  expect tab.is_disabled("Pin") and tab.is_visible(pin_refusal)
  tab.press("p")
  expect tab.has_text(css(".toast"), pin_refusal)
  expect listed(tab) == ["Highlights 5:53", "Short 2:59", "Social 0:55"]
  for (name, clips) in [("Highlights", 21), ("Short", 20), ("Social", 8)] {
    open_edition(tab, name)
    expect tab.is_visible("Clips ({clips})") and tab.is_visible("Hat-trick at DEF 13.5, cut")
    expect tab.count(css(".lane.tone-pin")) == 0
  }

  tab.click("Leave out")
  expect listed(tab) == starter_editions and tab.is_enabled("Pin")
  for (name, expected) in [
    ("Highlights", "Clips (20), Cuts (38), 5:59"),
    ("Short", "Clips (20), Cuts (45), 2:59"),
    ("Social", "Clips (8), Cuts (55), 0:55"),
  ] {
    open_edition(tab, name)
    expect totals(tab) == expected and tab.count(css(".lane.tone-pin")) == 0
  }
}
