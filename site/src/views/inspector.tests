import test_tabs { BrowserTab, css, open_tab, wait }
import ../page_steps { listed, open_edition, starter_editions, tab_with_length, totals, used }

with test_tabs

const fifty = "Prabhu hits Sastry for four to third man"

fn choose(tab: BrowserTab, headline: Str) { tab.click(css(".headline", text: headline)) }

fn in_reel(tab: BrowserTab) -> List<Text> { tab.texts(css(".clip .headline")) }

test "a ball's details show its facts, and which clauses held" {
  tab = open_tab("/")
  tab.click("Ball details")
  expect tab.texts(css(".place")) == ["KOM 19.4, in clip 20"] and tab.is_disabled("Next ball")
  expect tab.texts(css("dd"))[0] == "175/3" and tab.texts(css("dd"))[5] == "1 off 3"
  expect tab.texts(css(".check.holds"))
    == ["✓ It's the last ball of the match", "✓ The ball is a four"]
  expect tab.texts(css(".verdict"))
    == ["In Took 23s of the 6:00 left.", "In Its footage was in already, so it cost nothing."]
  tab.click("Previous ball")
  expect tab.texts(css(".place")) == ["KOM 19.3, not in the reel"]
  expect tab.texts(css(".slate em")) == ["Not in the reel"]
}

test "the first ball of a hat-trick says what it leads up to" {
  tab = open_tab("/")
  choose(tab, "Ansari bowls Thomas for 6")
  tab.click("Details")
  expect tab.texts(css(".verdict"))[0] == "In It leads up to 13.5. Took 48s of the 5:37 left."
}

test "leaving out one ball of a hat-trick frees its time, until that's taken back" {
  tab = tab_with_length(75)
  before = in_reel(tab)
  choose(tab, "Ansari bowls Thomas for 6")
  tab.click("Leave out")
  expect in_reel(tab).size == 4 and in_reel(tab).has(fifty) and not in_reel(tab).has(before[0])
  tab.click("Ball details")
  expect tab.texts(css(".verdict"))
    == ["Cut It leads up to 13.5. You left out one of its balls.", "Cut You left this ball out."]
  tab.click("Leave out")
  tab.click("Clips (4)")
  expect in_reel(tab) == before
}

// The pin takes 4 + 5 + 4 seconds, which leaves too few for the finish.
test "a pin goes ahead of every rule, and the reel still fits" {
  tab = tab_with_length(30)
  tab.click(css("[role=tab]", showing: "Cuts"))
  tab.click("Use Fours")
  choose(tab, "Varma hits Ansari for four to cover")
  tab.click("Ball details")
  tab.click("Leave out")
  tab.click("Leave out")
  tab.click("Pin")
  expect tab.attribute("Leave out", "aria-pressed") == "false"
  expect tab.texts(css(".verdict"))[0] == "In Took 13s of the 30s left."
  tab.reload()
  expect in_reel(tab) == ["Varma hits Ansari for four to cover", fifty]
  expect used(tab) == "0:29 of 0:30, 1s spare"
}

test "a replay stops on its own ball, and Play goes on with the reel from there" {
  tab = open_tab("/")
  tab.set_frame_rate(10)
  choose(tab, "Ansari bowls Thomas for 6")
  wait(10s)
  expect tab.texts(css(".slate")) == ["Clip 8 of 20 00:22:35"]
  tab.click("Play")
  wait(8s)
  expect tab.texts(css(".clip.current .times b")) == ["Clip 9"]
}

// Bhoir's first over went 1 4 1 1 W 0, Lobo's 1 1 4 4 1 1, and this one has gone 1 0 6.
test "the details and the monitor agree with the scorebook" {
  tab = open_tab("/")
  tab.click("Sixes at DEF 2.3, cut")
  expect tab.texts(css("dt"))[..5] == ["Score", "Varma", "Bhoir", "Partnership", "This over"]
  expect tab.texts(css("dd"))[..5] == ["26/1", "18 off 8", "1 for 14", "19", "7"]
  expect tab.texts(css(".bug > *")) == ["DEF 26/1", "2.3 ov", "Varma 18 (8)", "Bhoir 1/14"]
  expect tab.texts(css(".verdict")) == ["Cut Needed 9s, but the reel had only 1s left by its turn."]
}

test "a ball's details name the editions that show it" {
  tab = open_tab("/")
  open_edition(tab, "Social")
  tab.click("Wickets at DEF 0.5, cut")
  expect tab.is_visible("Shown in Highlights and Short.")
  tab.click("Next ball")
  tab.click("Pin")
  expect tab.is_visible("Shown in Social.")
  tab.click("The finish at KOM 19.4, in")
  expect tab.is_visible("Shown in Highlights, Short and Social.")
}

test "a ball that's left out leaves every edition, and can't be pinned until it's put back" {
  tab = open_tab("/")
  open_edition(tab, "Short")
  for button in ["Hat-trick at DEF 13.5, in", "Previous ball", "Pin"] { tab.click(button) }
  expect tab.is_visible("Pinned by you at DEF 13.4, in")
  open_edition(tab, "Social")
  tab.click("Leave out")
  expect tab.is_visible("No edition shows this ball.")
  expect tab.is_disabled("Pin") and tab.is_visible(pin_refusal)
  tab.press("p")
  expect tab.has_text(css(".toast"), pin_refusal)
  expect listed(tab) == ["Highlights 5:53", "Short 2:59", "Social 0:55"]
  for (name, clips) in [("Highlights", 21), ("Short", 20), ("Social", 8)] {
    open_edition(tab, name)
    expect tab.is_visible("Clips ({clips})") and tab.is_visible("Hat-trick at DEF 13.5, cut")
    expect tab.count(css(".lane.tone-pin")) == 0
  }

  tab.click("Leave out")
  expect listed(tab) == starter_editions and tab.is_enabled("Pin")
  for (name, expected) in [
    ("Highlights", "Clips (20), Cuts (38), 5:59"),
    ("Short", "Clips (20), Cuts (45), 2:59"),
    ("Social", "Clips (8), Cuts (55), 0:55"),
  ] {
    open_edition(tab, name)
    expect totals(tab) == expected and tab.count(css(".lane.tone-pin")) == 0
  }
}
