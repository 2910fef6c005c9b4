import test_tabs { css, open_tab, wait }
import ../page_steps { choose_ball, open_edition }

with test_tabs

test "a ball's details show its facts, and which clauses held" {
  tab = open_tab("/")
  tab.click("Ball details")
  expect tab.texts(css(".place")) == ["KOM 19.4, in clip 20"] and tab.is_disabled("Next ball")
  expect tab.texts(css("dd"))[0] == "175/3" and tab.texts(css("dd"))[5] == "1 off 3"
  expect tab.texts(css(".check.holds"))
    == ["✓ It's the last ball of the match", "✓ The ball is a four"]
  expect tab.texts(css(".verdict"))
    == ["In Took 23s of the 6:00 left.", "In Its footage was in already, so it cost nothing."]
  tab.click("Previous ball")
  expect tab.texts(css(".place")) == ["KOM 19.3, not in the reel"]
  expect tab.texts(css(".slate em")) == ["Not in the reel"]
}

test "the first ball of a hat-trick says what it leads up to" {
  tab = open_tab("/")
  choose_ball(tab, "Ansari bowls Thomas for 6")
  tab.click("Details")
  expect tab.texts(css(".verdict"))[0] == "In It leads up to 13.5. Took 48s of the 5:37 left."
}

test "a replay stops on its own ball, and Play goes on with the reel from there" {
  tab = open_tab("/")
  tab.set_frame_rate(10)
  choose_ball(tab, "Ansari bowls Thomas for 6")
  wait(10s)
  expect tab.texts(css(".slate")) == ["Clip 8 of 20 00:22:35"]
  tab.click("Play")
  wait(8s)
  expect tab.texts(css(".clip.current .times b")) == ["Clip 9"]
}

// Bhoir's first over went 1 4 1 1 W 0, Lobo's 1 1 4 4 1 1, and this one has gone 1 0 6.
test "the details and the monitor agree with the scorebook" {
  tab = open_tab("/")
  tab.click("Sixes at DEF 2.3, cut")
  expect tab.texts(css("dt"))[..5] == ["Score", "Varma", "Bhoir", "Partnership", "This over"]
  expect tab.texts(css("dd"))[..5] == ["26/1", "18 off 8", "1 for 14", "19", "7"]
  expect tab.texts(css(".bug > *")) == ["DEF 26/1", "2.3 ov", "Varma 18 (8)", "Bhoir 1/14"]
  expect tab.texts(css(".verdict")) == ["Cut Needed 9s, but the reel had only 1s left by its turn."]
}

test "a ball's details name the editions that show it" {
  tab = open_tab("/")
  open_edition(tab, "Social")
  tab.click("Wickets at DEF 0.5, cut")
  expect tab.is_visible("Shown in Highlights and Short.")
  tab.click("Next ball")
  tab.click("Pin")
  expect tab.is_visible("Shown in Social.")
  tab.click("The finish at KOM 19.4, in")
  expect tab.is_visible("Shown in Highlights, Short and Social.")
}
