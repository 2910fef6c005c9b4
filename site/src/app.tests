import test_tabs { css, open_tab, wait }
import ./page_steps { tab_with_length, totals, used }

with test_tabs

test "the first visit shows the result, and a reel that's ready" {
  tab = open_tab("/")
  expect tab.texts(css(".scoreboard p")) == [
    "Deccan Falcons 171/8 (20)",
    "Konkan Mariners 175/3 (19.4)",
    "Match 32: Konkan Mariners won by 7 wickets",
  ]
  expect used(tab) == "5:59 of 6:00, 1s spare"
  expect tab.count(css(".clip")) == 20 and tab.is_visible("Clips (20)")
}

// The finish is 8 + 5 + 10 seconds, and the hat-trick is three times 5 + 5 + 6.
test "a short reel keeps the highest priorities, in match order, and explains the rest" {
  tab = tab_with_length(75)
  expect used(tab) == "1:11 of 1:15, 4s spare"
  expect tab.texts(css(".clip .headline")) == [
    "Ansari bowls Thomas for 6",
    "Raju stumped by Shenoy off Ansari for 0",
    "Hegde stumped by Shenoy off Ansari for 0",
    "Prabhu hits Lakra for four to fine leg",
  ]
  expect tab.texts(css(".clip .times span"))[2..4] == ["at 0:16, for 16s", "00:22:56–00:23:12"]
  expect tab.texts(css(".clip .why"))[..2] == [
    "Hat-trick Balls 13.3, 13.4 and 13.5. Took 48s of the 52s left.",
    "Wickets The ball is a wicket. Its footage was in already, so it cost nothing.",
  ]

  tab.click("Cuts (64)")
  expect tab.texts(css(".cut .why"))[0]
    == "Fifty up Prabhu's score went from 47 to 51. Needed 16s, but the reel had only 4s left by its turn."
}

test "the same rules cut the next match, and each match keeps its own pins" {
  tab = open_tab("/")
  tab.click("Ball details")
  tab.click("Pin")
  tab.click("Next match")
  expect tab.texts(css(".outcome")) == ["Match 33: Deccan Falcons won by 7 wickets"]
  expect tab.texts(css(".summary"))[1] == "Picks nothing in this match"
  expect tab.is_visible("Watch the reel") and tab.count(css(".lane.tone-pin")) == 0
  tab.click("Previous match")
  expect tab.count(css(".lane.tone-pin .kept")) == 1
}

test "there's no match before the first" {
  tab = open_tab("/")
  tab.store(:local, "plan", `{"seed": 2}`)
  tab.click("Previous match")
  expect tab.texts(css(".outcome"))[0].starts_with("Match 1:") and tab.is_disabled("Previous match")
}

test "the running order scrolls to keep up with the monitor" {
  tab = open_tab("/")
  tab.resize(1280, 720)
  tab.type("Position in the reel", "300")
  wait(1s)
  expect tab.texts(css(".current .times b")) == ["Clip 19"]
  expect 0.0 < tab.bounding_box(css(".current")).y < 600.0
}

test "the page fits a phone, where a click on the map brings the ball's details into view" {
  tab = open_tab("/")
  tab.resize(360, 740)
  expect not tab.overflows_horizontally(css("html"))
  tab.click("Fifty up at KOM 14.5, in")
  wait(1s)
  expect 0.0 < tab.bounding_box(css(".place")).y < 700.0
  tab.click("Edit Hat-trick")
  expect not tab.overflows_horizontally(css("html"))
}

test "clicking and typing at random breaks nothing" {
  set_time_limit(3m)
  tab = open_tab("/")
  tab.set_frame_rate(4)
  tab.run_random_steps(80)
}

test "a rule that picks every ball still gives a reel that fits, and accounts for each one" {
  set_time_limit(2m)
  tab = open_tab("/")
  tab.click("Edit The finish")
  tab.click("Add clause")
  tab.click("Situation")
  tab.type("How clauses combine", "any of these holds")
  tab.type("Amount", "1")
  tab.press("enter")
  tab.type("Allowed length", "1200")
  expect tab.count(css(".lane.tone-0 .dot")) == 244
  expect "19:50" <= tab.texts(css(".used b"))[0] <= "20:00"
}

test "the README's example works as it's shown" {
  tab = open_tab("/")
  expect totals(tab) == "Clips (20), Cuts (38), 5:59" and used(tab) == "5:59 of 6:00, 1s spare"
  tab.click("Add rule")
  tab.click("Monster six")
  expect tab.texts(css(".sentence, .summary")) == [
    "When the ball is a six and the length of the hit in metres is at least 100.",
    "0 of 1 in the reel, adding 0s",
  ]

  tab.click("Cuts (39)")
  [last] = tab.texts(css(".cut:last-child")) else panic("there should be a last cut")
  expect last.contains("Varma hits Bhoir for six, 107m over square leg DEF 2.3 Monster six")
  expect last.ends_with("Needed 11s, but the reel had only 1s left by its turn.")

  tab.type("Priority", "3, after Hat-trick")
  expect tab.texts(css(".summary")) == ["1 of 1 in the reel, adding 11s"]
  expect used(tab) == "6:00 of 6:00, 0s spare" and tab.is_visible("Cuts (38)")
  first = tab.texts(css(".cut"))[0]
  expect first.contains("Khatri hits Hegde for six, 81m over midwicket KOM 13.1")
  expect first.ends_with("Needed 9s, but the reel had only 8s left by its turn.")

  for item in ["Copy the highlights list", "Download the cut list (CSV)"] {
    tab.click("Export")
    tab.click(item)
  }

  lines = (tab.copied() else panic("the list should be copied")).lines()
  expect lines.size == 21
    and lines[..3] == [
      "Konkan Mariners won by 7 wickets: Highlights (6:00)",
      "0:00  DEF 0.5 Bhoir traps Qadri lbw for 5",
      "0:12  DEF 2.3 Varma hits Bhoir for six, 107m over square leg",
    ]
  [file] = tab.downloads() else panic("there should be one download")
  expect file.name == "match-32-highlights-cut-list.csv"
  expect file.text().lines()[2].starts_with(`"2","00:00:12","00:03:59","00:04:10"`)
}
