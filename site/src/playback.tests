import test_tabs { BrowserTab, css, open_tab, wait }
import ./page_steps { filled_tab, open_edition, tab_with_length }

with test_tabs

// This reel has the hat-trick's three clips of 16 seconds, and then 23 seconds of the finish.
fn four_clip_reel() -> BrowserTab {
  tab = tab_with_length(75)
  tab.set_frame_rate(10)
  tab
}

fn slate(tab: BrowserTab) -> List<Text> { tab.texts(css(".slate")) }

test "the reel plays its clips in order, and goes back to the poster" {
  tab = four_clip_reel()
  expect tab.is_visible("4 clips from 244 balls, in 1:11")
  tab.click("Watch the reel")
  wait(1300ms)
  expect slate(tab) == ["Clip 1 of 4 00:22:28"]
  wait(8s)
  expect slate(tab) == ["Clip 2 of 4 00:22:58"] and tab.texts(css(".elapsed")) == ["0:18"]
  tab.type("Speed", "8×")
  wait(7s)
  expect tab.is_visible("Watch the reel") and tab.is_visible("Play")
}

test "the score changes only once the ball has been seen" {
  tab = four_clip_reel()
  tab.type("Position in the reel", "56")
  expect tab.texts(css(".bug > *"))[..2] == ["KOM 171/3", "19.3 ov"]
    and tab.count(css(".caption")) == 0
  tab.type("Position in the reel", "62")
  expect tab.texts(css(".bug > *"))[..2] == ["KOM 175/3", "19.4 ov"]
    and tab.is_visible("Target 172")
  expect tab.texts(css(".caption .words")) == ["Prabhu hits Lakra for four to fine leg"]
  expect tab.texts(css(".caption .source")) == ["The finish", "Fours"]
}

test "pausing holds the picture, and the skip buttons stop at the ends" {
  tab = four_clip_reel()
  tab.click("Play")
  wait(1300ms)
  tab.click("Pause")
  wait(5s)
  expect slate(tab) == ["Clip 1 of 4 00:22:28"]
  for _ in 0..5 { tab.click("Next clip") }
  expect slate(tab) == ["Clip 4 of 4 01:07:10"]
  for _ in 0..5 { tab.click("Previous clip") }
  expect slate(tab) == ["Clip 1 of 4 00:22:26"]
}

test "when the footage that's playing is cut, the monitor moves on to what's left" {
  tab = four_clip_reel()
  tab.click("Play")
  wait(1s)
  tab.type("Allowed length", "30")
  expect slate(tab)[0].starts_with("Clip 1 of 1 01:07:1")
}

test "the strip draws each clip to scale against the allowed length" {
  tab = four_clip_reel()
  strip = tab.bounding_box(css(".strip"))
  last = tab.bounding_box(css(".piece.tone-0"))
  expect ((last.x - strip.x) / strip.width - 48.0 / 75.0).abs() < 0.005
  expect (last.width / strip.width - 23.0 / 75.0).abs() < 0.005
}

// Clip 11 runs from 2:10 to 3:18, and has four balls.
test "a merged clip shows each of its balls in turn" {
  tab = open_tab("/")
  tab.click("Ball details")
  var seen = List<Text>()
  for second in [130, 155, 172, 197] {
    tab.type("Position in the reel", "{second}")
    seen.append(tab.texts(css(".place")))
  }

  expect seen == [1, 2, 3, 4].map(ball => "DEF 16.{ball}, in clip 11")
}

test "when all that's left to play is cut, the monitor goes back to the poster" {
  tab = four_clip_reel()
  tab.type("Position in the reel", "60")
  tab.click("Play")
  for rule in ["Fifty up", "Three big hits", "Wickets", "Sixes", "Fours", "The finish"] {
    tab.click("Use {rule}")
  }

  wait(1s)
  expect tab.is_visible("3 clips from 244 balls, in 0:48") and tab.is_visible("Play")
  tab.click("Use The finish")
  expect slate(tab).is_empty()
}

// Match 33 is shorter than match 32.
test "the monitor lets go of the last ball when another tab opens a match that hasn't got it" {
  (tab, other) = (open_tab("/"), open_tab("/"))
  tab.click("The finish at KOM 19.4, in")
  other.click("Next match")
  expect tab.texts(css(".outcome")) == ["Match 33: Deccan Falcons won by 7 wickets"]
  expect tab.is_visible("Watch the reel")
}

test "the poster passes over a top pick that was left out" {
  tab = open_tab("/")
  tab.click("Ball details")
  tab.click("Leave out")
  tab.reload()
  tab.click("Ball details")
  expect tab.texts(css(".place"))[0].starts_with("DEF 13.5, in clip")
}

fn watch_at(tab: BrowserTab, speed: Int, frame_rate: Int) {
  tab.set_frame_rate(frame_rate)
  tab.type("Speed", "{speed}×")
  tab.click("Watch the reel")
}

// Whether the poster comes back after this long, to within a quarter of a second.
fn ends_after(tab: BrowserTab, time: Duration) -> Bool {
  wait(time - 250ms)
  is_early = tab.is_visible("Watch the reel")
  wait(500ms)
  not is_early and tab.is_visible("Watch the reel")
}

// replay/frames.tests has the faster rates, whose frames don't come at whole milliseconds.
test "a reel takes its length divided by the speed, even on a slow screen" {
  set_time_limit(3m)
  (edition, times, time) = each(("Social", 1, 60s), ("Highlights", 8, 45s))
  tab = filled_tab(edition)
  watch_at(tab, times, each(3, 5))
  expect ends_after(tab, time)
}

test "a hidden tab misses none of the reel" {
  set_time_limit(3m)
  away = each(900ms, 10m)
  tab = filled_tab("Social")
  watch_at(tab, 4, 10)
  for _ in 0..3 {
    wait(2s)
    tab.hide()
    wait(away)
    tab.show()
  }

  expect ends_after(tab, 9s)
}

test "in another edition, the monitor keeps its place in the recording, or takes the next clip" {
  tab = open_tab("/")
  tab.type("Position in the reel", "104")
  expect slate(tab) == ["Clip 9 of 20 00:23:02"]
  open_edition(tab, "Social")
  expect slate(tab) == ["Clip 3 of 8 00:23:02"] and tab.texts(css(".elapsed")) == ["0:16"]
  open_edition(tab, "Highlights")
  tab.type("Position in the reel", "140")
  open_edition(tab, "Social")
  expect slate(tab) == ["Clip 5 of 8 00:42:46"]
}

// Clip 11 starts at 2:10.
test "Previous clip goes to the start of this one, unless it has only just begun" {
  tab = open_tab("/")
  for (second, shown) in [(131, "Clip 10 of 20 00:23:23"), (132, "Clip 11 of 20 00:27:22")] {
    tab.type("Position in the reel", "{second}")
    tab.click("Previous clip")
    expect slate(tab) == [shown]
  }
}
