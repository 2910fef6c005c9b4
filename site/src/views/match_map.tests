import test_tabs { BoundingBox, BrowserTab, css, open_tab, role, wait }
import ../cricket/sample { played }
import ../page_steps { wide_tab }

test "each pick has a dot in its rule's lane, which is filled if it's in the reel" with test_tabs {
  tab = open_tab("/")
  expect tab.count(css(".lane .dot")) == 70 and tab.count(css(".lane .dot.kept")) == 32
  expect tab.count(css(".lane.tone-5 .dot")) == 10 and tab.count(css(".lane.tone-5 .kept")) == 6
  expect tab.count(css(".band")) == 20 and tab.count(css(".fall")) == 11
  expect tab.texts(css(".chart .side")) == ["DEF 171/8", "KOM 175/3"]
  tab.click("Use Fours")
  expect tab.count(css(".lane")) == 6
}

test "a dot opens its ball, and is drawn where the monitor's cursor then is" with test_tabs {
  tab = open_tab("/")
  tab.click("Fifty up at KOM 14.5, in")
  expect tab.texts(css(".place")) == ["KOM 14.5, in clip 17"]
  expect tab.texts(css(".check.holds small")) == ["Khatri's score went from 49 to 50"]
  (dot, cursor) = (tab.bounding_box("Fifty up at KOM 14.5, in"), tab.bounding_box(css(".cursor")))
  expect (dot.x + dot.width / 2.0 - cursor.x).abs() < 1.5
}

test "a click on the chart opens the ball that's under it" with test_tabs {
  tab = open_tab("/")
  tab.point_at(css(".chart"), 1.0, 40.0)
  tab.pointer_down()
  tab.pointer_up()
  expect tab.texts(css(".place")) == ["DEF 0.1, not in the reel"]
    and tab.is_disabled("Previous ball")
}

test "an innings' outline climbs with its score" {
  expect outline(played("4 0 6", "5"), 1, 10.0)
    == "0.00,100 25.00,60.00 50.00,60.00 75.00,0.00 75.00,100"
  expect outline(played("4 0 6", "5"), 2, 10.0) == "75.00,100 100.00,50.00 100.00,100"
}

test "a clip's band is as wide as its balls" with test_tabs {
  tab = open_tab("/")
  (map, band) = (tab.bounding_box(css(".overlay")), tab.bounding_box(css(".band:nth-child(11)")))
  expect (band.width / map.width * 244.0 - 4.0).abs() < 0.1
}

fn middle(dot: BoundingBox) -> (F64, F64) { (dot.x + dot.width / 2.0, dot.y + dot.height / 2.0) }

// The balls that the tip names at this point of the window, and that a click there then opens.
fn tip_and_opened(tab: BrowserTab, x: F64, y: F64) -> (List<Text>, Text) {
  tab.point_at(css(".suite"), x, y)
  wait(400ms)
  tips = tab.texts(role(:tooltip)).map(tip => Text(tip.cut(':').0))
  tab.pointer_down()
  tab.pointer_up()

  // A press hides the tip until the pointer has been away.
  tab.hover(css("h1"))
  (tips, tab.texts(css(".place"))[0].cut(',').0)
}

test "the middle of a dot opens its own ball, where others overlap it" with test_tabs {
  tab = wide_tab()
  for (rule, ball, verdict) in [
    ("Wickets", "DEF 13.3", "in"),
    ("Wickets", "DEF 13.4", "in"),
    ("Wickets", "DEF 13.5", "in"),
    ("Wickets", "DEF 19.6", "in"),
    ("Wickets", "KOM 0.2", "in"),
    ("Fours", "KOM 19.3", "cut"),
  ] {
    (x, y) = middle(tab.bounding_box("{rule} at {ball}, {verdict}"))
    expect tip_and_opened(tab, x, y) == ([ball], ball)
  }
}

data Dot { x: F64, y: F64, ball: Text }

// The dots of one row as they're drawn, from left to right.
fn dots_in(tab: BrowserTab, lane: Str) -> List<Dot> {
  var dots = List<Dot>()
  for index, box in tab.bounding_boxes(css("{lane} .dot")) {
    tip = tab.attribute(css("{lane} .dot:nth-of-type({index + 1})"), "data-tip")
      else panic("no tip")
    (x, y) = middle(box)
    dots.push(Dot { x, y, ball: tip.cut(':').0 })
  }

  dots.sort_with((a, b) => a.x < b.x)
  dots
}

test "anywhere on a dot, the tip and a click both give the nearest in its row" with test_tabs {
  set_time_limit(5m)
  tab = wide_tab()
  var tried = 0
  for lane in 0..7 {
    dots = dots_in(tab, ".lane.tone-{lane}")
    for index, dot in dots {
      expect tip_and_opened(tab, dot.x, dot.y) == ([dot.ball], dot.ball)
      tried += 1

      // Where two overlap, the line between them is half way.
      next = dots.get(index + 1) else continue
      if next.x - dot.x > 7.0 { continue }
      half_way = (dot.x + next.x) / 2.0
      expect tip_and_opened(tab, half_way - 0.2, dot.y - 2.0) == ([dot.ball], dot.ball)
      expect tip_and_opened(tab, half_way + 0.2, dot.y + 2.0) == ([next.ball], next.ball)
    }
  }

  expect tried == 70
}

test "a tie goes to the earlier ball, whichever the rule prefers" {
  expect nearest([7, 4], 6.0) == 4 and nearest([4, 7], 6.0) == 4 and nearest([4, 7], 6.01) == 7
  expect nearest([], 6.0) is none
}

test "the tip keeps up as the pointer glides over dots that overlap" with test_tabs {
  tab = wide_tab()
  for ball in ["DEF 13.3", "DEF 13.4", "DEF 13.5", "DEF 13.4"] {
    (x, y) = middle(tab.bounding_box("Wickets at {ball}, in"))
    tab.point_at(css(".suite"), x, y)
    wait(400ms)
    expect tab.texts(role(:tooltip))[0].starts_with("{ball}:")
  }
}

test "a click in a row that's on no dot opens the ball that's under it" with test_tabs {
  tab = wide_tab()
  (x, y) = middle(tab.bounding_box("Wickets at DEF 13.3, in"))
  expect tip_and_opened(tab, x, y).1 == "DEF 13.3"
  expect tip_and_opened(tab, tab.bounding_box(css(".lane.tone-4")).x + 1.0, y) == ([], "DEF 0.1")
}

test "a finger opens the nearest dot too, and a screen reader the one that it names"
    with test_tabs {
  tab = wide_tab()
  (x, y) = middle(tab.bounding_box("Wickets at DEF 19.6, in"))
  tab.finger_down(css(".suite"), x, y)
  tab.finger_up()
  expect tab.texts(css(".place"))[0].starts_with("DEF 19.6,")
  tab.press_in("Wickets at DEF 13.4, in", "enter")
  expect tab.texts(css(".place"))[0].starts_with("DEF 13.4,")
}

test "a tip doesn't keep the pointer from the dots that it covers" with test_tabs {
  tab = wide_tab()
  tab.hover("Hat-trick at DEF 13.5, in")
  wait(400ms)
  covered = tab.bounding_box("Three big hits at DEF 16.4, in")
  expect tab.bounding_box(role(:tooltip)).overlaps(covered)
  (x, y) = middle(covered)
  expect tip_and_opened(tab, x, y) == (["DEF 16.4"], "DEF 16.4")
}
