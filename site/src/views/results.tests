import test_tabs { BrowserTab, css, open_tab }
import ../page_steps { plan_of, tab_with_length, tab_with_plan }
import ../rules/clause { Milestone }
import ../rules/rule { Rule }
import ../rules/sequence { Sequence }

with test_tabs

const hat_trick: List<Text> = [
  "Ansari bowls Thomas for 6",
  "Raju stumped by Shenoy off Ansari for 0",
  "Hegde stumped by Shenoy off Ansari for 0",
]

// Dots overlap, and a test's `click` refuses one that's covered until the pointer gets there.
fn mark(tab: BrowserTab, dot: Str, button: Str) {
  tab.press_in(dot, "enter")
  tab.click(button)
}

test "a sequence with a ball left out is listed whole among the cuts, and is cut everywhere else" {
  tab = open_tab("/")
  mark(tab, "Wickets at DEF 13.3, in", "Leave out")
  tab.click(css("[role=tab]", showing: "Cuts"))
  expect tab.texts(css(".cut:first-child .headline")) == hat_trick
  expect tab.texts(css(".cut .why"))[0].starts_with(
    "Hat-trick Balls 13.3, 13.4 and 13.5. You left out one of its balls. The ball itself is still in clip"
  )
  expect tab.is_visible("Hat-trick at DEF 13.5, cut") and tab.is_visible("Wickets at DEF 13.5, in")
  expect tab.texts(css(".summary"))[1] == "0 of 1 in the reel, adding 0s"

  // The ball that was left out is on the monitor, and no rule takes the credit for it.
  expect tab.texts(css(".caption .words")) == [hat_trick[0]]
  expect tab.count(css(".caption .source")) == 0
}

// With the length at its longest, only the marks keep a pick out.
test "several pins and leave-outs all hold together, after a reload and in what's exported" {
  tab = tab_with_length(1200)
  mark(tab, "Wickets at DEF 13.3, in", "Leave out")
  mark(tab, "Wickets at DEF 13.4, in", "Pin")
  mark(tab, "Wickets at DEF 13.5, in", "Leave out")
  mark(tab, "The finish at KOM 19.4, in", "Leave out")
  tab.click("Previous ball")
  tab.click("Pin")
  tab.reload()
  tab.click("Export")
  tab.click("Copy the highlights list")
  list = tab.copied() else ""
  balls = ["DEF 13.3", "DEF 13.4", "DEF 13.5", "KOM 19.3", "KOM 19.4"]
  expect balls.filter(ball => list.contains(ball)) == ["DEF 13.4", "KOM 19.3"]
  expect tab.is_visible("Cuts (5)")
}

// In match 31, D'Souza hits 4, 4, 6 and 6 from KOM 8.1, and the last of them brings up his fifty.
fn fifty_or_three_hits() -> BrowserTab {
  rule = Rule {
    name: "Either",
    joiner: :any_of,
    clauses: [
      :milestone(Milestone { tally: :batter_runs, target: 50 }),
      :sequence(Sequence { event: :boundary, count: 3 }),
    ],
  }

  var plan = plan_of(rule)
  plan.seed = 31
  plan.set_limit(1200)
  tab_with_plan(plan)
}

test "leaving out a four doesn't cut the fifty that an \"any of\" rule also asks for" {
  tab = fifty_or_three_hits()
  mark(tab, "Either at KOM 8.2, in", "Leave out")
  expect tab.is_visible("Either at KOM 8.4, in")
  tab.click(css("[role=tab]", showing: "Clips"))
  [clip] = tab.texts(css(".clip", showing: "KOM 8.")) else panic("there should be one clip")
  expect clip.contains("00:50:58–00:51:09") and clip.contains("KOM 8.4")
  expect clip.contains("Either D'Souza's score went from 45 to 51. Took 11s")

  tab.click(css("[role=tab]", showing: "Cuts"))
  expect tab.texts(css(".cut .why")) == [
    "Either Balls 8.1, 8.2 and 8.3. You left out one of its balls.",
    "Either Balls 7.6, 8.1 and 8.2. You left out one of its balls.",
  ]
}

test "a ball's details say which clause was set aside, and which balls no longer lead up to it" {
  tab = fifty_or_three_hits()
  mark(tab, "Either at KOM 8.2, in", "Leave out")
  tab.click("Either at KOM 8.4, in")
  expect tab.texts(css(".check small")) == [
    "D'Souza's score went from 45 to 51",
    "Balls 8.2, 8.3 and 8.4",
    "Set aside, since you left out one of its balls",
  ]
  tab.click("Previous ball")
  expect tab.texts(css(".check small")).last() == "Balls 8.1, 8.2 and 8.3"
  expect tab.texts(css(".verdict")) == ["Cut You left out one of its balls."]
}

test "a pick whose own ball is left out is cut whole, with all of its reasons" {
  tab = fifty_or_three_hits()
  reason = "Either D'Souza's score went from 45 to 51. Balls 8.2, 8.3 and 8.4."
  expect tab.texts(css(".clip .why")).any(why => why.starts_with(reason))

  mark(tab, "Either at KOM 8.4, in", "Leave out")
  expect tab.is_visible("Either at KOM 8.2, in") and tab.is_visible("Either at KOM 8.3, in")
  tab.click(css("[role=tab]", showing: "Cuts"))
  expect tab.texts(css(".cut .ball small")) == ["KOM 8.2", "KOM 8.3", "KOM 8.4"]
  expect tab.texts(css(".cut .why")) == ["{reason} You left out one of its balls."]
}
