import test_tabs { BrowserTab, css, open_tab }

with test_tabs

const hat_trick: List<Text> = [
  "Ansari bowls Thomas for 6",
  "Raju stumped by Shenoy off Ansari for 0",
  "Hegde stumped by Shenoy off Ansari for 0",
]

fn mark(browser: BrowserTab, dot: Str, button: Str) {
  browser.click(dot)
  browser.click(button)
}

test "a sequence with a ball left out is listed whole among the cuts, and is cut everywhere else" {
  browser = open_tab("/")
  mark(browser, "Wickets at DEF 13.3, in", "Leave out")
  browser.click(css("[role=tab]", showing: "Cuts"))
  expect browser.texts(css(".cut:first-child .headline")) == hat_trick
  expect browser.texts(css(".cut .why"))[0].starts_with(
    "Hat-trick Balls 13.3, 13.4 and 13.5. You left out one of its balls. The ball itself is still in clip"
  )
  expect browser.is_visible("Hat-trick at DEF 13.5, cut")
    and browser.is_visible("Wickets at DEF 13.5, in")
  expect browser.texts(css(".summary"))[1] == "0 of 1 in the reel, adding 0s"

  // The ball that was left out is on the monitor, and no rule takes the credit for it.
  expect browser.texts(css(".caption .words")) == [hat_trick[0]]
  expect browser.count(css(".caption .source")) == 0
}

// With the length at its longest, only the marks keep a pick out.
test "several pins and leave-outs all hold together, after a reload and in what's exported" {
  browser = open_tab("/")
  browser.type("Allowed length", "1200")
  mark(browser, "Wickets at DEF 13.3, in", "Leave out")
  mark(browser, "Wickets at DEF 13.4, in", "Pin")
  mark(browser, "Wickets at DEF 13.5, in", "Leave out")
  mark(browser, "The finish at KOM 19.4, in", "Leave out")
  browser.click("Previous ball")
  browser.click("Pin")
  browser.reload()
  browser.click("Export")
  browser.click("Copy the highlights list")
  list = browser.copied() else ""
  balls = ["DEF 13.3", "DEF 13.4", "DEF 13.5", "KOM 19.3", "KOM 19.4"]
  expect balls.filter(ball => list.contains(ball)) == ["DEF 13.4", "KOM 19.3"]
  expect browser.is_visible("Cuts (5)")
}
