import test_tabs { css, open_tab, wait }

with test_tabs

test "the record can be searched, and gives each ball's facts and fate" {
  tab = open_tab("/")
  tab.click("Ball by ball")
  tab.type(css("dialog input[type=search]"), "Varma fifty")
  wait(1s)
  cells = tab.texts(css("dialog tbody td"))
  expect cells.size == 9 and cells[1] == "DEF 7.4" and cells[4] == "50"
  expect cells[7..] == ["Fifty up, Fours", "In"]
}

test "a ball that no rule picked can be opened from the record" {
  tab = open_tab("/")
  tab.click("Ball by ball")
  expect tab.texts(css("dialog .badge"))[..5]
    == ["Not picked", "Cut", "Not picked", "Not picked", "In"]
  tab.click(css("dialog tbody tr:nth-child(1) .story"))
  expect tab.count(css("dialog")) == 0 and tab.texts(css(".place")) == ["DEF 0.1, not in the reel"]
}

test "a row has the totals as they stood after its ball" {
  tab = open_tab("/")
  tab.click("Ball by ball")
  expect tab.texts(css("dialog tbody tr:nth-child(15) td"))[3..]
    == ["26/1", "18", "19", "1", "Sixes", "Cut"]
}

test "the first ball of a sequence is put down to its rule too" {
  tab = open_tab("/")
  tab.click("Ball by ball")
  tab.type(css("dialog input[type=search]"), "Ansari bowls Thomas")
  wait(1s)
  expect tab.texts(css("dialog tbody td"))[7..] == ["Hat-trick, Wickets", "In"]
}
