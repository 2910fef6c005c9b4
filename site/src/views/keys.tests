import test_tabs { css, open_tab }

with test_tabs

test "the keys move through the reel, leave a ball out, and undo that" {
  tab = open_tab("/")
  tab.press("x")
  expect tab.is_disabled("Undo")
  for key in ["l", "l", "x"] { tab.press(key) }
  expect not tab.texts(css(".clip .headline")).has("Varma hits Ansari for four to cover")
  tab.press("control+z")
  expect tab.texts(css(".clip .headline"))[1] == "Varma hits Ansari for four to cover"
  for key in ["j", "j", "p"] { tab.press(key) }
  expect tab.is_visible("Pinned by you at DEF 0.5, in")
  tab.press("k")
  expect tab.is_visible("Pause")
}

test "a field or a select keeps its own keys" {
  tab = open_tab("/")
  tab.click("Edit Sixes")
  for field in ["Rule name", "If its picks don't all fit, take"] {
    tab.press_in(field, "k")
    expect tab.is_visible("Play")
  }
}

test "the help opens and closes" {
  tab = open_tab("/")
  tab.click("How it works")
  expect tab.is_visible("Play or pause")
  tab.press("escape")
  expect not tab.is_visible("Play or pause")
}
