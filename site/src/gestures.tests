import test_tabs { BoundingBox, BrowserTab, css, open_tab, wait }
import ./page_steps { listed, wide_tab }
import ./rules/recipes

with test_tabs

test "a double click on a rule only opens it, and a later click sets a slider" {
  tab = wide_tab()
  tab.double_click("Edit Three big hits")
  expect (tab.value("Lead-in"), tab.value("Run-on")) == ("7", "6")
  tab.click("All rules")
  tab.double_click("Edit Sixes")
  expect tab.value("Share") == "100"
  expect tab.texts(css(".used b")) == ["5:59"] and tab.is_disabled("Undo")
  wait(1s)
  tab.point_at("Run-on", 2.0, 10.0)
  tab.pointer_down()
  tab.pointer_up()
  expect tab.value("Run-on") == "0"
}

test "a double click on Delete removes one edition, and a later click removes the next" {
  tab = wide_tab()
  tab.double_click("Delete edition")
  expect listed(tab) == ["Short 2:59", "Social 0:55"]
  expect tab.texts(css(".editions [aria-selected=true]")) == ["Short 2:59"]
  wait(1s)
  tab.click("Delete edition")
  expect listed(tab) == ["Social 0:55"]
}

test "quick clicks on the match arrows, Undo and Redo count one each" {
  tab = wide_tab()
  steps = [("Next match", 34), ("Undo", 32), ("Redo", 34), ("Previous match", 32)]
  for (target, number) in steps {
    tab.double_click(target)
    expect tab.texts(css(".outcome"))[0].starts_with("Match {number}:")
  }
}

// The middle of what two boxes share, measured from the first one's corner.
fn shared_point(box: BoundingBox, other: BoundingBox) -> (F64, F64)? {
  (left, right) = (max(box.x, other.x), min(box.x + box.width, other.x + other.width))
  (top, bottom) = (max(box.y, other.y), min(box.y + box.height, other.y + other.height))
  if right - left < 4.0 or bottom - top < 4.0 { return none }
  ((left + right) / 2.0 - box.x, (top + bottom) / 2.0 - box.y)
}

test "whichever control a rule's editor puts under the pointer, a double click leaves it alone" {
  set_time_limit(3m)
  tab = wide_tab()
  var tried = 0
  for rule in recipes.starters {
    card = "Edit {rule.name}"
    card_box = tab.bounding_box(card)
    tab.click(card)
    (opened, controls) =
      (tab.screen(), tab.bounding_boxes(css(".editor :is(button, input, select)")))
    tab.click("All rules")
    for control in controls {
      (x, y) = shared_point(card_box, control) else continue
      wait(1s)
      tab.point_at(card, x, y)
      tab.double_click(card)
      expect tab.screen() == opened and tab.is_focused("All rules")
      tab.click("All rules")
      tried += 1
    }
  }

  expect tried >= 10 and tab.is_disabled("Undo")
}

// Each of these ends with a control that brings up another, or another edition.
const ways: List<List<Text>> = [
  ["Add edition"],
  ["Delete edition"],
  ["Rename edition"],
  ["Ball by ball"],
  ["Ball by ball", "Close"],
  ["Add rule", "Century"],
  ["Edit Wickets"],
  ["Edit Sixes", "Delete rule"],
  ["Edit Sixes", "Add clause", "Milestone"],
  ["Edit Sixes", "Add clause", "Milestone", "Remove clause 1"],
  ["Use Sixes", "Go back to the starter rules"],
  ["Use Sixes", "Go back to the starter rules", "Replace"],
]

fn screen_after(way: [Text], last_click: fn(BrowserTab, Str), browser: Str) -> Text {
  tab = open_tab("/", browser: browser)
  tab.resize(1440, 900)
  for target in way[..way.size - 1] {
    tab.click(target)
    wait(1s)
  }

  last_click(tab, way[way.size - 1])
  tab.screen()
}

test "a double click that brings something up does just what one click does" {
  set_time_limit(3m)
  way = each(ways)
  expect screen_after(way, (tab, target) => tab.double_click(target), "twice")
    == screen_after(way, (tab, target) => tab.click(target), "once")
}

test "so does a double tap, though quick taps on the match arrows count one each" {
  tab = wide_tab()
  for (target, editions) in [("Add edition", 4), ("Delete edition", 3), ("Next match", 3)] {
    for _ in 0..2 { tab.tap(target) }
    expect listed(tab).size == editions
    wait(1s)
  }

  expect tab.texts(css(".outcome"))[0].starts_with("Match 34:")
  tab.tap("Delete edition")
  expect listed(tab).size == 2
}

test "a row of the map is one control, so a quick tap on the next dot opens that one" {
  tab = wide_tab()
  for ball in ["DEF 8.4", "DEF 9.2"] {
    dot = tab.bounding_box("Wickets at {ball}, in")
    tab.finger_down(css(".suite"), dot.x + dot.width / 2.0, dot.y + dot.height / 2.0)
    tab.finger_up()
    expect tab.texts(css(".place"))[0].starts_with("{ball},")
  }
}
