import test_tabs { BoundingBox, BrowserTab, css, open_blank_tab, open_tab, wait }
import ../page_steps { used, wide_tab }

with test_tabs

fn phone() -> BrowserTab {
  tab = open_blank_tab()
  tab.add_touch_screen()
  tab.resize(390, 800)
  tab.visit("/")
  tab
}

fn scrolled(tab: BrowserTab) -> F64 { -tab.bounding_box(css(".suite")).y }

// The finger starts this far along the target, from 0 to 1.
fn swipe(tab: BrowserTab, target: Str, along: F64, right: F64 = 0.0, down: F64 = 0.0) {
  box = tab.bounding_box(target)
  (x, y) = (along * box.width, box.height / 2.0)
  tab.finger_down(target, x, y)
  tab.finger_move(target, x + right, y + down)
  tab.finger_up()
}

test "a swipe up from a slider only scrolls, and a drag of its handle is one step" {
  tab = phone()
  for slider in ["Allowed length", "Padding limit"] {
    before = scrolled(tab)
    swipe(tab, slider, 0.5, down: -200.0)
    expect scrolled(tab) > before + 100.0
  }

  expect tab.texts(css(".used, .padding-limit b")) == ["5:59 of 6:00, 1s spare", "10s"]
  expect tab.value("Allowed length") == "360" and tab.is_disabled("Undo")

  // The handle is about 0.3 of the way along.
  swipe(tab, "Allowed length", 0.3, right: 0.7 * tab.bounding_box("Allowed length").width)
  expect used(tab).contains("of 20:00")
  tab.click("Undo")
  expect tab.value("Allowed length") == "360" and tab.is_disabled("Undo")
}

// What's saved, and what every field, button and figure shows.
fn everything(tab: BrowserTab) -> (Text?, Text) { (tab.stored(:local, "plan"), tab.screen()) }

// Scrolls the page to put this field near the middle of the window, and says where it then is.
fn bring_into_view(tab: BrowserTab, fields: Str, place: Size) -> BoundingBox {
  tab.scroll_by(css(".suite"), 0.0, tab.bounding_boxes(fields)[place].y - 400.0)
  wait(1s)
  tab.bounding_boxes(fields)[place]
}

test "a swipe that scrolls changes nothing else, whichever field it starts on" {
  set_time_limit(5m)
  (along, right, down) = each((0.1, 0.0, -120.0), (0.9, -90.0, -100.0), (0.3, 20.0, 120.0))
  tab = phone()

  // This leaves a step each for Undo and Redo.
  for target in ["Next match", "Next match", "Undo", "Edit Three big hits"] { tab.click(target) }
  before = everything(tab)
  fields = css("input, select")
  for place in 0..tab.count(fields) {
    box = bring_into_view(tab, fields, place)
    from = scrolled(tab)
    (x, y) = (box.x + along * box.width, from + box.y + box.height / 2.0)
    tab.finger_down(css(".suite"), x, y)
    tab.finger_move(css(".suite"), x + right, y + down)
    tab.finger_up()
    expect scrolled(tab) != from and everything(tab) == before
  }

  tab.click("Undo")
  expect tab.texts(css(".outcome"))[0].starts_with("Match 32:") and tab.is_disabled("Undo")
}

test "a tap sets a slider, and a drag sets it before the finger lifts" {
  tab = phone()
  swipe(tab, "Padding limit", 0.5, down: -50.0)
  tab.tap("Padding limit")
  expect tab.texts(css(".padding-limit b")) == ["5s"]
  wait(1s)
  tab.finger_down("Padding limit", tab.bounding_box("Padding limit").width / 2.0, 10.0)
  tab.finger_move("Padding limit", 0.0, 30.0)
  expect tab.texts(css(".padding-limit b")) == ["0s"]
  tab.finger_up()
  tab.click("Undo")
  expect tab.value("Padding limit") == "5"
}

test "the keys still work on a slider that a swipe started on" {
  tab = phone()
  swipe(tab, "Allowed length", 0.8, down: -50.0)
  tab.press_in("Allowed length", "right")
  expect used(tab).contains("of 6:15")
}

test "a double tap on a rule leaves alone the slider that comes under the finger" {
  tab = wide_tab()
  card = tab.bounding_box("Edit Three big hits")
  (x, y) = (card.x + card.width / 2.0, card.y + card.height / 2.0)
  for (pause, run_on) in [(0s, "6"), (0s, "6"), (1s, "5")] {
    wait(pause)
    tab.finger_down(css(".suite"), x, y)
    tab.finger_up()
    expect tab.value("Run-on") == run_on
  }
}
