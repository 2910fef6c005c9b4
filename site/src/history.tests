import random
import test_tabs { BrowserTab, browser_only, css, open_tab }
import ./page_steps { used }

with test_tabs

test "a deleted rule comes back in its place, and goes again" {
  tab = open_tab("/")
  before = tab.texts(css(".title"))
  expect tab.is_disabled("Undo") and tab.is_disabled("Redo")
  tab.click("Edit Fifty up")
  tab.click("Delete rule")
  tab.click("Undo")
  expect tab.texts(css(".title")) == before
  tab.click("Redo")
  expect tab.texts(css(".title"))[2] == "3. Three big hits"
}

fn press_times(tab: BrowserTab, target: Str, times: Int) {
  for _ in 0..times { tab.click(target) }
}

fn match_and_rules(tab: BrowserTab) -> Text {
  "{tab.texts(css(".outcome"))[0].cut(':').0}, {tab.count(css(".title"))} rules"
}

fn expect_deletion_undone_from(last_match: Int) {
  tab = open_tab("/")
  tab.click("Edit Hat-trick")
  tab.click("Delete rule")
  press_times(tab, "Next match", last_match - 32)
  press_times(tab, "Undo", last_match - 32)
  expect match_and_rules(tab) == "Match 32, 6 rules"
  tab.click("Undo")
  expect tab.texts(css(".title"))[1] == "2. Hat-trick" and tab.is_disabled("Undo")
  press_times(tab, "Redo", last_match - 31)
  expect match_and_rules(tab) == "Match {last_match}, 6 rules" and tab.is_disabled("Redo")
}

test "a deleted rule can be had back 200 matches later" {
  set_time_limit(5m)
  expect_deletion_undone_from(232)
}

// This takes five minutes, so it waits for `stet test --browser`.
test "a deleted rule can be had back from the last match" {
  browser_only()
  set_time_limit(20m)
  expect_deletion_undone_from(999)
}

test "a replaced rule can be had back after an arrow key has been held on a slider" {
  set_time_limit(5m)
  tab = open_tab("/")
  for target in ["Add rule", "Century", "All rules", "Go back to the starter rules", "Replace"] {
    tab.click(target)
  }

  tab.focus("Allowed length")
  for (key, end) in [("right", "1200"), ("left", "30"), ("right", "1200")] {
    tab.key_down(key)
    while tab.value("Allowed length") != end { tab.key_repeat(key) }
    tab.key_up(key)
  }

  while not tab.is_visible("Edit Century") { tab.click("Undo") }
  expect tab.value("Allowed length") == "360"
}

type Move = next_match | fill_slot | lengthen | shorten | add_edition | delete_edition | undo | redo

fn make_move(tab: BrowserTab, move: Move) {
  (target, key) = match move {
    :next_match => ("Next match", "enter")
    :fill_slot => ("Fill the slot", "space")
    :lengthen => ("Allowed length", "right")
    :shorten => ("Allowed length", "left")
    :add_edition => ("Add edition", "enter")
    :delete_edition => ("Delete edition", "enter")
    :undo => ("Undo", "enter")
    :redo => ("Redo", "enter")
  }

  if tab.is_enabled(target) { tab.press_in(target, key) }
}

fn saved_text(tab: BrowserTab) -> Text { tab.stored(:local, "plan") else "" }

// The walk is longer than the 1,000 steps that extra/undo keeps unless it's told otherwise.
test "however long the way here, Undo and Redo pass through every plan that was on it" {
  set_time_limit(10m)
  var dice = random.new(1)
  tab = open_tab("/")

  // A plan with no rules is quick to draw.
  tab.store(:local, "plan", `{"seed": 2}`)
  tab.click("Previous match")
  tab.reload()
  var plans: List<Text> = [saved_text(tab)]
  var at = 0
  while at < 1100 {
    move = Move.all[dice.below(Move.all.size)]
    make_move(tab, move)
    match move {
      :undo => at = max(at - 1, 0)
      :redo => at = min(at + 1, plans.size - 1)
      else => if saved_text(tab) != plans[at] {
        at += 1
        plans.truncate(at)
        plans.push(saved_text(tab))
      }
    }

    expect saved_text(tab) == plans[at]
  }

  for earlier in reverse plans[..at] {
    make_move(tab, :undo)
    expect saved_text(tab) == earlier
  }

  expect tab.is_disabled("Undo")
  for later in plans[1..] {
    make_move(tab, :redo)
    expect saved_text(tab) == later
  }

  expect tab.is_disabled("Redo")
}

test "a drag of the slider is one step, and the next drag is another" {
  tab = open_tab("/")
  var lengths: List<Text> = [used(tab)]
  for end in [200.0, 20.0] {
    tab.point_at("Allowed length", 100.0, 10.0)
    tab.pointer_down()
    for x in [150.0, 60.0, end] { tab.point_at("Allowed length", x, 10.0) }
    tab.pointer_up()
    lengths.push(used(tab))
  }

  expect lengths[0] != lengths[1] and lengths[1] != lengths[2]
  tab.click("Undo")
  expect used(tab) == lengths[1]
  tab.click("Undo")
  expect used(tab) == lengths[0] and tab.is_disabled("Undo")
}

test "a drag is one step wherever on the slider it starts" {
  tab = open_tab("/")
  width = tab.bounding_box("Allowed length").width

  // The thumb is about 0.3 of the way along.
  tab.point_at("Allowed length", each(0.3, 0.8) * width, 10.0)
  tab.pointer_down()
  tab.point_at("Allowed length", 20.0, 10.0)
  tab.pointer_up()
  tab.click("Undo")
  expect tab.value("Allowed length") == "360" and tab.is_disabled("Undo")
}

test "undoing the rule that's being edited goes back to the list" {
  tab = open_tab("/")
  tab.click("Add rule")
  tab.click("Century")
  tab.click("Undo")
  expect tab.count(css(".title")) == 7
}

test "a name that's typed a letter at a time is one step, and the keys work afterward" {
  tab = open_tab("/")
  tab.click("Edit Sixes")
  tab.type("Rule name", "Maximums")
  tab.click("All rules")
  tab.press("control+z")
  expect tab.texts(css(".title"))[5] == "6. Sixes" and tab.is_disabled("Undo")
  tab.press("control+shift+z")
  expect tab.texts(css(".title"))[5] == "6. Maximums"
  tab.press("?")
  expect tab.texts(css("dialog h2")).has("How it works")
}

test "a press in a field, or leaving it, ends a burst of typing" {
  tab = open_tab("/")
  tab.click("Edit Sixes")
  tab.type("Rule name", "Big")
  if each(true, false) { tab.click("Rule name") } else { tab.focus("All rules") }
  tab.type("Rule name", "Bigger")
  tab.click("Undo")
  expect tab.value("Rule name") == "Big"
  tab.click("Undo")
  expect tab.value("Rule name") == "Sixes" and tab.is_disabled("Undo")
}
