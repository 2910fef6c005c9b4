import random
import test_tabs { BrowserTab, browser_only, css, open_tab }
import ./page_steps { tab_with_length, used }

with test_tabs

test "a deleted rule comes back in its place, and goes again" {
  tab = open_tab("/")
  before = tab.texts(css(".title"))
  expect tab.is_disabled("Undo") and tab.is_disabled("Redo")
  tab.click("Edit Fifty up")
  tab.click("Delete rule")
  tab.click("Undo")
  expect tab.texts(css(".title")) == before
  tab.click("Redo")
  expect tab.texts(css(".title"))[2] == "3. Three big hits"
}

fn press_times(tab: BrowserTab, target: Str, times: Int) {
  for _ in 0..times { tab.click(target) }
}

fn match_and_rules(tab: BrowserTab) -> Text {
  "{tab.texts(css(".outcome"))[0].cut(':').0}, {tab.count(css(".title"))} rules"
}

fn expect_deletion_undone_from(last_match: Int) {
  tab = open_tab("/")
  tab.click("Edit Hat-trick")
  tab.click("Delete rule")
  press_times(tab, "Next match", last_match - 32)
  press_times(tab, "Undo", last_match - 32)
  expect match_and_rules(tab) == "Match 32, 6 rules"
  tab.click("Undo")
  expect tab.texts(css(".title"))[1] == "2. Hat-trick" and tab.is_disabled("Undo")
  press_times(tab, "Redo", last_match - 31)
  expect match_and_rules(tab) == "Match {last_match}, 6 rules" and tab.is_disabled("Redo")
}

test "a deleted rule can be had back 200 matches later" {
  set_time_limit(5m)
  expect_deletion_undone_from(232)
}

// This takes five minutes, so it waits for `stet test --browser`.
test "a deleted rule can be had back from the last match" {
  browser_only()
  set_time_limit(20m)
  expect_deletion_undone_from(999)
}

test "a replaced rule can be had back after an arrow key has been held on a slider" {
  set_time_limit(5m)
  tab = open_tab("/")
  for target in ["Add rule", "Century", "All rules", "Go back to the starter rules", "Replace"] {
    tab.click(target)
  }

  tab.focus("Allowed length")
  for (key, end) in [("right", "1200"), ("left", "30"), ("right", "1200")] {
    tab.key_down(key)
    while tab.value("Allowed length") != end { tab.key_repeat(key) }
    tab.key_up(key)
  }

  while not tab.is_visible("Edit Century") { tab.click("Undo") }
  expect tab.value("Allowed length") == "360"
}

type Move = next_match | fill_slot | lengthen | shorten | add_edition | delete_edition | undo | redo

fn make_move(tab: BrowserTab, move: Move) {
  (target, key) = match move {
    :next_match => ("Next match", "enter")
    :fill_slot => ("Fill the slot", "space")
    :lengthen => ("Allowed length", "right")
    :shorten => ("Allowed length", "left")
    :add_edition => ("Add edition", "enter")
    :delete_edition => ("Delete edition", "enter")
    :undo => ("Undo", "enter")
    :redo => ("Redo", "enter")
  }

  if tab.is_enabled(target) { tab.press_in(target, key) }
}

fn saved_text(tab: BrowserTab) -> Text { tab.stored(:local, "plan") else "" }

// The walk is longer than the 1,000 steps that extra/undo keeps unless it's told otherwise.
test "however long the way here, Undo and Redo pass through every plan that was on it" {
  set_time_limit(10m)
  var dice = random.new(1)
  tab = open_tab("/")

  // A plan with no rules is quick to draw.
  tab.store(:local, "plan", `{"seed": 2}`)
  tab.click("Previous match")
  tab.reload()
  var plans: List<Text> = [saved_text(tab)]
  var at = 0
  while at < 1100 {
    move = Move.all[dice.below(Move.all.size)]
    make_move(tab, move)
    match move {
      :undo => at = max(at - 1, 0)
      :redo => at = min(at + 1, plans.size - 1)
      else => if saved_text(tab) != plans[at] {
        at += 1
        plans.truncate(at)
        plans.push(saved_text(tab))
      }
    }

    expect saved_text(tab) == plans[at]
  }

  for earlier in reverse plans[..at] {
    make_move(tab, :undo)
    expect saved_text(tab) == earlier
  }

  expect tab.is_disabled("Undo")
  for later in plans[1..] {
    make_move(tab, :redo)
    expect saved_text(tab) == later
  }

  expect tab.is_disabled("Redo")
}

test "a drag of the slider is one step, and the next drag is another" {
  tab = open_tab("/")
  var lengths: List<Text> = [used(tab)]
  for end in [200.0, 20.0] {
    tab.point_at("Allowed length", 100.0, 10.0)
    tab.pointer_down()
    for x in [150.0, 60.0, end] { tab.point_at("Allowed length", x, 10.0) }
    tab.pointer_up()
    lengths.push(used(tab))
  }

  expect lengths[0] != lengths[1] and lengths[1] != lengths[2]
  tab.click("Undo")
  expect used(tab) == lengths[1]
  tab.click("Undo")
  expect used(tab) == lengths[0] and tab.is_disabled("Undo")
}

test "a drag is one step wherever on the slider it starts" {
  tab = open_tab("/")
  width = tab.bounding_box("Allowed length").width

  // The thumb is about 0.3 of the way along.
  tab.point_at("Allowed length", each(0.3, 0.8) * width, 10.0)
  tab.pointer_down()
  tab.point_at("Allowed length", 20.0, 10.0)
  tab.pointer_up()
  tab.click("Undo")
  expect tab.value("Allowed length") == "360" and tab.is_disabled("Undo")
}

test "undoing the rule that's being edited goes back to the list" {
  tab = open_tab("/")
  tab.click("Add rule")
  tab.click("Century")
  tab.click("Undo")
  expect tab.count(css(".title")) == 7
}

test "the plan survives a reload, and the starter rules can be had back" {
  tab = tab_with_length(75)
  tab.click("Use Hat-trick")
  tab.reload()
  expect used(tab) == "1:10 of 1:15, 5s spare" and not tab.is_checked("Use Hat-trick")
  tab.click("Go back to the starter rules")
  tab.click("Replace")
  expect used(tab) == "1:11 of 1:15, 4s spare"
}

test "two tabs share the plan, and neither can undo the other's work" {
  (first, second) = (open_tab("/"), open_tab("/"))
  first.click("Use Hat-trick")
  second.type("Allowed length", "75")
  expect used(first) == "1:10 of 1:15, 5s spare" and used(second) == used(first)
  expect first.is_disabled("Undo") and not second.is_disabled("Undo")
}

// The page saved this before a "Follows" clause could be from one bowler.
const older_plan = `{"seed":4,"limit":1200,"rules":[{"id":8,"name":"Bowler's revenge","colour":7,`
  + `"is_on":true,"joiner":"all_of","clauses":[`
  + `{"happening":{"event":"bowlers_wicket","is_negated":false}},`
  + `{"aftermath":{"event":"boundary","reach":1}}],"lead_in":3,"run_on":3,"preference":"alternate"}],`
  + `"marked":[{"seed":4,"ball":0,"mark":"pinned"},{"seed":4,"ball":1,"mark":"left_out"}]}`

test "an older plan keeps its picks and its marks, and its \"Follows\" clause is by anyone" {
  tab = open_tab("/")
  tab.store(:local, "plan", older_plan)
  tab.reload()
  expect tab.count(css(".alert")) == 0
  expect tab.texts(css(".summary")) == ["3 of 3 in the reel, adding 1:06"]
  for ball in ["KOM 17.2", "DEF 6.1", "DEF 7.5"] {
    expect tab.is_visible("Bowler's revenge at {ball}, in")
  }

  tab.click("Pinned by you at KOM 0.1, in")
  tab.click("Next ball")
  expect tab.attribute("Leave out", "aria-pressed") == "true"
  tab.click("Edit Bowler's revenge")
  expect tab.value("By whom") == "anyone"
  expect tab.texts(css(".sentence"))[0].ends_with("straight after a four or a six by anyone.")
}

test "a saved plan that's been damaged gives way to the starter" {
  tab = open_tab("/")
  rule = `{"id": 1, "name": "Twin", "clauses": []}`
  tab.store(:local, "plan", each("not json", `{"limit": 99999}`, "\{\"rules\": [{rule}, {rule}]}"))
  tab.reload()
  expect used(tab) == "5:59 of 6:00, 1s spare" and tab.is_visible(unread_notice)
}

const unread_notice = "Your saved plan couldn't be read, so this page is showing the starter rules."

fn download_unread(tab: BrowserTab) -> List<u8> {
  tab.click("Download the unread plan")
  tab.downloads().last()?.body else panic("there should be a download")
}

test "a plan that can't be read is announced and can be downloaded, until that's dismissed" {
  text = `{"seed": 4, "rules": [oops`
  tab = open_tab("/")
  expect not tab.is_visible(unread_notice) and tab.stored_keys(:local).is_empty()
  tab.store(:local, "plan", text, is_heard: false)
  tab.reload()
  expect tab.count(css(".title")) == 7 and tab.is_visible(unread_notice)
  expect download_unread(tab) == text.bytes

  tab.type("Allowed length", "75")
  tab.reload()
  expect tab.is_visible(unread_notice) and download_unread(tab) == text.bytes

  tab.click("Dismiss")
  tab.reload()
  expect not tab.is_visible(unread_notice) and used(tab) == "1:11 of 1:15, 4s spare"
}

test "the notice doesn't call the editor's own rules the starters, and goes from every tab" {
  (first, second) = (open_tab("/"), open_tab("/"))
  first.store(:local, "plan", "oops")
  first.click("Use Fours")
  expect second.texts(css(".alert p"))
    == ["A saved plan couldn't be read, so the rules here took its place."]
  second.click("Dismiss")
  expect first.count(css(".alert")) == 0 and not first.is_checked("Use Fours")
}

test "a text that was dismissed is announced again if it takes the place of later work" {
  tab = open_tab("/")
  tab.store(:local, "plan", "oops")
  tab.click("Dismiss")
  tab.type("Allowed length", "75")
  tab.store(:local, "plan", "oops", is_heard: false)
  tab.reload()
  expect tab.is_visible(unread_notice)
}

test "a second unread plan doesn't take the place of the first" {
  tab = open_tab("/")
  tab.store(:local, "plan", "first")
  tab.store(:local, "plan", "second")
  tab.type("Allowed length", "75")
  tab.reload()
  expect tab.count(css(".alert")) == 2
  tab.click(css(".alert + .alert button", text: "Dismiss"))
  expect download_unread(tab) == "first".bytes
}

test "an unread plan is still offered when the browser can't save" {
  tab = open_tab("/")
  tab.store(:local, "plan", "oops", is_heard: false)
  tab.set_storage_full(true)
  tab.reload()
  tab.type("Allowed length", "75")
  expect download_unread(tab) == "oops".bytes
  tab.set_storage_full(false)
  tab.type("Allowed length", "90")
  tab.reload()
  expect download_unread(tab) == "oops".bytes
}

test "whatever was saved, the download is exactly that text" (tail: Text) {
  set_time_limit(2m)
  text = `{"rules": 7` + tail
  tab = open_tab("/")
  tab.store(:local, "plan", text)
  expect download_unread(tab) == text.bytes
}

type Step = reload | set_length | next_match | undo | work_in_another_tab

test "whatever is done next, only dismissing takes the unread text away" {
  set_time_limit(2m)
  (is_found_while_open, steps) = (each(false, true), [each(Step.all), each(Step.all)])
  text = "\u{feff}आख़िरी गेंद\r\n"
  tab = open_tab("/")
  tab.store(:local, "plan", text, is_heard: is_found_while_open)
  if not is_found_while_open { tab.reload() }
  for step in steps {
    match step {
      :reload => tab.reload()
      :set_length => tab.type("Allowed length", "75")
      :next_match => tab.click("Next match")
      :undo => if tab.is_enabled("Undo") { tab.click("Undo") }
      :work_in_another_tab => open_tab("/").click("Previous match")
    }
  }

  expect tab.is_visible(unread_notice) and download_unread(tab) == text.bytes
  tab.click("Dismiss")
  expect not tab.is_visible(unread_notice)
  tab.reload()
  expect not tab.is_visible(unread_notice)
}

test "the page goes on working when the browser can't save" {
  tab = open_tab("/")
  tab.set_storage_full(true)
  tab.type("Allowed length", "75")
  expect used(tab) == "1:11 of 1:15, 4s spare"
}

test "a name that's typed a letter at a time is one step, and the keys work afterward" {
  tab = open_tab("/")
  tab.click("Edit Sixes")
  tab.type("Rule name", "Maximums")
  tab.click("All rules")
  tab.press("control+z")
  expect tab.texts(css(".title"))[5] == "6. Sixes" and tab.is_disabled("Undo")
  tab.press("control+shift+z")
  expect tab.texts(css(".title"))[5] == "6. Maximums"
  tab.press("?")
  expect tab.texts(css("dialog h2")).has("How it works")
}

test "the notice says that the starters are showing, though Short gives two of them a share" {
  tab = open_tab("/")
  tab.store(:local, "plan", "oops", is_heard: false)
  tab.reload()
  page_steps.open_edition(tab, "Short")
  expect tab.is_visible(unread_notice) and tab.is_visible("Go back to the starter rules")
  tab.click("Use Fours")
  expect tab.texts(css(".alert p"))
    == ["A saved plan couldn't be read, so the rules here took its place."]
  page_steps.open_edition(tab, "Highlights")
  expect tab.is_visible(unread_notice) and not tab.is_visible("Go back to the starter rules")
}
