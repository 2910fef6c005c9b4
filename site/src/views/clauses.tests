import test_tabs { BrowserTab, css, open_tab, role }
import ../page_steps { enter }

with test_tabs

// Opens a new rule that has one clause of this kind.
fn start_with(kind: Str) -> BrowserTab {
  tab = open_tab("/")
  tab.click("Add rule")
  tab.click("Write your own")
  tab.click("Remove clause 1")
  expect reads(tab) == "It has no clauses, so it picks nothing."
  tab.click("Add clause")
  tab.click(kind)
  tab
}

fn reads(tab: BrowserTab) -> Text { tab.texts(css(".sentence"))[0] }

fn matches(tab: BrowserTab) -> List<Text> { tab.texts(css(".matches")) }

// The scores were 171/8 and 175/3.
test "a clause about the ball can be turned round" {
  tab = start_with("This ball")
  tab.type("Event", "a wicket")
  expect matches(tab) == ["true of 11 balls"]
  tab.type("Is or isn't", "isn't")
  expect reads(tab) == "When the ball isn't a wicket."
}

test "a milestone takes a number that suits its total, and ignores one that can't be used" {
  tab = start_with("Milestone")
  tab.type("Total", "the team's total")
  expect tab.value("Milestone") == "100" and matches(tab) == ["true of 2 balls"]
  enter(tab, "Milestone", "172")
  expect matches(tab) == ["true of 1 ball"]
  for mistake in ["0", "", "fifty", "-3"] {
    enter(tab, "Milestone", mistake)
    expect reads(tab) == "When the team's total reaches 172."
  }
}

test "a milestone that's too large is refused with its range, and the rule still fires at 50" {
  tab = open_tab("/")
  tab.click("Edit Fifty up")
  enter(tab, "Milestone", "1000")
  expect tab.texts(role(:alert)) == ["Enter a whole number from 1 to 999."]
  expect reads(tab) == "When a batter's score reaches 50."
  expect tab.is_visible("Fifty up at DEF 7.4, in")
}

test "each number's field takes all of the range that it gives, and gives it for anything else" {
  (kind, field, least) = each(("Milestone", "Milestone", 1), ("Situation", "Amount", 0))
  (tab, is_entered) = (start_with(kind), each(true, false))
  for mistake in ["{least - 1}", "1000", "abc", "2.5", "99999999999999999999"] {
    for (good, number) in [("{least}", least), ("999", 999), ("५५", 55)] {
      enter(tab, field, good)
      expect reads(tab).ends_with(" {number}.") and tab.count(role(:alert)) == 0
    }

    // Leaving the field refuses a number, just as Enter does.
    tab.type(field, mistake)
    if is_entered { tab.press("enter") } else { tab.click("Rule name") }
    expect tab.texts(role(:alert)) == ["Enter a whole number from {least} to 999."]
    expect reads(tab).ends_with(" 55.")
  }
}

test "a refusal moves nothing, so the click that leaves the field doesn't miss" {
  tab = open_tab("/")
  tab.resize(1280, 900)
  tab.click("Edit Fifty up")
  top = tab.bounding_box("Add clause").y
  tab.type("Milestone", "-1")
  tab.click("Add clause")
  expect tab.count(role(:alert)) == 1 and tab.is_visible("Situation")
  expect tab.bounding_box("Add clause").y == top
}

test "the range stays by the field that refused a number, until that field's number changes" {
  tab = open_tab("/")
  tab.click("Edit Fifty up")
  tab.click("Add clause")
  tab.click("Situation")
  enter(tab, "Milestone", " 60 ")
  enter(tab, "Milestone", "")
  expect tab.texts(css("[aria-label='Clause 1'] [role=alert]"))
    == ["Enter a whole number from 1 to 999."]
  expect tab.count(role(:alert)) == 1 and tab.value("Milestone") == "60"
  tab.click("Undo")
  expect tab.count(role(:alert)) == 0 and tab.value("Milestone") == "50"
}

test "a sequence is built from its count, event, spread and scope" {
  tab = start_with("Sequence")
  tab.type("Event", "wickets")
  expect matches(tab) == ["true of 1 ball"]
  tab.type("How many", "4")
  tab.type("How close together", "in 6 balls")
  tab.type("By whom", "from one bowler")
  expect reads(tab) == "When it makes 4 wickets in 6 balls from one bowler."
  expect matches(tab) == ["true of 0 balls"]
}

test "the other kinds of clause read back as they're set" {
  tab = start_with("Follows")
  expect reads(tab) == "When it comes straight after a six by anyone."
  tab.type("By whom", "with one batter on strike")
  tab.type("How soon", "within 3 balls of")
  tab.type("Event", "a dropped catch")
  for kind in ["Situation", "Player", "Last ball"] {
    tab.click("Add clause")
    tab.click(kind)
  }

  tab.type("Measure", "the speed in km/h")
  tab.type("Comparison", "is at most")
  enter(tab, "Amount", "90")
  tab.type("Player", "Faiz Ansari")
  tab.type("Last ball of", "the match")
  expect reads(tab)
    == "When it comes within 3 balls of a dropped catch with one batter on strike"
      + " and the speed in km/h is at most 90"
      + " and Faiz Ansari is involved and it's the last ball of the match."
}

test "clauses narrow a rule or widen it, and the right one is removed" {
  tab = open_tab("/")
  tab.click("Edit Wickets")
  tab.click("Add clause")
  tab.click("Last ball")
  expect tab.texts(css(".summary"))[0].contains("1 of 1 in")
  tab.type("How clauses combine", "any of these holds")
  expect tab.texts(css(".summary"))[0].contains("12 of 12 in")
  tab.click("Remove clause 1")
  expect reads(tab) == "When it's the last ball of an innings."
}

// D'Souza faces seven balls, takes two catches and drops one.
test "a \"Player\" clause picks a fielder's stumpings, catches and drops" {
  tab = start_with("Player")
  for (player, count, balls) in [
    ("Nihal Shenoy", 2, "DEF 13.4, DEF 13.5"),
    ("Rohan D'Souza", 10, "DEF 2.1, DEF 12.5, DEF 19.6"),
  ] {
    tab.type("Player", player)
    expect matches(tab) == ["true of {count} balls"]
    for ball in balls.split_text(", ") {
      expect tab.count(css("[aria-label^='New rule at {ball},']")) == 1
    }
  }
}
