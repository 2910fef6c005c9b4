import test_tabs { css, open_tab }
import ./cricket/invent { invent }
import ./match_ball { match_count }
import ./page_steps { clip_times, listed, open_edition, used }

// The page saved this before a "Follows" clause could be from one bowler.
const saved_unscoped =
  `{"seed":4,"limit":1200,"rules":[{"id":8,"name":"Bowler's revenge","colour":7,`
    + `"is_on":true,"joiner":"all_of","clauses":[`
    + `{"happening":{"event":"bowlers_wicket","is_negated":false}},`
    + `{"aftermath":{"event":"boundary","reach":1}}],"lead_in":3,"run_on":3,"preference":"alternate"}],`
    + `"marked":[{"seed":4,"ball":0,"mark":"pinned"},{"seed":4,"ball":1,"mark":"left_out"}]}`

test "an older plan keeps its picks and its marks, and its \"Follows\" clause is by anyone"
    with test_tabs {
  tab = open_tab("/")
  tab.store(:local, "plan", saved_unscoped)
  tab.reload()
  expect tab.count(css(".alert")) == 0
  expect tab.texts(css(".summary")) == ["3 of 3 in the reel, adding 1:06"]
  for ball in ["KOM 17.2", "DEF 6.1", "DEF 7.5"] {
    expect tab.is_visible("Bowler's revenge at {ball}, in")
  }

  tab.click("Pinned by you at KOM 0.1, in")
  tab.click("Next ball")
  expect tab.attribute("Leave out", "aria-pressed") == "true"
  tab.click("Edit Bowler's revenge")
  expect tab.value("By whom") == "anyone"
  expect tab.texts(css(".sentence"))[0].ends_with("straight after a four or a six by anyone.")
}

// The page saved this before there were editions. It has the starter rules with "Three big hits"
// off, a length of 3:00, DEF 2.1 pinned and DEF 13.4 left out.
const saved_text = `{"seed":32,"limit":180,"rules":[`
  + `{"id":1,"name":"The finish","colour":0,"is_on":true,"joiner":"all_of","clauses":[`
  + `{"finish":"game"}],"lead_in":8,"run_on":10,"preference":"alternate"},`
  + `{"id":2,"name":"Hat-trick","colour":1,"is_on":true,"joiner":"all_of","clauses":[`
  + `{"sequence":{"event":"bowlers_wicket","count":3,"slack":0,"scope":"bowler"}}],`
  + `"lead_in":5,"run_on":6,"preference":"alternate"},`
  + `{"id":3,"name":"Fifty up","colour":2,"is_on":true,"joiner":"all_of","clauses":[`
  + `{"milestone":{"tally":"batter_runs","target":50}}],`
  + `"lead_in":4,"run_on":7,"preference":"alternate"},`
  + `{"id":4,"name":"Three big hits","colour":3,"is_on":false,"joiner":"all_of","clauses":[`
  + `{"sequence":{"event":"boundary","count":3,"slack":0,"scope":"anyone"}}],`
  + `"lead_in":7,"run_on":6,"preference":"latest"},`
  + `{"id":5,"name":"Wickets","colour":4,"is_on":true,"joiner":"all_of","clauses":[`
  + `{"happening":{"event":"wicket","is_negated":false}}],`
  + `"lead_in":3,"run_on":4,"preference":"alternate"},`
  + `{"id":6,"name":"Sixes","colour":5,"is_on":true,"joiner":"all_of","clauses":[`
  + `{"happening":{"event":"six","is_negated":false}}],`
  + `"lead_in":2,"run_on":2,"preference":"alternate"},`
  + `{"id":7,"name":"Fours","colour":6,"is_on":true,"joiner":"all_of","clauses":[`
  + `{"happening":{"event":"four","is_negated":false}}],`
  + `"lead_in":2,"run_on":1,"preference":"alternate"}],`
  + `"marked":[{"seed":32,"ball":12,"mark":"pinned"},{"seed":32,"ball":84,"mark":"left_out"}]}`

test "an old plan loads with no notice, as one edition with the reel that it had" with test_tabs {
  tab = open_tab("/")
  tab.store(:local, "plan", saved_text, is_heard: false)
  tab.reload()
  expect tab.count(css(".alert")) == 0 and not tab.is_checked("Use Three big hits")
  expect tab.is_visible("Clips (13)") and tab.is_visible("Cuts (52)")
  expect used(tab) == "2:59 of 3:00, 1s spare"
  expect listed(tab) == ["Highlights 2:59"] and tab.is_disabled("Delete edition")
  expect tab.value("Padding limit") == "10" and not tab.is_checked("Fill the slot")
  expect not tab.texts(css(".summary")).any(summary => summary.contains("%"))
  clips = clip_times(tab)
  expect clips[0] == "00:03:29–00:03:42"

  // This saves it in the new form.
  tab.click("Next match")
  tab.click("Previous match")
  tab.reload()
  expect tab.count(css(".alert")) == 0 and clip_times(tab) == clips
}

// The digest came from the program as it was before editions.
test "an old plan has exactly the clips that it had, in every match" {
  set_time_limit(2m)
  var plan = json.decode_saved<Plan>(saved_text), digest = 0
  expect plan.rules == Plan.starter().rules
  for seed in 1..=match_count {
    plan.seed = seed
    for span in plan.highlights(0, Game(invent(seed))).spans {
      digest = ((digest * 10_007 + span.start) * 10_007 + span.end) % 1_000_000_007
    }
  }

  expect digest == 547_492_372
}

// The page saved this before an edition could fill its slot. It has three of the starter rules,
// DEF 13.4 left out, and DEF 2.1 pinned in Short, which is open.
const saved_editions = `{"stet_version":2,"seed":32,"rules":[`
  + `{"id":2,"name":"Hat-trick","colour":1,"joiner":"all_of","clauses":[`
  + `{"sequence":{"event":"bowlers_wicket","count":3,"slack":0,"scope":"bowler"}}],`
  + `"lead_in":5,"run_on":6,"preference":"alternate"},`
  + `{"id":5,"name":"Wickets","colour":4,"joiner":"all_of","clauses":[`
  + `{"happening":{"event":"wicket","is_negated":false}}],`
  + `"lead_in":3,"run_on":4,"preference":"alternate"},`
  + `{"id":6,"name":"Sixes","colour":5,"joiner":"all_of","clauses":[`
  + `{"happening":{"event":"six","is_negated":false}}],`
  + `"lead_in":2,"run_on":2,"preference":"alternate"}],`
  + `"left_out":[{"seed":32,"ball":84}],"editions":[`
  + `{"name":"Highlights","limit":360,"padding_limit":10,"settings":[],"pins":[]},`
  + `{"name":"Short","limit":180,"padding_limit":2,"settings":`
  + `[[4,{"is_on":true,"share":20}],[5,{"is_on":true,"share":40}]],"pins":[{"seed":32,"ball":12}]},`
  + `{"name":"Social","limit":60,"padding_limit":1,"settings":`
  + `[[4,{"is_on":false,"share":100}],[5,{"is_on":true,"share":40}]],"pins":[]}],"open":1}`

// The digest came from the program as it was before an edition could fill its slot.
test "old editions have exactly the clips that they had, in every match" {
  set_time_limit(2m)
  var plan = json.decode_saved<Plan>(saved_editions), digest = 0
  for seed in 1..=match_count {
    plan.seed = seed
    game = Game(invent(seed))
    for place in 0..3 {
      for span in plan.highlights(place, game).spans {
        digest = ((digest * 10_007 + span.start) * 10_007 + span.end) % 1_000_000_007
      }
    }
  }

  expect digest == 933_106_036
}

test "old editions load with no notice, and with the lengths that they had" with test_tabs {
  tab = open_tab("/")
  tab.store(:local, "plan", saved_editions, is_heard: false)
  tab.reload()
  expect tab.count(css(".alert")) == 0
  expect listed(tab) == ["Highlights 3:30", "Short 3:00", "Social 0:56"]
  for name in ["Highlights", "Short", "Social"] {
    open_edition(tab, name)
    expect not tab.is_checked("Fill the slot")
  }
}

test "an old rule loses nothing but its switch" (rule: RuleV1) {
  was = json.encode(PlanV1 { rules: [rule] }).replace(`,"is_on":` + "{rule.is_on}", "")
  expect was.contains(json.encode(rule.without_switch()))
}

type Few = Int where 1 <= it <= 3

test "each match keeps the marks that it had" (drawn: List<(Few, Few, Mark)>, seed: Few) {
  marked = drawn.map(entry => MarkedBall { seed: entry.0, ball: entry.1, mark: entry.2 })
  var plan = json.decode_saved<Plan>(json.encode(PlanV1 { marked }))
  plan.seed = seed
  expect plan.marks(0)
    == Map.of(marked.filter(entry => entry.seed == seed), entry => (entry.ball, entry.mark))
}

test "a saved plan that marks a ball twice goes by the later mark, which one press takes off" {
  marked = [Mark.pinned, :left_out].map(mark => MarkedBall { seed: 1, ball: 5, mark })
  var plan = PlanV1 { seed: 1, marked }.as_one_edition()
  expect plan.marks(0).get(5) == some(:left_out)
  plan.toggle_left_out(5)
  expect plan.left_out.is_empty() and plan.editions[0].pins.is_empty()
}
