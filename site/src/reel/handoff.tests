import ../cricket/invent { invent }
import ../cricket/sample { played }
import ../rules/one_event { rule_for }
import ../rules/recipes
import ./highlights { assemble }
import ./terms { Terms }

fn seconds_of(time: Str) -> Int {
  var total = 0
  for part in time.split(':') {
    total = 60 * total + (part.to_int() else panic("not a time"))
  }

  total
}

// Ball i has the five seconds from 20 * (i + 1), and the wicket is decided first.
test "both lists are in match order, and a merged clip tells each of its balls" {
  rules = [
    rule_for(:wicket, lead_in: 10, run_on: 3, name: "Outs"),
    rule_for(:four, lead_in: 3, run_on: 5, name: "Fours"),
  ]
  made = assemble(played("4 0 4 W"), rules, Map(), Terms { limit: 60 })
  four = "Naik hits Lakra for four to long-on"
  expect highlights_list(made, "Short").lines() == [
    "No result: Short (0:44)",
    "0:00  KOM 0.1 {four}",
    "0:13  KOM 0.3 {four}; KOM 0.4 Lakra bowls Naik for 8",
  ]
  expect csv.rows(cut_list(made, rules), ',') == [
    ["clip", "reel_in", "source_in", "source_out", "seconds", "story", "picked_by"],
    ["1", "00:00:00", "00:00:17", "00:00:30", "13", "KOM 0.1 {four}", "Fours"],
    [
      "2",
      "00:00:13",
      "00:00:57",
      "00:01:28",
      "31",
      "KOM 0.3 {four}; KOM 0.4 Lakra bowls Naik for 8",
      "Outs; Fours",
    ],
  ]
}

test "an empty reel leaves just the headings" {
  made = assemble(played("4", "6"), [], Map(), Terms { limit: 60 })
  expect highlights_list(made, "Social") == "Deccan Falcons won by 10 wickets: Social (0:00)"
  expect csv.rows(cut_list(made, []), ',').size == 1
}

test "the two lists read back as the same reel, whatever a rule or an edition is called" (
  seed: u8,
  name: Text,
  limit: u8,
) {
  rules = recipes.starters.map(rule => Rule { ..rule, name })
  made = assemble(Game(invent(seed)), rules, Map(), Terms { limit: 30 + 4 * Int(limit) })
  (rows, lines) =
    (csv.rows(cut_list(made, rules), ',')[1..], highlights_list(made, name).lines()[1..])
  expect rows.size == lines.size > 0
  var elapsed = 0, last_out = -1
  for at, row in rows {
    (source_from, source_to) = (seconds_of(row[2]), seconds_of(row[3]))
    expect row.size == 7 and last_out < source_from < source_to
    expect seconds_of(row[1]) == elapsed and row[4] == "{source_to - source_from}"
    (time, rest) = lines[at].cut_text("  ")
    expect seconds_of(time) == elapsed and rest == row[5]
    (elapsed, last_out) = (elapsed + source_to - source_from, source_to)
  }

  expect elapsed == made.length()
  joint = csv.rows(joint_cut_list([NamedReel { name, highlights: made }], rules), ',')[1..]
  expect joint.size == rows.size
  for at, row in joint {
    expect csv.unescape_formula(row[0]) == name and row[1..] == rows[at]
  }
}
