import ../cricket/sample { played }
import ../cricket/invent { invent }
import ./clause { Happening, Milestone, Situation }
import ./recipes

test "the ready-made rules read as sentences" {
  expect (recipes.starters + recipes.extras).map(sentence) == [
    "When it's the last ball of the match.",
    "When it makes 3 bowler's wickets running from one bowler.",
    "When a batter's score reaches 50.",
    "When it makes 3 big hits running.",
    "When the ball is a wicket.",
    "When the ball is a six.",
    "When the ball is a four.",
    "When a batter's score reaches 100.",
    "When a partnership reaches 100.",
    "When a bowler's haul of wickets reaches 3.",
    "When the ball is a six and the length of the hit in metres is at least 100.",
    "When the ball is a bowler's wicket and it comes straight after a four or a six from one bowler.",
    "When the ball is a four or a six and the number of balls to go in the chase is at most 18.",
    "When the ball is a dropped catch.",
  ]
}

test "a reason gives the facts behind the clauses that held, and only those" {
  game = played("6 6 6 6 6 6  1 6 6 4")
  clauses = recipes.starters.flat_map(rule => rule.clauses)
  rule = Rule { name: "", clauses, joiner: :any_of }
  expect reason(rule, game, 0) == "The ball is a six."
  expect reason(rule, game, 9)
    == "It's the last ball of the match. Naik's score went from 48 to 52. Balls 1.2, 1.3 and 1.4."
      + " The ball is a four."
}

// Naik hits a six and is bowled, Sawant takes a single, and D'Souza hits a six.
test "each total is explained by whose it is, and how it moved" {
  game = played("6 W 1 6")
  expect Tally.all.map(tally => progress(tally, game, 3)) == [
    "D'Souza's score went from 0 to 6",
    "D'Souza's balls faced went from 0 to 1",
    "D'Souza's sixes went from 0 to 1",
    "D'Souza and Sawant's stand went from 1 to 7",
    "The total went from 7 to 13",
    "Wickets lost stayed at 1",
    "Balls bowled went from 3 to 4",
    "Lakra's wickets stayed at 1",
    "Lakra's runs conceded went from 7 to 13",
    "Runs off the over went from 7 to 13",
  ]
}

test "a milestone is given as a reason on its own ball, and not on the ones after it" {
  game = played("4 4 4 0 4")
  rule = Rule { name: "", clauses: [:milestone(Milestone { tally: :batter_runs, target: 10 })] }
  expect List.filled_by(5, at => reason(rule, game, at))
    == ["", "", "Naik's score went from 8 to 12.", "", ""]
}

test phrase {
  :happening(Happening { event: :dot, is_negated: true }) => "the ball isn't a dot ball"
  :sequence(Sequence { event: :six, count: 3, slack: 2, scope: :batter }) => "it makes 3 sixes in 5 balls with one batter on strike"
  :aftermath(Aftermath { event: :wicket, reach: 4 })      => "it comes within 4 balls of a wicket by anyone"
  :involves(:bedi)                                        => "Gurnoor Bedi is involved"
  :finish(:innings)                                       => "it's the last ball of an innings"
}

test "the evidence is what happened, and not what the clause asked for" {
  game = played("6 0 W")
  clauses: List<Clause> = [
    :aftermath(Aftermath { event: :six, reach: 3 }),
    :situation(Situation { measure: :batter_runs, bound: :at_least, amount: 4 }),
    :situation(Situation { measure: :runs_needed, bound: :at_most, amount: 9 }),
  ]
  expect clauses.map(clause => evidence(clause, clause.finding_at(game, 2), game, 2) else "") == [
    "It follows a six at 0.1",
    "The batter's score so far is 6",
    "That doesn't apply to this ball",
  ]
}

test "a ball that a rule picks always has a reason" (seed: u8, first: Clause, second: Clause) {
  (game, rule) = (Game(invent(seed)), Rule { name: "", clauses: [first, second], joiner: :any_of })
  for at, found in rule.findings(game) {
    if found.holds { expect not reason(rule, game, at).is_empty() }
  }
}
