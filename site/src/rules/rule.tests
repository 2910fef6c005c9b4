import ../cricket/sample { played }
import ./clause { Bound, Happening, Measure, Milestone, Situation }
import ./event { Event }
import ./sequence { Sequence }

fn picked(game: Game, clauses: List<Clause>, joiner: Joiner = :all_of) -> List<Int> {
  findings = Rule { name: "", clauses, joiner }.findings(game)
  List.filled_by(findings.size, at => Int(at)).filter(at => findings[at].holds)
}

fn ball_is(event: Event) -> Clause { :happening(Happening { event }) }

fn when(measure: Measure, bound: Bound, amount: Int) -> Clause {
  :situation(Situation { measure, bound, amount })
}

test "each event picks its own balls" {
  game = played("0 4 6 W ro wd lb 1")
  expect picked(game, [ball_is(:boundary)]) == [1, 2]
  expect picked(game, [ball_is(:four)]) == [1]
  expect picked(game, [ball_is(:six)]) == [2]
  expect picked(game, [ball_is(:wicket)]) == [3, 4]
  expect picked(game, [ball_is(:bowlers_wicket)]) == [3]
  expect picked(game, [ball_is(:bowled)]) == [3]
  expect picked(game, [ball_is(:run_out)]) == [4]
  expect picked(game, [ball_is(:dot)]) == [0, 3, 4]
  expect picked(game, [ball_is(:extra)]) == [5, 6]
  expect picked(game, [:happening(Happening { event: :dot, is_negated: true })]) == [1, 2, 5, 6, 7]
}

test "clauses are joined by all or by any, and none at all picks nothing" {
  game = played("4 6 6 W")
  ten = Clause.milestone(Milestone { tally: :batter_runs, target: 10 })
  expect picked(game, [ball_is(:six), ten]) == [1]
  expect picked(game, [ball_is(:wicket), ten], joiner: :any_of) == [1, 3]
  expect picked(game, []).is_empty() and picked(game, [], joiner: :any_of).is_empty()
}

test "a milestone isn't saved up for a later ball that suits the other clauses" {
  ten = Clause.milestone(Milestone { tally: :batter_runs, target: 10 })
  expect picked(played("6 4 6"), [ten, ball_is(:six)]).is_empty()
}

test "a situation is judged as the bowler runs in" {
  game = played("4 4 W 0 0 0 6", "6 6 4")
  expect picked(game, [when(:batter_runs, :at_least, 8)]) == [2, 9]
  expect picked(game, [when(:wickets_down, :exactly, 1)]) == [3, 4, 5, 6]
  expect picked(game, [when(:over, :exactly, 2)]) == [6]
  expect picked(game, [when(:innings, :exactly, 2)]) == [7, 8, 9]
}

test "a clause about the chase never holds in the first innings" {
  game = played("4 4 6", "6 6 4")
  expect picked(game, [when(:runs_needed, :at_most, 9)]) == [4, 5]
  expect picked(game, [when(:balls_left, :at_most, 119)]) == [4, 5]
}

test "a player is involved by facing or bowling, and not by standing at the other end" {
  game = played("1 0 0 0 0 0 0")
  expect picked(game, [:involves(:naik)]) == [0, 6]
  expect picked(game, [:involves(:sastry)]) == [6]
}

test "the last ball of an innings, and of the match" {
  game = played("1 1", "4")
  expect picked(game, [:finish(:innings)]) == [1, 2]
  expect picked(game, [:finish(:game)]) == [2]
}

test "a rule passes on the earlier balls of its sequence" {
  pair = Clause.sequence(Sequence { event: :boundary, count: 2 })
  findings = Rule { name: "", clauses: [pair, ball_is(:six)] }.findings(played("4 4 6"))
  expect findings[1] == Finding { holds: false }
  expect findings[2] == Finding { holds: true, earlier: [1] }
}

test "catches, drops, fielders, lengths and speeds come from the record" {
  var balls = copy played("W 1 6 lb").balls
  (balls[0].wicket, balls[0].fielder, balls[0].speed) = (some(:caught), some(:bedi), 146)
  (balls[1].is_dropped, balls[1].fielder) = (true, some(:goud))
  (balls[2].distance, balls[3].distance) = (101, 12)
  game = Game(balls)
  expect picked(game, [ball_is(:catch_taken)]) == [0]
  expect picked(game, [ball_is(:dropped_catch)]) == [1]
  expect picked(game, [:involves(:goud)]) == [1]
  expect picked(game, [when(:speed, :at_least, 146)]) == [0]
  expect picked(game, [when(:distance, :at_most, 101)]) == [2]
}
