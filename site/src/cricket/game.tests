import ./sample { played }

test "a chase counts down the runs and the balls, and a wide uses no ball" {
  game = played("4 6", "wd 4 1")
  expect game.facts.map(facts => facts.runs_needed() else -1) == [-1, -1, 11, 10, 6]
  expect game.facts.map(facts => facts.balls_left() else -1) == [-1, -1, 120, 120, 119]
  expect game.facts.map(facts => facts.ends_innings) == [false, true, false, false, true]
}

test "each innings has its own score" {
  expect played("4 W wd 6", "1 W W").scores() == [
    Score { team: :mariners, runs: 11, wickets: 1, balls: 3 },
    Score { team: :falcons, runs: 1, wickets: 2, balls: 3 },
  ]
}

test "a match is won by runs or by wickets, or is tied" {
  expect played("4 1", "4").outcome() == "Konkan Mariners won by 1 run"
  expect played("4 1", "W 6").outcome() == "Deccan Falcons won by 9 wickets"
  expect played("4", "2 2").outcome() == "Match tied"
}
