import ../match_ball { match_count }
import ./game { Game }

test "a seed always gives the same match" {
  expect invent(7) == invent(7) and invent(7) != invent(8)
}

test "an invented match keeps the laws" (seed: u16) {
  balls = invent(seed)
  for number in 1..=2 {
    innings = balls.filter(ball => ball.innings == number)
    expect 0 < innings.count(ball => ball.is_legal()) <= 120
    expect innings.count(ball => ball.wicket is not none) <= 10
  }

  var out = Set<Player>()
  for ball in balls {
    expect ball.batter != ball.partner and ball.bowler.team != ball.batter.team
    expect not out.has(ball.batter) and not out.has(ball.partner)
    if ball.wicket is not none { out.add(ball.batter) }
  }

  for player in Player.all {
    expect balls.count(ball => ball.bowler == player and ball.is_legal()) <= 24
  }
}

test "a chase stops once it's won" (seed: u16) {
  balls = invent(seed)
  runs = [1, 2].map(number => {
    balls[..balls.size - 1].filter(ball => ball.innings == number).sum(ball => ball.total_runs())
  })

  expect runs[1] <= runs[0]
}

// D'Souza is on 48 with the scores level on 139, and hits the ball far enough for two.
test "a batter can't run on to a fifty after the winning run" {
  game = Game(invent(931))
  last = game.facts[game.facts.size - 1]
  expect last.runs_needed() == some(1) and last.batter_runs.before == 48
  expect last.batter_runs.after == 49 and last.team_runs.after == 140
}

test "the recording has a gap between each ball and the next" (seed: u16) {
  balls = invent(seed)
  expect balls[0].action.start >= least_gap
  for at in 1..balls.size {
    expect balls[at].action.start - balls[at - 1].action.end >= least_gap
  }
}

// A saved pin is a seed and a ball's place, so a change here would move it to some other ball.
test "every match that the page offers is the one that saved pins were made on" {
  set_time_limit(2m)
  var checksum = 0
  for seed in 1..=match_count {
    for ball in invent(seed) {
      parts = [Int(ball.batter), Int(ball.bowler), Int(ball.total_runs()), Int(ball.action.start)]
      for part in parts { checksum = (31 * checksum + part) % 1_000_000_007 }
    }
  }

  expect checksum == 695_919_397
}
