import ../cricket/commentary { reference, symbol }
import ../cricket/invent { invent }
import ../cricket/sample { played, scored }
import ../cricket/squads { Player }

// Each sequence that's found, as all of its balls.
fn runs_in(balls: [Ball], sequence: Sequence) -> List<List<Size>> {
  var found = List<List<Size>>()
  for at in 0..balls.size {
    if sequence.ending_at(balls, at) is some(earlier) { found.push(earlier + [at]) }
  }

  found
}

const three_hits = Sequence { event: :boundary, count: 3 }

test "three big hits running are found on the third" {
  expect runs_in(scored("4 6 0 4 6 4 1"), three_hits) == [[3, 4, 5]]
}

test "a fourth hit carries the run on" {
  expect runs_in(scored("4 4 4 6"), three_hits) == [[0, 1, 2], [1, 2, 3]]
}

test "a wide doesn't break a run of hits, but a no-ball that wasn't hit does" {
  expect runs_in(scored("4 wd 4 wd 6"), three_hits) == [[0, 2, 4]]
  expect runs_in(scored("4 nb 4 6"), three_hits).is_empty()
  expect runs_in(scored("wd wd 0 wd"), Sequence { event: :extra, count: 2 }) == [[0, 1]]
}

// The balls of these overs of the Falcons' innings on which a sequence ends.
fn falcons_picks(seed: Int, first_over: Int, last_over: Int, sequence: Sequence) -> List<Text> {
  balls = invent(seed)
  runs_in(balls, sequence)
    .map(run => balls[run[run.size - 1]])
    .filter(ball => ball.batter.team == :falcons and first_over <= ball.over <= last_over)
    .map(ball => "{reference(ball)} {symbol(ball)}")
}

test "a wide counts as a ball that isn't a dot" {
  three_dots = Sequence { event: :dot, count: 3 }
  expect falcons_picks(33, 4, 4, three_dots) == ["DEF 4.4 •"]
  expect falcons_picks(33, 4, 5, Sequence { ..three_dots, slack: 1 }) == ["DEF 4.4 •", "DEF 4.5 •"]
  expect falcons_picks(3, 0, 0, three_hits) == ["DEF 0.5 4"]
}

test "a ball that comes after a wide doesn't come straight after a dot" {
  balls = scored("0 wd 4")
  expect Aftermath { event: :dot, reach: 1 }.cause(balls, 2) is none
  expect Aftermath { event: :dot, reach: 2 }.cause(balls, 2) == 0
}

test "a run doesn't cross the innings break" {
  expect runs_in(played("6 4 4", "4 4").balls, three_hits) == [[0, 1, 2]]
}

test "slack allows that many other balls in all" {
  loose = Sequence { ..three_hits, slack: 1 }
  expect runs_in(scored("4 0 4 4"), loose) == [[0, 2, 3]]
  expect runs_in(scored("4 0 4 0 4"), loose).is_empty()
  expect runs_in(scored("4 4 4 4"), loose) == [[0, 1, 2], [1, 2, 3]]
}

test "a hat-trick can span two of a bowler's overs, and can't include a run out" {
  hat_trick = Sequence { event: :bowlers_wicket, count: 3, scope: :bowler }
  expect runs_in(scored("0 0 0 0 W W  1 1 1 1 1 1  W"), hat_trick) == [[4, 5, 12]]
  expect runs_in(scored("0 0 0 0 W W  W"), hat_trick).is_empty()
  expect runs_in(scored("W ro W"), hat_trick).is_empty()
}

test "one batter's run leaves out the balls that their partner faced" {
  own = Sequence { ..three_hits, scope: :batter }
  expect runs_in(scored("0 0 0 0 4 4  4 1 6"), own) == [[4, 5, 8]]
}

test "an aftermath names the latest cause that's within reach" {
  balls = scored("6 6 0 wd W 0")
  after_six = Aftermath { event: :six, reach: 2 }
  causes = List.filled_by(balls.size, at => after_six.cause(balls, at))
  expect causes == [none, some(0), some(1), some(1), some(1), none]
}

// Naik hits a six off the last ball of Lakra's over, and faces again on the second of Sastry's.
test "an aftermath passes over other players' balls, and stops at the innings break" {
  balls = played("0 0 0 0 0 6  1 0 0 0 0 6  0", "0").balls
  for (scope, at, cause) in [(Scope.anyone, 6, 5), (:batter, 7, 5), (:bowler, 12, 5)] {
    expect Aftermath { event: :six, reach: 1, scope }.cause(balls, at) == cause
    expect Aftermath { event: :six, reach: 12, scope }.cause(balls, 13) is none
  }

  for scope in [Scope.batter, :bowler] {
    expect Aftermath { event: :six, reach: 1, scope }.cause(balls, 6) is none
  }
}

// The model goes forward, and keeps each batter's or bowler's balls in a list of their own.
test "sequences in a whole match agree with a plain model" (seed: u8, sequence: Sequence) {
  balls = invent(seed)
  var lists = Map<(Int, Player?), List<Size>>(), expected = List<List<Size>>()
  for at, ball in balls {
    if ball.is_wide() and sequence.event is not :extra | :dot { continue }
    whose: Player? = match sequence.scope {
      :anyone => none
      :batter => ball.batter
      :bowler => ball.bowler
    }

    edit own = lists.get_or_insert((ball.innings, whose), [])
    own.push(at)
    recent = own[max(0, own.size - sequence.count - sequence.slack)..]
    hits = recent.filter(other => sequence.event.happens_on(balls[other]))
    if hits.has(at) and hits.size >= sequence.count {
      expected.push(hits[hits.size - sequence.count..])
    }
  }

  expect runs_in(balls, sequence) == expected
}

// How many balls gave runs away from `first` up to `last`, leaving out other players' balls.
fn scoring_balls(balls: [Ball], first: Size, last: Size, scope: Scope) -> Int {
  balls[first..last].count(ball => {
    (ball.runs > 0 or ball.extra is not none)
      and (scope != :batter or ball.batter == balls[last].batter)
      and (scope != :bowler or ball.bowler == balls[last].bowler)
  })
}

test "no more balls give runs away among dot balls, or after one, than the clause allows" (
  seed: u8,
  count: Count,
  slack: Slack,
  reach: Reach,
  scope: Scope,
) {
  balls = invent(seed)
  for run in runs_in(balls, Sequence { event: :dot, count, slack, scope }) {
    expect scoring_balls(balls, run[0], run[run.size - 1], scope) <= slack
  }

  for at in 0..balls.size {
    dot = Aftermath { event: :dot, reach, scope }.cause(balls, at) else continue
    expect scoring_balls(balls, dot, at, scope) < reach
  }
}
