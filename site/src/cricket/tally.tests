import ./sample { scored }

fn totals(tally: Tally, marks: Str) -> List<Int> {
  tally.steps(scored(marks)).map(step => step.after)
}

fn fired(tally: Tally, target: Int, marks: Str) -> List<Int> {
  var found = List<Int>()
  for at, is_reached in tally.milestones(scored(marks), target) {
    if is_reached { found.push(at) }
  }

  found
}

test "extras go to the team, and not to the batter" {
  marks = "4 wd nb 6 lb 2"
  expect totals(:team_runs, marks) == [4, 5, 6, 12, 13, 15]
  expect totals(:batter_runs, marks) == [4, 4, 4, 10, 10, 2]
  expect totals(:batter_balls, marks) == [1, 1, 2, 3, 4, 1]
  expect totals(:batter_sixes, marks) == [0, 0, 0, 1, 1, 0]
  expect totals(:team_balls, marks) == [1, 1, 1, 2, 3, 4]
  expect totals(:bowler_runs, marks) == [4, 5, 6, 12, 12, 14]
}

test "a partnership goes on when the batters cross, and ends with a wicket" {
  expect totals(:partnership, "1 4 wd W 2") == [1, 5, 6, 6, 2]
}

test "a run out is the team's wicket, and not the bowler's" {
  expect totals(:team_wickets, "W ro W") == [1, 2, 3]
  expect totals(:bowler_wickets, "W ro W") == [1, 1, 2]
}

test "an over's runs start again with the next over" {
  expect totals(:over_runs, "2 2 wd 2 2 2 2 4") == [2, 4, 5, 7, 9, 11, 13, 4]
}

test "a milestone fires on the ball that reaches it, and not while the score stays there" {
  expect fired(:batter_runs, 10, "4 6 0 wd 4") == [1]
}

test "a milestone fires on the ball that jumps over it" {
  expect fired(:batter_runs, 10, "4 4 6 4") == [2]
}

test "each batter has a milestone of their own" {
  expect fired(:batter_runs, 5, "4 1 6 1 4") == [1, 2]
  expect fired(:batter_runs, 50, "4 1 6").is_empty()
}

// The claims take `gain` as given. The columns are the batter's runs, balls and sixes, the stand,
// the team's runs, wickets and balls, the bowler's wickets and runs, and the over's runs.
fn gains(mark: Str) -> List<Int> { Tally.all.map(tally => Int(tally.gain(scored(mark)[0]))) }

test gains {
  "0"  => [0, 1, 0, 0, 0, 0, 1, 0, 0, 0]
  "3"  => [3, 1, 0, 3, 3, 0, 1, 0, 3, 3]
  "4"  => [4, 1, 0, 4, 4, 0, 1, 0, 4, 4]
  "5"  => [5, 1, 0, 5, 5, 0, 1, 0, 5, 5]
  "6"  => [6, 1, 1, 6, 6, 0, 1, 0, 6, 6]
  "wd" => [0, 0, 0, 1, 1, 0, 0, 0, 1, 1]
  "nb" => [0, 1, 0, 1, 1, 0, 0, 0, 1, 1]
  "lb" => [0, 1, 0, 1, 1, 0, 1, 0, 0, 1]
  "W"  => [0, 1, 0, 0, 0, 1, 1, 1, 0, 0]
  "ro" => [0, 1, 0, 0, 0, 1, 1, 0, 0, 0]
}
