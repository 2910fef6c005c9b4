import ../cricket/ball { Ball }
import ../cricket/commentary { reference }
import ../cricket/game { Game }
import ../cricket/invent { invent }
import ../cricket/squads { Player }

const revenge = extras.first_where(rule => rule.name == "Bowler's revenge") else blank

// Each of the rule's picks in a match, as all of its balls.
fn revenges_in(seed: Int) -> List<Text> {
  game = Game(invent(seed))
  var picks = List<Text>()
  for at, found in revenge.findings(game) {
    if not found.holds { continue }
    picks.push((found.earlier + [at]).map(ball => reference(game.balls[ball])).join(", "))
  }

  picks
}

test "a bowler takes no revenge for a hit off someone else" {
  expect revenges_in(4) == ["KOM 17.1, KOM 17.2", "DEF 7.4, DEF 7.5"]
}

test "a bowler's revenge can come on the first ball of their next over" {
  expect revenges_in(2) == ["DEF 17.6, DEF 19.1"]
}

// This goes forward, and remembers the last ball that each bowler bowled, other than a wide.
test "a revenge is any wicket whose bowler's last ball was hit for four or six" (seed: u8) {
  balls = invent(seed)
  var last_bowled = Map<Player, Ball>(), expected = List<Text>()
  for ball in balls {
    if ball.is_bowlers_wicket()
        and last_bowled.get(ball.bowler) is some(last)
        and last.runs is 4 | 6 {
      expected.push("{reference(last)}, {reference(ball)}")
    }

    if not ball.is_wide() { last_bowled[ball.bowler] = ball }
  }

  expect revenges_in(seed) == expected
}
