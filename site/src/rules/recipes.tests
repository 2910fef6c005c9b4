import ../cricket/commentary { reference }
import ../cricket/game { Game }
import ../cricket/invent { invent }

const revenge = extras.first_where(rule => rule.name == "Bowler's revenge") else blank

// Each of the rule's picks in a match, as all of its balls.
fn revenges_in(seed: Int) -> List<Text> {
  game = Game(invent(seed))
  var picks = List<Text>()
  for at, found in revenge.findings(game) {
    if not found.holds { continue }
    picks.push((found.earlier + [at]).map(ball => reference(game.balls[ball])).join(", "))
  }

  picks
}

test "a bowler takes no revenge for a hit off someone else" {
  expect revenges_in(4) == ["KOM 17.1, KOM 17.2", "DEF 7.4, DEF 7.5"]
}

test "a bowler's revenge can come on the first ball of their next over" {
  expect revenges_in(2) == ["DEF 17.6, DEF 19.1"]
}
