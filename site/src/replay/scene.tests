import ../cricket/invent { invent }
import ../cricket/sample { scored }

test "a four ends on the rope, a six beyond it, and anything else inside it" (seed: u8) {
  for ball in invent(seed) {
    end = scene(ball, F64(ball.action.length())).trail.last() else panic("it has been bowled")
    past_rope = distance(end, Point { x: 0.0, y: 0.0 }) - rope
    match ball.runs {
      4 => expect past_rope.abs() < 0.01
      6 => expect past_rope > 1.0
      else => expect past_rope < -1.0
    }
  }
}

test "the batters change ends for an odd number of runs" {
  ends = scored("0 1 2 3 4 lb").map(ball => {
    striker = batters(ball, 5.0)[0]
    striker.at.x < 0.0
  })

  expect ends == [false, true, false, true, false, true]
}

test "the lead-in gives nothing away" {
  bowled = scored("W")[0]
  expect scene(bowled, -1.0).trail.is_empty() and not scene(bowled, 1.0).is_wicket_broken
  expect scene(bowled, 2.0).is_wicket_broken
}
