// Builds an innings from a scorer's shorthand, for tests that need to know every ball.
import ../reel/footage { Span }
import ./ball { Ball }
import ./game { Game }
import ./squads { Player, Team }

// The marks are runs, "W" (bowled), "ro" (run out), "wd", "nb" and "lb". Naik and D'Souza open,
// and Lakra and Sastry bowl in turn. Ball i has the five seconds from 20 * (i + 1).
pub fn scored(marks: Str) -> List<Ball> {
  batters = Team.mariners.players()
  var balls = List<Ball>(), striker = 0, partner = 1, legal = 0
  for mark in marks.words() {
    start = 20 * (balls.size + 1)
    ball = marked(mark, Ball {
      over: legal / 6,
      delivery: legal % 6 + 1,
      batter: batters[striker],
      partner: batters[partner],
      bowler: if legal / 6 % 2 == 0 { Player.lakra } else { Player.sastry },
      action: Span { start, end: start + 5 },
    })

    balls.push(ball)
    if ball.wicket is not none { striker = min(10, max(striker, partner) + 1) }
    if ball.runs % 2 == 1 or mark == "lb" { (striker, partner) = (partner, striker) }
    if not ball.is_legal() { continue }
    legal += 1
    if legal % 6 == 0 { (striker, partner) = (partner, striker) }
  }

  balls
}

fn marked(mark: Str, ball: Ball) -> Ball {
  match mark {
    "W" => Ball { ..ball, wicket: :bowled }
    "ro" => Ball { ..ball, wicket: :run_out }
    "wd" => Ball { ..ball, extra: :wide }
    "nb" => Ball { ..ball, extra: :no_ball }
    "lb" => Ball { ..ball, extra: :leg_bye }
    else => Ball { ..ball, runs: mark.to_int() else panic("unknown mark") }
  }
}

// A match of two such innings, in which the Falcons chase.
pub fn played(first: Str, second: Str = "") -> Game {
  var balls = scored(first)
  for ball in scored(second) {
    start = 20 * (balls.size + 1)
    balls.push(Ball {
      ..ball,
      innings: 2,
      batter: opposite(ball.batter),
      partner: opposite(ball.partner),
      bowler: opposite(ball.bowler),
      action: Span { start, end: start + 5 },
    })
  }

  Game(balls)
}

fn opposite(player: Player) -> Player { Player.all[(Int(player) + 11) % 22] }
