// Describes a ball in words.
import ./ball { Ball, balls_per_over }
import ./game { Game, Score }

// What a scorer would write in the book.
pub fn symbol(ball: Ball) -> Text {
  if ball.wicket is not none { return "W" }
  match ball.extra {
    some(:wide) => "wd"
    some(:no_ball) => "nb"
    some(:leg_bye) => "lb"
    none => if ball.runs == 0 { "•" } else { "{ball.runs}" }
  }
}

// The side and the ball's number, which tell it from the same ball of the other innings.
pub fn reference(ball: Ball) -> Text { "{ball.batter.team.short} {ball.number()}" }

pub fn overs(balls: Int) -> Text {
  (whole, rest) = (balls / balls_per_over, balls % balls_per_over)
  if rest == 0 { "{whole}" } else { "{whole}.{rest}" }
}

pub fn score_line(score: Score) -> Text { "{score.runs}/{score.wickets}" }

pub fn headline(game: Game, at: Size) -> Text {
  claim not result.has('\n')  // The highlights list has one line for each clip.

  ball = game.balls[at]
  (batter, bowler) = (ball.batter.surname, ball.bowler.surname)
  fielder = ball.fielder?.surname else "a fielder"
  score = game.facts[at].batter_runs.after
  match ball.wicket {
    some(:bowled) => return "{bowler} bowls {batter} for {score}"
    some(:lbw) => return "{bowler} traps {batter} lbw for {score}"
    some(:caught) => return "{batter} caught by {fielder} off {bowler} for {score}"
    some(:stumped) => return "{batter} stumped by {fielder} off {bowler} for {score}"
    some(:run_out) => return "{batter} run out by {fielder} for {score}"
    none => if ball.is_dropped { return "{fielder} drops {batter} off {bowler}" }
  }

  match ball.extra {
    some(:wide) => "{bowler} bowls a wide to {batter}"
    some(:no_ball) => "{bowler} oversteps, bowling to {batter}"
    some(:leg_bye) => "A leg bye off {batter}'s pads"
    none => stroke(ball)
  }
}

fn stroke(ball: Ball) -> Text {
  (batter, bowler, place) = (ball.batter.surname, ball.bowler.surname, region(ball.direction))
  match ball.runs {
    0 => "{bowler} to {batter}, no run"
    4 => "{batter} hits {bowler} for four to {place}"
    6 => "{batter} hits {bowler} for six, {ball.distance}m over {place}"
    else => "{batter} takes {ball.runs} off {bowler} to {place}"
  }
}

table region(direction: Int) -> Str {
  -180..=-116 => "third man"
  -115..=-76  => "point"
  -75..=-36   => "cover"
  -35..=-1    => "long-off"
  0..=35      => "long-on"
  36..=75     => "midwicket"
  76..=115    => "square leg"
  else        => "fine leg"
}
