// One condition of a rule, which is tried on every ball of a match.
import json { Json }
import ../cricket/ball { Ball }
import ../cricket/game { Facts, Game }
import ../cricket/squads { Player }
import ../cricket/tally { Tally, is_milestone }
import ./event { Event }
import ./sequence { Aftermath, Sequence }

pub const least_target = 1
pub const least_amount = 0
pub const largest_number = 999

pub type Target = Int where least_target <= it <= largest_number
pub type Amount = Int where least_amount <= it <= largest_number

pub type Clause =
  | happening(Happening)
  | milestone(Milestone)
  | sequence(Sequence)
  | aftermath(Aftermath)
  | situation(Situation)
  | involves(Player)
  | finish(Finish)

pub Clause is Json

pub data Happening { event: Event, is_negated: Bool = false }
pub data Milestone { tally: Tally, target: Target }
pub data Situation { measure: Measure, bound: Bound, amount: Amount }

pub table Bound | label: Str {
  at_least      | "is at least"
  at_most       | "is at most"
  exactly       | "is exactly"
}

pub table Measure | label: Str {
  over            | "the over"
  innings         | "the innings"
  batter_runs     | "the batter's score so far"
  wickets_down    | "the number of wickets down"
  runs_needed     | "the number of runs needed"
  balls_left      | "the number of balls to go in the chase"
  distance        | "the length of the hit in metres"
  speed           | "the speed in km/h"
}

pub table Finish | label: Str {
  game           | "the match"
  innings        | "an innings"
}

// `earlier` has the other balls that a viewer needs to see, such as a sequence's first two.
pub data Finding { holds: Bool, earlier: List<Size> = [] }

// One finding for each ball of the match.
pub fn Clause.findings(self, game: Game) -> List<Finding> {
  claim never panics
  claim result.size == game.balls.size

  // The reel is picked by this function, and explained by `finding_at`.
  claim every at, found in result { found == @finding_at(game, at) }
  claim every at, found in result {
    found.holds == @holds_on(game, at) and found.earlier == @rests_on(game, at)
  }

  // Milestones are found in one pass, since each total builds on the one before.
  if self is :milestone(goal) {
    return goal.tally.milestones(game.balls, goal.target).map(holds => Finding { holds })
  }

  List.filled_by(game.balls.size, at => @finding_at(game, at))
}

pub fn Clause.finding_at(self, game: Game, at: Size) -> Finding {
  require at < game.balls.size
  claim never panics
  claim result.holds == @holds_on(game, at) and result.earlier == @rests_on(game, at)

  // A clause only brings in balls that came before this one, in the same innings.
  claim every other in result.earlier {
    result.holds and other < at and game.balls[other].innings == game.balls[at].innings
  }

  ball = game.balls[at]
  holds = match self {
    :sequence(run) => return resting_on(run.ending_at(game.balls, at))
    :aftermath(after) =>
      return resting_on(after.cause(game.balls, at).map(cause => List.filled(1, cause)))
    :milestone(goal) => goal.tally.milestones(game.balls, goal.target)[at]
    :happening(asked) => asked.event.happens_on(ball) != asked.is_negated
    :situation(asked) => asked.holds_at(game, at)
    :involves(player) =>
      ball.batter == player or ball.bowler == player or ball.fielder == some(player)
    :finish(:innings) => game.facts[at].ends_innings
    :finish(:game) => at == game.balls.size - 1
  }

  Finding { holds }
}

pub spec fn Clause.holds_on(self, game: Game, at: Size) -> Bool {
  ball = game.balls[at]
  match self {
    :milestone(goal) => is_milestone(goal.tally, game.balls, goal.target, at)
    :sequence(run) => run.ends_at(game.balls, at)
    :aftermath(after) => after.causes(game.balls, at).size > 0
    :happening(asked) => if asked.is_negated {
      not asked.event.happens_on(ball)
    } else {
      asked.event.happens_on(ball)
    }
    :situation(asked) => asked.is_met(game.balls[at], game.facts[at])
    :involves(player) =>
      player == ball.batter or player == ball.bowler or some(player) == ball.fielder
    :finish(:innings) => game.facts[at].ends_innings
    :finish(:game) => at + 1 == game.balls.size
  }
}

spec fn Situation.is_met(self, ball: Ball, facts: Facts) -> Bool {
  match @measure {
    :over => @allows(ball.over + 1)
    :innings => @allows(ball.innings)
    :batter_runs => @allows(facts.batter_runs.before)
    :wickets_down => @allows(facts.team_wickets.before)
    :runs_needed => facts.target is some(target) and @allows(target - facts.team_runs.before)
    :balls_left => facts.target is not none and @allows(120 - facts.team_balls.before)
    :distance => ball.distance > 0 and ball.extra != some(:leg_bye) and @allows(ball.distance)
    :speed => @allows(ball.speed)
  }
}

spec fn Situation.allows(self, value: Int) -> Bool {
  value == @amount
    or (@bound == :at_least and value > @amount)
    or (@bound == :at_most and value < @amount)
}

// The earlier balls that make a clause hold, in match order.
pub spec fn Clause.rests_on(self, game: Game, at: Size) -> [Size] {
  opaque

  if not @holds_on(game, at) { return [] }
  match self {
    :sequence(run) => run.hits_before(game.balls, at)[..run.count - 1].reversed()
    :aftermath(after) => after.causes(game.balls, at)[..1]
    else => []
  }
}

fn resting_on(balls: List<Size>?) -> Finding {
  Finding { holds: balls is not none, earlier: balls else [] }
}

fn Situation.holds_at(self, game: Game, at: Size) -> Bool {
  value = @measure.value_at(game, at) else return false
  match @bound {
    :at_least => value >= @amount
    :at_most => value <= @amount
    :exactly => value == @amount
  }
}

// Scores are as they stand when the bowler runs in. There's no value for a chase's figures in the
// first innings, or for the length of a ball that wasn't hit.
pub fn Measure.value_at(self, game: Game, at: Size) -> Int? {
  (ball, facts) = (game.balls[at], game.facts[at])
  match self {
    :over => ball.over + 1
    :innings => ball.innings
    :batter_runs => facts.batter_runs.before
    :wickets_down => facts.team_wickets.before
    :runs_needed => facts.runs_needed()
    :balls_left => facts.balls_left()
    :distance => if ball.distance > 0 and ball.extra != some(:leg_bye) {
      some(ball.distance)
    } else {
      none
    }
    :speed => ball.speed
  }
}
