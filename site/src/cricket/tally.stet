// The running totals that a scorer keeps, and the milestones that they reach.
import json { Json }
import ./ball { Ball }

pub type Tally =
  | batter_runs
  | batter_balls
  | batter_sixes
  | partnership
  | team_runs
  | team_wickets
  | team_balls
  | bowler_wickets
  | bowler_runs
  | over_runs

pub Tally is Json

// Whose total a ball goes to. Each side bats once, so a player needs no innings.
pub fn Tally.owner(self, ball: Ball) -> (Int, Int) {
  (batter, partner) = (Int(ball.batter), Int(ball.partner))
  match self {
    :batter_runs | :batter_balls | :batter_sixes => (batter, 0)
    :partnership => (min(batter, partner), max(batter, partner))
    :team_runs | :team_wickets | :team_balls => (ball.innings, 0)
    :bowler_wickets | :bowler_runs => (Int(ball.bowler), 0)
    :over_runs => (ball.innings, ball.over)
  }
}

// Two balls go to the same total just when a scorer would say so.
pub proof fn owners_are_told_apart(tally: Tally, a: Ball, b: Ball) {
  claim (tally.owner(a) == tally.owner(b)) == match tally {
    :batter_runs | :batter_balls | :batter_sixes => a.batter == b.batter
    :partnership => (a.batter == b.batter and a.partner == b.partner)
      or (a.batter == b.partner and a.partner == b.batter)
    :team_runs | :team_wickets | :team_balls => a.innings == b.innings
    :bowler_wickets | :bowler_runs => a.bowler == b.bowler
    :over_runs => a.innings == b.innings and a.over == b.over
  }
}

// What a ball adds to that total.
pub fn Tally.gain(self, ball: Ball) -> Size {
  match self {
    :batter_runs => ball.runs
    :batter_balls => Int(not ball.is_wide())
    :batter_sixes => Int(ball.runs == 6)
    :partnership | :team_runs | :over_runs => ball.total_runs()
    :team_wickets => Int(ball.wicket is not none)
    :team_balls => Int(ball.is_legal())
    :bowler_wickets => Int(ball.is_bowlers_wicket())
    :bowler_runs => if ball.extra == some(:leg_bye) { 0 } else { ball.total_runs() }
  }
}

pub type Total = Int where it >= 0

// A total just before a ball, and just after it.
pub data Step { before: Total, after: Total }

pub fn Tally.steps(self, balls: [Ball]) -> List<Step> {
  claim result.size == balls.size
  claim every i, step in result { is_step(step, self, balls, i) }

  var totals = Map<(Int, Int), Int>(), steps = List<Step>()
  for at, ball in balls {
    invariant every owner: (Int, Int) {
      (totals.get(owner) else 0) == total(self, balls[..at], owner)
    }

    before = totals.get(@owner(ball)) else 0
    after = before + @gain(ball)
    totals[@owner(ball)] = after
    steps.push(Step { before, after })
  }

  steps
}

// The figures that explain one ball, which straddle a target just when the ball is its milestone.
pub fn Tally.step_at(self, balls: [Ball], at: Size) -> Step {
  require at < balls.size
  claim result.before == total(self, balls[..at], @owner(balls[at]))
  claim result.after == total(self, balls[..at + 1], @owner(balls[at]))
  claim every target: Int {
    is_milestone(self, balls, target, at) == (result.before < target <= result.after)
  }

  @steps(balls[..at + 1])[at]
}

// Says of each ball whether it's the one on which its owner's total reaches or passes the target.
pub fn Tally.milestones(self, balls: [Ball], target: Int) -> List<Bool> {
  claim result.size == balls.size
  claim every at, is_reached in result { is_reached == is_milestone(self, balls, target, at) }

  // Nobody has the same milestone twice.
  claim every later in 0..balls.size {
    every earlier in 0..later {
      if result[earlier] and result[later] { @owner(balls[earlier]) != @owner(balls[later]) }
    }
  }

  proof never_twice(self, balls, target)
  @steps(balls).map(step => step.before < target <= step.after)
}

pub spec fn total(tally: Tally, balls: [Ball], owner: (Int, Int)) -> Int {
  balls.sum(ball => if tally.owner(ball) == owner { tally.gain(ball) } else { 0 })
}

pub spec fn is_step(step: Step, tally: Tally, balls: [Ball], at: Int) -> Bool {
  step.before == total(tally, balls[..at], tally.owner(balls[at]))
    and step.after == step.before + tally.gain(balls[at])
}

pub spec fn is_milestone(tally: Tally, balls: [Ball], target: Int, at: Int) -> Bool {
  owner = tally.owner(balls[at])
  total(tally, balls[..at], owner) < target <= total(tally, balls[..at + 1], owner)
}

pub proof fn never_twice(tally: Tally, balls: [Ball], target: Int) {
  claim every later in 0..balls.size {
    every earlier in 0..later {
      if is_milestone(tally, balls, target, earlier) and is_milestone(tally, balls, target, later) {
        tally.owner(balls[earlier]) != tally.owner(balls[later])
      }
    }
  }

  // A total never falls, so it can't climb past the same number again.
  prove every later in 0..balls.size {
    every earlier in 0..later {
      total(tally, balls[..earlier + 1], tally.owner(balls[later]))
        <= total(tally, balls[..later], tally.owner(balls[later]))
    }
  }
}

// Nobody who gets there is missed, even by jumping over the exact number.
pub proof fn never_missed(tally: Tally, balls: [Ball], target: Int, owner: (Int, Int), end: Int) {
  require 0 <= end <= balls.size and 0 < target <= total(tally, balls[..end], owner)
  claim any at in 0..end {
    tally.owner(balls[at]) == owner and is_milestone(tally, balls, target, at)
  }

  if total(tally, balls[..end - 1], owner) >= target {
    never_missed(tally, balls, target, owner, end - 1)
  }
}
