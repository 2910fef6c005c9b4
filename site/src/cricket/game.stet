// A match, with the state of play worked out for each of its balls.
import ./ball { Ball, balls_per_innings, wickets_per_innings }
import ./squads { Team }
import ./tally { Step, Tally, Total, is_step }

// Each total is given as it stood before the ball, and after it.
pub data Facts {
  batter_runs: Step,
  batter_balls: Step,
  partnership: Step,
  team_runs: Step,
  team_wickets: Step,
  team_balls: Step,
  bowler_wickets: Step,
  bowler_runs: Step,
  over_runs: Step,
  target: Total?,  // Only the second innings has one.
  ends_innings: Bool,
}

// These two are as the bowler runs in, and only exist in a chase.
pub fn Facts.runs_needed(self) -> Int? { @target.map(target => target - @team_runs.before) }

pub fn Facts.balls_left(self) -> Int? { @target.map(_ => balls_per_innings - @team_balls.before) }

// The recording has at least this many seconds between one ball and the next.
pub const least_gap = 10

pub spec fn are_spaced(balls: [Ball]) -> Bool {
  every later in 0..balls.size {
    every earlier in 0..later {
      balls[earlier].action.end + least_gap <= balls[later].action.start
    }
  }
}

pub type Game { pub readonly balls: List<Ball>, pub readonly facts: List<Facts> }
  claim @facts.size == @balls.size
  // This is what keeps one ball's lead-in and run-on clear of every other ball.
  claim are_spaced(@balls)

pub fn Game.new(balls: [Ball]) -> Game {
  proved require are_spaced(balls)
  claim result.balls == balls
  claim every at, facts in result.facts {
    is_step(facts.batter_runs, :batter_runs, balls, at)
      and is_step(facts.batter_balls, :batter_balls, balls, at)
      and is_step(facts.partnership, :partnership, balls, at)
      and is_step(facts.team_runs, :team_runs, balls, at)
      and is_step(facts.team_wickets, :team_wickets, balls, at)
      and is_step(facts.team_balls, :team_balls, balls, at)
      and is_step(facts.bowler_wickets, :bowler_wickets, balls, at)
      and is_step(facts.bowler_runs, :bowler_runs, balls, at)
      and is_step(facts.over_runs, :over_runs, balls, at)
  }

  (batter_runs, batter_balls) = (Tally.batter_runs.steps(balls), Tally.batter_balls.steps(balls))
  (partnership, over_runs) = (Tally.partnership.steps(balls), Tally.over_runs.steps(balls))
  (team_runs, team_wickets) = (Tally.team_runs.steps(balls), Tally.team_wickets.steps(balls))
  (bowler_runs, bowler_wickets) =
    (Tally.bowler_runs.steps(balls), Tally.bowler_wickets.steps(balls))
  team_balls = Tally.team_balls.steps(balls)
  target = balls.filter(ball => ball.innings == 1).sum(ball => ball.total_runs()) + 1

  facts = List.filled_by(balls.size, at => Facts {
    batter_runs: batter_runs[at],
    batter_balls: batter_balls[at],
    partnership: partnership[at],
    team_runs: team_runs[at],
    team_wickets: team_wickets[at],
    team_balls: team_balls[at],
    bowler_wickets: bowler_wickets[at],
    bowler_runs: bowler_runs[at],
    over_runs: over_runs[at],
    target: if balls[at].innings == 2 { some(target) } else { none },
    ends_innings: balls.get(at + 1)?.innings != some(balls[at].innings),
  })

  Game { balls, facts }
}

pub data Score { team: Team, runs: Int, wickets: Int, balls: Int }

// Each innings' final score, in the order that they were played.
pub fn Game.scores(self) -> List<Score> {
  var scores = List<Score>()
  for at, facts in @facts {
    if not facts.ends_innings { continue }
    scores.push(Score {
      team: @balls[at].batter.team,
      runs: facts.team_runs.after,
      wickets: facts.team_wickets.after,
      balls: facts.team_balls.after,
    })
  }

  scores
}

pub fn Game.outcome(self) -> Text {
  claim not result.has('\n')

  [first, second] = @scores() else return "No result"
  if first.runs == second.runs { return "Match tied" }
  if first.runs > second.runs {
    return "{first.team.label} won by {(first.runs - second.runs).with_noun("run", "runs")}"
  }

  standing = wickets_per_innings - second.wickets
  "{second.team.label} won by {standing.with_noun("wicket", "wickets")}"
}
