// Invents a Twenty20 match. The same seed always gives the same one, which saved pins rely on.
import random { Rng }
import ../reel/footage { Span }
import ./ball { Ball, Dismissal, Runs, balls_per_innings, balls_per_over, wickets_per_innings }
import ./game { are_spaced, least_gap }
import ./squads { Player, Team }

const innings_break = 150

// Who bowls each over, by place in the batting order. Each has four overs, and never two in a row.
const rota = [10, 9, 10, 9, 6, 7, 8, 7, 8, 6, 7, 8, 6, 7, 8, 6, 9, 10, 9, 10]

pub fn invent(seed: Int) -> List<Ball> {
  claim result.size > 0 and are_spaced(result)
  claim every at, ball in result {
    if ball.innings == 2 {
      stops_at_win(ball, runs_in(result, 1) + 1 - runs_in(result[..at], 2))
    }
  }

  var rng = random.new(seed)
  team = Team.all[rng.below(2)]
  first = play(edit rng, Innings { number: 1, team, target: none, clock: 20 })
  target = first.sum(ball => ball.total_runs()) + 1
  clock = first[first.size - 1].action.end + innings_break
  first + play(edit rng, Innings { number: 2, team: team.opponent(), target, clock })
}

// A match ends on the winning run. No ball is bowled after it, and no more runs count, except that
// a boundary keeps its full value.
spec fn stops_at_win(ball: Ball, needed: Int) -> Bool {
  needed > 0 and (ball.total_runs() <= needed or ball.runs == 4 or ball.runs == 6)
}

spec fn runs_in(balls: [Ball], innings: Int) -> Int {
  balls.sum(ball => if ball.innings == innings { ball.total_runs() } else { 0 })
}

data Innings {
  number: Int,
  team: Team,
  target: Int?,
  clock: Int,
  runs: Int = 0,
  wickets: Int = 0,
  legal_balls: Int = 0,
  striker: Int = 0,
  partner: Int = 1,
  last: Ball? = none,
}

fn play(edit rng: Rng, start: Innings) -> List<Ball> {
  claim are_spaced(result) and every ball in result { start.clock <= ball.action.start }
  claim every ball in result { ball.innings == start.number }
  claim every at, ball in result {
    if start.target is some(target) {
      stops_at_win(ball, target - start.runs - runs_in(result[..at], start.number))
    }
  }

  var innings = copy start, balls = List<Ball>()
  while not innings.is_over() {
    invariant every ball in balls {
      start.clock <= ball.action.start and ball.action.end + least_gap <= innings.clock
    }

    invariant innings.runs == start.runs + runs_in(balls, start.number)

    ball = innings.bowl(edit rng)
    innings.record(ball)
    innings.clock = ball.action.end + least_gap + rng.below(4)
    if ball.wicket is not none { innings.clock += 12 }
    balls.push(ball)
  }

  balls
}

fn Innings.is_over(self) -> Bool {
  is_won = @target is some(target) and @runs >= target
  is_won or @wickets == wickets_per_innings or @legal_balls == balls_per_innings
}

fn Innings.record(edit self, ball: Ball) {
  @runs += ball.total_runs()
  @last = ball
  if ball.wicket is not none {
    @wickets += 1
    @striker = @wickets + 1
  }

  if ball.runs % 2 == 1 or ball.extra == some(:leg_bye) { @change_ends() }
  if not ball.is_legal() { return }
  @legal_balls += 1
  if @legal_balls % balls_per_over == 0 { @change_ends() }
}

fn Innings.change_ends(edit self) { (@striker, @partner) = (@partner, @striker) }

table Outcome | runs: Runs | seconds: Int | shortest: Int | longest: Int {
  dot         | 0          | 3            | 4             | 22
  single      | 1          | 4            | 28            | 52
  two         | 2          | 5            | 45            | 60
  three       | 3          | 6            | 58            | 64
  four        | 4          | 5            | 68            | 68
  six         | 6          | 5            | 72            | 108
  wicket      | 0          | 5            | 20            | 60
  drop        | 1          | 5            | 30            | 60
  wide        | 0          | 3            | 0             | 0
  no_ball     | 0          | 3            | 4             | 22
  leg_bye     | 0          | 4            | 8             | 18
}

fn Innings.bowl(self, edit rng: Rng) -> Ball {
  claim result.action.start == @clock and result.innings == @number
  claim if @target is some(target) and @runs < target { stops_at_win(result, target - @runs) }

  (batters, fielders) = (@team.players(), @team.opponent().players())
  over = @legal_balls / balls_per_over
  bowler = fielders[rota[over]]
  weights = Outcome.all.map(outcome => @likelihood(outcome, batters[@striker]))
  outcome = Outcome.all[rng.weighted(weights) else panic("some outcome is always possible")]

  var ball = Ball {
    innings: @number,
    over,
    delivery: @legal_balls % balls_per_over + 1,
    batter: batters[@striker],
    partner: batters[@partner],
    bowler,
    runs: @runs_that_count(outcome),
    speed: if bowler.spins { rng.between(82, 99) } else { rng.between(122, 149) },
    direction: rng.between(-150, 150),
    distance: rng.between(outcome.shortest, outcome.longest),
    action: Span { start: @clock, end: @clock + outcome.seconds },
  }

  fielder = fielders[rng.below(5)]
  match outcome {
    :wide => ball.extra = :wide
    :no_ball => ball.extra = :no_ball
    :leg_bye => ball.extra = :leg_bye
    :drop => (ball.is_dropped, ball.fielder) = (true, some(fielder))
    :wicket => dismiss(edit ball, choose_dismissal(edit rng, bowler), fielder)
    else => {}
  }

  ball
}

// The batters stop running once they've won.
fn Innings.runs_that_count(self, outcome: Outcome) -> Runs {
  target = @target else return outcome.runs
  if outcome is :four | :six { outcome.runs } else { min(outcome.runs, target - @runs) }
}

fn Innings.likelihood(self, outcome: Outcome, batter: Player) -> F64 {
  attack = @attack()
  power = F64(batter.power) / 7.0

  // Boundaries and wickets come in bursts, which gives sequence rules something to find.
  is_flowing = @last is some(last) and last.runs >= 4
  is_rattled = @last is some(last) and last.wicket is not none
  is_free_hit = @last is some(last) and not last.is_legal()
  flow = if is_flowing { 1.7 } else { 1.0 }
  risk = if is_free_hit { 0.0 } else if is_rattled { 2.2 } else { 1.0 }
  match outcome {
    :dot => 31.0 / attack
    :single => 36.0
    :two => 7.0
    :three => 0.5
    :four => 10.5 * attack * power * flow
    :six => 4.6 * attack * attack * power * flow
    :wicket => 4.6 * attack * risk * (1.8 - 0.8 * power)
    :drop => 0.7
    :wide => 3.0
    :no_ball => 0.5
    :leg_bye => 1.5
  }
}

// How hard the batters are going, where 1 is usual. A chasing side goes by the rate that it needs.
fn Innings.attack(self) -> F64 {
  if @target is some(target) {
    rate = F64(target - @runs) * F64(balls_per_over) / F64(balls_per_innings - @legal_balls)
    return (rate / 8.5).clamp(0.7, 1.7)
  }

  match @legal_balls / balls_per_over {
    0..=5 => 1.05
    6..=14 => 0.9
    else => 1.45
  }
}

fn choose_dismissal(edit rng: Rng, bowler: Player) -> Dismissal {
  match rng.below(20) {
    0..=3 => :bowled
    4..=5 => :lbw
    6..=7 => :run_out
    8..=10 if bowler.spins => :stumped
    else => :caught
  }
}

fn dismiss(edit ball: Ball, how: Dismissal, fielder: Player) {
  keeper = ball.bowler.team.players()[5]
  ball.wicket = how
  match how {
    :bowled | :lbw => ball.distance = 0
    :stumped => (ball.distance, ball.fielder) = (0, some(keeper))
    :run_out => (ball.distance, ball.fielder) = (20, some(fielder))
    :caught => ball.fielder = fielder
  }
}
