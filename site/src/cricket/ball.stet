// One line of the ball-by-ball record. It says only what happened, and holds no totals.
import ../reel/footage { Span }
import ./squads { Player }

pub const overs_per_innings = 20
pub const balls_per_over = 6
pub const balls_per_innings = overs_per_innings * balls_per_over
pub const wickets_per_innings = 10

pub type Runs = Int where 0 <= it <= 6

// Each extra is worth one run.
pub type Extra = wide | no_ball | leg_bye

pub type Dismissal = bowled | lbw | caught | stumped | run_out

pub data Ball {
  innings: Int = 1,
  over: Size = 0,     // Overs that are complete, so this is 0 in the first one.
  delivery: Int = 1,  // A wide or a no-ball shares its number with the ball that's bowled again.
  batter: Player,
  partner: Player,
  bowler: Player,
  runs: Runs = 0,  // Off the bat.
  extra: Extra? = none,
  wicket: Dismissal? = none,  // It's always the batter on strike who's out.
  fielder: Player? = none,
  is_dropped: Bool = false,
  speed: Int = 0,      // In km/h.
  direction: Int = 0,  // In degrees from straight down the ground, toward the leg side.
  distance: Int = 0,   // In metres from the bat.
  action: Span,        // The footage from the bowler's last strides until the ball is dead.
}

pub fn Ball.total_runs(self) -> Size {
  @runs + (if @extra is none { 0 } else { 1 })
}

pub fn Ball.is_wide(self) -> Bool { @extra == some(:wide) }

// Whether it counts as one of the over's six.
pub fn Ball.is_legal(self) -> Bool { not @is_wide() and @extra != some(:no_ball) }

pub fn Ball.is_bowlers_wicket(self) -> Bool { @wicket is some(how) and how != :run_out }

// The scorer's name for it, such as "17.4".
pub fn Ball.number(self) -> Text { "{@over}.{@delivery}" }
