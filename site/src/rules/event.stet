// The things that can happen on a ball, as an editor names them.
import json { Json }
import ../cricket/ball { Ball }

pub table Event  | one: Str            | many: Str {
  boundary       | "a four or a six"   | "big hits"
  four           | "a four"            | "fours"
  six            | "a six"             | "sixes"
  wicket         | "a wicket"          | "wickets"
  bowlers_wicket | "a bowler's wicket" | "bowler's wickets"
  bowled         | "a batter bowled"   | "batters bowled"
  catch_taken    | "a catch"           | "catches"
  run_out        | "a run out"         | "run outs"
  dropped_catch  | "a dropped catch"   | "dropped catches"
  dot            | "a dot ball"        | "dot balls"
  extra          | "an extra"          | "extras"
}

pub Event is Json

pub fn Event.happens_on(self, ball: Ball) -> Bool {
  match self {
    :boundary => ball.runs == 4 or ball.runs == 6
    :four => ball.runs == 4
    :six => ball.runs == 6
    :wicket => ball.wicket is not none
    :bowlers_wicket => ball.is_bowlers_wicket()
    :bowled => ball.wicket == some(:bowled)
    :catch_taken => ball.wicket == some(:caught)
    :run_out => ball.wicket == some(:run_out)
    :dropped_catch => ball.is_dropped
    :dot => ball.total_runs() == 0
    :extra => ball.extra is not none
  }
}
