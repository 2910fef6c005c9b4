// Reads a rule back as a sentence, and says what each clause saw on a ball.
import ../cricket/game { Game }
import ../cricket/tally { Tally }
import ./clause { Clause, Finding }
import ./rule { Rule }
import ./sequence { Aftermath, Sequence }

pub table tally_label(tally: Tally) -> Str {
  :batter_runs    => "a batter's score"
  :batter_balls   => "a batter's count of balls"
  :batter_sixes   => "a batter's count of sixes"
  :partnership    => "a partnership"
  :team_runs      => "the team's total"
  :team_wickets   => "the team's wickets lost"
  :team_balls     => "the innings' count of balls"
  :bowler_wickets => "a bowler's haul of wickets"
  :bowler_runs    => "a bowler's cost in runs"
  :over_runs      => "an over's cost in runs"
}

pub fn sentence(rule: Rule) -> Text {
  if rule.clauses.is_empty() { return "It has no clauses, so it picks nothing." }
  "When {rule.clauses.map(phrase).join(" {rule.joiner.word} ")}."
}

pub fn phrase(clause: Clause) -> Text {
  match clause {
    :happening(asked) =>
      "the ball {if asked.is_negated { "isn't" } else { "is" }} {asked.event.one}"
    :milestone(goal) => "{tally_label(goal.tally)} reaches {goal.target}"
    :sequence(run) => sequence_phrase(run)
    :aftermath(after) => aftermath_phrase(after)
    :situation(asked) => "{asked.measure.label} {asked.bound.label} {asked.amount}"
    :involves(player) => "{player.full_name()} is involved"
    :finish(finish) => "it's the last ball of {finish.label}"
  }
}

fn sequence_phrase(run: Sequence) -> Text {
  whose = if run.scope == :anyone { "" } else { " {run.scope.label}" }
  "it makes {run.count} {run.event.many} {spread(run.count, run.slack)}{whose}"
}

fn aftermath_phrase(after: Aftermath) -> Text {
  how_soon = if after.reach == 1 { "straight after" } else { "within {after.reach} balls of" }
  "it comes {how_soon} {after.event.one} {after.scope.label}"
}

pub fn spread(count: Int, slack: Int) -> Text {
  if slack == 0 { "running" } else { "in {count + slack} balls" }
}

// The fact that a clause was judged by, where the ball's headline doesn't make that plain.
pub fn evidence(clause: Clause, found: Finding, game: Game, at: Size) -> Text? {
  earlier = found.earlier.map(ball => game.balls[ball].number())
  match clause {
    :milestone(goal) => progress(goal.tally, game, at)
    :sequence(_) if found.holds => "Balls {earlier.join(", ")} and {game.balls[at].number()}"
    :aftermath(after) if found.holds => "It follows {after.event.one} at {earlier.join(", ")}"
    :situation(asked) => match asked.measure.value_at(game, at) {
      some(value) => "{capitalized(asked.measure.label)} is {value}"
      none => "That doesn't apply to this ball"
    }
    else => none
  }
}

// Why a rule picked a ball, from those of its clauses that held and weren't set aside.
pub fn reason(rule: Rule, game: Game, at: Size, set_aside: [Clause] = []) -> Text {
  var parts = List<Text>()
  for clause in rule.clauses {
    found = clause.finding_at(game, at)
    if not found.holds or set_aside.has(clause) { continue }
    parts.push("{evidence(clause, found, game, at) else capitalized(phrase(clause))}.")
  }

  parts.join(" ")
}

fn progress(tally: Tally, game: Game, at: Size) -> Text {
  (ball, step) = (game.balls[at], tally.step_at(game.balls, at))
  whose = match tally {
    :batter_runs => "{ball.batter.surname}'s score"
    :batter_balls => "{ball.batter.surname}'s balls faced"
    :batter_sixes => "{ball.batter.surname}'s sixes"
    :partnership => "{ball.batter.surname} and {ball.partner.surname}'s stand"
    :team_runs => "The total"
    :team_wickets => "Wickets lost"
    :team_balls => "Balls bowled"
    :bowler_wickets => "{ball.bowler.surname}'s wickets"
    :bowler_runs => "{ball.bowler.surname}'s runs conceded"
    :over_runs => "Runs off the over"
  }

  if step.before == step.after { return "{whose} stayed at {step.after}" }
  "{whose} went from {step.before} to {step.after}"
}

pub fn capitalized(text: Str) -> Text {
  first = text.first_bytes(1)
  "{first.upper_ascii()}{text[first.size..]}"
}
