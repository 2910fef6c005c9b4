// Turns a match and an editor's rules into a reel, with a decision for each pick.
import ../cricket/game { Game }
import ../cricket/tally { is_milestone, never_missed, never_twice, total }
import ../rules/clause { Milestone }
import ../rules/rule { Rule }
import ./footage { Span, distinct_seconds, in_one_span, shows }
import ./holds { are_held, are_held_in_turn, have_all_stopped, hold_clips }
import ./picks {
  Mark, Pick, Source, are_in_priority, by_priority, can_be_shown, cut_only_if_needed, is_as_asked,
  is_padded, is_picked,
}
import ./reel {
  Fit, Outcome, Reel, Request, are_fair, fill, is_fair, kept_first, kept_second, used_by,
}
import ./terms { Terms, whole_share }

part specs/highlights, proofs/highlights

pub type Verdict = kept | no_room | left_out

pub data Decision { pick: Pick, verdict: Verdict, fit: Fit }

// This isn't `fit.is_kept`, since a pick that's left out asks for no room, and so always fits.
pub fn Decision.is_in_reel(self) -> Bool { @verdict == :kept }

// The decisions are in order of priority, which is the order of their first turns. `picked` is the
// footage that they bring in, and `spans` is that footage as it's played, with any holds.
pub type Highlights {
  pub readonly game: Game,
  pub readonly picked: Reel,
  pub readonly decisions: List<Decision>,
  pub readonly spans: List<Span>,
}
  // The picked footage is that of the picks that are said to be in, whole, and nothing else.
  claim every second: Int {
    shows(@picked.footage.spans, second) == any decision in @decisions {
      decision.verdict == :kept and shows(decision.pick.spans, second)
    }
  }

  claim every decision in @decisions { is_padded(decision.pick, @game) }
  claim are_held(@spans, @picked.footage.spans, @game)
  // Even with its holds, the reel never exceeds its allowed length.
  claim @spans.sum(span => span.length()) <= @picked.limit

pub fn Highlights.length(self) -> Int { @spans.sum(span => span.length()) }

pub fn assemble(game: Game, rules: [Rule], marks: Map<Int, Mark>, terms: Terms) -> Highlights {
  spec limit = terms.limit
  claim distinct_seconds(result.spans) == result.length() <= limit
  claim identical(result.game, game) and result.picked.limit == limit
  claim result.spans == result.picked.footage.spans

  // A pick that's said to have had no room really can't be added.
  claim every decision in result.decisions {
    if decision.verdict == :no_room { distinct_seconds(result.spans + decision.pick.spans) > limit }
  }

  // Each pin, and each ball that a rule picks, gets exactly one decision. Nothing else gets any.
  claim every source: Source {
    every ball: Size {
      result.decisions.count(
        decision => decision.pick.source == source and decision.pick.ball == ball
      ) == Int(is_picked(source, ball, game, rules, marks, terms))
    }
  }

  claim every decision in result.decisions { is_as_asked(decision.pick, game, rules, marks, terms) }

  // Both rounds go in order of priority, and each turn depends only on those before it.
  claim are_in_priority(result.decisions.map(decision => decision.pick), game, rules)
  claim every at in 0..result.decisions.size {
    had_fair_turns(result.decisions, at, rules, marks, terms)
  }

  // No rule goes past its share until every rule has had its turn.
  claim every rank, rule in rules {
    100 * seconds_used(:rule(rank), result.decisions) <= limit * terms.setting(rule.id).share
  }

  // Only a share that's under 100% makes anything wait, so a pin never does.
  claim every decision in result.decisions {
    if decision.fit.wait is not none {
      decision.pick.source is :rule(rank) and terms.setting(rules[rank].id).share < whole_share
    }
  }

  // A ball is shown whole if a pick that's in has it, and otherwise not for one second.
  claim every at, ball in game.balls {
    every second in ball.action.start..ball.action.end {
      shows(result.spans, second) == is_kept_ball(result.decisions, at)
    }
  }

  // No rule, pin or lead-in shows any of a ball that was left out.
  claim every at, ball in game.balls {
    if marks.get(at) == some(:left_out) {
      every second in ball.action.start..ball.action.end { not shows(result.spans, second) }
    }
  }

  // Leaving a ball out cuts only the picks that can't be shown without it.
  claim every decision in result.decisions {
    (decision.verdict == :left_out)
      != can_be_shown(decision.pick.source, decision.pick.ball, game, rules, marks)
  }

  // A milestone gets one decision for each batter, bowler, partnership, innings or over.
  claim every rank, rule in rules {
    every clause in rule.clauses {
      if clause is :milestone(goal) {
        fires_once(goal, rule, :rule(rank), result.decisions, game, terms)
      }
    }
  }

  picks = by_priority(game, rules, marks, terms)
  requests = picks.map(pick => Request {
    source: pick.source,
    spans: if pick.is_left_out(marks) { [] } else { pick.spans },
    allowance: allowance_of(pick.source, rules, terms),
  })

  (reel, outcomes) = fill(requests, terms.limit)
  decisions = List.filled_by(picks.size, at => decide(picks[at], outcomes[at].fit, marks))

  proof decided_once(decisions)
  prove every pick in picks {
    pick.is_left_out(marks) != can_be_shown(pick.source, pick.ball, game, rules, marks)
  } by {
    cut_only_if_needed(pick, game, rules, marks, terms)
  }

  // The decisions and `fill` agree on what was kept and used ahead of each turn.
  proof fair_as_filled(decisions, outcomes, rules, marks, terms)

  // No padding reaches another ball, which is what keeps a left-out ball out.
  proof whole_balls(decisions, game)
  prove every rank, rule in rules {
    every clause in rule.clauses {
      if clause is :milestone(goal) { fires_once(goal, rule, :rule(rank), decisions, game, terms) }
    }
  } by {
    if clause is :milestone(goal) {
      milestone_decided(goal, rule, :rule(rank), decisions, game, terms)
    }
  }

  Highlights { game, picked: reel, decisions, spans: reel.footage.spans }
}

// Pins have no share, so they may take the whole reel.
fn allowance_of(source: Source, rules: [Rule], terms: Terms) -> Size {
  if source is :rule(rank) { terms.allowance(rules[rank].id) } else { terms.limit }
}

fn decide(pick: Pick, fit: Fit, marks: Map<Int, Mark>) -> Decision {
  verdict: Verdict = if pick.is_left_out(marks) {
    :left_out
  } else if fit.is_kept {
    :kept
  } else {
    :no_room
  }

  Decision { pick, verdict, fit }
}

// Uses up the spare seconds, as far as the clips have room to be held.
pub fn Highlights.fill_slot(edit self) {
  claim identical(self, Highlights { ..old self, spans: @spans })
  claim @is_filled()

  // A ball is still shown whole if a pick that's in has it, and otherwise not for one second.
  claim every at, ball in @game.balls {
    every second in ball.action.start..ball.action.end {
      shows(@spans, second) == is_kept_ball(@decisions, at)
    }
  }

  @spans = hold_clips(@picked.footage, @game, @picked.limit - @picked.length())
  proof holds_show_no_ball(self)
}

pub fn Highlights.shows_ball(self, ball: Size) -> Bool {
  claim result == is_kept_ball(@decisions, ball)

  @decisions.any(decision => decision.is_in_reel() and decision.pick.balls.has(ball))
}

pub fn Highlights.decisions_from(self, source: Source) -> List<Decision> {
  @decisions.filter(decision => decision.pick.source == source)
}
