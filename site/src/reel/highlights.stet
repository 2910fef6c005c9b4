// Turns a match and an editor's rules into a reel, with a decision for each moment that was picked.
import ../cricket/game { Game }
import ../cricket/tally { is_milestone, never_missed, never_twice, total }
import ../rules/clause { Milestone }
import ../rules/rule { Rule }
import ../rules/sequence { is_ascending }
import ./footage { Span, distinct_seconds, in_one_clip, shows }
import ./picks {
  Mark, Pick, Source, are_in_priority, by_priority, can_be_shown, cut_only_if_needed, is_as_asked,
  is_padded, is_picked,
}
import ./reel { Fit, Reel, fill, kept }
import ./terms { Terms }

part proofs/highlights

pub type Verdict = kept | no_room | left_out

pub data Decision { pick: Pick, verdict: Verdict, fit: Fit }

// The decisions are in the order that they were made.
pub type Highlights {
  pub readonly game: Game,
  pub readonly reel: Reel,
  pub readonly decisions: List<Decision>,
}
  // The reel has the moments that are said to be in it, whole, and nothing else.
  claim every second: Int {
    shows(@reel.footage.clips, second) == any decision in @decisions {
      decision.verdict == :kept and shows(decision.pick.spans, second)
    }
  }

  claim every decision in @decisions { is_padded(decision.pick, @game) }

pub fn assemble(game: Game, rules: [Rule], marks: Map<Int, Mark>, terms: Terms) -> Highlights {
  spec limit = terms.limit
  claim distinct_seconds(result.reel.footage.clips) == result.reel.length() <= limit
  claim identical(result.game, game) and result.reel.limit == limit

  // A moment that's said to have had no room really can't be added.
  claim every decision in result.decisions {
    if decision.verdict == :no_room {
      distinct_seconds(result.reel.footage.clips + decision.pick.spans) > limit
    }
  }

  // Each pin, and each ball that a rule picks, gets exactly one decision. Nothing else gets any.
  claim every source: Source {
    every ball: Size {
      result.decisions.count(
        decision => decision.pick.source == source and decision.pick.ball == ball
      ) == Int(is_picked(source, ball, game, rules, marks))
    }
  }

  claim every decision in result.decisions { is_as_asked(decision.pick, game, rules, marks, terms) }

  // The decisions are made in order of priority, and each depends only on those before it.
  claim are_in_priority(result.decisions.map(decision => decision.pick), game, rules)
  claim every at, decision in result.decisions {
    follows_from(decision, kept_spans(result.decisions[..at]), marks, limit)
  }

  // A ball is shown whole if a moment that's in has it, and otherwise not for one second.
  claim every at, ball in game.balls {
    every second in ball.action.start..ball.action.end {
      shows(result.reel.footage.clips, second) == is_kept_ball(result.decisions, at)
    }
  }

  // No rule, pin or lead-in shows any of a ball that was left out.
  claim every at, ball in game.balls {
    if marks.get(at) == some(:left_out) {
      every second in ball.action.start..ball.action.end {
        not shows(result.reel.footage.clips, second)
      }
    }
  }

  // Leaving a ball out cuts only the moments that can't be shown without it.
  claim every decision in result.decisions {
    (decision.verdict == :left_out)
      != can_be_shown(decision.pick.source, decision.pick.ball, game, rules, marks)
  }

  // A milestone gets one decision for each batter, bowler, partnership, innings or over.
  claim every rank, rule in rules {
    every clause in rule.clauses {
      if clause is :milestone(goal) { fires_once(goal, rule, :rule(rank), result.decisions, game) }
    }
  }

  picks = by_priority(game, rules, marks, terms)
  requests = picks.map(pick => if pick.is_left_out(marks) { List<Span>() } else { pick.spans })
  (reel, fits) = fill(requests, terms.limit)
  decisions = List.filled_by(picks.size, at => decide(picks[at], fits[at], marks))

  proof decided_once(decisions)
  prove every pick in picks {
    pick.is_left_out(marks) != can_be_shown(pick.source, pick.ball, game, rules, marks)
  } by {
    cut_only_if_needed(pick, game, rules, marks, terms)
  }

  // The decisions and `fill` agree on which spans were kept ahead of each pick.
  prove every at in 0..decisions.size {
    kept_spans(decisions[..at]) == kept(requests[..at], terms.limit)
  }

  // No padding reaches another ball, which is what keeps a left-out ball out.
  proof whole_balls(decisions, game)
  prove every rank, rule in rules {
    every clause in rule.clauses {
      if clause is :milestone(goal) { fires_once(goal, rule, :rule(rank), decisions, game) }
    }
  } by {
    if clause is :milestone(goal) { milestone_decided(goal, rule, :rule(rank), decisions, game) }
  }

  Highlights { game, reel, decisions }
}

pub spec fn is_kept_ball(decisions: [Decision], ball: Size) -> Bool {
  any decision in decisions { decision.verdict == :kept and decision.pick.balls.has(ball) }
}

// A rule's other clauses can hold a milestone back, or pick more balls beside it.
spec fn fires_once(
  goal: Milestone,
  rule: Rule,
  source: Source,
  decisions: [Decision],
  game: Game,
) -> Bool {
  is_required = rule.joiner == :all_of or rule.clauses.size == 1
  is_enough = rule.is_on and (rule.joiner == :any_of or rule.clauses.size == 1)
  (if is_required { is_never_repeated(goal, source, decisions, game) })
    and (if is_enough { is_never_missed(goal, source, decisions, game) })
}

spec fn is_never_repeated(
  goal: Milestone,
  source: Source,
  decisions: [Decision],
  game: Game,
) -> Bool {
  every i, one in decisions {
    if one.pick.source == source {
      one.pick.ball < game.balls.size
        and is_milestone(goal.tally, game.balls, goal.target, one.pick.ball)
        and every j, other in decisions {
          if other.pick.source == source and i != j and other.pick.ball < game.balls.size {
            goal.tally.owner(game.balls[one.pick.ball])
              != goal.tally.owner(game.balls[other.pick.ball])
          }
        }
    }
  }
}

spec fn is_never_missed(
  goal: Milestone,
  source: Source,
  decisions: [Decision],
  game: Game,
) -> Bool {
  every owner: (Int, Int) {
    if total(goal.tally, game.balls, owner) >= goal.target {
      any decision in decisions {
        decision.pick.source == source
          and decision.pick.ball < game.balls.size
          and goal.tally.owner(game.balls[decision.pick.ball]) == owner
          and is_milestone(goal.tally, game.balls, goal.target, decision.pick.ball)
      }
    }
  }
}

pub spec fn kept_spans(decisions: [Decision]) -> [Span] {
  decisions.flat_map(decision => if decision.verdict == :kept { decision.pick.spans } else { [] })
}

spec fn follows_from(decision: Decision, ahead: [Span], marks: Map<Int, Mark>, limit: Int) -> Bool {
  if any ball in decision.pick.balls { marks.get(ball) == some(:left_out) } {
    return decision.verdict == :left_out
  }

  with_it = distinct_seconds(ahead + decision.pick.spans)
  decision.verdict == (if with_it <= limit { Verdict.kept } else { Verdict.no_room })
    and decision.fit.room == limit - distinct_seconds(ahead)
    and decision.fit.needed == with_it - distinct_seconds(ahead)
}

fn decide(pick: Pick, fit: Fit, marks: Map<Int, Mark>) -> Decision {
  verdict: Verdict = if pick.is_left_out(marks) {
    :left_out
  } else if fit.is_kept {
    :kept
  } else {
    :no_room
  }

  Decision { pick, verdict, fit }
}

pub fn Highlights.decisions_from(self, source: Source) -> List<Decision> {
  @decisions.filter(decision => decision.pick.source == source)
}

// One unbroken stretch of the reel, which starts `offset` seconds into it.
pub type Clip {
  pub readonly key number: Size,
  pub readonly span: Span,
  pub readonly offset: Int,
  pub readonly balls: List<Size>,
  pub readonly reasons: List<Decision>,
}
  // The page names a clip by its first ball, and colours it by its first reason.
  claim @balls.size > 0 and @reasons.size > 0

pub fn Highlights.clips(self) -> List<Clip> {
  claim result.map(clip => clip.span) == @reel.footage.clips
  claim every at, clip in result {
    clip.number == at + 1 and clip.offset == @reel.footage.clips[..at].sum(span => span.length())
  }

  claim every clip in result {
    lists_its_balls(clip, @game) and lists_its_reasons(clip, @decisions)
  }

  var clips = List<Clip>(), offset = 0
  for at, span in @reel.footage.clips {
    clips.push(@clip_at(at, offset))
    offset += span.length()
  }

  clips
}

fn Highlights.clip_at(self, at: Size, offset: Int) -> Clip {
  require at < @reel.footage.clips.size
  claim result.number == at + 1
    and result.span == @reel.footage.clips[at]
    and result.offset == offset
  claim lists_its_balls(result, @game) and lists_its_reasons(result, @decisions)

  span = @reel.footage.clips[at]
  proof parts_of_clip(self, span)
  reasons = @decisions.filter(decision => {
    decision.verdict == :kept and decision.pick.spans.any(part => span.has(part.start))
  })

  balls = List
    .filled_by(@game.balls.size, ball => Size(ball))
    .filter(ball => span.has(@game.balls[ball].action.start))
  prove every ball in 0..@game.balls.size {
    balls.has(ball) == span.has(@game.balls[ball].action.start)
  }

  prove every decision in @decisions {
    if decision.verdict == :kept {
      decision.pick.spans.any(part => span.has(part.start))
        == decision.pick.balls.any(ball => balls.has(ball))
    }
  } by {
    starts_alike(decision.pick, @game, span, balls)
  }

  Clip { number: at + 1, span, offset, balls, reasons }
}

// A clip lists, in match order, each ball that it shows any of, and it shows the whole of each.
pub spec fn lists_its_balls(clip: Clip, game: Game) -> Bool {
  is_ascending(clip.balls)
    and (every at in clip.balls { at < game.balls.size })
    and every at, ball in game.balls {
      if clip.balls.has(at) {
        clip.span.contains(ball.action)
      } else {
        clip.span.is_clear_of(ball.action)
      }
    }
}

// Its reasons are the moments that are in the reel and have one of its balls, in order of priority.
spec fn lists_its_reasons(clip: Clip, decisions: [Decision]) -> Bool {
  clip.reasons == decisions.filter(
    decision => decision.verdict == :kept and decision.pick.balls.any(ball => clip.balls.has(ball))
  )
}

// A moment is listed once in each clip that it has a part in, after the last of its balls there.
pub fn Clip.reasons_after(self, ball: Size) -> List<Decision> {
  @reasons.filter(decision => decision.pick.balls.last_where(shown => @balls.has(shown)) == ball)
}
