// What the decisions and the reel should be, for the claims. None of this runs, and it's kept apart
// from the code that it checks.
part of highlights

pub spec fn Highlights.is_filled(self) -> Bool {
  (@length() == @picked.limit or have_all_stopped(@spans, @game))
    and are_held_in_turn(@spans, @picked.footage.spans, @game)
}

pub spec fn is_kept_ball(decisions: [Decision], ball: Size) -> Bool {
  any decision in decisions { decision.verdict == :kept and decision.pick.balls.has(ball) }
}

// A rule's other clauses can hold a milestone back, or pick more balls beside it.
spec fn fires_once(
  goal: Milestone,
  rule: Rule,
  source: Source,
  decisions: [Decision],
  game: Game,
  terms: Terms,
) -> Bool {
  is_required = rule.joiner == :all_of or rule.clauses.size == 1
  is_enough = terms.setting(rule.id).is_on and (rule.joiner == :any_of or rule.clauses.size == 1)
  (if is_required { is_never_repeated(goal, source, decisions, game) })
    and (if is_enough { is_never_missed(goal, source, decisions, game) })
}

spec fn is_never_repeated(
  goal: Milestone,
  source: Source,
  decisions: [Decision],
  game: Game,
) -> Bool {
  every i, one in decisions {
    if one.pick.source == source {
      one.pick.ball < game.balls.size
        and is_milestone(goal.tally, game.balls, goal.target, one.pick.ball)
        and every j, other in decisions {
          if other.pick.source == source and i != j and other.pick.ball < game.balls.size {
            goal.tally.owner(game.balls[one.pick.ball])
              != goal.tally.owner(game.balls[other.pick.ball])
          }
        }
    }
  }
}

spec fn is_never_missed(
  goal: Milestone,
  source: Source,
  decisions: [Decision],
  game: Game,
) -> Bool {
  every owner: (Int, Int) {
    if total(goal.tally, game.balls, owner) >= goal.target {
      any decision in decisions {
        decision.pick.source == source
          and decision.pick.ball < game.balls.size
          and goal.tally.owner(game.balls[decision.pick.ball]) == owner
          and is_milestone(goal.tally, game.balls, goal.target, decision.pick.ball)
      }
    }
  }
}

spec fn had_fair_turns(
  decisions: [Decision],
  at: Int,
  rules: [Rule],
  marks: Map<Int, Mark>,
  terms: Terms,
) -> Bool {
  (decision, ahead) = (decisions[at], decisions[..at])
  (pick, fit) = (decision.pick, decision.fit)
  if any ball in pick.balls { marks.get(ball) == some(:left_out) } {
    return decision.verdict == :left_out and fit.wait is none
  }

  allowance = match pick.source {
    :pin => terms.limit
    :rule(rank) => terms.allowance(rules[rank].id)
  }

  decision.verdict == (if fit.is_kept { Verdict.kept } else { Verdict.no_room })
    and is_fair(
      Outcome { request: Request { source: pick.source, spans: pick.spans, allowance }, fit },
      kept_at_once(ahead),
      seconds_used(pick.source, ahead),
      kept_at_once(decisions) + kept_after_waiting(ahead),
      terms.limit,
    )
}

spec fn kept_at_once(decisions: [Decision]) -> [Span] {
  decisions.flat_map(it => if it.verdict == :kept and it.fit.wait is none {
    it.pick.spans
  } else {
    []
  })
}

spec fn kept_after_waiting(decisions: [Decision]) -> [Span] {
  decisions.flat_map(it => if it.verdict == :kept and it.fit.wait is not none {
    it.pick.spans
  } else {
    []
  })
}

// The seconds that a source's own picks added at their first turns.
spec fn seconds_used(source: Source, decisions: [Decision]) -> Int {
  decisions.sum(it => {
    if it.pick.source == source and it.verdict == :kept and it.fit.wait is none {
      it.fit.needed
    } else {
      0
    }
  })
}
