// The lemmas behind the claims on `assemble`, `Highlights.fill_slot` and `clips_of`.
part of highlights

spec fn are_distinct(decisions: [Decision]) -> Bool {
  every later in 0..decisions.size {
    every earlier in 0..later {
      decisions[earlier].pick.source != decisions[later].pick.source
        or decisions[earlier].pick.ball != decisions[later].pick.ball
    }
  }
}

proof fn decided_once(decisions: [Decision]) {
  require are_distinct(decisions)
  claim every source: Source {
    every ball: Size {
      decisions.count(decision => decision.pick.source == source and decision.pick.ball == ball)
        <= 1
    }
  }

  if decisions.size > 0 { decided_once(decisions[..decisions.size - 1]) }
}

// No padding reaches another ball, so a pick's spans show its own balls and no others.
proof fn whole_balls(decisions: [Decision], game: Game) {
  require every decision in decisions { is_padded(decision.pick, game) }
  claim every at, ball in game.balls {
    every second in ball.action.start..ball.action.end {
      (any decision in decisions {
        decision.verdict == :kept and shows(decision.pick.spans, second)
      }) == is_kept_ball(decisions, at)
    }
  }
}

proof fn milestone_decided(
  goal: Milestone,
  rule: Rule,
  source: Source,
  decisions: [Decision],
  game: Game,
  terms: Terms,
) {
  require rule.clauses.has(:milestone(goal)) and are_distinct(decisions)
  require every decision in decisions {
    if decision.pick.source == source { rule.picks(game, decision.pick.ball) }
  }

  require every ball in 0..game.balls.size {
    if terms.setting(rule.id).is_on and rule.picks(game, ball) {
      any decision in decisions {
        decision.pick.source == source and decision.pick.ball == ball
      }
    }
  }

  claim fires_once(goal, rule, source, decisions, game, terms)

  never_twice(goal.tally, game.balls, goal.target)
  prove every owner: (Int, Int) {
    if total(goal.tally, game.balls, owner) >= goal.target {
      any at in 0..game.balls.size {
        goal.tally.owner(game.balls[at]) == owner
          and is_milestone(goal.tally, game.balls, goal.target, at)
      }
    }
  } by {
    never_missed(goal.tally, game.balls, goal.target, owner, game.balls.size)
  }

  prove every at in 0..game.balls.size {
    if rule.joiner == :any_of or rule.clauses.size == 1 {
      if is_milestone(goal.tally, game.balls, goal.target, at) { rule.picks(game, at) }
    }
  }
}

pub proof fn parts_of_clip(highlights: Highlights, picked: Span) {
  require highlights.picked.footage.spans.has(picked)
  claim any decision in highlights.decisions {
    decision.verdict == :kept and shows(decision.pick.spans, picked.start)
  }

  claim every decision in highlights.decisions {
    every part in decision.pick.spans {
      if decision.verdict == :kept { picked.contains(part) or picked.is_clear_of(part) }
    }
  }

  claim every ball in highlights.game.balls {
    picked.contains(ball.action) or picked.is_clear_of(ball.action)
  }

  whole_balls(highlights.decisions, highlights.game)
  prove every at, ball in highlights.game.balls {
    picked.contains(ball.action) or picked.is_clear_of(ball.action)
  } by {
    if is_kept_ball(highlights.decisions, at) {
      in_one_span(highlights.picked.footage, picked, ball.action)
    }
  }
}

// A hold has none of any pick or ball, so each is in the held clip just if it's in the picked one.
pub proof fn parts_of_held_clip(highlights: Highlights, at: Size) {
  require at < highlights.spans.size

  spec held = highlights.spans[at]
  spec picked = highlights.picked.footage.spans[at]
  claim every decision in highlights.decisions {
    every part in decision.pick.spans {
      if decision.verdict == :kept { picked.contains(part) or held.is_clear_of(part) }
    }
  }

  claim every ball in highlights.game.balls {
    picked.contains(ball.action) or held.is_clear_of(ball.action)
  }

  parts_of_clip(highlights, picked)
  prove every second in picked.end..held.end { not shows(highlights.picked.footage.spans, second) }
}

proof fn holds_show_no_ball(highlights: Highlights) {
  claim every ball in highlights.game.balls {
    every second in ball.action.start..ball.action.end {
      shows(highlights.spans, second) == shows(highlights.picked.footage.spans, second)
    }
  }

  prove every at, held in highlights.spans {
    every ball in highlights.game.balls {
      highlights.picked.footage.spans[at].contains(ball.action) or held.is_clear_of(ball.action)
    }
  } by {
    parts_of_held_clip(highlights, at)
  }
}

// A pick that's left out is offered with no spans.
spec fn are_decided_by(
  decisions: [Decision],
  outcomes: [Outcome],
  rules: [Rule],
  marks: Map<Int, Mark>,
  terms: Terms,
) -> Bool {
  decisions.size == outcomes.size and every i, decision in decisions {
    (pick, request) = (decision.pick, outcomes[i].request)
    decision.fit == outcomes[i].fit
      and request.source == pick.source
      and (match pick.source {
        :pin => request.allowance == terms.limit
        :rule(rank) => rank < rules.size and request.allowance == terms.allowance(rules[rank].id)
      })
      and if pick.is_left_out(marks) {
        decision.verdict == :left_out and request.spans.is_empty()
      } else {
        request.spans == pick.spans
          and decision.verdict
            == (if decision.fit.is_kept { Verdict.kept } else { Verdict.no_room })
      }
  }
}

proof fn same_so_far(
  decisions: [Decision],
  outcomes: [Outcome],
  rules: [Rule],
  marks: Map<Int, Mark>,
  terms: Terms,
  end: Size,
) {
  require are_decided_by(decisions, outcomes, rules, marks, terms)
  require are_fair(outcomes, terms.limit) and end <= decisions.size
  claim kept_at_once(decisions[..end]) == kept_first(outcomes[..end])
  claim kept_after_waiting(decisions[..end]) == kept_second(outcomes[..end])
  claim every source: Source {
    seconds_used(source, decisions[..end]) == used_by(source, outcomes[..end])
  }

  if end > 0 {
    same_so_far(decisions, outcomes, rules, marks, terms, end - 1)
  }
}

proof fn fair_as_filled(
  decisions: [Decision],
  outcomes: [Outcome],
  rules: [Rule],
  marks: Map<Int, Mark>,
  terms: Terms,
) {
  require are_decided_by(decisions, outcomes, rules, marks, terms)
  require are_fair(outcomes, terms.limit)
  claim every at in 0..decisions.size { had_fair_turns(decisions, at, rules, marks, terms) } by {
    request = outcomes[at].request
    same_so_far(decisions, outcomes, rules, marks, terms, at)
    within_allowance(outcomes, request.source, request.allowance, terms.limit, at)
  }

  claim every rank, rule in rules {
    seconds_used(:rule(rank), decisions) <= terms.allowance(rule.id)
  } by {
    within_allowance(outcomes, :rule(rank), terms.allowance(rule.id), terms.limit, outcomes.size)
  }

  same_so_far(decisions, outcomes, rules, marks, terms, decisions.size)
}

proof fn within_allowance(
  outcomes: [Outcome],
  source: Source,
  allowance: Size,
  limit: Int,
  end: Size,
) {
  require are_fair(outcomes, limit) and end <= outcomes.size
  require every outcome in outcomes {
    if outcome.request.source == source { outcome.request.allowance == allowance }
  }

  claim used_by(source, outcomes[..end]) <= allowance

  if end > 0 {
    within_allowance(outcomes, source, allowance, limit, end - 1)
  }
}
