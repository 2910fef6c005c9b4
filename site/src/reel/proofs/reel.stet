// What each of `fill`'s two rounds knows, and the lemmas that put them together.
part of reel

spec fn had_first_turn(outcome: Outcome, earlier: [Outcome], limit: Int) -> Bool {
  (request, fit) = (outcome.request, outcome.fit)
  (ahead, used) = (kept_first(earlier), used_by(request.source, earlier))
  with_it = distinct_seconds(ahead + request.spans)
  needed = with_it - distinct_seconds(ahead)
  if with_it <= limit and used + needed > request.allowance {
    fit.wait is some(wait)
      and wait.needed == needed
      and wait.used == used
      and wait.allowance == request.allowance
  } else {
    fit.wait is none and is_kept_if_it_fits(fit, request.spans, ahead, limit)
  }
}

spec fn had_any_second_turn(outcome: Outcome, ahead: [Span], limit: Int) -> Bool {
  outcome.fit.wait is none or is_kept_if_it_fits(outcome.fit, outcome.request.spans, ahead, limit)
}

spec fn have_same_first_turns(outcomes: [Outcome], first: [Outcome]) -> Bool {
  outcomes.size == first.size and every i, outcome in outcomes {
    outcome.request == first[i].request
      and outcome.fit.wait == first[i].fit.wait
      and (outcome.fit.wait is not none or outcome.fit == first[i].fit)
  }
}

proof fn same_first_round(outcomes: [Outcome], first: [Outcome], end: Size) {
  require have_same_first_turns(outcomes, first) and end <= first.size
  claim kept_first(outcomes[..end]) == kept_first(first[..end])
  claim every source: Source {
    used_by(source, outcomes[..end]) == used_by(source, first[..end])
  }

  if end > 0 { same_first_round(outcomes, first, end - 1) }
}

proof fn both_rounds(outcomes: [Outcome], first: [Outcome], limit: Int) {
  require have_same_first_turns(outcomes, first)
  require every i, outcome in first { had_first_turn(outcome, first[..i], limit) }
  require every i, outcome in outcomes {
    had_any_second_turn(outcome, kept_first(first) + kept_second(outcomes[..i]), limit)
  }

  claim kept_first(outcomes) == kept_first(first)
  claim are_fair(outcomes, limit)

  same_first_round(outcomes, first, first.size)
  prove every i, outcome in outcomes { had_first_turn(outcome, outcomes[..i], limit) } by {
    same_first_round(outcomes, first, i)
  }
}

proof fn used_is_in_reel(outcomes: [Outcome], limit: Int, end: Size) {
  require are_fair(outcomes, limit) and end <= outcomes.size
  claim every i in 0..=end {
    every source: Source {
      used_by(source, outcomes[..i]) <= distinct_seconds(kept_first(outcomes[..i]))
    }
  }

  if end > 0 {
    used_is_in_reel(outcomes, limit, end - 1)
    more_is_longer(kept_first(outcomes[..end - 1]), kept_first(outcomes[..end]))
  }
}

// The reel only grows, so what didn't fit at its turn doesn't fit at the end.
proof fn cuts_stay_cut(outcomes: [Outcome], finished: [Span], limit: Int) {
  require are_fair(outcomes, limit)
  require show_the_same(finished, kept_first(outcomes) + kept_second(outcomes))
  claim every i, outcome in outcomes {
    outcome.fit.is_kept or distinct_seconds(finished + outcome.request.spans) > limit
  } by {
    spans = outcome.request.spans
    more_is_longer(kept_first(outcomes[..i]) + spans, finished + spans)
    more_is_longer(kept_first(outcomes) + kept_second(outcomes[..i]) + spans, finished + spans)
  }
}
