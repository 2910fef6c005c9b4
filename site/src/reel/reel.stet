// Fills a reel of limited length, taking requests in order of priority.
import ./footage {
  Footage, Span, distinct_seconds, more_is_longer, same_is_as_long, show_the_same, shows,
}
import ./picks { Source }

part proofs/reel

// The allowance is for all of the source's requests together.
pub data Request { source: Source, spans: List<Span>, allowance: Size }

// Why a request waited: what it `needed` at its first turn, and what its source had `used` by then.
pub data Wait { needed: Int, used: Int, allowance: Size }

// What happened to one request. It `needed` the seconds that the reel didn't have already, and
// `room` is what was free when its turn came. If it waited, that's its second turn.
pub data Fit { is_kept: Bool, needed: Int, room: Int, wait: Wait? = none }

pub data Outcome { request: Request, fit: Fit }

pub type Reel { pub readonly limit: Size, pub readonly footage: Footage }
  // The reel never exceeds its allowed length.
  claim @footage.length() <= @limit

pub fn Reel.new(limit: Size) -> Reel { Reel { limit, footage: Footage() } }

pub fn Reel.length(self) -> Int { @footage.length() }

// Takes all of a request's spans, or none of them if they don't fit or would add over `most`
// seconds.
fn Reel.offer(edit self, spans: [Span], most: Int) -> Fit {
  spec before = old @footage.spans
  claim @limit == old @limit
  claim result.room == @limit - distinct_seconds(before)
  claim result.needed == distinct_seconds(before + spans) - distinct_seconds(before)
  claim result.is_kept == (result.needed <= result.room and result.needed <= most)
  claim result.wait is none
  claim every second: Int {
    shows(@footage.spans, second)
      == (shows(before, second) or (result.is_kept and shows(spans, second)))
  }

  var longer = @footage
  longer.add_all(spans)

  // Merging changes how the seconds are grouped, and not how many there are.
  proof same_is_as_long(longer.spans, @footage.spans + spans)

  needed = longer.length() - @length()
  room = @limit - @length()
  is_kept = needed <= min(room, most)
  if is_kept { @footage = longer }
  Fit { is_kept, needed, room }
}

// A request that doesn't fit is cut, and those after it still get their turn. One that fits, but
// would take its source past its allowance, waits for a second turn after all the rest.
pub fn fill(requests: [Request], limit: Size) -> (Reel, List<Outcome>) {
  spec reel = result.0
  spec outcomes = result.1
  claim reel.limit == limit and outcomes.size == requests.size
  claim every i, outcome in outcomes { outcome.request == requests[i] }

  // The reel has the footage of the requests that were kept, and nothing else.
  claim every second: Int {
    shows(reel.footage.spans, second)
      == any outcome in outcomes { outcome.fit.is_kept and shows(outcome.request.spans, second) }
  }

  // Each decision, and the figures that explain it, depend only on the turns that come first.
  claim are_fair(outcomes, limit)

  // Nothing that was cut could be added to the finished reel.
  claim every outcome in outcomes {
    outcome.fit.is_kept or distinct_seconds(reel.footage.spans + outcome.request.spans) > limit
  }

  // A source is never said to have used more than the reel has by then.
  claim every i, outcome in outcomes {
    used_by(outcome.request.source, outcomes[..i]) <= distinct_seconds(kept_first(outcomes[..i]))
  }

  (started, first) = first_turns(requests, limit)
  (filled, decided) = second_turns(started, first)
  proof both_rounds(decided, first, limit)
  proof used_is_in_reel(decided, limit, decided.size)
  proof cuts_stay_cut(decided, filled.footage.spans, limit)
  (filled, decided)
}

fn first_turns(requests: [Request], limit: Size) -> (Reel, List<Outcome>) {
  spec reel = result.0
  spec outcomes = result.1
  claim reel.limit == limit and outcomes.size == requests.size
  claim every i, outcome in outcomes { outcome.request == requests[i] }
  claim show_the_same(reel.footage.spans, kept_first(outcomes))
  claim every i, outcome in outcomes { had_first_turn(outcome, outcomes[..i], limit) }

  var filling = Reel(limit), decided = List<Outcome>(), spent = Map<Source, Int>()
  for at, request in requests {
    invariant filling.limit == limit and decided.size == at
    invariant every i, outcome in decided { outcome.request == requests[i] }
    invariant show_the_same(filling.footage.spans, kept_first(decided))
    invariant every source: Source { (spent.get(source) else 0) == used_by(source, decided) }
    invariant every i, outcome in decided { had_first_turn(outcome, decided[..i], limit) }

    // The merged reel is as long as the unmerged one, both without this request and with it.
    proof same_is_as_long(filling.footage.spans, kept_first(decided))
    proof same_is_as_long(
      filling.footage.spans + request.spans,
      kept_first(decided) + request.spans,
    )
    used = spent.get(request.source) else 0
    var fit = filling.offer(request.spans, request.allowance - used)
    if fit.is_kept {
      spent[request.source] = used + fit.needed
    } else if fit.needed <= fit.room {
      fit.wait = Wait { needed: fit.needed, used, allowance: request.allowance }
    }

    decided.push(Outcome { request, fit })
  }

  (filling, decided)
}

fn second_turns(take filling: Reel, first: [Outcome]) -> (Reel, List<Outcome>) {
  proved require show_the_same(filling.footage.spans, kept_first(first))
  proved require every i, outcome in first { had_first_turn(outcome, first[..i], filling.limit) }
  spec limit = old filling.limit
  spec outcomes = result.1
  claim result.0.limit == limit and have_same_first_turns(outcomes, first)
  claim show_the_same(result.0.footage.spans, kept_first(first) + kept_second(outcomes))
  claim every i, outcome in outcomes {
    had_any_second_turn(outcome, kept_first(first) + kept_second(outcomes[..i]), limit)
  }

  var decided = List<Outcome>()
  for outcome in first {
    invariant show_the_same(filling.footage.spans, kept_first(first) + kept_second(decided))
    invariant every i, done in decided {
      had_any_second_turn(done, kept_first(first) + kept_second(decided[..i]), limit)
    }

    spec ahead = kept_first(first) + kept_second(decided)

    // As in the first round, merging changes neither length.
    proof same_is_as_long(filling.footage.spans, ahead)
    proof same_is_as_long(
      filling.footage.spans + outcome.request.spans,
      ahead + outcome.request.spans,
    )
    var fit = outcome.fit
    if fit.wait is not none {
      fit = Fit { ..filling.offer(outcome.request.spans, filling.limit), wait: fit.wait }
    }

    decided.push(Outcome { ..outcome, fit })
  }

  (filling, decided)
}

pub spec fn are_fair(outcomes: [Outcome], limit: Int) -> Bool {
  every i, outcome in outcomes {
    is_fair(
      outcome,
      kept_first(outcomes[..i]),
      used_by(outcome.request.source, outcomes[..i]),
      kept_first(outcomes) + kept_second(outcomes[..i]),
      limit,
    )
  }
}

// At the request's first turn, the reel had `ahead`, and its source had `used` some seconds. At any
// second turn, the reel had `later`.
pub spec fn is_fair(outcome: Outcome, ahead: [Span], used: Int, later: [Span], limit: Int) -> Bool {
  (request, fit) = (outcome.request, outcome.fit)
  with_it = distinct_seconds(ahead + request.spans)
  needed = with_it - distinct_seconds(ahead)
  if with_it <= limit and used + needed > request.allowance {
    fit.wait is some(wait)
      and wait.needed == needed
      and wait.used == used
      and wait.allowance == request.allowance
      and is_kept_if_it_fits(fit, request.spans, later, limit)
  } else {
    fit.wait is none and is_kept_if_it_fits(fit, request.spans, ahead, limit)
  }
}

spec fn is_kept_if_it_fits(fit: Fit, spans: [Span], ahead: [Span], limit: Int) -> Bool {
  fit.room == limit - distinct_seconds(ahead)
    and fit.needed == distinct_seconds(ahead + spans) - distinct_seconds(ahead)
    and fit.is_kept == (fit.needed <= fit.room)
}

// The spans that got in at their first turn, without any merging.
pub spec fn kept_first(outcomes: [Outcome]) -> [Span] {
  outcomes.flat_map(it => if it.fit.is_kept and it.fit.wait is none {
    it.request.spans
  } else {
    []
  })
}

pub spec fn kept_second(outcomes: [Outcome]) -> [Span] {
  outcomes.flat_map(it => if it.fit.is_kept and it.fit.wait is not none {
    it.request.spans
  } else {
    []
  })
}

pub spec fn used_by(source: Source, outcomes: [Outcome]) -> Int {
  outcomes.sum(it => {
    if it.request.source == source and it.fit.is_kept and it.fit.wait is none {
      it.fit.needed
    } else {
      0
    }
  })
}
