// Fills a reel of limited length, taking requests in order of priority.
import ./footage {
  Footage, Span, distinct_seconds, more_is_longer, same_is_as_long, show_the_same, shows,
}

// What happened to one request. It `needed` the seconds that the reel didn't have already, and
// `room` is what was free when its turn came.
pub data Fit { is_kept: Bool, needed: Int, room: Int }

pub type Reel { pub readonly limit: Size, pub readonly footage: Footage }
  // The reel never exceeds its allowed length.
  claim @footage.length() <= @limit

pub fn Reel.new(limit: Size) -> Reel { Reel { limit, footage: Footage() } }

pub fn Reel.length(self) -> Int { @footage.length() }

// Takes all of a request's spans or none of them.
fn Reel.offer(edit self, spans: [Span]) -> Fit {
  spec before = old @footage.clips
  claim @limit == old @limit
  claim result.room == @limit - distinct_seconds(before)
  claim result.needed == distinct_seconds(before + spans) - distinct_seconds(before)
  claim result.is_kept == (result.needed <= result.room)
  claim every second: Int {
    shows(@footage.clips, second)
      == (shows(before, second) or (result.is_kept and shows(spans, second)))
  }

  var longer = @footage
  longer.add_all(spans)

  // Merging changes how the seconds are grouped, and not how many there are.
  proof same_is_as_long(longer.clips, @footage.clips + spans)

  needed = longer.length() - @length()
  room = @limit - @length()
  if needed <= room { @footage = longer }
  Fit { is_kept: needed <= room, needed, room }
}

// A request that doesn't fit is cut, and those after it still get their turn.
pub fn fill(requests: [List<Span>], limit: Size) -> (Reel, List<Fit>) {
  spec reel = result.0
  spec fits = result.1
  claim reel.limit == limit and fits.size == requests.size

  // The reel has the footage of the requests that were kept, and nothing else.
  claim every second: Int {
    shows(reel.footage.clips, second)
      == any i in 0..requests.size { fits[i].is_kept and shows(requests[i], second) }
  }

  // Each decision, and the figures that explain it, depend only on the requests that come first.
  claim every i, fit in fits { is_fair(fit, requests[i], kept(requests[..i], limit), limit) }

  // Nothing that was cut could be added to the finished reel.
  claim every i, fit in fits {
    fit.is_kept or distinct_seconds(reel.footage.clips + requests[i]) > limit
  }

  var filling = Reel(limit), decided = List<Fit>()
  for at, spans in requests {
    invariant filling.limit == limit and decided.size == at
    invariant show_the_same(filling.footage.clips, kept(requests[..at], limit))
    invariant every i, fit in decided {
      is_fair(fit, requests[i], kept(requests[..i], limit), limit)
    }

    spec ahead = kept(requests[..at], limit)

    // The merged reel is as long as the unmerged one, both without this request and with it.
    proof same_is_as_long(filling.footage.clips, ahead)
    proof same_is_as_long(filling.footage.clips + spans, ahead + spans)
    decided.push(filling.offer(spans))
  }

  (filling, decided)
}

spec fn is_fair(fit: Fit, spans: [Span], ahead: [Span], limit: Int) -> Bool {
  fit.room == limit - distinct_seconds(ahead)
    and fit.needed == distinct_seconds(ahead + spans) - distinct_seconds(ahead)
    and fit.is_kept == (fit.needed <= fit.room)
}

// The spans that get in, worked out without any merging.
pub spec fn kept(requests: [List<Span>], limit: Int) -> [Span] {
  last = requests.last() else return []
  ahead = kept(requests[..requests.size - 1], limit)
  if distinct_seconds(ahead + last) <= limit { ahead + last } else { ahead }
}
