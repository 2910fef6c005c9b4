// Clauses that look back over the balls before this one.
import json { Json }
import ../cricket/ball { Ball }
import ./event { Event }

pub type Count = Int where 2 <= it <= 12
pub type Slack = Int where 0 <= it <= 12
pub type Reach = Int where 1 <= it <= 12

pub table Scope | label: Str {
  anyone        | "by anyone"
  batter        | "with one batter on strike"
  bowler        | "from one bowler"
}

pub Scope is Json

// `count` of an event, ending on this ball, with at most `slack` other balls among them.
pub data Sequence { event: Event, count: Count, slack: Slack = 0, scope: Scope = :anyone }
pub Sequence is Json

// The event happened on one of the `reach` balls before this one.
pub data Aftermath { event: Event, reach: Reach, scope: Scope = :anyone }
pub Aftermath is Json

// The earlier balls of the sequence that ends at `at`, in match order, or none if there isn't one.
pub fn Sequence.ending_at(self, balls: [Ball], at: Size) -> List<Size>? {
  require at < balls.size
  claim (result is not none) == @ends_at(balls, at)
  claim if result is some(earlier) { earlier == @hits_before(balls, at)[..@count - 1].reversed() }

  // Whichever balls those are, they're the right number of the right event, by the right player.
  claim if result is some(earlier) {
    earlier.size == @count - 1
      and @event.happens_on(balls[at])
      and is_ascending(earlier)
      and every other in earlier {
        leads_up_to(balls, other, at, @scope) and @event.happens_on(balls[other])
      }
  }

  if not @event.happens_on(balls[at]) { return none }
  window = look_back(balls, at, @count - 1 + @slack, @event, @scope)
  hits = window.filter(earlier => @event.happens_on(balls[earlier]))
  if hits.size < @count - 1 { return none }
  hits[..@count - 1].reversed()
}

// The latest ball within reach on which the event happened.
pub fn Aftermath.cause(self, balls: [Ball], at: Size) -> Size? {
  require at < balls.size
  claim (result is none) == @causes(balls, at).is_empty()
  claim if result is some(other) { other == @causes(balls, at)[0] }
  claim if result is some(other) {
    leads_up_to(balls, other, at, @scope) and @event.happens_on(balls[other])
  }

  window = look_back(balls, at, @reach, @event, @scope)
  window.first_where(earlier => @event.happens_on(balls[earlier]))
}

// Up to `size` balls of the same innings that come before `at`, latest first. Nobody could have hit
// a wide, so it's passed over, unless it's what we're looking for or its run spoils a run of dots.
fn look_back(balls: [Ball], at: Size, size: Int, event: Event, scope: Scope) -> List<Size> {
  require at < balls.size and size >= 0
  claim result == recent(balls, at, size, event, scope)
  claim every other in result { leads_up_to(balls, other, at, scope) }
  claim every j in 0..result.size {
    every i in 0..j { result[j] < result[i] }
  }

  var window = List<Size>()
  for earlier in reverse 0..at {
    // The window is the start of what's in view, and the rest is still to be looked at.
    invariant window + in_view(balls, earlier, at, event, scope)
      == in_view(balls, at, at, event, scope)

    ball = balls[earlier]
    if window.size == size or ball.innings != balls[at].innings { break }
    is_passed_over = ball.is_wide() and event != :dot and not event.happens_on(ball)
    if scope.joins(ball, balls[at]) and not is_passed_over { window.push(earlier) }
  }

  window
}

pub spec fn Sequence.ends_at(self, balls: [Ball], at: Size) -> Bool {
  @event.happens_on(balls[at]) and @hits_before(balls, at).size >= @count - 1
}

// The balls within its reach on which the event happened, latest first.
pub spec fn Sequence.hits_before(self, balls: [Ball], at: Size) -> [Size] {
  recent(balls, at, @count - 1 + @slack, @event, @scope)
    .filter(other => @event.happens_on(balls[other]))
}

pub spec fn Aftermath.causes(self, balls: [Ball], at: Size) -> [Size] {
  recent(balls, at, @reach, @event, @scope).filter(other => @event.happens_on(balls[other]))
}

spec fn recent(balls: [Ball], at: Size, size: Int, event: Event, scope: Scope) -> [Size] {
  seen = in_view(balls, at, at, event, scope)
  seen[..min(size, seen.size)]
}

// All the balls before `end` that count toward a look back from `at`, latest first.
spec fn in_view(balls: [Ball], end: Size, at: Size, event: Event, scope: Scope) -> [Size] {
  require end <= at < balls.size
  claim every other in result { other < end }

  if end == 0 or balls[end - 1].innings != balls[at].innings { return [] }
  last = Size(end - 1)
  is_counted = balls[last].extra != some(:wide) or event == :dot or event.happens_on(balls[last])
  rest = in_view(balls, last, at, event, scope)
  if is_counted and leads_up_to(balls, last, at, scope) { [last] + rest } else { rest }
}

pub spec fn is_ascending(balls: [Size]) -> Bool {
  every later in 0..balls.size {
    every earlier in 0..later { balls[earlier] < balls[later] }
  }
}

pub spec fn leads_up_to(balls: [Ball], other: Int, at: Int, scope: Scope) -> Bool {
  0 <= other < at < balls.size
    and balls[other].innings == balls[at].innings
    and (scope != :batter or balls[other].batter == balls[at].batter)
    and (scope != :bowler or balls[other].bowler == balls[at].bowler)
}

fn Scope.joins(self, a: Ball, b: Ball) -> Bool {
  match self {
    :anyone => true
    :batter => a.batter == b.batter
    :bowler => a.bowler == b.bowler
  }
}
