// Moves between a time in the recording and a time in the reel. Both are in milliseconds here.
import ../reel/footage { Span, are_in_match_order, shows }

spec fn is_shown(spans: [Span], time: Int) -> Bool { time >= 0 and shows(spans, time / 1000) }

// The first time from `head` on that the reel shows, or none if the reel is over by then.
pub fn next_shown(spans: [Span], head: Int) -> Int? {
  claim if result is some(time) { time >= head and is_shown(spans, time) }

  // Nothing is skipped on the way there.
  claim if are_in_match_order(spans) {
    every time: Int {
      if time >= head and is_shown(spans, time) { result is some(next) and next <= time }
    }
  }

  span = try spans.first_where(span => head < span.end * 1000)
  max(head, span.start * 1000)
}

// How much of the reel comes before this time in the recording.
pub fn reel_time(spans: [Span], head: Int) -> Int {
  spans.sum(span => (head - span.start * 1000).clamp(0, span.length() * 1000))
}

pub fn recording_time(spans: [Span], reel_time: Int) -> Int? {
  claim if reel_time >= 0 {
    (result is none) == (reel_time >= 1000 * spans.sum(span => span.length()))
  }

  claim if reel_time >= 0 and result is some(time) {
    any at, span in spans {
      span.has(time / 1000)
        and time - 1000 * span.start
          == reel_time - 1000 * spans[..at].sum(earlier => earlier.length())
    }
  }

  var left = reel_time
  for at, span in spans {
    invariant left == reel_time - 1000 * spans[..at].sum(earlier => earlier.length())

    if left < span.length() * 1000 { return span.start * 1000 + left }
    left -= span.length() * 1000
  }

  none
}

// Where the head is after playing this much more, or none if the reel is over by then.
pub fn play_on(spans: [Span], head: Int, milliseconds: Int) -> Int? {
  // No time is lost or gained, even over a gap between clips.
  spec is_in_reel = are_in_match_order(spans) and is_shown(spans, head) and milliseconds >= 0
  spec due = reel_time(spans, head) + milliseconds
  claim if is_in_reel {
    (result is none) == (due >= 1000 * spans.sum(span => span.length()))
  }

  claim if is_in_reel and result is some(time) { is_shown(spans, time) }
  claim if is_in_reel and result is some(time) and reel_time(spans, time) returns played {
    played == due
  }

  later = try recording_time(spans, reel_time(spans, head) + milliseconds)
  proof reel_time_by_span(spans, later)
  later
}

// The spans before a time count whole, and those after it count for nothing.
proof fn reel_time_by_span(spans: [Span], time: Int) {
  spec played = spans.sum(span => (time - span.start * 1000).clamp(0, span.length() * 1000))
  claim if every span in spans { 1000 * span.end <= time } {
    played == 1000 * spans.sum(span => span.length())
  }

  claim every at, span in spans {
    if are_in_match_order(spans) and 1000 * span.start <= time < 1000 * span.end {
      played == 1000 * spans[..at].sum(earlier => earlier.length()) + time - 1000 * span.start
    }
  }

  if not spans.is_empty() { reel_time_by_span(spans[..spans.size - 1], time) }
}
