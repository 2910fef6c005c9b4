// Stretches of the match's recording, and how they merge. Each merged span becomes a clip.

pub const longest_recording = 86_400

// A time in the recording, counted from its start.
pub type Second = Int where 0 <= it <= longest_recording

// A span has the second at `start`, and stops before the one at `end`.
pub data Span { start: Second, end: Second } where start < end

pub fn Span.length(self) -> Int { @end - @start }

pub fn Span.has(self, second: Int) -> Bool { @start <= second < @end }

pub spec fn Span.contains(self, other: Span) -> Bool { @start <= other.start and other.end <= @end }

pub spec fn Span.is_clear_of(self, other: Span) -> Bool {
  @end <= other.start or other.end <= @start
}

pub spec fn shows(spans: [Span], second: Int) -> Bool { spans.any(span => span.has(second)) }

pub spec fn are_in_match_order(spans: [Span]) -> Bool {
  every later in 0..spans.size {
    every earlier in 0..later { spans[earlier].end <= spans[later].start }
  }
}

pub type Footage { pub readonly spans: List<Span> }
  // The spans are in match order with a gap between them, so no second is in two of them.
  claim every later in 0..@spans.size {
    every earlier in 0..later { @spans[earlier].end < @spans[later].start }
  }

pub fn Footage.new() -> Footage { Footage { spans: [] } }

pub fn Footage.length(self) -> Int {
  claim result == distinct_seconds(@spans)

  proof spans_count_once(@spans)
  @spans.sum(span => span.length())
}

// Adds a span, which becomes one with any that it overlaps or touches.
pub fn Footage.add(edit self, span: Span) {
  claim every second: Int {
    shows(@spans, second) == (shows(old @spans, second) or span.has(second))
  }

  var first = 0
  while first < @spans.size and @spans[first].end < span.start {
    invariant first <= @spans.size and every at in 0..first { @spans[at].end < span.start }

    first += 1
  }

  var past = first, merged = span
  while past < @spans.size and @spans[past].start <= span.end {
    invariant first <= past <= @spans.size

    // The merged span stays clear of those before it, and only the new one can reach those after.
    invariant every at in 0..first { @spans[at].end < merged.start }
    invariant every at in past..@spans.size {
      merged.end < @spans[at].start or merged.end == span.end
    }

    touched = @spans[past]
    merged = Span { start: min(merged.start, touched.start), end: max(merged.end, touched.end) }
    past += 1
  }

  @spans = @spans[..first] + [merged] + @spans[past..]
}

pub fn Footage.add_all(edit self, spans: [Span]) {
  claim show_the_same(@spans, old @spans + spans)

  for span in spans { @add(span) }
}

// How many seconds of the recording these spans show, however often they repeat one.
pub spec fn distinct_seconds(spans: [Span]) -> Int { seconds_before(spans, longest_recording) }

spec fn seconds_before(spans: [Span], end: Int) -> Int {
  range_list(0, end).count(second => shows(spans, second))
}

// Spans that show all that some others do are at least as long.
pub proof fn more_is_longer(fewer: [Span], more: [Span]) {
  require every second: Int {
    if shows(fewer, second) { shows(more, second) }
  }

  claim distinct_seconds(fewer) <= distinct_seconds(more)
}

pub spec fn show_the_same(a: [Span], b: [Span]) -> Bool {
  every second: Int { shows(a, second) == shows(b, second) }
}

pub proof fn same_is_as_long(a: [Span], b: [Span]) {
  require show_the_same(a, b)
  claim distinct_seconds(a) == distinct_seconds(b)
}

// There's a gap on either side of each span, so a part that's all shown can't straddle its edge.
pub proof fn in_one_span(footage: Footage, span: Span, part: Span) {
  require footage.spans.has(span)
  require every second in part.start..part.end { shows(footage.spans, second) }
  claim span.contains(part) or span.is_clear_of(part)

  prove not shows(footage.spans, span.start - 1) and not shows(footage.spans, span.end)
}

proof fn spans_count_once(spans: [Span]) {
  require every later in 0..spans.size {
    every earlier in 0..later { spans[earlier].end < spans[later].start }
  }

  claim distinct_seconds(spans) == spans.sum(span => span.length())

  if spans.last() is some(last) {
    earlier = spans[..spans.size - 1]
    spans_count_once(earlier)
    one_more_span(earlier, last, longest_recording)
  }
}

proof fn one_more_span(spans: [Span], next: Span, end: Second) {
  require every span in spans { span.end < next.start }
  claim seconds_before(spans + [next], end)
    == seconds_before(spans, end) + min(end, next.end) - min(end, next.start)

  if end > 0 { one_more_span(spans, next, end - 1) }
}
