// Stretches of the match's recording, and how they merge into clips.

pub const longest_recording = 86_400

// A time in the recording, counted from its start.
pub type Second = Int where 0 <= it <= longest_recording

// A span has the second at `start`, and stops before the one at `end`.
pub data Span { start: Second, end: Second } where start < end

pub fn Span.length(self) -> Int { @end - @start }

pub fn Span.has(self, second: Int) -> Bool { @start <= second < @end }

pub spec fn Span.contains(self, other: Span) -> Bool { @start <= other.start and other.end <= @end }

pub spec fn Span.is_clear_of(self, other: Span) -> Bool {
  @end <= other.start or other.end <= @start
}

pub spec fn shows(spans: [Span], second: Int) -> Bool { spans.any(span => span.has(second)) }

pub spec fn are_in_match_order(clips: [Span]) -> Bool {
  every later in 0..clips.size {
    every earlier in 0..later { clips[earlier].end <= clips[later].start }
  }
}

pub type Footage { pub readonly clips: List<Span> }
  // The clips are in match order with a gap between them, so no second is in two of them.
  claim every later in 0..@clips.size {
    every earlier in 0..later { @clips[earlier].end < @clips[later].start }
  }

pub fn Footage.new() -> Footage { Footage { clips: [] } }

pub fn Footage.length(self) -> Int {
  claim result == distinct_seconds(@clips)

  proof clips_count_once(@clips)
  @clips.sum(clip => clip.length())
}

// Adds a span, which becomes one clip with any that it overlaps or touches.
pub fn Footage.add(edit self, span: Span) {
  claim every second: Int {
    shows(@clips, second) == (shows(old @clips, second) or span.has(second))
  }

  var first = 0
  while first < @clips.size and @clips[first].end < span.start {
    invariant first <= @clips.size and every at in 0..first { @clips[at].end < span.start }

    first += 1
  }

  var past = first, merged = span
  while past < @clips.size and @clips[past].start <= span.end {
    invariant first <= past <= @clips.size

    // The merged clip stays clear of the clips before it, and only the span can reach those after.
    invariant every at in 0..first { @clips[at].end < merged.start }
    invariant every at in past..@clips.size {
      merged.end < @clips[at].start or merged.end == span.end
    }

    clip = @clips[past]
    merged = Span { start: min(merged.start, clip.start), end: max(merged.end, clip.end) }
    past += 1
  }

  @clips = @clips[..first] + [merged] + @clips[past..]
}

pub fn Footage.add_all(edit self, spans: [Span]) {
  claim show_the_same(@clips, old @clips + spans)

  for span in spans { @add(span) }
}

// How many seconds of the recording these spans show, however often they repeat one.
pub spec fn distinct_seconds(spans: [Span]) -> Int { seconds_before(spans, longest_recording) }

spec fn seconds_before(spans: [Span], end: Int) -> Int {
  range_list(0, end).count(second => shows(spans, second))
}

// Spans that show all that some others do are at least as long.
pub proof fn more_is_longer(fewer: [Span], more: [Span]) {
  require every second: Int {
    if shows(fewer, second) { shows(more, second) }
  }

  claim distinct_seconds(fewer) <= distinct_seconds(more)
}

pub spec fn show_the_same(a: [Span], b: [Span]) -> Bool {
  every second: Int { shows(a, second) == shows(b, second) }
}

pub proof fn same_is_as_long(a: [Span], b: [Span]) {
  require show_the_same(a, b)
  claim distinct_seconds(a) == distinct_seconds(b)
}

// There's a gap on either side of a clip, so a span that's all shown can't straddle its edge.
pub proof fn in_one_clip(footage: Footage, clip: Span, span: Span) {
  require footage.clips.has(clip)
  require every second in span.start..span.end { shows(footage.clips, second) }
  claim clip.contains(span) or clip.is_clear_of(span)

  prove not shows(footage.clips, clip.start - 1) and not shows(footage.clips, clip.end)
}

proof fn clips_count_once(clips: [Span]) {
  require every later in 0..clips.size {
    every earlier in 0..later { clips[earlier].end < clips[later].start }
  }

  claim distinct_seconds(clips) == clips.sum(clip => clip.length())

  if clips.last() is some(last) {
    earlier = clips[..clips.size - 1]
    clips_count_once(earlier)
    one_more_clip(earlier, last, longest_recording)
  }
}

proof fn one_more_clip(clips: [Span], next: Span, end: Second) {
  require every clip in clips { clip.end < next.start }
  claim seconds_before(clips + [next], end)
    == seconds_before(clips, end) + min(end, next.end) - min(end, next.start)

  if end > 0 { one_more_clip(clips, next, end - 1) }
}
