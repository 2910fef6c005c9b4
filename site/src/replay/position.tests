import ../reel/footage { Footage }

const two_spans = [Span { start: 10, end: 20 }, Span { start: 50, end: 55 }]

test "playing jumps the gaps, and ends with the last clip" {
  expect next_shown(two_spans, 0) == 10_000 and next_shown(two_spans, 19_999) == 19_999
  expect next_shown(two_spans, 20_000) == 50_000 and next_shown(two_spans, 55_000) is none
  expect next_shown([], 0) is none
}

test "times in the reel and in the recording convert both ways" {
  expect recording_time(two_spans, 12_000) == 52_000 and reel_time(two_spans, 52_000) == 12_000
  expect recording_time(two_spans, 10_000) == 50_000 and reel_time(two_spans, 30_000) == 10_000
  expect recording_time(two_spans, 15_000) is none
}

test "any time in the reel comes back from the recording as it was" (spans: List<Span>, time: u32) {
  var footage = Footage()
  footage.add_all(spans + two_spans)
  in_reel = Int(time) % (footage.length() * 1000)
  head = recording_time(footage.spans, in_reel) else panic("that's within the reel")
  expect reel_time(footage.spans, head) == in_reel and next_shown(footage.spans, head) == head
}
