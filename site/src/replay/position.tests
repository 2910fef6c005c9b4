import ../cricket/invent { invent }
import ../cricket/sample { played }
import ../plan { Plan }
import ../reel/clip { clips_of }
import ../reel/footage { Footage }
import ../reel/highlights { assemble }
import ../rules/clause { Happening }
import ../rules/rule { Rule }
import ../reel/terms { Terms }

const two_spans = [Span { start: 10, end: 20 }, Span { start: 50, end: 55 }]

test "playing jumps the gaps, and ends with the last clip" {
  expect next_shown(two_spans, 0) == 10_000 and next_shown(two_spans, 19_999) == 19_999
  expect next_shown(two_spans, 20_000) == 50_000 and next_shown(two_spans, 55_000) is none
  expect next_shown([], 0) is none
}

test "times in the reel and in the recording convert both ways" {
  expect recording_time(two_spans, 12_000) == 52_000 and reel_time(two_spans, 52_000) == 12_000
  expect recording_time(two_spans, 10_000) == 50_000 and reel_time(two_spans, 30_000) == 10_000
  expect recording_time(two_spans, 15_000) is none
}

test "any time in the reel comes back from the recording as it was" (spans: List<Span>, time: u32) {
  var footage = Footage()
  footage.add_all(spans + two_spans)
  in_reel = Int(time) % (footage.length() * 1000)
  head = recording_time(footage.spans, in_reel) else panic("that's within the reel")
  expect reel_time(footage.spans, head) == in_reel and next_shown(footage.spans, head) == head
}

// The one clip runs from 10 to 55 seconds, and its balls are bowled at 20 and at 40.
test "the picture changes as the bowler starts the run-up, and is blank outside the clip" {
  sixes = Rule {
    name: "",
    clauses: [:happening(Happening { event: :six })],
    lead_in: 10,
    run_on: 10,
  }

  made = assemble(played("6 6"), [sixes], Map(), Terms { limit: 60 })
  heads = [9_999, 10_000, 37_499, 37_500, 54_999, 55_000]
  expect heads.map(head => ball_on_screen(clips_of(made), made.game, head))
    == [none, some(0), some(0), some(1), some(1), none]
}

// How many seconds a screen takes to play these clips. Its frames don't come at whole milliseconds.
fn seconds_to_play(spans: [Span], speed: Int, frame_rate: F64) -> F64 {
  var head = spans[0].start * 1000, frames = 0.0
  loop {
    gap = time_between(1000.0 * frames / frame_rate, 1000.0 * (frames + 1.0) / frame_rate)
    frames += 1.0
    head = play_on(spans, head, gap * speed) else return frames / frame_rate
  }
}

test "filled, Social takes 60 seconds at 1×, and Highlights 90 at 4×" {
  (place, speed, seconds) = each((2, 1, 60.0), (0, 4, 90.0))
  var plan = Plan.starter()
  plan.open_edition(place)
  plan.set_fills_slot(true)
  spans = plan.highlights(place, Game(invent(plan.seed))).spans
  expect (seconds_to_play(spans, speed, each(60.0, 144.0)) - seconds).abs() < 0.25
}

type FrameRate = Int where 1 <= it <= 500
type Pace = Int where 1 <= it <= 8
type Seconds = Int where 1 <= it <= 12

test "any reel ends on the first frame after its length divided by the speed" (
  gaps_and_lengths: List<(u8, Seconds)>,
  speed: Pace,
  frame_rate: FrameRate,
) {
  var spans: List<Span> = [two_spans[0]]
  for (gap, length) in gaps_and_lengths {
    start = spans[spans.size - 1].end + gap
    spans.push(Span { start, end: start + length })
  }

  due = F64(spans.sum(span => span.length())) / F64(speed)
  late = seconds_to_play(spans, speed, F64(frame_rate)) - due
  expect -0.001 < late < 1.0 / F64(frame_rate) + 0.001
}
