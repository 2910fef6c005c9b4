import ../cricket/game { Game }
import ../cricket/invent { invent }
import ../plan { Plan }
import ../reel/footage { Span }
import ./position { play_on }

// How many seconds a screen takes to play these clips. Its frames don't come at whole milliseconds.
fn seconds_to_play(spans: [Span], speed: Int, frame_rate: F64) -> F64 {
  var head = spans[0].start * 1000, frames = 0.0
  loop {
    gap = time_between(1000.0 * frames / frame_rate, 1000.0 * (frames + 1.0) / frame_rate)
    frames += 1.0
    head = play_on(spans, head, gap * speed) else return frames / frame_rate
  }
}

test "filled, Social takes 60 seconds at 1×, and Highlights 90 at 4×" {
  (place, speed, seconds) = each((2, 1, 60.0), (0, 4, 90.0))
  var plan = Plan.starter()
  plan.open_edition(place)
  plan.set_fills_slot(true)
  spans = plan.highlights(place, Game(invent(plan.seed))).spans
  expect (seconds_to_play(spans, speed, each(60.0, 144.0)) - seconds).abs() < 0.25
}

type FrameRate = Int where 1 <= it <= 500
type Pace = Int where 1 <= it <= 8
type Seconds = Int where 1 <= it <= 12

test "any reel ends on the first frame after its length divided by the speed" (
  gaps_and_lengths: List<(u8, Seconds)>,
  speed: Pace,
  frame_rate: FrameRate,
) {
  var spans: List<Span> = [Span { start: 10, end: 20 }]
  for (gap, length) in gaps_and_lengths {
    start = spans[spans.size - 1].end + gap
    spans.push(Span { start, end: start + length })
  }

  due = F64(spans.sum(span => span.length())) / F64(speed)
  late = seconds_to_play(spans, speed, F64(frame_rate)) - due
  expect -0.001 < late < 1.0 / F64(frame_rate) + 0.001
}
