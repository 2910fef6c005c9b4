// Holds a reel's clips longer, to use up its spare seconds.
import ../cricket/game { Game }
import ./footage { Footage, Span, are_in_match_order, longest_recording }

pub fn hold_clips(footage: Footage, game: Game, spare: Size) -> List<Span> {
  spec gained = result.sum(span => span.length()) - footage.length()
  claim are_held(result, footage.spans, game) and are_held_in_turn(result, footage.spans, game)
  claim gained == spare or (gained < spare and have_all_stopped(result, game))

  picked = footage.spans
  holds = deal(spare, List.filled_by(picked.size, at => room_after(footage, at, game)))
  List.filled_by(picked.size, at => Span { ..picked[at], end: picked[at].end + holds[at] })
}

// Each span is a picked clip with only its end moved, and never into a ball or another clip.
pub spec fn are_held(spans: [Span], picked: [Span], game: Game) -> Bool {
  spans.size == picked.size and are_in_match_order(spans) and every at, span in spans {
    span.start == picked[at].start
      and span.end >= picked[at].end
      and every ball in game.balls { not (picked[at].end <= ball.action.start < span.end) }
  }
}

// A clip that could run on is behind no earlier clip, and at most a second behind a later one.
pub spec fn are_held_in_turn(spans: [Span], picked: [Span], game: Game) -> Bool {
  every at, span in spans {
    has_stopped(span, spans, game) or every other in 0..spans.size {
      spans[other].end - picked[other].end <= span.end - picked[at].end + Int(other > at)
    }
  }
}

pub spec fn have_all_stopped(spans: [Span], game: Game) -> Bool {
  every span in spans { has_stopped(span, spans, game) }
}

spec fn has_stopped(span: Span, spans: [Span], game: Game) -> Bool {
  span.end == longest_recording
    or spans.any(other => other.start == span.end)
    or game.balls.any(ball => ball.action.start == span.end)
}

// A clip stops at the next clip, whose seconds it would repeat, and at the next ball, which may be
// one that was cut or left out.
fn room_after(footage: Footage, at: Size, game: Game) -> Size {
  require at < footage.spans.size

  end = footage.spans[at].end
  next_clip = footage.spans.get(at + 1)?.start else longest_recording
  next_ball = game.balls.first_where(ball => ball.action.start >= end)?.action.start
  min(next_clip, next_ball else longest_recording) - end
}

// Deals one second at a time, from the last clip back to the first and round again. A clip takes no
// more than its room, and its turns then go to the others.
fn deal(spare: Size, rooms: [Size]) -> List<Size> {
  claim result.size == rooms.size and every at, hold in result { hold <= rooms[at] }
  claim result.sum() == spare or (result.sum() < spare and result == rooms)
  claim every at, hold in result {
    every other in 0..result.size { hold == rooms[at] or result[other] <= hold + Int(other > at) }
  }

  var holds = List.filled(rooms.size, Size(0)), left = spare
  for round in 0..(rooms.max() else 0) {
    invariant holds.sum() + left == spare
      and every i, hold in holds { hold == min(rooms[i], round) }

    for at in reverse 0..rooms.size {
      invariant holds.sum() + left == spare

      // The clips that have had this round's turn are a second ahead, unless they've stopped.
      invariant every i, hold in holds { hold == min(rooms[i], round + Int(i >= at)) }

      if left == 0 { return holds }
      if holds[at] < rooms[at] {
        holds[at] += 1
        left -= 1
      }
    }
  }

  holds
}
