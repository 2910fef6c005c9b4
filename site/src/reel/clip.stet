// The reel's clips as the page lists them, each with its balls and the reasons for them.
import ../cricket/game { Game }
import ../rules/sequence { is_ascending }
import ./footage { Span }
import ./highlights { Decision, Highlights, parts_of_clip, parts_of_held_clip }

part specs/clip

// One unbroken stretch of the reel, which starts `offset` seconds into it. The last `held` seconds
// of its span are there to fill the slot.
pub type Clip {
  pub readonly key number: Size,
  pub readonly span: Span,
  pub readonly offset: Int,
  pub readonly held: Size,
  pub readonly balls: List<Size>,
  pub readonly reasons: List<Decision>,
}
  // The page names a clip by its first ball, and colours it by its first reason.
  claim @balls.size > 0 and @reasons.size > 0

pub fn clips_of(highlights: Highlights) -> List<Clip> {
  claim result.map(clip => clip.span) == highlights.spans
  claim every at, clip in result {
    clip.number == at + 1 and clip.offset == highlights.spans[..at].sum(span => span.length())
  }

  claim every at, clip in result {
    clip.held == highlights.spans[at].end - highlights.picked.footage.spans[at].end
  }

  claim every clip in result {
    lists_its_balls(clip, highlights.game) and lists_its_reasons(clip, highlights.decisions)
  }

  var clips = List<Clip>(), offset = 0
  for at, span in highlights.spans {
    clips.push(clip_at(highlights, at, offset))
    offset += span.length()
  }

  clips
}

fn clip_at(highlights: Highlights, at: Size, offset: Int) -> Clip {
  require at < highlights.spans.size
  claim result.number == at + 1 and result.span == highlights.spans[at] and result.offset == offset
  claim result.held == highlights.spans[at].end - highlights.picked.footage.spans[at].end
  claim lists_its_balls(result, highlights.game) and lists_its_reasons(result, highlights.decisions)

  (span, picked) = (highlights.spans[at], highlights.picked.footage.spans[at])
  game = highlights.game
  proof parts_of_clip(highlights, picked)
  proof parts_of_held_clip(highlights, at)
  reasons = highlights.decisions.filter(decision => {
    decision.is_in_reel() and decision.pick.spans.any(part => span.has(part.start))
  })

  balls = List
    .filled_by(game.balls.size, ball => Size(ball))
    .filter(ball => span.has(game.balls[ball].action.start))
  prove every ball in 0..game.balls.size {
    balls.has(ball) == span.has(game.balls[ball].action.start)
  }

  prove every decision in highlights.decisions {
    if decision.verdict == :kept {
      decision.pick.spans.any(part => span.has(part.start))
        == decision.pick.balls.any(ball => balls.has(ball))
    }
  }

  Clip { number: at + 1, span, offset, held: span.end - picked.end, balls, reasons }
}

// A pick is listed once in each clip that it has a part in, after the last of its balls there.
pub fn Clip.reasons_after(self, ball: Size) -> List<Decision> {
  @reasons.filter(decision => decision.pick.balls.last_where(shown => @balls.has(shown)) == ball)
}

pub fn clip_showing(clips: [Clip], ball: Size) -> Size? {
  claim match result {
    some(number) => any clip in clips { clip.number == number and clip.balls.has(ball) }
    none => every clip in clips { not clip.balls.has(ball) }
  }

  clips.first_where(clip => clip.balls.has(ball))?.number
}
