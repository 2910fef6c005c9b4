// Turns a match and an editor's rules into a reel, with a decision for each moment that was picked.
import ../cricket/game { Game }
import ../rules/rule { Rule }
import ./footage { Span, distinct_seconds, shows }
import ./picks { Mark, Pick, Source, by_priority }
import ./reel { Fit, Reel, fill }

pub type Verdict = kept | no_room | left_out

pub data Decision { pick: Pick, verdict: Verdict, fit: Fit }

// The decisions are in the order that they were made.
pub data Highlights { reel: Reel, decisions: List<Decision> }

pub fn assemble(game: Game, rules: [Rule], marks: Map<Int, Mark>, limit: Size) -> Highlights {
  claim distinct_seconds(result.reel.footage.clips) == result.reel.length() <= limit

  // The reel has the moments that are said to be in it, whole, and nothing else.
  claim every second: Int {
    shows(result.reel.footage.clips, second) == any decision in result.decisions {
      decision.verdict == :kept and shows(decision.pick.spans, second)
    }
  }

  // A moment that's said to have had no room really can't be added.
  claim every decision in result.decisions {
    if decision.verdict == :no_room {
      distinct_seconds(result.reel.footage.clips + decision.pick.spans) > limit
    }
  }

  picks = by_priority(game, rules, marks)
  (reel, fits) =
    fill(picks.map(pick => if pick.is_left_out(marks) { [] } else { pick.spans }), limit)
  decisions = List.filled_by(picks.size, at => decide(picks[at], fits[at], marks))
  Highlights { reel, decisions }
}

fn decide(pick: Pick, fit: Fit, marks: Map<Int, Mark>) -> Decision {
  verdict: Verdict = if pick.is_left_out(marks) {
    :left_out
  } else if fit.is_kept {
    :kept
  } else {
    :no_room
  }

  Decision { pick, verdict, fit }
}

pub fn Highlights.decisions_from(self, source: Source) -> List<Decision> {
  @decisions.filter(decision => decision.pick.source == source)
}

// One unbroken stretch of the reel, which starts `offset` seconds into it.
pub data Clip {
  key number: Size,
  span: Span,
  offset: Int,
  balls: List<Size>,
  reasons: List<Decision>,
}

pub fn Highlights.clips(self, game: Game) -> List<Clip> {
  claim result.map(clip => clip.span) == @reel.footage.clips
  claim every at, clip in result {
    clip.offset == @reel.footage.clips[..at].sum(span => span.length())
  }

  var clips = List<Clip>(), offset = 0
  for at, span in @reel.footage.clips {
    reasons = @decisions.filter(decision => {
      decision.verdict == :kept and decision.pick.spans.any(part => span.has(part.start))
    })

    balls = List
      .filled_by(game.balls.size, ball => Size(ball))
      .filter(ball => span.has(game.balls[ball].action.start))
    clips.push(Clip { number: at + 1, span, offset, balls, reasons })
    offset += span.length()
  }

  clips
}

// A moment is listed once in each clip that it has a part in, after the last of its balls there.
pub fn Clip.reasons_after(self, ball: Size) -> List<Decision> {
  @reasons.filter(decision => decision.pick.balls.last_where(shown => @balls.has(shown)) == ball)
}
