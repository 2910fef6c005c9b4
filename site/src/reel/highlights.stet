// Turns a match and an editor's rules into a reel, with a decision for each moment that was picked.
import ../cricket/game { Game }
import ../rules/rule { Rule }
import ./footage { Span, distinct_seconds, shows }
import ./picks { Mark, Pick, Source, are_in_priority, by_priority, is_as_asked, is_picked }
import ./reel { Fit, Reel, fill, is_fair, kept }

pub type Verdict = kept | no_room | left_out

pub data Decision { pick: Pick, verdict: Verdict, fit: Fit }

// The decisions are in the order that they were made.
pub data Highlights { reel: Reel, decisions: List<Decision> }

pub fn assemble(game: Game, rules: [Rule], marks: Map<Int, Mark>, limit: Size) -> Highlights {
  claim distinct_seconds(result.reel.footage.clips) == result.reel.length() <= limit

  // The reel has the moments that are said to be in it, whole, and nothing else.
  claim every second: Int {
    shows(result.reel.footage.clips, second) == any decision in result.decisions {
      decision.verdict == :kept and shows(decision.pick.spans, second)
    }
  }

  // A moment that's said to have had no room really can't be added.
  claim every decision in result.decisions {
    if decision.verdict == :no_room {
      distinct_seconds(result.reel.footage.clips + decision.pick.spans) > limit
    }
  }

  // Each pin, and each ball that a rule picks, gets exactly one decision, and nothing else gets
  // any.
  claim every source: Source {
    every ball: Size {
      result.decisions.count(
        decision => decision.pick.source == source and decision.pick.ball == ball
      ) == Int(is_picked(source, ball, game, rules, marks))
    }
  }

  claim every decision in result.decisions { is_as_asked(decision.pick, game, rules) }

  // The decisions are made in order of priority, and each depends only on those before it.
  claim are_in_priority(result.decisions.map(decision => decision.pick), game, rules)
  claim every at, decision in result.decisions {
    follows_from(decision, kept_spans(result.decisions[..at]), marks, limit)
  }

  picks = by_priority(game, rules, marks)
  requests = picks.map(pick => if pick.is_left_out(marks) { List<Span>() } else { pick.spans })
  (reel, fits) = fill(requests, limit)
  decisions = List.filled_by(picks.size, at => decide(picks[at], fits[at], marks))
  proof decided_once(decisions)
  prove every at in 0..decisions.size {
    kept_spans(decisions[..at]) == kept(requests[..at], limit)
  } by {
    kept_alike(decisions, requests, limit, at)
  }

  Highlights { reel, decisions }
}

pub spec fn kept_spans(decisions: [Decision]) -> [Span] {
  decisions.flat_map(decision => if decision.verdict == :kept { decision.pick.spans } else { [] })
}

spec fn follows_from(decision: Decision, ahead: [Span], marks: Map<Int, Mark>, limit: Int) -> Bool {
  if any ball in decision.pick.balls { marks.get(ball) == some(:left_out) } {
    return decision.verdict == :left_out
  }

  with_it = distinct_seconds(ahead + decision.pick.spans)
  decision.verdict == (if with_it <= limit { Verdict.kept } else { Verdict.no_room })
    and decision.fit.room == limit - distinct_seconds(ahead)
    and decision.fit.needed == with_it - distinct_seconds(ahead)
}

proof fn kept_alike(decisions: [Decision], requests: [List<Span>], limit: Int, end: Int) {
  require 0 <= end <= decisions.size == requests.size
  require every at, decision in decisions {
    is_fair(decision.fit, requests[at], kept(requests[..at], limit), limit)
      and match decision.verdict {
        :kept => decision.fit.is_kept and requests[at] == decision.pick.spans
        :no_room => not decision.fit.is_kept
        :left_out => requests[at].is_empty()
      }
  }

  claim kept_spans(decisions[..end]) == kept(requests[..end], limit)

  if end > 0 { kept_alike(decisions, requests, limit, end - 1) }
}

proof fn decided_once(decisions: [Decision]) {
  require every later in 0..decisions.size {
    every earlier in 0..later {
      decisions[earlier].pick.source != decisions[later].pick.source
        or decisions[earlier].pick.ball != decisions[later].pick.ball
    }
  }

  claim every source: Source {
    every ball: Size {
      decisions.count(decision => decision.pick.source == source and decision.pick.ball == ball)
        <= 1
    }
  }

  if decisions.size > 0 { decided_once(decisions[..decisions.size - 1]) }
}

fn decide(pick: Pick, fit: Fit, marks: Map<Int, Mark>) -> Decision {
  verdict: Verdict = if pick.is_left_out(marks) {
    :left_out
  } else if fit.is_kept {
    :kept
  } else {
    :no_room
  }

  Decision { pick, verdict, fit }
}

pub fn Highlights.decisions_from(self, source: Source) -> List<Decision> {
  @decisions.filter(decision => decision.pick.source == source)
}

// One unbroken stretch of the reel, which starts `offset` seconds into it.
pub data Clip {
  key number: Size,
  span: Span,
  offset: Int,
  balls: List<Size>,
  reasons: List<Decision>,
}

pub fn Highlights.clips(self, game: Game) -> List<Clip> {
  claim result.map(clip => clip.span) == @reel.footage.clips
  claim every at, clip in result {
    clip.offset == @reel.footage.clips[..at].sum(span => span.length())
  }

  var clips = List<Clip>(), offset = 0
  for at, span in @reel.footage.clips {
    reasons = @decisions.filter(decision => {
      decision.verdict == :kept and decision.pick.spans.any(part => span.has(part.start))
    })

    balls = List
      .filled_by(game.balls.size, ball => Size(ball))
      .filter(ball => span.has(game.balls[ball].action.start))
    clips.push(Clip { number: at + 1, span, offset, balls, reasons })
    offset += span.length()
  }

  clips
}

// A moment is listed once in each clip that it has a part in, after the last of its balls there.
pub fn Clip.reasons_after(self, ball: Size) -> List<Decision> {
  @reasons.filter(decision => decision.pick.balls.last_where(shown => @balls.has(shown)) == ball)
}
