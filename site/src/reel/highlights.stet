// Turns a match and an editor's rules into a reel, with a decision for each moment that was picked.
import json { Json }
import ../cricket/game { Game }
import ../rules/rule { Padding, Preference, Rule }
import ./footage { Footage, Span, distinct_seconds, shows }
import ./reel { Fit, Reel, fill }

// The editor's own say on a ball, which overrides the rules.
pub type Mark = pinned | left_out
pub Mark is Json

pub const pin_padding: Padding = 4

// What picked a moment. A rule has its place in the list, and pins come before them all.
pub type Source = pin | rule(rank: Size)

// A moment is decided on one `ball`, but shows all of its `balls`, which are in match order.
pub data Pick { source: Source, ball: Size, balls: List<Size>, spans: List<Span> }

pub type Verdict = kept | no_room | left_out

pub data Decision { pick: Pick, verdict: Verdict, fit: Fit }

// The decisions are in the order that they were made.
pub data Highlights { reel: Reel, decisions: List<Decision> }

pub fn assemble(game: Game, rules: [Rule], marks: Map<Int, Mark>, limit: Size) -> Highlights {
  claim distinct_seconds(result.reel.footage.clips) == result.reel.length() <= limit

  // The reel has the moments that are said to be in it, whole, and nothing else.
  claim every second: Int {
    shows(result.reel.footage.clips, second) == any decision in result.decisions {
      decision.verdict == :kept and shows(decision.pick.spans, second)
    }
  }

  // A moment that's said to have had no room really can't be added.
  claim every decision in result.decisions {
    if decision.verdict == :no_room {
      distinct_seconds(result.reel.footage.clips + decision.pick.spans) > limit
    }
  }

  var picks = pins(game, marks)
  for rank, rule in rules {
    if rule.is_on { picks.append(picks_of(rule, rank, game)) }
  }

  (reel, fits) =
    fill(picks.map(pick => if pick.is_left_out(marks) { [] } else { pick.spans }), limit)
  decisions = List.filled_by(picks.size, at => decide(picks[at], fits[at], marks))
  Highlights { reel, decisions }
}

fn decide(pick: Pick, fit: Fit, marks: Map<Int, Mark>) -> Decision {
  verdict: Verdict = if pick.is_left_out(marks) {
    :left_out
  } else if fit.is_kept {
    :kept
  } else {
    :no_room
  }

  Decision { pick, verdict, fit }
}

// A sequence makes no sense with a ball missing, so it goes if any of them does.
fn Pick.is_left_out(self, marks: Map<Int, Mark>) -> Bool {
  @balls.any(ball => marks.get(ball) == some(:left_out))
}

// How long the moment would run if it were alone in the reel.
pub fn Pick.length(self) -> Int {
  var alone = Footage()
  alone.add_all(@spans)
  alone.length()
}

fn pins(game: Game, marks: Map<Int, Mark>) -> List<Pick> {
  var picks = List<Pick>()
  for at, ball in game.balls {
    if marks.get(at) != some(:pinned) { continue }
    spans = [padded(ball.action, pin_padding, pin_padding)]
    picks.push(Pick { source: :pin, ball: at, balls: [at], spans })
  }

  picks
}

fn picks_of(rule: Rule, rank: Size, game: Game) -> List<Pick> {
  var picks = List<Pick>()
  for at, found in rule.findings(game) {
    if not found.holds { continue }
    balls = List
      .filled_by(at + 1, ball => Size(ball))
      .filter(ball => ball == at or found.earlier.has(ball))
    spans = balls.map(ball => padded(game.balls[ball].action, rule.lead_in, rule.run_on))
    picks.push(Pick { source: :rule(rank), ball: at, balls, spans })
  }

  in_order(picks, rule.preference, game)
}

pub fn padded(action: Span, lead_in: Padding, run_on: Padding) -> Span {
  claim result.start == max(0, action.start - lead_in) and result.end == action.end + run_on

  Span { start: max(0, action.start - lead_in), end: action.end + run_on }
}

fn in_order(picks: [Pick], preference: Preference, game: Game) -> List<Pick> {
  match preference {
    :earliest => picks
    :latest => picks.reversed()
    :alternate => picks.sorted_by(pick => {
      innings = game.balls[pick.ball].innings
      turn =
        picks.count(other => other.ball > pick.ball and game.balls[other.ball].innings == innings)
      (turn, -innings)
    })
  }
}

pub fn Highlights.decisions_from(self, source: Source) -> List<Decision> {
  @decisions.filter(decision => decision.pick.source == source)
}

// One unbroken stretch of the reel, which starts `offset` seconds into it.
pub data Clip {
  key number: Size,
  span: Span,
  offset: Int,
  balls: List<Size>,
  reasons: List<Decision>,
}

pub fn Highlights.clips(self, game: Game) -> List<Clip> {
  claim result.map(clip => clip.span) == @reel.footage.clips
  claim every at, clip in result {
    clip.offset == @reel.footage.clips[..at].sum(span => span.length())
  }

  var clips = List<Clip>(), offset = 0
  for at, span in @reel.footage.clips {
    reasons = @decisions.filter(decision => {
      decision.verdict == :kept and decision.pick.spans.any(part => span.has(part.start))
    })

    balls = List
      .filled_by(game.balls.size, ball => Size(ball))
      .filter(ball => span.has(game.balls[ball].action.start))
    clips.push(Clip { number: at + 1, span, offset, balls, reasons })
    offset += span.length()
  }

  clips
}

// A moment is listed once in each clip that it has a part in, after the last of its balls there.
pub fn Clip.reasons_after(self, ball: Size) -> List<Decision> {
  @reasons.filter(decision => decision.pick.balls.last_where(shown => @balls.has(shown)) == ball)
}
