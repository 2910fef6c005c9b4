// The moments that the pins and the rules pick, in the order that they're offered to the reel.
import json { Json }
import ../cricket/game { Game }
import ../rules/rule { Padding, Preference, Rule }
import ./footage { Footage, Span }

// The editor's own say on a ball, which overrides the rules.
pub type Mark = pinned | left_out
pub Mark is Json

pub const pin_padding: Padding = 4

// What picked a moment. A rule has its place in the list, and pins come before them all.
pub type Source = pin | rule(rank: Size)

// A moment is decided on one `ball`, but shows all of its `balls`, which are in match order.
pub data Pick { source: Source, ball: Size, balls: List<Size>, spans: List<Span> }

// A sequence makes no sense with a ball missing, so it goes if any of them does.
pub fn Pick.is_left_out(self, marks: Map<Int, Mark>) -> Bool {
  @balls.any(ball => marks.get(ball) == some(:left_out))
}

// How long the moment would run if it were alone in the reel.
pub fn Pick.length(self) -> Int {
  var alone = Footage()
  alone.add_all(@spans)
  alone.length()
}

pub fn by_priority(game: Game, rules: [Rule], marks: Map<Int, Mark>) -> List<Pick> {
  var picks = pins(game, marks)
  for rank, rule in rules {
    if rule.is_on { picks.append(picks_of(rule, rank, game)) }
  }

  picks
}

fn pins(game: Game, marks: Map<Int, Mark>) -> List<Pick> {
  var picks = List<Pick>()
  for at, ball in game.balls {
    if marks.get(at) != some(:pinned) { continue }
    spans = [padded(ball.action, pin_padding, pin_padding)]
    picks.push(Pick { source: :pin, ball: at, balls: [at], spans })
  }

  picks
}

fn picks_of(rule: Rule, rank: Size, game: Game) -> List<Pick> {
  var picks = List<Pick>()
  for at, found in rule.findings(game) {
    if not found.holds { continue }
    balls = List
      .filled_by(at + 1, ball => Size(ball))
      .filter(ball => ball == at or found.earlier.has(ball))
    spans = balls.map(ball => padded(game.balls[ball].action, rule.lead_in, rule.run_on))
    picks.push(Pick { source: :rule(rank), ball: at, balls, spans })
  }

  in_order(picks, rule.preference, game)
}

pub fn padded(action: Span, lead_in: Padding, run_on: Padding) -> Span {
  claim result.start == max(0, action.start - lead_in) and result.end == action.end + run_on

  Span { start: max(0, action.start - lead_in), end: action.end + run_on }
}

fn in_order(picks: [Pick], preference: Preference, game: Game) -> List<Pick> {
  match preference {
    :earliest => picks
    :latest => picks.reversed()
    :alternate => picks.sorted_by(pick => {
      innings = game.balls[pick.ball].innings
      turn =
        picks.count(other => other.ball > pick.ball and game.balls[other.ball].innings == innings)
      (turn, -innings)
    })
  }
}
