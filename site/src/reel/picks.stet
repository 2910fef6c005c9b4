// The picks of the pins and the rules, in the order that they're offered to the reel.
import json { Json }
import ../cricket/game { Game, least_gap }
import ../rules/clause { Clause, Finding }
import ../rules/rule { Padding, Preference, Rule }
import ../rules/sequence { is_ascending }
import ./footage { Footage, Span, distinct_seconds }
import ./terms { Terms }

part specs/picks, proofs/picks

// The editor's own say on a ball, which overrides the rules.
pub type Mark = pinned | left_out
pub Mark is Json

pub const pin_padding: Padding = 4

// What made a pick. A rule has its place in the list, and pins come before them all.
pub type Source = pin | rule(rank: Size)

// A pick is decided on one `ball`, but shows all of its `balls`, which are in match order.
// `set_aside` has the clauses of its rule that held, but that it does without.
pub data Pick {
  source: Source,
  ball: Size,
  balls: List<Size>,
  spans: List<Span>,
  set_aside: List<Clause> = [],
}

// A sequence makes no sense with a ball missing, so it goes if any of them does.
pub fn Pick.is_left_out(self, marks: Map<Int, Mark>) -> Bool { has_left_out(@balls, marks) }

fn has_left_out(balls: [Size], marks: Map<Int, Mark>) -> Bool {
  balls.any(ball => marks.get(ball) == some(:left_out))
}

// How long the pick would run if it were alone in the reel.
pub fn Pick.length(self) -> Int {
  claim result == distinct_seconds(@spans)

  var alone = Footage()
  alone.add_all(@spans)
  alone.length()
}

pub fn by_priority(game: Game, rules: [Rule], marks: Map<Int, Mark>, terms: Terms) -> List<Pick> {
  claim every pick in result { is_picked(pick.source, pick.ball, game, rules, marks, terms) }
  claim every pick in result { is_as_asked(pick, game, rules, marks, terms) }
  claim every source: Source {
    every ball: Size {
      if is_picked(source, ball, game, rules, marks, terms) { has_pick(result, source, ball) }
    }
  }

  claim are_in_priority(result, game, rules)

  var picks = pins(game, marks, terms)
  for rank, rule in rules {
    invariant every pick in picks {
      if pick.source is :rule(earlier) { earlier < rank }
    }

    if terms.setting(rule.id).is_on { picks.append(picks_of(rule, rank, game, marks, terms)) }
  }

  picks
}

fn pins(game: Game, marks: Map<Int, Mark>, terms: Terms) -> List<Pick> {
  claim every pick in result {
    pick.source == :pin
      and pick.ball < game.balls.size
      and marks.get(pick.ball) == some(:pinned)
      and pick.balls == [pick.ball]
      and is_padded_by(pick, game, pin_padding, pin_padding, terms)
  }

  claim every ball in 0..game.balls.size {
    if marks.get(ball) == some(:pinned) {
      any pick in result { pick.ball == ball }
    }
  }

  claim every later in 0..result.size {
    every earlier in 0..later { result[earlier].ball < result[later].ball }
  }

  var picks = List<Pick>()
  for at, ball in game.balls {
    if marks.get(at) != some(:pinned) { continue }
    spans = [padded(ball.action, pin_padding, pin_padding, terms)]
    picks.push(Pick { source: :pin, ball: at, balls: [at], spans })
  }

  picks
}

fn picks_of(rule: Rule, rank: Size, game: Game, marks: Map<Int, Mark>, terms: Terms) -> List<Pick> {
  claim every pick in result {
    pick.source == :rule(rank)
      and pick.ball < game.balls.size
      and rule.picks(game, pick.ball)
      and has_balls_of(pick, rule, game, marks)
      and is_padded_by(pick, game, rule.lead_in, rule.run_on, terms)
  }

  claim every ball in 0..game.balls.size {
    if rule.picks(game, ball) { has_pick(result, :rule(rank), ball) }
  }

  claim every later in 0..result.size {
    every earlier in 0..later {
      is_preferred(result[earlier].ball, result[later].ball, rule, game)
    }
  }

  findings = rule.findings(game)
  in_order(findings, rule, game)
    .map(at => pick_at(at, findings[at], rule, rank, game, marks, terms))
}

fn pick_at(
  at: Size,
  found: Finding,
  rule: Rule,
  rank: Size,
  game: Game,
  marks: Map<Int, Mark>,
  terms: Terms,
) -> Pick {
  proved require at < game.balls.size
    and rule.picks(game, at)
    and every other: Size { found.earlier.has(other) == rule.brings_in(game, at, other) }
  claim result.source == :rule(rank) and result.ball == at
  claim has_balls_of(result, rule, game, marks)
  claim is_padded_by(result, game, rule.lead_in, rule.run_on, terms)

  Grounds { earlier, set_aside } = grounds_at(at, found, rule, game, marks)
  balls = List.filled_by(at + 1, ball => Size(ball)).filter(ball => ball == at or earlier.has(ball))
  spans = balls.map(ball => padded(game.balls[ball].action, rule.lead_in, rule.run_on, terms))
  Pick { source: :rule(rank), ball: at, balls, spans, set_aside }
}

// The earlier balls that a pick rests on, and the clauses that it does without.
data Grounds { earlier: List<Size>, set_aside: List<Clause> = [] }

// An "any of" rule does without each clause that needs a left-out ball, if another clause holds.
fn grounds_at(at: Size, found: Finding, rule: Rule, game: Game, marks: Map<Int, Mark>) -> Grounds {
  proved require at < game.balls.size
    and every other: Size { found.earlier.has(other) == rule.brings_in(game, at, other) }
  claim are_set_aside(result.set_aside, rule, game, at, marks)
  claim every other: Size {
    result.earlier.has(other) == is_needed(other, result.set_aside, rule, game, at)
  }

  claim every other in result.earlier { other < at }

  whole = Grounds { earlier: found.earlier }
  if rule.joiner != :any_of or marks.get(at) == some(:left_out) { return whole }

  // The clauses are only tried again for the few picks that have lost a ball.
  if not has_left_out(found.earlier, marks) { return whole }
  broken = rule.clauses.filter(clause => has_left_out(clause.finding_at(game, at).earlier, marks))
  prove every clause in rule.clauses {
    broken.has(clause) == needs_left_out(clause, game, at, marks)
  }

  remaining = rule.clauses.filter(clause => not broken.has(clause))
  has_another = remaining.any(clause => clause.finding_at(game, at).holds)
  prove has_another == still_stands(rule, game, at, marks)
  if not has_another { return whole }
  Grounds { earlier: earlier_of(remaining, game, at), set_aside: broken }
}

fn earlier_of(clauses: [Clause], game: Game, at: Size) -> List<Size> {
  require at < game.balls.size
  claim every other: Size {
    result.has(other) == any clause in clauses { clause.rests_on(game, at).has(other) }
  }

  claim every other in result { other < at }

  clauses.flat_map(clause => clause.finding_at(game, at).earlier)
}

pub fn padded(action: Span, lead_in: Padding, run_on: Padding, terms: Terms) -> Span {
  claim result.start == max(0, action.start - min(lead_in, terms.padding_limit))
    and result.end == action.end + min(run_on, terms.padding_limit)

  (before, after) = (min(lead_in, terms.padding_limit), min(run_on, terms.padding_limit))
  Span { start: max(0, action.start - before), end: action.end + after }
}

// The balls that a rule picks, in the order that it prefers.
fn in_order(findings: [Finding], rule: Rule, game: Game) -> List<Size> {
  proved require findings.size == game.balls.size
    and every at, found in findings { found.holds == rule.picks(game, at) }
  claim every ball: Size {
    result.has(ball) == (ball < findings.size and findings[ball].holds)
  }

  claim every later in 0..result.size {
    every earlier in 0..later { is_preferred(result[earlier], result[later], rule, game) }
  }

  picked = List.filled_by(findings.size, ball => Size(ball)).filter(ball => findings[ball].holds)
  match rule.preference {
    :earliest => picked
    :latest => picked.reversed()
    :alternate => {
      turns = picked.map(ball => (later_picks(ball, picked, game), -game.balls[ball].innings, ball))
      prove every at, ball in picked { turns[at].0 == turn(ball, rule, game) } by {
        counts_turn(ball, picked, game.balls.size, rule, game)
      }

      turns.sorted().map(entry => entry.2)
    }
  }
}

fn later_picks(ball: Size, picked: [Size], game: Game) -> Int {
  innings = game.balls[ball].innings
  picked.count(other => other > ball and game.balls[other].innings == innings)
}
