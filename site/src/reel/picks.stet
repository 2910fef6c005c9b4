// The moments that the pins and the rules pick, in the order that they're offered to the reel.
import json { Json }
import ../cricket/game { Game, least_gap }
import ../rules/clause { Clause, Finding }
import ../rules/rule { Padding, Preference, Rule }
import ../rules/sequence { is_ascending }
import ./footage { Footage, Span, distinct_seconds }
import ./terms { Terms }

// The editor's own say on a ball, which overrides the rules.
pub type Mark = pinned | left_out
pub Mark is Json

pub const pin_padding: Padding = 4

// What picked a moment. A rule has its place in the list, and pins come before them all.
pub type Source = pin | rule(rank: Size)

// A moment is decided on one `ball`, but shows all of its `balls`, which are in match order.
// `set_aside` has the clauses of its rule that held, but that it does without.
pub data Pick {
  source: Source,
  ball: Size,
  balls: List<Size>,
  spans: List<Span>,
  set_aside: List<Clause> = [],
}

// A sequence makes no sense with a ball missing, so it goes if any of them does.
pub fn Pick.is_left_out(self, marks: Map<Int, Mark>) -> Bool { has_left_out(@balls, marks) }

fn has_left_out(balls: [Size], marks: Map<Int, Mark>) -> Bool {
  balls.any(ball => marks.get(ball) == some(:left_out))
}

// How long the moment would run if it were alone in the reel.
pub fn Pick.length(self) -> Int {
  claim result == distinct_seconds(@spans)

  var alone = Footage()
  alone.add_all(@spans)
  alone.length()
}

pub fn by_priority(game: Game, rules: [Rule], marks: Map<Int, Mark>, terms: Terms) -> List<Pick> {
  claim every pick in result { is_picked(pick.source, pick.ball, game, rules, marks, terms) }
  claim every pick in result { is_as_asked(pick, game, rules, marks, terms) }
  claim every source: Source {
    every ball: Size {
      if is_picked(source, ball, game, rules, marks, terms) { has_pick(result, source, ball) }
    }
  }

  claim are_in_priority(result, game, rules)

  var picks = pins(game, marks, terms)
  for rank, rule in rules {
    invariant every pick in picks {
      if pick.source is :rule(earlier) { earlier < rank }
    }

    if terms.setting(rule.id).is_on { picks.append(picks_of(rule, rank, game, marks, terms)) }
  }

  picks
}

// A pick has a left-out ball only if there's no way to show it without one.
pub proof fn cut_only_if_needed(
  pick: Pick,
  game: Game,
  rules: [Rule],
  marks: Map<Int, Mark>,
  terms: Terms,
) {
  require is_picked(pick.source, pick.ball, game, rules, marks, terms)
  require is_as_asked(pick, game, rules, marks, terms)
  claim pick.is_left_out(marks) != can_be_shown(pick.source, pick.ball, game, rules, marks)

  if pick.source is :rule(rank) {
    prove every clause in rules[rank].clauses {
      if not pick.set_aside.has(clause) and needs_left_out(clause, game, pick.ball, marks) {
        pick.is_left_out(marks)
      }
    }

    prove if not still_stands(rules[rank], game, pick.ball, marks) { pick.is_left_out(marks) }
  }
}

pub spec fn has_pick(picks: [Pick], source: Source, ball: Int) -> Bool {
  any pick in picks { pick.source == source and pick.ball == ball }
}

pub spec fn are_in_priority(picks: [Pick], game: Game, rules: [Rule]) -> Bool {
  every later in 0..picks.size {
    every earlier in 0..later { is_ahead(picks[earlier], picks[later], game, rules) }
  }
}

pub spec fn is_picked(
  source: Source,
  ball: Size,
  game: Game,
  rules: [Rule],
  marks: Map<Int, Mark>,
  terms: Terms,
) -> Bool {
  ball < game.balls.size and match source {
    :pin => marks.get(ball) == some(:pinned)
    :rule(rank) =>
      rank < rules.size and terms.setting(rules[rank].id).is_on and rules[rank].picks(game, ball)
  }
}

// The ball isn't left out, and what picked it still holds without the balls that are.
pub spec fn can_be_shown(
  source: Source,
  ball: Size,
  game: Game,
  rules: [Rule],
  marks: Map<Int, Mark>,
) -> Bool {
  match source {
    :pin => marks.get(ball) != some(:left_out)
    :rule(rank) => still_stands(rules[rank], game, ball, marks)
  }
}

spec fn still_stands(rule: Rule, game: Game, at: Size, marks: Map<Int, Mark>) -> Bool {
  marks.get(at) != some(:left_out) and match rule.joiner {
    :all_of => every clause in rule.clauses { not needs_left_out(clause, game, at, marks) }
    :any_of => any clause in rule.clauses {
      clause.holds_on(game, at) and not needs_left_out(clause, game, at, marks)
    }
  }
}

spec fn needs_left_out(clause: Clause, game: Game, at: Size, marks: Map<Int, Mark>) -> Bool {
  any ball in clause.rests_on(game, at) { marks.get(ball) == some(:left_out) }
}

// A pick has the balls that its source calls for, with that source's padding round each, as far as
// the padding limit allows.
pub spec fn is_as_asked(
  pick: Pick,
  game: Game,
  rules: [Rule],
  marks: Map<Int, Mark>,
  terms: Terms,
) -> Bool {
  match pick.source {
    :pin => pick.balls == [pick.ball] and is_padded_by(pick, game, pin_padding, pin_padding, terms)
    :rule(rank) => has_balls_of(pick, rules[rank], game, marks)
      and is_padded_by(pick, game, rules[rank].lead_in, rules[rank].run_on, terms)
  }
}

spec fn has_balls_of(pick: Pick, rule: Rule, game: Game, marks: Map<Int, Mark>) -> Bool {
  are_set_aside(pick.set_aside, rule, game, pick.ball, marks)
    and is_ascending(pick.balls)
    and every ball: Size {
      pick.balls.has(ball)
        == (ball == pick.ball or is_needed(ball, pick.set_aside, rule, game, pick.ball))
    }
}

// A pick that still stands does without the clauses that need a left-out ball. One that doesn't
// stand keeps them all, so that its cut can be explained.
spec fn are_set_aside(
  clauses: [Clause],
  rule: Rule,
  game: Game,
  at: Size,
  marks: Map<Int, Mark>,
) -> Bool {
  every clause in rule.clauses {
    clauses.has(clause)
      == (still_stands(rule, game, at, marks) and needs_left_out(clause, game, at, marks))
  }
}

spec fn is_needed(other: Size, set_aside: [Clause], rule: Rule, game: Game, at: Size) -> Bool {
  any clause in rule.clauses {
    not set_aside.has(clause) and clause.rests_on(game, at).has(other)
  }
}

spec fn is_padded_by(pick: Pick, game: Game, lead_in: Int, run_on: Int, terms: Terms) -> Bool {
  pick.spans.size == pick.balls.size and every i, ball in pick.balls {
    ball < game.balls.size
      and pick.spans[i].start
        == max(0, game.balls[ball].action.start - min(lead_in, terms.padding_limit))
      and pick.spans[i].end == game.balls[ball].action.end + min(run_on, terms.padding_limit)
  }
}

// Whatever its source, each of a pick's spans has one of its balls, and stops short of any other.
pub spec fn is_padded(pick: Pick, game: Game) -> Bool {
  pick.spans.size == pick.balls.size and every i, ball in pick.balls {
    ball < game.balls.size
      and 0 <= game.balls[ball].action.start - pick.spans[i].start <= least_gap
      and 0 <= pick.spans[i].end - game.balls[ball].action.end <= least_gap
  }
}

// Pins go first, in match order, and then the rules from the top, each in the order that it
// prefers.
pub spec fn is_ahead(a: Pick, b: Pick, game: Game, rules: [Rule]) -> Bool {
  match (a.source, b.source) {
    (:pin, :pin) => a.ball < b.ball
    (:pin, _) => true
    (_, :pin) => false
    (:rule(rank), :rule(other)) =>
      rank < other or (rank == other and is_preferred(a.ball, b.ball, rules[rank], game))
  }
}

spec fn is_preferred(a: Size, b: Size, rule: Rule, game: Game) -> Bool {
  match rule.preference {
    :earliest => a < b
    :latest => a > b
    :alternate => a != b
      and (turn(a, rule, game) < turn(b, rule, game)
        or (turn(a, rule, game) == turn(b, rule, game)
          and game.balls[a].innings >= game.balls[b].innings))
  }
}

// Each innings' last pick has turn 0, the one before it has turn 1, and so on.
spec fn turn(ball: Size, rule: Rule, game: Game) -> Int {
  range_list(ball + 1, game.balls.size).count(
    other => rule.picks(game, other) and game.balls[other].innings == game.balls[ball].innings
  )
}

fn pins(game: Game, marks: Map<Int, Mark>, terms: Terms) -> List<Pick> {
  claim every pick in result {
    pick.source == :pin
      and pick.ball < game.balls.size
      and marks.get(pick.ball) == some(:pinned)
      and pick.balls == [pick.ball]
      and is_padded_by(pick, game, pin_padding, pin_padding, terms)
  }

  claim every ball in 0..game.balls.size {
    if marks.get(ball) == some(:pinned) {
      any pick in result { pick.ball == ball }
    }
  }

  claim every later in 0..result.size {
    every earlier in 0..later { result[earlier].ball < result[later].ball }
  }

  var picks = List<Pick>()
  for at, ball in game.balls {
    if marks.get(at) != some(:pinned) { continue }
    spans = [padded(ball.action, pin_padding, pin_padding, terms)]
    picks.push(Pick { source: :pin, ball: at, balls: [at], spans })
  }

  picks
}

fn picks_of(rule: Rule, rank: Size, game: Game, marks: Map<Int, Mark>, terms: Terms) -> List<Pick> {
  claim every pick in result {
    pick.source == :rule(rank)
      and pick.ball < game.balls.size
      and rule.picks(game, pick.ball)
      and has_balls_of(pick, rule, game, marks)
      and is_padded_by(pick, game, rule.lead_in, rule.run_on, terms)
  }

  claim every ball in 0..game.balls.size {
    if rule.picks(game, ball) { has_pick(result, :rule(rank), ball) }
  }

  claim every later in 0..result.size {
    every earlier in 0..later {
      is_preferred(result[earlier].ball, result[later].ball, rule, game)
    }
  }

  findings = rule.findings(game)
  in_order(findings, rule, game)
    .map(at => pick_at(at, findings[at], rule, rank, game, marks, terms))
}

fn pick_at(
  at: Size,
  found: Finding,
  rule: Rule,
  rank: Size,
  game: Game,
  marks: Map<Int, Mark>,
  terms: Terms,
) -> Pick {
  proved require at < game.balls.size
    and rule.picks(game, at)
    and every other: Size { found.earlier.has(other) == rule.brings_in(game, at, other) }
  claim result.source == :rule(rank) and result.ball == at
  claim has_balls_of(result, rule, game, marks)
  claim is_padded_by(result, game, rule.lead_in, rule.run_on, terms)

  set_aside = clauses_to_set_aside(at, found, rule, game, marks)
  var earlier = copy found.earlier
  if not set_aside.is_empty() { earlier = earlier_without(set_aside, rule, game, at) }
  prove every other: Size {
    earlier.has(other) == is_needed(other, set_aside, rule, game, at)
  }

  prove every other in earlier { other < at }
  balls = List.filled_by(at + 1, ball => Size(ball)).filter(ball => ball == at or earlier.has(ball))
  spans = balls.map(ball => padded(game.balls[ball].action, rule.lead_in, rule.run_on, terms))
  Pick { source: :rule(rank), ball: at, balls, spans, set_aside }
}

// An "any of" rule does without each clause that needs a left-out ball, if another clause holds.
fn clauses_to_set_aside(
  at: Size,
  found: Finding,
  rule: Rule,
  game: Game,
  marks: Map<Int, Mark>,
) -> List<Clause> {
  proved require at < game.balls.size
    and every other: Size { found.earlier.has(other) == rule.brings_in(game, at, other) }
  claim are_set_aside(result, rule, game, at, marks)

  if rule.joiner != :any_of or marks.get(at) == some(:left_out) { return [] }

  // The clauses are only tried again for the few picks that have lost a ball.
  if not has_left_out(found.earlier, marks) { return [] }
  broken = rule.clauses.filter(clause => has_left_out(clause.finding_at(game, at).earlier, marks))
  prove every clause in rule.clauses {
    broken.has(clause) == needs_left_out(clause, game, at, marks)
  }

  has_another =
    rule.clauses.any(clause => not broken.has(clause) and clause.finding_at(game, at).holds)
  prove has_another == still_stands(rule, game, at, marks)
  if has_another { broken } else { [] }
}

fn earlier_without(set_aside: [Clause], rule: Rule, game: Game, at: Size) -> List<Size> {
  require at < game.balls.size
  claim every other: Size {
    result.has(other) == is_needed(other, set_aside, rule, game, at)
  }

  claim every other in result { other < at }

  rule.clauses
    .filter(clause => not set_aside.has(clause))
    .flat_map(clause => clause.finding_at(game, at).earlier)
}

pub fn padded(action: Span, lead_in: Padding, run_on: Padding, terms: Terms) -> Span {
  claim result.start == max(0, action.start - min(lead_in, terms.padding_limit))
    and result.end == action.end + min(run_on, terms.padding_limit)

  (before, after) = (min(lead_in, terms.padding_limit), min(run_on, terms.padding_limit))
  Span { start: max(0, action.start - before), end: action.end + after }
}

// The balls that a rule picks, in the order that it prefers.
fn in_order(findings: [Finding], rule: Rule, game: Game) -> List<Size> {
  proved require findings.size == game.balls.size
    and every at, found in findings { found.holds == rule.picks(game, at) }
  claim every ball: Size {
    result.has(ball) == (ball < findings.size and findings[ball].holds)
  }

  claim every later in 0..result.size {
    every earlier in 0..later { is_preferred(result[earlier], result[later], rule, game) }
  }

  picked = List.filled_by(findings.size, ball => Size(ball)).filter(ball => findings[ball].holds)
  match rule.preference {
    :earliest => picked
    :latest => picked.reversed()
    :alternate => {
      turns = picked.map(ball => (later_picks(ball, picked, game), -game.balls[ball].innings, ball))
      prove every at, ball in picked { turns[at].0 == turn(ball, rule, game) } by {
        counts_turn(ball, picked, game.balls.size, rule, game)
      }

      turns.sorted().map(entry => entry.2)
    }
  }
}

fn later_picks(ball: Size, picked: [Size], game: Game) -> Int {
  innings = game.balls[ball].innings
  picked.count(other => other > ball and game.balls[other].innings == innings)
}

// Counting among the picks before `end` is the same as counting among all the balls before it.
proof fn counts_turn(ball: Size, picked: [Size], end: Size, rule: Rule, game: Game) {
  require ball < game.balls.size and end <= game.balls.size and is_ascending(picked)
  require every other: Size {
    picked.has(other) == (other < end and rule.picks(game, other))
  }

  claim picked.count(
    other => other > ball and game.balls[other].innings == game.balls[ball].innings
  )
    == range_list(ball + 1, end).count(
      other => rule.picks(game, other) and game.balls[other].innings == game.balls[ball].innings
    )

  if end > 0 {
    prove if rule.picks(game, end - 1) {
      picked.has(end - 1) and picked[picked.size - 1] == end - 1
    } by {
      prove picked.has(end - 1)
      prove picked.has(picked[picked.size - 1])
    }

    rest = if rule.picks(game, end - 1) { picked[..picked.size - 1] } else { picked }
    counts_turn(ball, rest, end - 1, rule, game)
  }
}
