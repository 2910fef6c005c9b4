// What the picks should be, for the claims. None of this runs, and it's kept apart from the code
// that it checks.
part of picks

pub spec fn has_pick(picks: [Pick], source: Source, ball: Int) -> Bool {
  any pick in picks { pick.source == source and pick.ball == ball }
}

pub spec fn are_in_priority(picks: [Pick], game: Game, rules: [Rule]) -> Bool {
  every later in 0..picks.size {
    every earlier in 0..later { is_ahead(picks[earlier], picks[later], game, rules) }
  }
}

pub spec fn is_picked(
  source: Source,
  ball: Size,
  game: Game,
  rules: [Rule],
  marks: Map<Int, Mark>,
  terms: Terms,
) -> Bool {
  ball < game.balls.size and match source {
    :pin => marks.get(ball) == some(:pinned)
    :rule(rank) =>
      rank < rules.size and terms.setting(rules[rank].id).is_on and rules[rank].picks(game, ball)
  }
}

// The ball isn't left out, and what picked it still holds without the balls that are.
pub spec fn can_be_shown(
  source: Source,
  ball: Size,
  game: Game,
  rules: [Rule],
  marks: Map<Int, Mark>,
) -> Bool {
  match source {
    :pin => marks.get(ball) != some(:left_out)
    :rule(rank) => still_stands(rules[rank], game, ball, marks)
  }
}

spec fn still_stands(rule: Rule, game: Game, at: Size, marks: Map<Int, Mark>) -> Bool {
  marks.get(at) != some(:left_out) and match rule.joiner {
    :all_of => every clause in rule.clauses { not needs_left_out(clause, game, at, marks) }
    :any_of => any clause in rule.clauses {
      clause.holds_on(game, at) and not needs_left_out(clause, game, at, marks)
    }
  }
}

spec fn needs_left_out(clause: Clause, game: Game, at: Size, marks: Map<Int, Mark>) -> Bool {
  any ball in clause.rests_on(game, at) { marks.get(ball) == some(:left_out) }
}

// A pick has the balls that its source calls for, with that source's padding round each, as far as
// the padding limit allows.
pub spec fn is_as_asked(
  pick: Pick,
  game: Game,
  rules: [Rule],
  marks: Map<Int, Mark>,
  terms: Terms,
) -> Bool {
  match pick.source {
    :pin => pick.balls == [pick.ball] and is_padded_by(pick, game, pin_padding, pin_padding, terms)
    :rule(rank) => has_balls_of(pick, rules[rank], game, marks)
      and is_padded_by(pick, game, rules[rank].lead_in, rules[rank].run_on, terms)
  }
}

spec fn has_balls_of(pick: Pick, rule: Rule, game: Game, marks: Map<Int, Mark>) -> Bool {
  are_set_aside(pick.set_aside, rule, game, pick.ball, marks)
    and is_ascending(pick.balls)
    and every ball: Size {
      pick.balls.has(ball)
        == (ball == pick.ball or is_needed(ball, pick.set_aside, rule, game, pick.ball))
    }
}

// A pick that still stands does without the clauses that need a left-out ball. One that doesn't
// stand keeps them all, so that its cut can be explained.
spec fn are_set_aside(
  clauses: [Clause],
  rule: Rule,
  game: Game,
  at: Size,
  marks: Map<Int, Mark>,
) -> Bool {
  every clause in rule.clauses {
    clauses.has(clause)
      == (still_stands(rule, game, at, marks) and needs_left_out(clause, game, at, marks))
  }
}

spec fn is_needed(other: Size, set_aside: [Clause], rule: Rule, game: Game, at: Size) -> Bool {
  any clause in rule.clauses {
    not set_aside.has(clause) and clause.rests_on(game, at).has(other)
  }
}

spec fn is_padded_by(pick: Pick, game: Game, lead_in: Int, run_on: Int, terms: Terms) -> Bool {
  pick.spans.size == pick.balls.size and every i, ball in pick.balls {
    ball < game.balls.size
      and pick.spans[i].start
        == max(0, game.balls[ball].action.start - min(lead_in, terms.padding_limit))
      and pick.spans[i].end == game.balls[ball].action.end + min(run_on, terms.padding_limit)
  }
}

// Whatever its source, each of a pick's spans has one of its balls, and stops short of any other.
pub spec fn is_padded(pick: Pick, game: Game) -> Bool {
  pick.spans.size == pick.balls.size and every i, ball in pick.balls {
    ball < game.balls.size
      and 0 <= game.balls[ball].action.start - pick.spans[i].start <= least_gap
      and 0 <= pick.spans[i].end - game.balls[ball].action.end <= least_gap
  }
}

// Pins go first, in match order, and then the rules from the top, each in the order that it
// prefers.
pub spec fn is_ahead(a: Pick, b: Pick, game: Game, rules: [Rule]) -> Bool {
  match (a.source, b.source) {
    (:pin, :pin) => a.ball < b.ball
    (:pin, _) => true
    (_, :pin) => false
    (:rule(rank), :rule(other)) =>
      rank < other or (rank == other and is_preferred(a.ball, b.ball, rules[rank], game))
  }
}

spec fn is_preferred(a: Size, b: Size, rule: Rule, game: Game) -> Bool {
  match rule.preference {
    :earliest => a < b
    :latest => a > b
    :alternate => a != b
      and (turn(a, rule, game) < turn(b, rule, game)
        or (turn(a, rule, game) == turn(b, rule, game)
          and game.balls[a].innings >= game.balls[b].innings))
  }
}

// Each innings' last pick has turn 0, the one before it has turn 1, and so on.
spec fn turn(ball: Size, rule: Rule, game: Game) -> Int {
  range_list(ball + 1, game.balls.size).count(
    other => rule.picks(game, other) and game.balls[other].innings == game.balls[ball].innings
  )
}
