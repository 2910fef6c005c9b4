// The lemmas about picks.
part of picks

// A pick has a left-out ball only if there's no way to show it without one.
pub proof fn cut_only_if_needed(
  pick: Pick,
  game: Game,
  rules: [Rule],
  marks: Map<Int, Mark>,
  terms: Terms,
) {
  require is_picked(pick.source, pick.ball, game, rules, marks, terms)
  require is_as_asked(pick, game, rules, marks, terms)
  claim pick.is_left_out(marks) != can_be_shown(pick.source, pick.ball, game, rules, marks)

  if pick.source is :rule(rank) {
    prove every clause in rules[rank].clauses {
      if not pick.set_aside.has(clause) and needs_left_out(clause, game, pick.ball, marks) {
        pick.is_left_out(marks)
      }
    }

    prove if not still_stands(rules[rank], game, pick.ball, marks) { pick.is_left_out(marks) }
  }
}

// Counting among the picks before `end` is the same as counting among all the balls before it.
proof fn counts_turn(ball: Size, picked: [Size], end: Size, rule: Rule, game: Game) {
  require ball < game.balls.size and end <= game.balls.size and is_ascending(picked)
  require every other: Size {
    picked.has(other) == (other < end and rule.picks(game, other))
  }

  claim picked.count(
    other => other > ball and game.balls[other].innings == game.balls[ball].innings
  )
    == range_list(ball + 1, end).count(
      other => rule.picks(game, other) and game.balls[other].innings == game.balls[ball].innings
    )

  if end > 0 {
    prove if rule.picks(game, end - 1) {
      picked.has(end - 1) and picked[picked.size - 1] == end - 1
    } by {
      prove picked.has(end - 1)
      prove picked.has(picked[picked.size - 1])
    }

    rest = if rule.picks(game, end - 1) { picked[..picked.size - 1] } else { picked }
    counts_turn(ball, rest, end - 1, rule, game)
  }
}
