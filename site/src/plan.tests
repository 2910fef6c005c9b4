test "a ball has one mark at most, and only in its own match" {
  var plan = Plan {}
  plan.toggle_mark(5, :pinned)
  plan.toggle_mark(6, :left_out)
  plan.toggle_mark(5, :left_out)
  expect plan.marks() == Map.of([5, 6], ball => (ball, Mark.left_out))
  plan.seed += 1
  expect plan.marks().is_empty()
  plan.toggle_mark(5, :left_out)
  plan.toggle_mark(5, :left_out)
  plan.seed -= 1
  expect plan.marks().size == 2
}

test "a saved plan that marks a ball twice goes by the later mark, which one press takes off" {
  marked = [Mark.pinned, :left_out].map(mark => MarkedBall { seed: 1, ball: 5, mark })
  var plan = Plan { seed: 1, marked }
  expect plan.marks().get(5) == some(:left_out)
  plan.toggle_mark(5, :left_out)
  expect plan.marked.is_empty()
}
