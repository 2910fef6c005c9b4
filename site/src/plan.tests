test "a ball has one mark at most, and only in its own match" {
  var plan = Plan {}
  plan.toggle_pin(5)
  plan.toggle_left_out(6)
  plan.toggle_left_out(5)
  plan.toggle_pin(6)
  expect plan.marks(0) == Map.of([5, 6], ball => (ball, Mark.left_out))
  plan.seed += 1
  expect plan.marks(0).is_empty()
  plan.toggle_left_out(5)
  plan.toggle_left_out(5)
  plan.seed -= 1
  expect plan.marks(0).size == 2
}
