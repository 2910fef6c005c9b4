import ../cricket/sample { scored }

fn events(ball: Ball) -> List<Event> { Event.all.filter(event => event.happens_on(ball)) }

// The claims take these definitions as given, so each kind of ball is tried against every event.
test "each score and each extra is just the events that a scorer would call it" {
  expect scored("0 1 2 3 4 5 6 wd nb lb").map(events)
    == [[:dot], [], [], [], [:boundary, :four], [], [:boundary, :six], [:extra], [:extra], [:extra]]
}

test "so is each dismissal, and a dropped catch" {
  plain = scored("0")[0]
  expect events(Ball { ..plain, wicket: :bowled }) == [:wicket, :bowlers_wicket, :bowled, :dot]
  expect events(Ball { ..plain, wicket: :lbw }) == [:wicket, :bowlers_wicket, :dot]
  expect events(Ball { ..plain, wicket: :caught }) == [:wicket, :bowlers_wicket, :catch_taken, :dot]
  expect events(Ball { ..plain, wicket: :stumped }) == [:wicket, :bowlers_wicket, :dot]
  expect events(Ball { ..plain, wicket: :run_out }) == [:wicket, :run_out, :dot]
  expect events(Ball { ..plain, runs: 1, is_dropped: true }) == [:dropped_catch]
}
