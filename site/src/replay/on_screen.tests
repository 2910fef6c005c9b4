import ../cricket/sample { played }
import ../reel/clip { clips_of }
import ../reel/highlights { assemble }
import ../reel/terms { Terms }
import ../rules/one_event { rule_for }

// The one clip runs from 10 to 55 seconds, and its balls are bowled at 20 and at 40.
test "the picture changes as the bowler starts the run-up, and is blank outside the clip" {
  sixes = rule_for(:six, lead_in: 10, run_on: 10)
  made = assemble(played("6 6"), [sixes], Map(), Terms { limit: 60 })
  heads = [9_999, 10_000, 37_499, 37_500, 54_999, 55_000]
  expect heads.map(head => ball_on_screen(clips_of(made), made.game, head))
    == [none, some(0), some(0), some(1), some(1), none]
}
