import ../cricket/sample { played }
import ../rules/clause { Happening }
import ../rules/rule { Padding, Rule }
import ./highlights { assemble }
import ./picks { Mark }

fn sixes(lead_in: Padding) -> Rule {
  Rule { name: "", clauses: [:happening(Happening { event: :six })], lead_in, run_on: 0 }
}

test "each kind of decision is explained, with its own figures" {
  game = played("6")
  made = assemble(game, [sixes(2), sixes(1), sixes(9), sixes(5), sixes(6)], Map(), 10)
  expect made.decisions.map(verdict) == [
    "Took 7s of the 10s left.",
    "Its footage was in already, so it cost nothing.",
    "Needed 7s, but the reel had only 3s left by its turn.",
    "Took 3s of the 3s left, and shares 7s that was in already.",
    "Needed 1s, but the reel was full by its turn.",
  ]
  clips = made.clips()
  expect consolation(made.decisions[2], clips) == "The ball itself is still in clip 1."
  expect consolation(made.decisions[0], clips) is none
}

test "a ball that's left out is put down to the editor" {
  game = played("6")
  made = assemble(game, [sixes(2)], Map.of([0], ball => (ball, Mark.left_out)), 60)
  expect made.decisions.map(verdict) == ["You left this ball out."]
  expect consolation(made.decisions[0], made.clips()) is none
}

expect clock(245) == "4:05" and timecode(3845) == "01:04:05"
expect duration(59) == "59s" and duration(60) == "1:00"
