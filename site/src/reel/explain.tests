import ../cricket/sample { played }
import ../rules/one_event { rule_for }
import ../rules/rule { Padding, Rule }
import ../rules/sequence { Sequence }
import ./clip { clips_of }
import ./highlights { assemble }
import ./picks { Mark }
import ./terms { Setting, Terms }

fn sixes(lead_in: Padding) -> Rule { rule_for(:six, lead_in: lead_in, run_on: 0) }

test "each kind of decision is explained, with its own figures" {
  game = played("6")
  made =
    assemble(game, [sixes(2), sixes(1), sixes(9), sixes(5), sixes(6)], Map(), Terms { limit: 10 })
  expect made.decisions.map(verdict) == [
    "Took 7s of the 10s left.",
    "Its footage was in already, so it cost nothing.",
    "Needed 7s, but the reel had only 3s left by its turn.",
    "Took 3s of the 3s left, and shares 7s that was in already.",
    "Needed 1s, but the reel was full by its turn.",
  ]
  clips = clips_of(made)
  expect consolation(made.decisions[2], clips) == "The ball itself is still in clip 1."
  expect consolation(made.decisions[0], clips) is none
}

// The first rule's allowance is 10 seconds, and the second brings in the last two balls themselves.
test "a pick that waited gives its rule's allowance, what was used, and how its second turn went" {
  rules = [Rule { ..sixes(2), id: 1 }, Rule { ..pair, lead_in: 0, run_on: 0 }]
  terms = Terms { limit: 20, settings: Map.of([1], id => (id, Setting { share: 50 })) }
  waited = "It waited, since it needed 7s and its rule had used 7s of its 10s allowance."
  expect assemble(played("6 0 6 6"), rules, Map(), terms).decisions.map(verdict) == [
    "Took 7s of the 20s left.",
    "{waited} Second turn: Took 2s of the 8s left, and shares 5s that was in already.",
    "{waited} Second turn: Needed 7s, but the reel had only 6s left by then.",
    "Took 5s of the 13s left, and shares 5s that was in already.",
  ]
}

test "a ball that's left out is put down to the editor" {
  game = played("6")
  made = assemble(game, [sixes(2)], Map.of([0], ball => (ball, Mark.left_out)), Terms { limit: 60 })
  expect made.decisions.map(verdict) == ["You left this ball out."]
  expect consolation(made.decisions[0], clips_of(made)) is none
}

const pair = Rule { name: "Pair", clauses: [:sequence(Sequence { event: :boundary, count: 2 })] }

test "a rule's summary counts only its picks that are in, and only their seconds" {
  made = assemble(played("6 6 6 6"), [sixes(2)], Map.of([3], ball => (ball, Mark.left_out)), Terms {
    limit: 15,
  })

  expect made.decisions.map(decision => decision.verdict) == [:left_out, :kept, :kept, :no_room]
  expect summary(made.decisions) == "2 of 4 in the reel, adding 14s"
}

// The two balls have 25 seconds each, of which 5 are the same.
test "a sequence whose own balls overlap isn't said to share them with the reel" {
  made =
    assemble(played("4 4"), [Rule { ..pair, lead_in: 10, run_on: 10 }], Map(), Terms { limit: 60 })
  expect made.decisions.map(verdict) == ["Took 45s of the 1:00 left."]
}

test "a sequence that's cut is consoled only by the ball that it was picked on" {
  for (marks, note) in [("6 4", none), ("4 6", some("The ball itself is still in clip 1."))] {
    made = assemble(played(marks), [sixes(2), pair], Map(), Terms { limit: 10 })
    expect consolation(made.decisions[1], clips_of(made)) == note
  }
}

test "each rule behind a clip is named once, after any pin" {
  rules = [Rule { ..pair, lead_in: 10, run_on: 10 }, sixes(2)]
  made =
    assemble(played("4 6 6"), rules, Map.of([0], ball => (ball, Mark.pinned)), Terms { limit: 100 })
  expect picked_by(clips_of(made)[0].reasons, rules) == ["Pinned by you", "Pair", "Untitled rule"]
}
