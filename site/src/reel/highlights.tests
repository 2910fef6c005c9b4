// In these matches, ball i has the five seconds from 20 * (i + 1).
import ../cricket/invent { invent }
import ../cricket/sample { played }
import ../rules/clause { Happening }
import ../rules/event { Event }
import ../rules/rule { Padding, Preference }
import ../rules/sequence { Sequence }

fn rule_for(event: Event, lead_in: Padding = 3, run_on: Padding = 2) -> Rule {
  Rule { name: "", clauses: [:happening(Happening { event })], lead_in, run_on }
}

fn times(made: Highlights) -> List<(Int, Int)> {
  made.reel.footage.clips.map(clip => (Int(clip.start), Int(clip.end)))
}

fn verdicts(made: Highlights) -> List<(Int, Verdict)> {
  made.decisions.map(decision => (Int(decision.pick.ball), decision.verdict))
}

const three_hits = Rule {
  ..rule_for(:six),
  clauses: [:sequence(Sequence { event: :boundary, count: 3 })],
}

test "the reel is filled by priority, but plays in match order" {
  made = assemble(played("4 6 W"), [rule_for(:wicket), rule_for(:six), rule_for(:four)], Map(), 25)
  expect verdicts(made) == [(2, :kept), (1, :kept), (0, :no_room)]
  expect times(made) == [(37, 47), (57, 67)]
}

test "lead-in that reaches the clip before joins the two" {
  game = played("W W 0 W")
  made = assemble(game, [rule_for(:wicket, lead_in: 10, run_on: 7)], Map(), 100)
  expect times(made) == [(10, 52), (70, 92)]
  listed = made.clips(game).map(clip => (clip.offset, clip.balls, clip.reasons.size))
  expect listed == [(0, [0, 1], 2), (42, [3], 1)]
}

test "a sequence brings all of its balls, and a later rule gets them for nothing" {
  made = assemble(played("4 6 4"), [three_hits, rule_for(:six)], Map(), 30)
  expect times(made) == [(17, 27), (37, 47), (57, 67)]
  expect made.decisions.map(decision => decision.fit.needed) == [30, 0]
}

test "a rule's own picks are tried in the order that it prefers" (preference: Preference) {
  rule = Rule { ..rule_for(:six), preference }
  made = assemble(played("6 6 6", "6 6"), [rule], Map(), 0)
  expect made.decisions.map(decision => Int(decision.pick.ball)) == match preference {
    :earliest => [0, 1, 2, 3, 4]
    :latest => [4, 3, 2, 1, 0]
    :alternate => [4, 2, 3, 1, 0]
  }
}

test "a rule that's switched off picks nothing" {
  made = assemble(played("6"), [Rule { ..rule_for(:six), is_on: false }], Map(), 60)
  expect made.decisions.is_empty()
}

test "pins go first, but can't stretch the reel" {
  marks = Map.of([1, 2], ball => (ball, Mark.pinned))
  made = assemble(played("W 0 0"), [rule_for(:wicket)], marks, 22)
  expect verdicts(made) == [(1, :kept), (2, :no_room), (0, :no_room)]
  expect times(made) == [(36, 49)]
}

test "leaving a ball out drops each moment that shows it, and frees the time" {
  marks = Map.of([1], ball => (ball, Mark.left_out))
  made = assemble(played("4 6 4 W"), [three_hits, rule_for(:six), rule_for(:wicket)], marks, 10)
  expect verdicts(made) == [(2, :left_out), (1, :left_out), (3, :kept)]
  expect times(made) == [(77, 87)]
}

test "any rules show whole balls or none of them, and never one that's left out" (
  seed: u8,
  rules: List<Rule>,
  limit: u16,
  skipped: u8,
) {
  game = Game(invent(seed))
  marks = Map.of([Int(skipped)], ball => (ball, Mark.left_out))
  clips = assemble(game, rules, marks, limit).reel.footage.clips
  for at, ball in game.balls {
    for clip in clips {
      if clip.end <= ball.action.start or ball.action.end <= clip.start { continue }
      expect clip.start <= ball.action.start and ball.action.end <= clip.end and at != skipped
    }
  }
}
