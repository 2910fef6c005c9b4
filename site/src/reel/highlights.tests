// In these matches, ball i has the five seconds from 20 * (i + 1).
import ../cricket/invent { invent }
import ../cricket/sample { played }
import ../rules/one_event { rule_for }
import ../rules/recipes
import ../rules/rule { Padding, Preference }
import ../rules/sequence { Aftermath, Sequence }
import ./clip { clips_of }
import ./footage { longest_recording }
import ./reel { Wait }
import ./terms { Setting }

fn times(made: Highlights) -> List<(Int, Int)> {
  made.spans.map(span => (Int(span.start), Int(span.end)))
}

fn verdicts(made: Highlights) -> List<(Int, Verdict)> {
  made.decisions.map(decision => (Int(decision.pick.ball), decision.verdict))
}

const three_hits = Rule {
  ..rule_for(:six),
  clauses: [:sequence(Sequence { event: :boundary, count: 3 })],
}

test "the reel is filled by priority, but plays in match order" {
  made = assemble(
    played("4 6 W"),
    [rule_for(:wicket), rule_for(:six), rule_for(:four)],
    Map(),
    Terms { limit: 25 },
  )
  expect verdicts(made) == [(2, :kept), (1, :kept), (0, :no_room)]
  expect times(made) == [(37, 47), (57, 67)]
}

test "lead-in that reaches the clip before joins the two" {
  game = played("W W 0 W")
  made = assemble(game, [rule_for(:wicket, lead_in: 10, run_on: 7)], Map(), Terms { limit: 100 })
  expect times(made) == [(10, 52), (70, 92)]
  listed = clips_of(made).map(clip => (clip.offset, clip.balls, clip.reasons.size))
  expect listed == [(0, [0, 1], 2), (42, [3], 1)]
}

test "a sequence brings all of its balls, and a later rule gets them for nothing" {
  made = assemble(played("4 6 4"), [three_hits, rule_for(:six)], Map(), Terms { limit: 30 })
  expect times(made) == [(17, 27), (37, 47), (57, 67)]
  expect made.decisions.map(decision => decision.fit.needed) == [30, 0]
}

test "a rule's own picks are tried in the order that it prefers" (preference: Preference) {
  rule = Rule { ..rule_for(:six), preference }
  made = assemble(played("6 6 6", "6 6"), [rule], Map(), Terms { limit: 0 })
  expect made.decisions.map(decision => Int(decision.pick.ball)) == match preference {
    :earliest => [0, 1, 2, 3, 4]
    :latest => [4, 3, 2, 1, 0]
    :alternate => [4, 2, 3, 1, 0]
  }
}

test "a rule that's switched off picks nothing" {
  settings = Map.of([0], id => (id, Setting { is_on: false }))
  made = assemble(played("6"), [rule_for(:six)], Map(), Terms { limit: 60, settings })
  expect made.decisions.is_empty()
}

test "pins go first, but can't stretch the reel" {
  marks = Map.of([1, 2], ball => (ball, Mark.pinned))
  made = assemble(played("W 0 0"), [rule_for(:wicket)], marks, Terms { limit: 22 })
  expect verdicts(made) == [(1, :kept), (2, :no_room), (0, :no_room)]
  expect times(made) == [(36, 49)]
}

test "the padding limit shortens each lead-in and run-on that's over it, a pin's too" {
  (game, marks) = (played("W 0"), Map.of([1], ball => (ball, Mark.pinned)))
  rules = [rule_for(:wicket, lead_in: 8, run_on: 1)]
  expect times(assemble(game, rules, marks, Terms { limit: 60, padding_limit: 5 }))
    == [(15, 26), (36, 49)]
  expect times(assemble(game, rules, marks, Terms { limit: 60, padding_limit: 2 }))
    == [(18, 26), (38, 47)]
  expect times(assemble(game, rules, marks, Terms { limit: 60, padding_limit: 0 }))
    == [(20, 25), (40, 45)]
}

test "leaving a ball out drops each pick that shows it, and frees the time" {
  marks = Map.of([1], ball => (ball, Mark.left_out))
  made = assemble(played("4 6 4 W"), [three_hits, rule_for(:six), rule_for(:wicket)], marks, Terms {
    limit: 10,
  })

  expect verdicts(made) == [(2, :left_out), (1, :left_out), (3, :kept)]
  expect times(made) == [(77, 87)]
}

// Each of these holds on the last ball of "4 W 4 6 4", and needs different balls before it.
const overlapping = Rule {
  ..three_hits,
  joiner: :any_of,
  clauses: three_hits.clauses + [
    :aftermath(Aftermath { event: :wicket, reach: 3 }),
    :aftermath(Aftermath { event: :six, reach: 1 }),
  ],
}

// The verdict on that ball's pick, with its balls and the number of clauses that it set aside.
fn last_pick(rule: Rule, left_out: List<Int>, limit: Size) -> (Verdict, List<Size>, Int) {
  marks = Map.of(left_out, ball => (ball, Mark.left_out))
  decision = assemble(played("4 W 4 6 4"), [rule], marks, Terms { limit: limit }).decisions[0]
  (decision.verdict, decision.pick.balls, decision.pick.set_aside.size)
}

test "an \"any of\" pick does without the clauses that need a left-out ball, while one remains" {
  expect last_pick(overlapping, [0], 99) == (:kept, [1, 2, 3, 4], 0)
  expect last_pick(overlapping, [1], 99) == (:kept, [2, 3, 4], 1)
  expect last_pick(overlapping, [2], 99) == (:kept, [1, 3, 4], 1)
  expect last_pick(overlapping, [3], 99) == (:kept, [1, 4], 2)
  expect last_pick(overlapping, [1, 3], 99) == (:left_out, [1, 2, 3, 4], 0)
  expect last_pick(overlapping, [2, 4], 99) == (:left_out, [1, 2, 3, 4], 0)
}

test "no clause is set aside to make room, or in an \"all of\" rule" {
  expect last_pick(overlapping, [2], 29) == (:no_room, [1, 3, 4], 1)
  expect last_pick(Rule { ..overlapping, joiner: :all_of }, [2], 99) == (:left_out, [1, 2, 3, 4], 0)
}

test "any rules show whole balls or none of them, and never one that's left out" (
  seed: u8,
  rules: List<Rule>,
  limit: u16,
  skipped: u8,
) {
  game = Game(invent(seed))
  marks = Map.of([Int(skipped)], ball => (ball, Mark.left_out))
  spans = assemble(game, rules, marks, Terms { limit: limit }).spans
  for at, ball in game.balls {
    for span in spans {
      if span.end <= ball.action.start or ball.action.end <= span.start { continue }
      expect span.start <= ball.action.start and ball.action.end <= span.end and at != skipped
    }
  }
}

// Rules that are drawn whole seldom pick anything, so these are ready-made ones with drawn
// settings.
type Twentieths = Int where 1 <= it <= 20

data Tweak {
  recipe: u8,
  is_on: Bool,
  share: Twentieths,
  lead_in: Padding,
  run_on: Padding,
  preference: Preference,
}

type Tweaks = List<Tweak> where it.size <= 6

fn tweaked(tweaks: [Tweak]) -> List<Rule> {
  either = Rule { ..overlapping, clauses: overlapping.clauses + rule_for(:four).clauses }
  ready = [either, overlapping] + recipes.starters.reversed() + recipes.extras
  List.filled_by(tweaks.size, rank => Rule {
    ..ready[Int(tweaks[rank].recipe) % ready.size],
    id: tweaks.size - rank,
    lead_in: tweaks[rank].lead_in,
    run_on: tweaks[rank].run_on,
    preference: tweaks[rank].preference,
  })
}

fn settings_of(tweaks: [Tweak]) -> Map<Int, Setting> {
  var settings = Map<Int, Setting>()
  for rank, tweak in tweaks {
    settings[tweaks.size - rank] = Setting { is_on: tweak.is_on, share: 5 * tweak.share }
  }

  settings
}

// Each mark goes on a ball that the rules pick or on one beside it, where it makes a difference.
fn marks_near_picks(game: Game, rules: [Rule], drawn: [(u8, Mark)]) -> Map<Int, Mark> {
  picked = by_priority(game, rules, Map(), Terms { limit: 0 }).flat_map(pick => pick.balls) + [1]
  Map.of(
    drawn,
    ((place, mark)) => (picked[Int(place) / 3 % picked.size] + Int(place) % 3 - 1, mark),
  )
}

data Wish { source: Source, ball: Int, balls: List<Size>, lead_in: Int, run_on: Int }

fn model_wishes(game: Game, tweaks: [Tweak], marks: Map<Int, Mark>) -> List<Wish> {
  var wishes = List<Wish>()
  for ball in 0..game.balls.size {
    if marks.get(ball) != some(:pinned) { continue }
    wishes.push(Wish { source: :pin, ball, balls: [ball], lead_in: 4, run_on: 4 })
  }

  for rank, rule in tweaked(tweaks) {
    if not tweaks[rank].is_on { continue }
    var first = List<Wish>(), second = List<Wish>()
    for ball, found in rule.findings(game) {
      if not found.holds { continue }
      var balls = found.earlier + [ball]
      remaining = rule.clauses
        .map(clause => clause.finding_at(game, ball))
        .filter(own => own.holds and own.earlier.all(other => marks.get(other) != some(:left_out)))
      if rule.joiner == :any_of and remaining.size > 0 {
        balls = remaining.flat_map(own => own.earlier) + [ball]
      }

      (lead_in, run_on) = (rule.lead_in, rule.run_on)
      edit innings = if game.balls[ball].innings == 1 { first } else { second }
      innings.push(Wish { source: :rule(rank), ball, balls, lead_in, run_on })
    }

    match rule.preference {
      :earliest => wishes.extend(first + second)
      :latest => wishes.extend((first + second).reversed())
      :alternate => while first.size + second.size > 0 {
        if second.pop() is some(wish) { wishes.push(wish) }
        if first.pop() is some(wish) { wishes.push(wish) }
      }
    }
  }

  wishes
}

fn lacking(wish: Wish, game: Game, padding_limit: Int, seconds: Set<Int>) -> Set<Int> {
  var fresh = Set<Int>()
  for ball in wish.balls {
    action = game.balls[ball].action
    for second in action.start - wish.lead_in..action.end + wish.run_on {
      is_near = action.start - padding_limit <= second < action.end + padding_limit
      if is_near and not seconds.has(second) { fresh.add(second) }
    }
  }

  fresh
}

data Fate { source: Source, ball: Int, verdict: Verdict, wait: Wait? = none }

// The model's reel is just a set of seconds.
test "the decisions and the reel agree with a plain model" (
  seed: u8,
  tweaks: Tweaks,
  drawn: List<(u8, Mark)>,
  limit: u8,
  padding_limit: Padding,
) {
  (game, rules) = (Game(invent(seed)), tweaked(tweaks))
  (marks, allowed) = (marks_near_picks(game, rules, drawn), 30 + 4 * Int(limit))
  wishes = model_wishes(game, tweaks, marks)
  var seconds = Set<Int>(), expected = List<Fate>(), used = List.filled(rules.size, 0)
  for wish in wishes {
    fresh = lacking(wish, game, padding_limit, seconds)
    var fate = Fate { source: wish.source, ball: wish.ball, verdict: :kept }
    if wish.balls.any(ball => marks.get(ball) == some(:left_out)) {
      fate.verdict = :left_out
    } else if seconds.size + fresh.size > allowed {
      fate.verdict = :no_room
    } else if wish.source is :rule(rank) {
      allowance = allowed * tweaks[rank].share / 20
      if used[rank] + fresh.size > allowance {
        fate.wait = Wait { needed: fresh.size, used: used[rank], allowance }
      } else {
        used[rank] += fresh.size
      }
    }

    if fate.verdict == :kept and fate.wait is none {
      for second in fresh { seconds.add(second) }
    }

    expected.push(fate)
  }

  for at, wish in wishes {
    if expected[at].wait is none { continue }
    fresh = lacking(wish, game, padding_limit, seconds)
    if seconds.size + fresh.size > allowed {
      expected[at].verdict = :no_room
    } else {
      for second in fresh { seconds.add(second) }
    }
  }

  terms = Terms { limit: allowed, padding_limit, settings: settings_of(tweaks) }
  made = assemble(game, rules, marks, terms)
  expect expected == made.decisions.map(it => Fate {
    source: it.pick.source,
    ball: it.pick.ball,
    verdict: it.verdict,
    wait: it.fit.wait,
  })

  expect made.spans.flat_map(span => List.filled_by(span.length(), i => span.start + i))
    == seconds.keys().sorted()
}

test "no pin or padding shows any of the balls that were left out" (
  seed: u8,
  tweaks: Tweaks,
  drawn: List<(u8, Mark)>,
) {
  (game, rules) = (Game(invent(seed)), tweaked(tweaks))
  marks = marks_near_picks(game, rules, drawn)
  spans = assemble(game, rules, marks, Terms {
    limit: longest_recording,
    settings: settings_of(tweaks),
  }).spans

  for at, ball in game.balls {
    mark = marks.get(at) else continue
    is_touched = spans.any(span => span.start < ball.action.end and ball.action.start < span.end)
    expect is_touched == (mark == :pinned)
  }
}

test "the longest padding stops just short of a ball that's left out, across the shortest gap" {
  var balls = copy played("6 6 6 0").balls
  for at, edit ball in balls { ball.action = Span { start: 15 * at + 5, end: 15 * at + 10 } }
  marks = Map.of([(1, Mark.left_out), (3, Mark.pinned)], entry => entry)
  made =
    assemble(Game(balls), [rule_for(:six, lead_in: 10, run_on: 10)], marks, Terms { limit: 100 })
  expect verdicts(made) == [(3, :kept), (2, :kept), (1, :left_out), (0, :kept)]
  expect times(made) == [(0, 20), (25, 59)]
}

test "a mark on a ball that the match doesn't have does nothing" {
  marks = Map.of([-1, 2], ball => (ball, Mark.pinned))
  expect assemble(played("0 0"), [], marks, Terms { limit: 60 }).decisions.is_empty()
}

test "a clip lists each of its reasons once, and has one for every ball" (
  seed: u8,
  tweaks: Tweaks,
) {
  terms = Terms { limit: 600, settings: settings_of(tweaks) }
  for clip in clips_of(assemble(Game(invent(seed)), tweaked(tweaks), Map(), terms)) {
    listed = clip.balls.flat_map(ball => clip.reasons_after(ball))
    expect listed.size == clip.reasons.size and clip.reasons.all(reason => listed.has(reason))
    expect clip.balls.all(ball => clip.reasons.any(reason => reason.pick.balls.has(ball)))
  }
}

test "a sequence is listed after its last ball in each of its clips" {
  wicket = rule_for(:wicket, lead_in: 10, run_on: 0)
  hits = Rule { ..three_hits, lead_in: 10, run_on: 5 }
  clips = clips_of(assemble(played("4 wd 6 4 W"), [hits, wicket], Map(), Terms { limit: 100 }))
  listed = clips.map(clip => clip.balls.map(ball => (ball, clip.reasons_after(ball).size)))
  expect listed == [[(0, 1)], [(2, 0), (3, 1), (4, 1)]]
}

fn filled(take made: Highlights) -> Highlights {
  made.fill_slot()
  made
}

test "a held clip stops at a ball that wasn't picked or was left out, and the reel stays short" {
  marks = Map.of([3], ball => (ball, Mark.left_out))
  made = filled(assemble(played("W 0 W W"), [rule_for(:wicket)], marks, Terms { limit: 99 }))
  expect times(made) == [(17, 40), (57, 80)] and made.length() == 46
}

// The six needs 25 seconds, and 24 are spare.
test "a held clip stops at a ball that was cut" {
  rules = [rule_for(:wicket), rule_for(:six, lead_in: 10, run_on: 10)]
  made = filled(assemble(played("W 6"), rules, Map(), Terms { limit: 34 }))
  expect verdicts(made) == [(0, :kept), (1, :no_room)] and times(made) == [(17, 40)]
}

test "a held clip stops at the next one without joining it, and the last ball's takes the rest" {
  made = filled(assemble(played("W W"), [rule_for(:wicket)], Map(), Terms { limit: 99 }))
  expect times(made) == [(17, 37), (37, 116)]
  expect clips_of(made).map(clip => (clip.offset, clip.held, clip.balls))
    == [(0, 10, [0]), (20, 69, [1])]
}

test "no clip is held past the 24th hour" {
  made = filled(assemble(played("W"), [rule_for(:wicket)], Map(), Terms { limit: 100_000 }))
  expect times(made) == [(17, longest_recording)]
}

// The model deals each second by itself, unless a ball or a clip has it already.
fn model_holds(made: Highlights, limit: Int) -> List<(Int, Int)> {
  var held = times(made), taken = Set<Int>()
  for span in made.spans + made.game.balls.map(ball => ball.action) {
    for second in span.start..span.end { taken.add(second) }
  }

  var spare = limit - held.sum(((start, end)) => end - start)
  for _ in 0..limit {
    for at in reverse 0..held.size {
      if spare == 0 or taken.has(held[at].1) { continue }
      held[at].1 += 1
      spare -= 1
    }
  }

  held
}

test "filling the slot agrees with a plain model, and changes no clip's balls or reasons" (
  seed: u8,
  tweaks: Tweaks,
  drawn: List<(u8, Mark)>,
  limit: u8,
  padding_limit: Padding,
) {
  (game, rules, allowed) = (Game(invent(seed)), tweaked(tweaks), 30 + 4 * Int(limit))
  terms = Terms { limit: allowed, padding_limit, settings: settings_of(tweaks) }
  before = assemble(game, rules, marks_near_picks(game, rules, drawn), terms)
  after = filled(before)
  expect times(after) == model_holds(before, allowed) and after.decisions == before.decisions
  expect clips_of(after).map(clip => (clip.span.length() - clip.held, clip.balls, clip.reasons))
    == clips_of(before).map(clip => (clip.span.length(), clip.balls, clip.reasons))
}
