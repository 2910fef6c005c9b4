// Everything that an editor chooses. The match and the reels are worked out from this.
import json { Json }
import unicode
import ./cricket/game { Game }
import ./edition { Edition, Limit, Name, first_name }
import ./match_ball { MatchBall, Seed }
import ./reel/footage { shows }
import ./reel/highlights { Highlights, assemble }
import ./reel/picks { Mark }
import ./reel/terms { Setting }
import ./rules/clause { Clause }
import ./rules/recipes
import ./rules/rule { Joiner, Padding, Preference, Rule }

part old_plan

pub const most_editions = 6
pub const colour_count = 10

// The first visit opens on this match because it has a hat-trick and a close finish.
const opening_match = 32

// The rules are in order of priority, and `open` is the place of the edition that the page shows.
pub type Plan {
  pub seed: Seed = opening_match,
  pub readonly rules: List<Rule> = [],
  pub readonly left_out: Set<MatchBall> = Set(),
  pub readonly editions: List<Edition> = [Edition { name: first_name }],
  pub readonly open: Size = 0,
} where have_own_ids(rules) and have_own_names(editions)
  claim @open < @editions.size <= most_editions
  // No edition has a pin on a ball that's left out.
  // allow(slow-guard): This looks each pin up once, in a Set.
  claim every edition in @editions {
    every ball in edition.pins { not @left_out.has(ball) }
  }

fn have_own_ids(rules: [Rule]) -> Bool { Set.of(rules.map(rule => rule.id)).size == rules.size }

fn have_own_names(editions: [Edition]) -> Bool {
  Set.of(editions.map(edition => unicode.name_key(edition.name))).size == editions.size
}

pub Plan is Json {
  is_saved = true
  version = 2
  fn upgrade(take saved: PlanV1) -> Plan { saved.as_one_edition() }
}

pub fn Plan.starter() -> Plan {
  var plan = Plan {}
  for rule in recipes.starters { _ = plan.add(rule) }
  (big_hits, wickets) = (plan.id_of("Three big hits"), plan.id_of("Wickets"))

  var short = Edition { name: "Short", limit: 180, padding_limit: 2 }
  short.settings[big_hits] = Setting { share: 20 }
  short.settings[wickets] = Setting { share: 40 }

  var social = Edition { name: "Social", limit: 60, padding_limit: 1 }
  social.settings[big_hits] = Setting { is_on: false }
  social.settings[wickets] = Setting { share: 40 }

  Plan { rules: plan.rules, editions: [Edition { name: first_name }, short, social] }
}

fn Plan.id_of(self, name: Str) -> Int {
  @rules.first_where(rule => rule.name == name)?.id else panic("there's no such starter rule")
}

// Adds a rule at the lowest priority, in the least used colour, and returns its id.
pub fn Plan.add(edit self, rule: Rule) -> Int {
  claim @rules.size == old @rules.size + 1 and @rules[..@rules.size - 1] == old @rules
  claim @rules[@rules.size - 1]
    == Rule { ..rule, id: result, colour: @rules[@rules.size - 1].colour }
  claim every other in old @rules { other.id != result }
  claim every edition in @editions {
    edition.terms().setting(result) == Setting { is_on: true, share: 100 }
  }

  id = (@rules.map(other => other.id).max() else 0) + 1
  colours = List.filled_by(colour_count, colour => Size(colour))
  colour = colours.min_by(colour => @rules.count(other => other.colour == colour)) else 0
  @rules.push(Rule { ..rule, id, colour })

  // A rule that was deleted may have had this id.
  for edit edition in @editions { edition.settings.swap_remove(id) }

  id
}

pub fn Plan.remove(edit self, id: Int) {
  // The other rules keep their order, and nothing else changes.
  claim @rules == (old @rules).filter(rule => rule.id != id)
  claim identical(self, Plan { ..old self, rules: @rules })

  @rules.retain(rule => rule.id != id)
}

pub fn Plan.restore_starter_rules(edit self) {
  // Every rule is then on at 100%, and each edition keeps all else that's its own.
  claim @editions.size == old @editions.size and every place, edition in @editions {
    edition.settings.is_empty()
      and identical(edition, Edition { ..(old @editions)[place], settings: edition.settings })
  }

  claim identical(self, Plan { ..old self, rules: @rules, editions: @editions })

  @rules = Plan.starter().rules
  for edit edition in @editions { edition.settings = Map() }
}

// All that going back to the starter rules would replace.
pub fn Plan.rules_and_settings(self) -> (List<Rule>, List<Map<Int, Setting>>) {
  (@rules, @editions.map(edition => edition.settings))
}

pub fn Plan.change_rule(edit self, id: Int, change: fn(edit Rule)) {
  if edit @rules.first_where(rule => rule.id == id) is some(rule) { change(edit rule) }
}

pub fn Plan.set_rank(edit self, id: Int, rank: Size) {
  // The rule goes to that place, and the others keep their order.
  claim if (old @rules).find_where(other => other.id == id) is some(from) {
    to = min(rank, old @rules.size - 1)
    @rules.size == old @rules.size
      and @rules[to] == (old @rules)[from]
      and @rules.without(to) == (old @rules).without(from)
  } else {
    @rules == old @rules
  }

  rule = @rules.remove(@rules.find_where(other => other.id == id) else return)
  @rules.insert(min(rank, @rules.size), rule)
}

// The reel of the edition at this place, where `game` is the match that's open.
pub fn Plan.highlights(self, place: Size, game: Game) -> Highlights {
  require place < @editions.size
  claim result.length() <= result.picked.limit == @editions[place].limit
  claim if @editions[place].fills_slot {
    result.is_filled()
  } else {
    result.spans == result.picked.footage.spans
  }

  // No edition shows a second of a ball that's left out.
  claim every at, ball in game.balls {
    if @left_out.has(MatchBall { seed: @seed, ball: at }) {
      every second in ball.action.start..ball.action.end { not shows(result.spans, second) }
    }
  }

  var made = assemble(game, @rules, @marks(place), @editions[place].terms())
  if @editions[place].fills_slot { made.fill_slot() }
  made
}

pub fn Plan.open_edition(edit self, place: Size) {
  require place < @editions.size
  claim identical(self, Plan { ..old self, open: place })

  @open = place
}

// Adds a copy of the open edition after the others, and opens it.
pub fn Plan.add_edition(edit self) {
  require @editions.size < most_editions
  claim identical(self, Plan { ..old self, editions: @editions, open: old @editions.size })
  claim @editions.size == @open + 1 and identical(@editions[..@open], (old @editions)[..])
  claim identical(@editions[@open], Edition {
    ..(old @editions)[old @open],
    name: @editions[@open].name,
  })

  original = copy @editions[@open]
  var name = "{original.name} copy", number = 1
  while @editions.any(other => other.is_named(name)) {
    number += 1
    name = "{original.name} copy {number}"
  }

  @editions.push(Edition { ..original, name })
  @open = @editions.size - 1
}

// Deletes the open edition, and opens the one that takes its place, or else the last.
pub fn Plan.delete_edition(edit self) {
  require @editions.size > 1
  claim identical(self, Plan { ..old self, editions: @editions, open: @open })
  claim identical(@editions[..], (old @editions).without(old @open))

  @editions.remove(@open)
  @open = min(@open, @editions.size - 1)
}

pub type NameRefusal = blank | taken(by_edition: Text)

pub fn Plan.rename_edition(edit self, place: Size, typed: Str) -> NameRefusal? {
  require place < @editions.size
  spec trimmed = unicode.trim(typed)
  claim (result is none)
    == (not trimmed.is_empty() and every at, other in old @editions {
      at == place or unicode.name_key(other.name) != unicode.name_key(trimmed)
    })

  claim if result is none { @editions[place].name == trimmed } else { identical(self, old self) }
  claim @is_same_but_for(place, old self)

  name = Name.of(unicode.trim(typed)) else return :blank
  for at, other in @editions {
    if at != place and other.is_named(name) { return :taken(other.name) }
  }

  @editions[place].name = name
  none
}

// Nothing differs but the edition at this place.
pub spec fn Plan.is_same_but_for(self, changed: Int, before: Plan) -> Bool {
  identical(self, Plan { ..before, editions: @editions })
    and @editions.size == before.editions.size
    and every place, edition in @editions {
      place == changed or identical(edition, before.editions[place])
    }
}

// Changing what's one edition's own never changes another's reel.
pub proof fn others_keep_their_reels(
  before: Plan,
  after: Plan,
  changed: Size,
  other: Size,
  game: Game,
) {
  require after.is_same_but_for(changed, before)
  require other < before.editions.size and other != changed
  claim if before.highlights(other, game) returns was
      and after.highlights(other, game) returns now {
    identical(now, was)
  }
}

// Filling the slot changes no decision, none of a decision's figures, and none of the picked
// footage.
pub proof fn filling_changes_no_decision(before: Plan, after: Plan, place: Size, game: Game) {
  require after.is_same_but_for(place, before) and place < before.editions.size
  require identical(after.editions[place], Edition {
    ..before.editions[place],
    fills_slot: after.editions[place].fills_slot,
  })

  claim if before.highlights(place, game) returns was
      and after.highlights(place, game) returns now {
    identical(now.decisions, was.decisions) and identical(now.picked, was.picked)
  }
}

pub fn Plan.set_limit(edit self, limit: Limit) {
  claim @is_same_but_for(@open, old self)

  @editions[@open].limit = limit
}

pub fn Plan.set_fills_slot(edit self, is_on: Bool) {
  claim @is_same_but_for(@open, old self)
  claim identical(@editions[@open], Edition { ..(old @editions)[@open], fills_slot: is_on })

  @editions[@open].fills_slot = is_on
}

pub fn Plan.set_padding_limit(edit self, seconds: Padding) {
  claim @is_same_but_for(@open, old self)

  @editions[@open].padding_limit = seconds
}

pub fn Plan.set_setting(edit self, id: Int, setting: Setting) {
  claim @is_same_but_for(@open, old self)

  @editions[@open].settings[id] = setting
}

// The marks that the edition at this place has on the balls of the match that's open.
pub fn Plan.marks(self, place: Size) -> Map<Int, Mark> {
  require place < @editions.size
  claim every ball: Int {
    (result.get(ball) == some(:pinned))
      == @editions[place].pins.has(MatchBall { seed: @seed, ball })
  }

  claim every ball: Int {
    (result.get(ball) == some(:left_out)) == @left_out.has(MatchBall { seed: @seed, ball })
  }

  marks_in_match(@seed, @editions[place].pins, @left_out)
}

fn marks_in_match(seed: Seed, pins: Set<MatchBall>, left_out: Set<MatchBall>) -> Map<Int, Mark> {
  claim every ball: Int {
    entry = MatchBall { seed, ball }
    result.has(ball) == (pins.has(entry) or left_out.has(entry))
      and (result.get(ball) == some(:left_out)) == left_out.has(entry)
  }

  marked = (pins.keys() + left_out.keys()).filter(entry => entry.seed == seed)
  prove every entry: MatchBall {
    marked.has(entry) == (entry.seed == seed and (pins.has(entry) or left_out.has(entry)))
  }

  Map.of(marked, it => (it.ball, if left_out.has(it) { Mark.left_out } else { Mark.pinned }))
}

// Pins a ball in the open edition, or takes its pin off. A ball that's left out can't be pinned.
pub fn Plan.toggle_pin(edit self, ball: Int) {
  spec toggled = MatchBall { seed: old @seed, ball }
  claim @is_same_but_for(@open, old self)
  claim every entry: MatchBall {
    (@editions[@open].pins.has(entry) != (old @editions)[@open].pins.has(entry))
      == (entry == toggled and not @left_out.has(toggled))
  }

  chosen = MatchBall { seed: @seed, ball }
  if not @left_out.has(chosen) { toggle(edit @editions[@open].pins, chosen) }
}

// Leaves a ball out of every edition, or puts it back.
pub fn Plan.toggle_left_out(edit self, ball: Int) {
  spec toggled = MatchBall { seed: old @seed, ball }
  claim every entry: MatchBall {
    (@left_out.has(entry) != (old @left_out).has(entry)) == (entry == toggled)
  }

  // It's then pinned nowhere, and nothing else changes.
  claim identical(self, Plan { ..old self, left_out: @left_out, editions: @editions })
  claim @editions.size == old @editions.size and every place, edition in old @editions {
    identical(@editions[place], Edition { ..edition, pins: @editions[place].pins })
      and every entry: MatchBall {
        @editions[place].pins.has(entry) == (edition.pins.has(entry) and entry != toggled)
      }
  }

  chosen = MatchBall { seed: @seed, ball }
  for edit edition in @editions { edition.pins.swap_remove(chosen) }

  toggle(edit @left_out, chosen)
}

fn toggle(edit balls: Set<MatchBall>, ball: MatchBall) {
  claim every entry: MatchBall {
    (balls.has(entry) != (old balls).has(entry)) == (entry == ball)
  }

  if balls.has(ball) { balls.swap_remove(ball) } else { balls.add(ball) }
}
