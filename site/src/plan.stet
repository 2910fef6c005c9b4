// Everything that an editor chooses. The match and the reel are worked out from this.
import json { Json }
import ./reel/picks { Mark }
import ./rules/recipes
import ./rules/rule { Rule }

pub const shortest_reel = 30
pub const longest_reel = 1200
pub const match_count = 999
pub const colour_count = 10

// A match is known by the seed that it's invented from.
pub type Seed = Int where 1 <= it <= match_count
pub type Limit = Int where shortest_reel <= it <= longest_reel

// The first visit opens on this match because it has a hat-trick and a close finish.
const opening_match = 32

// A mark belongs to one ball of one match.
pub data MarkedBall { seed: Seed, ball: Int, mark: Mark }

// The rules are in order of priority.
pub data Plan {
  seed: Seed = opening_match,
  limit: Limit = 360,
  rules: List<Rule> = [],
  marked: List<MarkedBall> = [],
} where Set.of(rules.map(rule => rule.id)).size == rules.size

pub Plan is Json

pub fn Plan.starter() -> Plan {
  var plan = Plan {}
  for rule in recipes.starters { _ = plan.add(rule) }
  plan
}

// Adds a rule at the lowest priority, in the least used colour, and returns its id.
pub fn Plan.add(edit self, rule: Rule) -> Int {
  claim @rules.size == old @rules.size + 1 and @rules[..@rules.size - 1] == old @rules
  claim @rules[@rules.size - 1]
    == Rule { ..rule, id: result, colour: @rules[@rules.size - 1].colour }
  claim every other in old @rules { other.id != result }

  id = (@rules.map(other => other.id).max() else 0) + 1
  colours = List.filled_by(colour_count, colour => Size(colour))
  colour = colours.min_by(colour => @rules.count(other => other.colour == colour)) else 0
  @rules.push(Rule { ..rule, id, colour })
  id
}

pub fn Plan.change_rule(edit self, id: Int, change: fn(edit Rule)) {
  if edit @rules.first_where(rule => rule.id == id) is some(rule) { change(edit rule) }
}

pub fn Plan.set_rank(edit self, id: Int, rank: Size) {
  // The rule goes to that place, and the others keep their order.
  claim if (old @rules).find_where(other => other.id == id) is some(from) {
    to = min(rank, old @rules.size - 1)
    @rules.size == old @rules.size
      and @rules[to] == (old @rules)[from]
      and @rules.without(to) == (old @rules).without(from)
  } else {
    @rules == old @rules
  }

  rule = @rules.remove(@rules.find_where(other => other.id == id) else return)
  @rules.insert(min(rank, @rules.size), rule)
}

// The marks on the balls of the match that's open.
pub fn Plan.marks(self) -> Map<Int, Mark> {
  claim every ball: Int {
    result.has(ball) == any entry in @marked { entry.seed == @seed and entry.ball == ball }
  }

  claim every ball, mark in result { @marked.has(MarkedBall { seed: @seed, ball, mark }) }

  Map.of(@marked.filter(entry => entry.seed == @seed), entry => (entry.ball, entry.mark))
}

// Gives a ball this mark in place of any other, or takes the mark off if the ball has it already.
pub fn Plan.toggle_mark(edit self, ball: Int, mark: Mark) {
  claim @marks().get(ball)
    == if (old self).marks().get(ball) == some(mark) { none } else { some(mark) }

  // Nothing changes for another ball, or for the same ball of another match.
  claim every entry: MarkedBall {
    if entry.seed != @seed or entry.ball != ball { @marked.has(entry) == (old @marked).has(entry) }
  }

  claim identical(self, Plan { ..old self, marked: @marked })

  (seed, had_it) = (@seed, @marks().get(ball) == some(mark))
  @marked.retain(entry => entry.seed != seed or entry.ball != ball)
  if not had_it { @marked.push(MarkedBall { seed, ball, mark }) }
}
