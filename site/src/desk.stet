// The editor's plan, and all that follows from it.
import extra/sortable
import ./cricket/game { Game }
import ./cricket/invent { invent }
import ./plan { Limit, Plan }
import ./reel/highlights { assemble }
import ./rules/rule { Rule }

pub var plan = Plan.starter()

// The seed has a value of its own so that the match isn't played again whenever a rule changes.
live seed = @plan.seed
pub live game = Game(invent(@seed))
pub live highlights = assemble(@game, @plan.rules, Map(), @plan.limit)
pub live clips = @highlights.clips(@game)

pub fn set_limit(limit: Limit) { @plan.limit = limit }

pub fn change_rule(id: Int, change: fn(edit Rule)) { @plan.change_rule(id, change) }

pub fn add_rule(rule: Rule) -> Int { @plan.add(rule) }

pub fn remove_rule(id: Int) { @plan.rules.retain(rule => rule.id != id) }

pub fn move_rule(move: sortable.Move<Int>) { move.apply(edit @plan.rules, rule => rule.id) }
