// The editor's plan, and all that follows from it.
import extra/sortable
import ./cricket/game { Game }
import ./cricket/invent { invent }
import ./plan { Limit, Plan }
import ./reel/highlights { assemble }

pub var plan = Plan.starter()

// The seed has a value of its own so that the match isn't played again whenever a rule changes.
live seed = @plan.seed
pub live game = Game(invent(@seed))
pub live highlights = assemble(@game, @plan.rules, Map(), @plan.limit)
pub live clips = @highlights.clips(@game)

pub fn set_limit(limit: Limit) { @plan.limit = limit }

pub fn switch_rule(id: Int, is_on: Bool) { @plan.change_rule(id, rule => rule.is_on = is_on) }

pub fn move_rule(move: sortable.Move<Int>) { move.apply(edit @plan.rules, rule => rule.id) }
