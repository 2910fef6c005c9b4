// The editor's plan, which is saved in the browser, and all that follows from it.
import storage
import ./cricket/game { Game }
import ./cricket/invent { invent }
import ./edition { Limit }
import ./history
import ./match_ball { Seed }
import ./plan { NameRefusal, Plan }
import ./reel/clip { clips_of }
import ./reel/handoff { NamedReel }
import ./reel/picks { Mark }
import ./reel/terms { Setting, Share }
import ./rules/rule { Padding, Rule }

pub const plan_key = "plan"

// Undo would erase another tab's work, so the history goes when one saves.
live saved = storage.slot(plan_key, Plan.starter(), on.outside_change: history.forget())
pub live plan = @saved.value

// The text that's saved as the plan just now, if it can't be read.
pub fn unreadable_text() -> Text? {
  @saved.read_again()
  if @saved.is_unreadable { Storage.get(:local, plan_key) } else { none }
}

// The seed has a value of its own so that the match isn't played again whenever a rule changes.
pub live seed = @plan.seed
pub live game = Game(invent(@seed))
pub live edition = @plan.editions[@plan.open]
pub live terms = @edition.terms()
live marks = @plan.marks(@plan.open)

pub fn is_pinned(ball: Size) -> Bool { @marks.get(ball) == some(:pinned) }

pub fn is_left_out(ball: Size) -> Bool { @marks.get(ball) == some(:left_out) }

// There's a reel for each edition, and `highlights` is the open one's.
pub live reels = List.filled_by(@plan.editions.size, place => NamedReel {
  name: @plan.editions[place].name,
  highlights: @plan.highlights(place, @game),
})

pub live highlights = @reels[@plan.open].highlights
pub live clips = clips_of(@highlights)

live starter = Plan.starter()

// Whether the open edition is as "Go back to the starter rules" would leave it: just the starters,
// each on at 100%.
pub live has_plain_starters =
  @plan.rules == @starter.rules and @plan.rules.all(rule => @terms.setting(rule.id) == Setting {})

// Whether the page shows nothing of the editor's own in the rules. That's wider, since a first
// visit's Short and Social have shares and switches that the editor never chose.
pub live shows_starter_rules =
  @has_plain_starters or @plan.rules_and_settings() == @starter.rules_and_settings()

// `is_gesture` is for a slider or a text field, whose stream of changes is one step for Undo.
fn change(make: fn(edit Plan), is_gesture: Bool = false) {
  var next = copy @plan
  make(edit next)
  if next == @plan { return }
  history.record(@plan, is_gesture)
  @saved.set(next)
}

pub fn undo() { @saved.set(history.step_back(@plan) else return) }

pub fn redo() { @saved.set(history.step_forward(@plan) else return) }

pub fn open_match(chosen: Seed) { change(it => it.seed = chosen) }

pub fn open_edition(place: Size) { change(it => it.open_edition(place)) }

pub fn add_edition() { change(it => it.add_edition()) }

pub fn delete_edition() { change(it => it.delete_edition()) }

pub fn rename_edition(place: Size, typed: Str) -> NameRefusal? {
  var refusal: NameRefusal? = none
  change(it => refusal = it.rename_edition(place, typed))
  refusal
}

pub fn set_limit(limit: Limit) { change(it => it.set_limit(limit), is_gesture: true) }

pub fn set_fills_slot(is_on: Bool) { change(it => it.set_fills_slot(is_on)) }

pub fn set_padding_limit(seconds: Padding) {
  change(it => it.set_padding_limit(seconds), is_gesture: true)
}

pub fn set_share(id: Int, share: Share) {
  change(it => it.set_setting(id, Setting { ..@terms.setting(id), share }), is_gesture: true)
}

pub fn switch_rule(id: Int, is_on: Bool) {
  change(it => it.set_setting(id, Setting { ..@terms.setting(id), is_on }))
}

pub fn change_rule(id: Int, make: fn(edit Rule)) { change(it => it.change_rule(id, make)) }

// The same, for a slider or a text field, which sends a stream of changes.
pub fn adjust_rule(id: Int, make: fn(edit Rule)) {
  change(it => it.change_rule(id, make), is_gesture: true)
}

// Returns the new rule's id.
pub fn add_rule(rule: Rule) -> Int {
  var id = 0
  change(it => id = it.add(rule))
  id
}

pub fn remove_rule(id: Int) { change(it => it.remove(id)) }

pub fn set_rank(id: Int, rank: Size) { change(it => it.set_rank(id, rank)) }

pub fn restore_starter_rules() { change(it => it.restore_starter_rules()) }

pub fn toggle_mark(ball: Int, mark: Mark) {
  change(it => match mark {
    :pinned => it.toggle_pin(ball)
    :left_out => it.toggle_left_out(ball)
  })
}
