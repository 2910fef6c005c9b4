// Says in words why each pick is in the reel, or isn't.
import ../rules/rule { Padding, Rule }
import ./clip { Clip, clip_showing }
import ./highlights { Decision }
import ./picks { Source }
import ./times { duration }

pub fn source_title(source: Source, rules: [Rule]) -> Text {
  :rule(rank) = source else return "Pinned by you"
  rules.get(rank)?.title() else ""
}

// The titles of the rules behind these decisions, each given once.
pub fn picked_by(decisions: [Decision], rules: [Rule]) -> List<Text> {
  Set.of(decisions.map(decision => source_title(decision.pick.source, rules))).keys()
}

pub fn verdict(decision: Decision) -> Text {
  wait = decision.fit.wait else return last_turn(decision)
  "It waited, since it needed {duration(wait.needed)} and its rule had used {duration(wait.used)}"
    + " of its {duration(wait.allowance)} allowance. Second turn: {last_turn(decision)}"
}

fn last_turn(decision: Decision) -> Text {
  (needed, room) = (duration(decision.fit.needed), duration(decision.fit.room))
  shared = decision.pick.length() - decision.fit.needed
  when = if decision.fit.wait is none { "by its turn" } else { "by then" }
  match decision.verdict {
    :left_out if decision.pick.balls.size > 1 => "You left out one of its balls."
    :left_out => "You left this ball out."
    :no_room if decision.fit.room == 0 => "Needed {needed}, but the reel was full {when}."
    :no_room => "Needed {needed}, but the reel had only {room} left {when}."
    :kept if decision.fit.needed == 0 => "Its footage was in already, so it cost nothing."
    :kept if shared > 0 =>
      "Took {needed} of the {room} left, and shares {duration(shared)} that was in already."
    :kept => "Took {needed} of the {room} left."
  }
}

// How one rule's picks fared, such as "4 of 9 in the reel".
pub fn summary(decisions: [Decision]) -> Text {
  if decisions.is_empty() { return "Picks nothing in this match" }
  kept = decisions.count(decision => decision.is_in_reel())
  seconds = decisions.filter(decision => decision.is_in_reel()).sum(decision => decision.fit.needed)
  "{kept} of {decisions.size} in the reel, adding {duration(seconds)}"
}

// What an edition's padding limit does to a rule, if it does anything.
pub fn shortening(rule: Rule, edition: Str, limit: Padding) -> Text? {
  shortened = match (rule.lead_in > limit, rule.run_on > limit) {
    (true, true) => "lead-in and the run-on"
    (true, false) => "lead-in"
    (false, true) => "run-on"
    (false, false) => return none
  }

  "In {edition}, the padding limit shortens the {shortened} to {limit}s."
}

pub fn shown_in(editions: [Text]) -> Text {
  last = editions.last() else return "No edition shows this ball."
  if editions.size == 1 { return "Shown in {last}." }
  "Shown in {editions[..editions.size - 1].join(", ")} and {last}."
}

// A pick can be cut while something else still brings its ball in, which an editor should know.
pub fn consolation(decision: Decision, clips: [Clip]) -> Text? {
  if decision.is_in_reel() { return none }
  number = try clip_showing(clips, decision.pick.ball)
  "The ball itself is still in clip {number}."
}
