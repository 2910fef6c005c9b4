// A plan as it was saved before there were editions.
part of plan

pub data MarkedBall { seed: Seed, ball: Int, mark: Mark }

pub data RuleV1 {
  id: Int = 0,
  name: Text,
  colour: Size = 0,
  is_on: Bool = true,
  joiner: Joiner = :all_of,
  clauses: List<Clause>,
  lead_in: Padding = 3,
  run_on: Padding = 3,
  preference: Preference = :alternate,
}

pub data PlanV1 {
  seed: Seed = opening_match,
  limit: Limit = 360,
  rules: List<RuleV1> = [],
  marked: List<MarkedBall> = [],
} where Set.of(rules.map(rule => rule.id)).size == rules.size

pub PlanV1 is Json

pub fn PlanV1.as_one_edition(self) -> Plan {
  spec edition = result.editions[0]
  claim result.seed == @seed and result.rules == @rules.map(rule => rule.without_switch())
  claim result.editions.size == 1 and edition.limit == @limit and edition.padding_limit == 10
  claim not edition.fills_slot
  claim every rule in @rules {
    edition.terms().setting(rule.id) == Setting { is_on: rule.is_on, share: 100 }
  }

  // A ball that was marked twice goes by its later mark.
  marks = Map.of(@marked, entry => (MatchBall { seed: entry.seed, ball: entry.ball }, entry.mark))
  only = Edition {
    name: first_name,
    limit: @limit,
    settings: Map.of(@rules, rule => (rule.id, Setting { is_on: rule.is_on })),
    pins: Set.of(marks.keys().filter(ball => marks.get(ball) == some(:pinned))),
  }

  Plan {
    seed: @seed,
    rules: @rules.map(rule => rule.without_switch()),
    left_out: Set.of(marks.keys().filter(ball => marks.get(ball) == some(:left_out))),
    editions: [only],
  }
}

fn RuleV1.without_switch(self) -> Rule {
  Rule {
    id: @id,
    name: @name,
    colour: @colour,
    joiner: @joiner,
    clauses: @clauses,
    lead_in: @lead_in,
    run_on: @run_on,
    preference: @preference,
  }
}
