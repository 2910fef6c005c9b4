// Ready-made rules, for an editor to start from.
import ../cricket/tally { Tally }
import ./clause { Amount, Bound, Clause, Happening, Measure, Milestone, Situation, Target }
import ./event { Event }
import ./rule { Rule }
import ./sequence { Aftermath, Sequence }

// The rules of a first visit, in order of priority.
pub const starters: List<Rule> = [
  Rule { name: "The finish", clauses: [:finish(:game)], lead_in: 8, run_on: 10 },
  Rule {
    name: "Hat-trick",
    clauses: [:sequence(Sequence { event: :bowlers_wicket, count: 3, scope: :bowler })],
    lead_in: 5,
    run_on: 6,
  },
  Rule { name: "Fifty up", clauses: [reaches(:batter_runs, 50)], lead_in: 4, run_on: 7 },
  Rule {
    name: "Three big hits",
    clauses: [:sequence(Sequence { event: :boundary, count: 3 })],
    lead_in: 7,
    run_on: 6,
    preference: :latest,
  },
  Rule { name: "Wickets", clauses: [ball_is(:wicket)], lead_in: 3, run_on: 4 },
  Rule { name: "Sixes", clauses: [ball_is(:six)], lead_in: 2, run_on: 2 },
  Rule { name: "Fours", clauses: [ball_is(:four)], lead_in: 2, run_on: 1 },
]

pub const extras: List<Rule> = [
  Rule { name: "Century", clauses: [reaches(:batter_runs, 100)], lead_in: 6, run_on: 10 },
  Rule { name: "Hundred stand", clauses: [reaches(:partnership, 100)], run_on: 5 },
  Rule { name: "Three-for", clauses: [reaches(:bowler_wickets, 3)], run_on: 6 },
  Rule { name: "Monster six", clauses: [ball_is(:six), when(:distance, :at_least, 100)] },
  Rule {
    name: "Bowler's revenge",
    clauses: [ball_is(:bowlers_wicket), :aftermath(Aftermath { event: :boundary, reach: 1 })],
  },
  Rule { name: "Tight chase", clauses: [ball_is(:boundary), when(:balls_left, :at_most, 18)] },
  Rule { name: "Dropped catches", clauses: [ball_is(:dropped_catch)] },
]

pub const blank = Rule { name: "New rule", clauses: [ball_is(:four)] }

fn ball_is(event: Event) -> Clause { :happening(Happening { event }) }

fn reaches(tally: Tally, target: Target) -> Clause { :milestone(Milestone { tally, target }) }

fn when(measure: Measure, bound: Bound, amount: Amount) -> Clause {
  :situation(Situation { measure, bound, amount })
}
