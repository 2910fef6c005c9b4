// Ready-made rules and clauses, for an editor to start from.
import ../cricket/tally { Tally }
import ./clause { Amount, Bound, Clause, Happening, Measure, Milestone, Situation, Target }
import ./event { Event }
import ./rule { Rule }
import ./sequence { Aftermath, Sequence }

// The rules of a first visit, in order of priority.
pub const starters: List<Rule> = [
  Rule { name: "The finish", clauses: [:finish(:game)], lead_in: 8, run_on: 10 },
  Rule {
    name: "Hat-trick",
    clauses: [:sequence(Sequence { event: :bowlers_wicket, count: 3, scope: :bowler })],
    lead_in: 5,
    run_on: 6,
  },
  Rule { name: "Fifty up", clauses: [reaches(:batter_runs, 50)], lead_in: 4, run_on: 7 },
  Rule {
    name: "Three big hits",
    clauses: [:sequence(Sequence { event: :boundary, count: 3 })],
    lead_in: 7,
    run_on: 6,
    preference: :latest,
  },
  Rule { name: "Wickets", clauses: [ball_is(:wicket)], lead_in: 3, run_on: 4 },
  Rule { name: "Sixes", clauses: [ball_is(:six)], lead_in: 2, run_on: 2 },
  Rule { name: "Fours", clauses: [ball_is(:four)], lead_in: 2, run_on: 1 },
]

pub const extras: List<Rule> = [
  Rule { name: "Century", clauses: [reaches(:batter_runs, 100)], lead_in: 6, run_on: 10 },
  Rule { name: "Hundred stand", clauses: [reaches(:partnership, 100)], run_on: 5 },
  Rule { name: "Three-for", clauses: [reaches(:bowler_wickets, 3)], run_on: 6 },
  Rule { name: "Monster six", clauses: [ball_is(:six), when(:distance, :at_least, 100)] },
  Rule {
    name: "Bowler's revenge",
    clauses: [
      ball_is(:bowlers_wicket),
      :aftermath(Aftermath { event: :boundary, reach: 1, scope: :bowler }),
    ],
  },
  Rule { name: "Tight chase", clauses: [ball_is(:boundary), when(:balls_left, :at_most, 18)] },
  Rule { name: "Dropped catches", clauses: [ball_is(:dropped_catch)] },
]

pub const blank = Rule { name: "New rule", clauses: [ball_is(:four)] }

// The kinds of clause that an editor can add.
pub table Kind | label: Str  | hint: Str {
  happening    | "This ball" | "A six, a wicket, a dropped catch"
  milestone    | "Milestone" | "A fifty, a hundred stand, a five-for"
  sequence     | "Sequence"  | "Three big hits running, a hat-trick"
  aftermath    | "Follows"   | "A wicket straight after a six"
  situation    | "Situation" | "The over, the chase, the speed"
  involves     | "Player"    | "Facing, bowling or taking the catch"
  finish       | "Last ball" | "Of an innings, or of the match"
}

pub fn Kind.example(self) -> Clause {
  match self {
    :happening => ball_is(:boundary)
    :milestone => :milestone(usual_milestone(:batter_runs))
    :sequence => :sequence(Sequence { event: :boundary, count: 3 })
    :aftermath => :aftermath(Aftermath { event: :six, reach: 1 })
    :situation => :situation(usual_situation(:over))
    :involves => :involves(:naik)
    :finish => :finish(:innings)
  }
}

pub table kind_of(clause: Clause) -> Kind {
  :happening(_) => :happening
  :milestone(_) => :milestone
  :sequence(_)  => :sequence
  :aftermath(_) => :aftermath
  :situation(_) => :situation
  :involves(_)  => :involves
  :finish(_)    => :finish
}

// Fifty suits a batter's runs but not a bowler's wickets, so each total brings its own number.
pub fn usual_milestone(tally: Tally) -> Milestone {
  target: Target = match tally {
    :batter_runs | :partnership => 50
    :batter_balls | :bowler_runs => 40
    :batter_sixes | :bowler_wickets => 3
    :team_runs | :team_balls => 100
    :team_wickets => 5
    :over_runs => 15
  }

  Milestone { tally, target }
}

pub fn usual_situation(measure: Measure) -> Situation {
  (bound, amount): (Bound, Amount) = match measure {
    :over => (:at_least, 17)
    :innings => (:exactly, 2)
    :batter_runs => (:at_least, 30)
    :wickets_down => (:at_least, 5)
    :runs_needed | :balls_left => (:at_most, 12)
    :distance => (:at_least, 95)
    :speed => (:at_least, 145)
  }

  Situation { measure, bound, amount }
}

fn ball_is(event: Event) -> Clause { :happening(Happening { event }) }

fn reaches(tally: Tally, target: Target) -> Clause { :milestone(Milestone { tally, target }) }

fn when(measure: Measure, bound: Bound, amount: Amount) -> Clause {
  :situation(Situation { measure, bound, amount })
}
