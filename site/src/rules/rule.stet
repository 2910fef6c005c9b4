// A rule: the clauses that pick a ball, and how much footage goes round it.
import json { Json }
import ../cricket/game { Game, least_gap }
import ./clause { Clause, Finding }

// No padding is longer than the gap between two balls, so a clip never has part of another ball.
pub const longest_padding = least_gap
pub type Padding = Int where 0 <= it <= longest_padding

pub table Joiner | label: Str           | word: Str {
  all_of         | "all of these hold"  | "and"
  any_of         | "any of these holds" | "or"
}

// Which of a rule's picks get the first chance of a place.
pub table Preference | label: Str {
  alternate          | "Each innings in turn, latest first"
  earliest           | "Earliest first"
  latest             | "Latest first"
}

pub data Rule {
  key id: Int = 0,
  name: Text,
  colour: Size = 0,
  joiner: Joiner = :all_of,
  clauses: List<Clause>,
  lead_in: Padding = 3,
  run_on: Padding = 3,
  preference: Preference = :alternate,
}

pub Rule is Json

pub fn Rule.title(self) -> Text {
  if @name.is_blank() { "Untitled rule" } else { @name.trim() }
}

pub fn Rule.set_clause(edit self, place: Size, clause: Clause) {
  if place < @clauses.size { @clauses[place] = clause }
}

// One finding for each ball. A rule that has no clauses picks nothing.
pub fn Rule.findings(self, game: Game) -> List<Finding> {
  claim never panics
  claim result.size == game.balls.size
  claim every at, found in result { found.holds == @picks(game, at) }
  claim every at, found in result {
    every other: Size {
      found.earlier.has(other) == (found.holds and @brings_in(game, at, other))
    }
  }

  claim every at, found in result {
    every other in found.earlier { other < at }
  }

  // Whatever else a rule asks for, one that requires a milestone picks one ball at most for each
  // batter, bowler, partnership, innings or over.
  claim every clause in @clauses {
    if @joiner == :all_of and clause is :milestone(goal) {
      every later in 0..result.size {
        every earlier in 0..later {
          if result[earlier].holds and result[later].holds {
            goal.tally.owner(game.balls[earlier]) != goal.tally.owner(game.balls[later])
          }
        }
      }
    }
  }

  by_clause = @clauses.map(clause => clause.findings(game))
  prove every at in 0..game.balls.size {
    every i, findings in by_clause { findings[at].earlier == @clauses[i].rests_on(game, at) }
  }

  prove every findings in by_clause { findings.size == game.balls.size }
  List.filled_by(game.balls.size, at => @joiner.join(by_clause.map(findings => findings[at])))
}

pub spec fn Rule.picks(self, game: Game, at: Int) -> Bool {
  opaque

  if not (0 <= at < game.balls.size) { return false }
  match @joiner {
    :all_of => @clauses.size > 0 and every clause in @clauses { clause.holds_on(game, at) }
    :any_of => any clause in @clauses { clause.holds_on(game, at) }
  }
}

// A ball that's picked brings in the earlier balls of each clause that holds, and no others.
pub spec fn Rule.brings_in(self, game: Game, at: Size, other: Size) -> Bool {
  opaque

  require at < game.balls.size

  any clause in @clauses { clause.rests_on(game, at).has(other) }
}

fn Joiner.join(self, findings: [Finding]) -> Finding {
  holds = match self {
    :all_of => findings.size > 0 and findings.all(found => found.holds)
    :any_of => findings.any(found => found.holds)
  }

  Finding { holds, earlier: if holds { findings.flat_map(found => found.earlier) } else { [] } }
}
