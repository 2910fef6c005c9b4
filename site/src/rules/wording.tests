import ../cricket/sample { played }
import ./recipes

test "the ready-made rules read as sentences" {
  expect (recipes.starters + recipes.extras).map(sentence) == [
    "When it's the last ball of the match.",
    "When it makes 3 bowler's wickets running from one bowler.",
    "When a batter's score reaches 50.",
    "When it makes 3 big hits running.",
    "When the ball is a wicket.",
    "When the ball is a six.",
    "When the ball is a four.",
    "When a batter's score reaches 100.",
    "When a partnership reaches 100.",
    "When a bowler's haul of wickets reaches 3.",
    "When the ball is a six and the length of the hit in metres is at least 100.",
    "When the ball is a bowler's wicket and it comes straight after a four or a six.",
    "When the ball is a four or a six and the number of balls to go in the chase is at most 18.",
    "When the ball is a dropped catch.",
  ]
}

test "a reason gives the facts behind the clauses that held, and only those" {
  game = played("6 6 6 6 6 6  1 6 6 4")
  clauses = recipes.starters.flat_map(rule => rule.clauses)
  rule = Rule { name: "", clauses, joiner: :any_of }
  expect reason(rule, game, 0) == "The ball is a six."
  expect reason(rule, game, 9)
    == "It's the last ball of the match. Naik's score went from 48 to 52. Balls 1.2, 1.3 and 1.4."
      + " The ball is a four."
}
