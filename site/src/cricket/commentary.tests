import ./sample { played }

test "a ball's headline names who did what" {
  var balls = copy played("4 6 wd 2 W 0").balls
  (balls[0].direction, balls[1].direction, balls[1].distance) = (-50, 50, 96)
  game = Game(balls)
  expect List.filled_by(6, at => headline(game, at)) == [
    "Naik hits Lakra for four to cover",
    "Naik hits Lakra for six, 96m over midwicket",
    "Lakra bowls a wide to Naik",
    "Naik takes 2 off Lakra to long-on",
    "Lakra bowls Naik for 12",
    "Lakra to Sawant, no run",
  ]
  expect balls.map(symbol) == ["4", "6", "wd", "2", "W", "•"]
  expect balls.map(reference)[2..4] == ["KOM 0.3", "KOM 0.3"]
}

expect overs(118) == "19.4" and overs(120) == "20"
