fn merged(pairs: [(Second, Second)]) -> List<(Int, Int)> {
  var footage = Footage()
  for (start, end) in pairs { footage.add(Span { start, end }) }
  footage.spans.map(span => (Int(span.start), Int(span.end)))
}

test "spans that are apart stay apart, in match order" {
  expect merged([(50, 60), (10, 20), (21, 30)]) == [(10, 20), (21, 30), (50, 60)]
}

test "spans that overlap or touch become one clip" {
  expect merged([(10, 20), (15, 25)]) == [(10, 25)]
  expect merged([(20, 30), (10, 20)]) == [(10, 30)]
  expect merged([(10, 40), (20, 30), (10, 40)]) == [(10, 40)]
}

test "one span can join several clips" {
  expect merged([(0, 5), (10, 20), (30, 40), (50, 60), (15, 50)]) == [(0, 5), (10, 60)]
}

test "a second that two spans share is counted once" {
  var footage = Footage()
  footage.add(Span { start: 10, end: 20 })
  footage.add(Span { start: 15, end: 30 })
  footage.add(Span { start: 40, end: 41 })
  expect footage.length() == 21
}
