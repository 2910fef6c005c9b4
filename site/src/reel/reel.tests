import ./footage { Second }

fn span(start: Second, end: Second) -> Span { Span { start, end } }

test "a request that doesn't fit is cut, and a shorter one after it still gets in" {
  (reel, fits) = fill([[span(100, 120)], [span(50, 65)], [span(0, 10)]], 30)
  expect reel.footage.clips == [span(0, 10), span(100, 120)]
  expect fits == [
    Fit { is_kept: true, needed: 20, room: 30 },
    Fit { is_kept: false, needed: 15, room: 10 },
    Fit { is_kept: true, needed: 10, room: 10 },
  ]
}

test "a request pays only for the seconds that are new, even in a full reel" {
  (reel, fits) = fill([[span(0, 20)], [span(15, 25)], [span(5, 22)]], 25)
  expect reel.footage.clips == [span(0, 25)]
  expect fits.map(fit => (fit.is_kept, fit.needed)) == [(true, 20), (true, 5), (true, 0)]
}

test "a request of several spans is kept whole or not at all" {
  (reel, fits) = fill([[span(0, 10), span(20, 30), span(40, 50)]], 29)
  expect reel.footage.clips.is_empty()
  expect fits == [Fit { is_kept: false, needed: 30, room: 29 }]
}
