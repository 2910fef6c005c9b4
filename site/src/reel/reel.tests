import ./footage { Second }

fn span(start: Second, end: Second) -> Span { Span { start, end } }

fn fill_freely(requests: List<List<Span>>, limit: Size) -> (Reel, List<Fit>) {
  (reel, outcomes) =
    fill(requests.map(spans => Request { source: :pin, spans, allowance: limit }), limit)
  (reel, outcomes.map(outcome => outcome.fit))
}

test "a request that doesn't fit is cut, and a shorter one after it still gets in" {
  (reel, fits) = fill_freely([[span(100, 120)], [span(50, 65)], [span(0, 10)]], 30)
  expect reel.footage.spans == [span(0, 10), span(100, 120)]
  expect fits == [
    Fit { is_kept: true, needed: 20, room: 30 },
    Fit { is_kept: false, needed: 15, room: 10 },
    Fit { is_kept: true, needed: 10, room: 10 },
  ]
}

test "a request pays only for the seconds that are new, even in a full reel" {
  (reel, fits) = fill_freely([[span(0, 20)], [span(15, 25)], [span(5, 22)]], 25)
  expect reel.footage.spans == [span(0, 25)]
  expect fits.map(fit => (fit.is_kept, fit.needed)) == [(true, 20), (true, 5), (true, 0)]
}

test "a request of several spans is kept whole or not at all" {
  (reel, fits) = fill_freely([[span(0, 10), span(20, 30), span(40, 50)]], 29)
  expect reel.footage.spans.is_empty()
  expect fits == [Fit { is_kept: false, needed: 30, room: 29 }]
}

// Each request is a rule's rank and one span, and every rule has an allowance of 10 seconds.
fn fits_within_allowances(asked: List<(Size, Span)>, limit: Size) -> List<Fit> {
  requests =
    asked.map(((rank, one)) => Request { source: :rule(rank), spans: [one], allowance: 10 })
  fill(requests, limit).1.map(outcome => outcome.fit)
}

test "a request that's past its allowance waits, and a shorter one may then use all of it" {
  asked: List<(Size, Span)> = [
    (0, span(0, 7)), (0, span(10, 14)), (0, span(20, 23)), (1, span(13, 18)),
  ]
  expect fits_within_allowances(asked, 18) == [
    Fit { is_kept: true, needed: 7, room: 18 },
    Fit { is_kept: true, needed: 3, room: 3, wait: Wait { needed: 4, used: 7, allowance: 10 } },
    Fit { is_kept: true, needed: 3, room: 11 },
    Fit { is_kept: true, needed: 5, room: 8 },
  ]
}

test "a request that doesn't fit is cut without waiting, and one that waits can lose its room" {
  expect fits_within_allowances([(0, span(0, 21)), (0, span(30, 50)), (1, span(60, 61))], 20) == [
    Fit { is_kept: false, needed: 21, room: 20 },
    Fit { is_kept: false, needed: 20, room: 19, wait: Wait { needed: 20, used: 0, allowance: 10 } },
    Fit { is_kept: true, needed: 1, room: 20 },
  ]
}
