import ./homes { Home, spread }

fn overlap_of(before: [Temperature], after: [Temperature]) -> Overlap {
  find(Home {}.exact_days(before), Home {}.exact_days(after), 1.0)
}

test "nothing colder or warmer than either period's days is shared" {
  expect overlap_of(spread(0.0, 4.0, 5), spread(2.1, 6.1, 5))
    == Overlap { spans: [Span { low: 2.1, high: 4.0 }], before: [3.0, 4.0], after: [2.1, 3.1] }
}

test "a period of January and July hasn't seen April" {
  overlap = overlap_of([0.0, 1.0, 25.0, 26.0], spread(0.0, 26.0, 27))
  expect overlap.spans == [Span { low: 0.0, high: 2.0 }, Span { low: 24.0, high: 26.0 }]
  expect overlap.after == [0.0, 1.0, 2.0, 24.0, 25.0, 26.0]
}

type Tenths = Int where -40 <= it <= 40

test "every day whose temperature the other period saw is kept" (
  ones: [Tenths; 5],
  others: [Tenths; 5],
) {
  kept = ones.filter(one => {
    others.any(other => other <= one)
      and others.any(other => other >= one)
      and others.any(other => (other - one).abs() <= 10)
  })

  (before, after) = (ones.map(t => Temperature.units(t)), others.map(t => Temperature.units(t)))
  overlap = overlap_of(before, after)
  expect overlap.before.map(temperature => temperature.units) == kept
  expect overlap.before == before.filter(temperature => overlap.spans.any(s => s.has(temperature)))
  expect overlap_of(after, before)
    == Overlap { spans: overlap.spans, before: overlap.after, after: overlap.before }
}
