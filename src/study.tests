import ./homes { Home, spread, study_of }

test "a day reaches exactly 1 °C, or 1.8 °F" {
  (scale, tenths) = each((Scale.celsius, 10), (Scale.fahrenheit, 18))
  edge = Temperature.units(tenths)
  study = study_of(Home {}.exact_days([0.0, 40.0]), Home {}.exact_days([edge, edge + 0.1]), scale)
  expect study.comparison.weather == [edge]
}

test "both periods' bends need the days that the rules ask for" {
  days = Home { heating: 2.0 }.exact_days(spread(0.0, 14.0, 30) + spread(16.0, 25.0, 7))
  (min_days, bends) = each((7, 1), (8, 0))
  study = study_of(days, days, min_days: min_days)
  expect study.before.fit.line.bends().size == bends
  expect study.after.fit.line.bends().size == bends
}
