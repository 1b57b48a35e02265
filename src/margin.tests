import ./homes { Home, days_of, is_near, nth_date, scattered_days, signature_of, spread }
import ./line { Ramp }

// Every day counts.
fn basis_of(days: [Day]) -> Basis {
  chosen = signature_of(days).fit
  Basis { line: chosen.line, days, closest: chosen.closest }
}

test "Student's t matches the tables" {
  (freedom, expected) = each((3.0, 3.182), (10.0, 2.228), (30.0, 2.042), (1000.0, 1.962))
  expect is_near(student_t(freedom), expected, 0.03)
}

// Returns 100 days that are 1 kWh above a flat line for `run` days, then 1 below, and so on.
fn wavering_days(run: Int) -> List<Day> {
  var days = Home {}.exact_days(List.filled(100, 5.0))
  for at in 0..days.size {
    days[at].kwh += if at / run % 2 == 0 { 1.0 } else { -1.0 }
  }

  days
}

test "independent days get the textbook margin of a mean" {
  expect is_near(scatter(basis_of(wavering_days(1)), [5.0]), 1.984 / 98.0.sqrt(), 0.001)
}

test "days that repeat each other count for less" {
  // Of the 99 neighbors, 90 agree and 9 don't.
  flat = Line { shape: :flat, base: 10.0 }
  expect is_near(days_per_independent_day(flat, wavering_days(10)), 1.81 / 0.19)
}

test "the edge of the data is less sure than its middle" {
  var days = wavering_days(1)
  for at, temperature in spread(0.0, 9.9, 100) { days[at].temperature = temperature }
  basis = basis_of(days)
  expect is_near(scatter(basis, [0.0]) / scatter(basis, [5.0]), 2.0, 0.05)
}

test "repetition widens the margin, and leaves fewer degrees of freedom" {
  // The 100 days are worth 10.5, and Student's t for 9.5 degrees of freedom is 2.244.
  expected = 2.244 * (1.81 / 0.19 / 98.0).sqrt()
  expect is_near(scatter(basis_of(wavering_days(10)), [5.0]), expected, 0.001)
}

test "days with an excluded one between them are still neighbors" {
  var days = wavering_days(10)
  for at in 0..days.size { days[at].date = nth_date(2 * at) }
  expect is_near(days_per_independent_day(Line { shape: :flat, base: 10.0 }, days), 1.81 / 0.19)
}

test "each side of a bend has its own scatter, and counts by its share of the weather" {
  // Six cold days are 4 kWh off the line, and six warm ones are 1 kWh off.
  var days = Home { heating: 2.0 }.exact_days(List.filled(6, 5.0) + List.filled(6, 20.0))
  for at in 0..12 {
    days[at].kwh += (-1.0).powi(at) * if at < 6 { 4.0 } else { 1.0 }
  }

  var basis = basis_of(days)
  basis.line = Line { shape: :heating, base: 10.0, heating: Ramp { start: 15.0, slope: 2.0 } }

  // Three parameters leave 9 degrees of freedom, for which Student's t is 2.262.
  variance = 0.75.powi(2) * 16.0 / 4.0 + 0.25.powi(2) * 1.0 / 4.0
  expect is_near(scatter(basis, [5.0, 5.0, 5.0, 20.0]), 2.262 * variance.sqrt(), 0.001)
}

test "both periods' scatter goes into the margin" {
  (steady, erratic) = (basis_of(wavering_days(1)), basis_of(scattered_days(10.0)))
  expected = (1.984.powi(2) / 98.0 + 2.023.powi(2) * 16.0 / 38.0).sqrt()
  expect is_near(of_difference(steady, erratic, [5.0], 1.0), expected, 0.001)
  expect is_near(of_difference(erratic, steady, [5.0], 1.0), expected, 0.001)
}

test "the margin covers the saving that the closest lines would have given" {
  var before = basis_of(Home {}.exact_days(List.filled(20, 5.0)))
  var after = copy before
  (earlier, later, expected) = each(
    (12.0, 10.0, 2.0),
    (10.0, 12.0, 2.0),
    (12.0, 9.0, 3.0),
    (12.0, 12.0, 0.0),
    (-1.0, 10.0, 11.0),
  )
  before.closest.base = earlier
  after.closest.base = later
  expect is_near(of_difference(before, after, [5.0], 1.0), expected)
}

// Its flat line is at 10 kWh, though the days at 0 and 1 °C average 13.
fn humped_basis() -> Basis {
  var days = Home {}.exact_days([0.0, 1.0, 1.1, 5.0])
  for at, kwh in [14.0, 12.0, 7.0, 7.0] { days[at].kwh = kwh }
  basis_of(days)
}

test "a line's misfit comes from the days within reach, for each day of the weather" {
  expect is_near(misfit(humped_basis(), [0.0], 1.0), 3.0)
  expect is_near(misfit(humped_basis(), [0.0], 1.8), 1.0)
  expect is_near(misfit(humped_basis(), [0.0, 0.0, 0.0, 5.0], 1.0), (3.0 * 3.0 - 3.0) / 4.0)
}

test "the margin covers the larger of the misfit and the closest lines' saving" {
  var exact = basis_of(Home {}.exact_days([0.0, 0.0, 0.0]))
  (closest, expected) = each((10.0, 3.0), (12.0, 3.0), (14.0, 4.0))
  exact.closest.base = closest
  humped = humped_basis()
  expect is_near(of_difference(humped, exact, [0.0], 1.0), scatter(humped, [0.0]) + expected)
  expect is_near(of_difference(exact, humped, [0.0], 1.0), scatter(humped, [0.0]) + expected)

  // A misfit that both periods share doesn't move their difference.
  expect is_near(of_difference(humped, humped, [0.0], 1.0), 2.0.sqrt() * scatter(humped, [0.0]))
}

// Its flat line is at 10 kWh, through 20 days at 5 °C. The `hot` days are set aside, and each uses
// 1 kWh for every degree.
fn signature_without(hot: [Temperature]) -> Signature {
  var signature = signature_of(Home {}.exact_days(List.filled(20, 5.0)) + days_of(hot, as_float))
  signature.fit.line = Line { shape: :flat, base: 10.0 }
  signature.fit.kept_span = Span { low: 5.0, high: 5.0 }
  signature
}

// The other period is exactly on its line, in all of the weather.
fn margin_of(signature: Signature, weather: [Temperature]) -> F64 {
  of_difference(
    Basis(signature, weather, 1.0, 10),
    basis_of(Home {}.exact_days(weather)),
    weather,
    1.0,
  )
}

test "days set aside count like any others, if they're all in the shared weather" {
  weather: List<Temperature> = [5.0, 5.0, 30.0, 40.0]
  var whole = signature_without([30.0, 40.0])
  whole.fit.kept_span.high = 40.0
  expect margin_of(signature_without([30.0, 40.0]), weather) == margin_of(whole, weather)
  expect margin_of(whole, weather) > (20.0 + 30.0) / 4.0
}

test "of the days set aside, only those in the shared weather count" {
  weather: List<Temperature> = [5.0, 5.0, 30.0]
  expect margin_of(signature_without([30.0, each(30.1, 40.0)]), weather)
    == margin_of(signature_without([30.0]), weather)
}

test "a day set aside just beyond the shared weather doesn't count, if others saw that weather" {
  expect margin_of(signature_without([5.1]), [5.0, 5.0, 5.0]) == 0.0
}

test "a day set aside counts if it's within reach of shared weather that no other day saw" {
  weather: List<Temperature> = [5.0, 5.0, 5.0, 29.0]
  var whole = signature_without([30.0])
  whole.fit.kept_span.high = 30.0
  expect margin_of(signature_without([30.0, 30.1]), weather) == margin_of(whole, weather)
}

test "a stretch that's left with too few days takes the whole period's scatter" {
  // Just one cold day is counted. The ten warm ones are 1 kWh off the line.
  var days = Home { heating: 2.0 }.exact_days(List.filled(10, 20.0) + [5.0])
  for at in 0..10 { days[at].kwh += (-1.0).powi(at) }

  var basis = basis_of(days)
  basis.line = Line { shape: :heating, base: 10.0, heating: Ramp { start: 15.0, slope: 2.0 } }

  // Three parameters leave 8 degrees of freedom, for which Student's t is 2.306.
  expect is_near(scatter(basis, [5.0]), 2.306 * (10.0 / 9.0).sqrt(), 0.001)
}
