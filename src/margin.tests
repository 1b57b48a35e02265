import ./homes { Home, is_near, signature_of, spread }

test "Student's t matches the tables" {
  (freedom, expected) = each((3.0, 3.182), (10.0, 2.228), (30.0, 2.042), (1000.0, 1.962))
  expect is_near(student_t(freedom), expected, 0.03)
}

// Returns 100 days that are 1 kWh above a flat line for `run` days, then 1 below, and so on.
fn wavering_days(run: Int) -> List<Day> {
  var days = Home {}.exact_days(List.filled(100, 5.0))
  for at in 0..days.size {
    days[at].kwh += if at / run % 2 == 0 { 1.0 } else { -1.0 }
  }

  days
}

test "independent days get the textbook margin of a mean" {
  expect is_near(scatter(signature_of(wavering_days(1)), [5.0]), 1.984 / 98.0.sqrt(), 0.001)
}

test "days that repeat each other count for less" {
  // Of the 99 neighbors, 90 agree and 9 don't.
  flat = Line { shape: :flat, base: 10.0 }
  expect is_near(days_per_independent_day(flat, wavering_days(10)), 1.81 / 0.19)
}

test "the edge of the data is less sure than its middle" {
  var days = wavering_days(1)
  for at, temperature in spread(0.0, 9.9, 100) { days[at].temperature = temperature }
  signature = signature_of(days)
  expect is_near(scatter(signature, [0.0]) / scatter(signature, [5.0]), 2.0, 0.05)
}
