import ./homes { Home, days_of, is_near, spread }
import ./units { as_float }

fn best_of_shape(shape: Shape, days: [Day]) -> Line {
  fit_each_shape(days).first_where(line => line.shape == shape) else panic("no {shape} line")
}

test "a home's own line is recovered exactly" {
  (shape, home) = each(
    (Shape.flat, Home {}),
    (Shape.heating, Home { heating: 2.0 }),
    (Shape.cooling, Home { cooling: 3.0 }),
    (Shape.heating_and_cooling, Home { heating: 2.0, cooling: 3.0 }),
  )
  line = best_of_shape(shape, home.exact_days(spread(-5.0, 30.0, 50)))
  expect is_near(line.base, 10.0)
  expect is_near(line.heating?.slope else 0.0, home.heating)
  expect is_near(line.cooling?.slope else 0.0, home.cooling)
  if line.heating is some(ramp) { expect ramp.start == 15.0 }
  if line.cooling is some(ramp) { expect ramp.start == 22.0 }
}

test "days that all have one temperature only have a flat line" {
  expect fit_each_shape(Home {}.exact_days([4.0, 4.0, 4.0])) == [Line { shape: :flat, base: 10.0 }]
}

test "a hump has no line with two ramps" {
  hump = days_of(spread(0.0, 20.0, 21), temperature => 30.0 - (as_float(temperature) - 10.0).abs())
  expect fit_each_shape(hump).all(line => line.heating is none or line.cooling is none)
}

// A slow model. It knows no formula for two slopes, and finds them by improving one number at a
// time. Returns the squared error that it reaches, if both slopes are above zero.
fn error_by_descent(days: [Day], heat: F64, cool: F64) -> F64? {
  columns = [
    days.map(_ => 1.0),
    days.map(day => max(heat - as_float(day.temperature), 0.0)),
    days.map(day => max(as_float(day.temperature) - cool, 0.0)),
  ]
  var weights = [0.0; 3], left = days.map(day => day.kwh)
  for _ in 0..30 {
    for which, column in columns {
      var product = 0.0
      for at, x in column { product += x * left[at] }
      step = product / column.sum(x => x * x)
      weights[which] += step
      for at, x in column { left[at] -= step * x }
    }
  }

  if weights[1] > 0.0 and weights[2] > 0.0 { left.sum(x => x * x) } else { none }
}

test "no other pair of bends is closer" (noise: [u8; 9]) {
  // The noise is added to a valley that's deep enough for both slopes to stay above zero.
  var days = days_of(spread(0.0, 0.8, 9), t => 2000.0 * (as_float(t) - 0.4).abs())
  for at, extra in noise { days[at].kwh += F64(extra) }

  least = min(
    best_of_shape(:changeover, days).squared_error(days),
    best_of_shape(:heating_and_cooling, days).squared_error(days),
  )
  for heat in 1..8 {
    for cool in heat..8 {
      if error_by_descent(days, F64(heat) / 10.0, F64(cool) / 10.0) is some(error) {
        expect least <= error + 1e-6
      }
    }
  }
}

test "no ramp falls, whatever the days" (energies: [u8; 9]) {
  var days = Home {}.exact_days(spread(0.0, 0.8, 9))

  // A steep trend, either way, tempts one of two ramps to fall.
  trend = each(-100.0, 0.0, 100.0)
  for at, kwh in energies { days[at].kwh = 800.0 + trend * F64(at) + F64(kwh) }
  for line in fit_each_shape(days) {
    if line.heating is some(ramp) { expect ramp.slope > 0.0 }
    if line.cooling is some(ramp) { expect ramp.slope > 0.0 }
  }
}
