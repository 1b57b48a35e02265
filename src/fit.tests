import random
import ./homes { Home, days_of, is_near, spread }
import ./line { Bend, Shape }
import ./units { as_float }

const full_year = spread(-8.0, 30.0, 365)

test "each kind of home gets its own shape, through the noise" {
  (shape, home) = each(
    (Shape.flat, Home {}),
    (Shape.heating, Home { heating: 2.0 }),
    (Shape.cooling, Home { cooling: 3.0 }),
    (Shape.heating_and_cooling, Home { heating: 2.0, cooling: 3.0 }),
  )
  var rng = random.new(each(0..10))
  fit = choose(home.noisy_days(full_year, edit rng), 10)
  expect fit.line.shape == shape
  for bend in fit.line.bends() {
    expect is_near(as_float(bend.temperature), if bend.kind is :heating { 15.0 } else { 22.0 }, 0.6)
  }
}

test "a perfect fit earns no more bends" {
  expect choose(Home { base: each(0.0, 0.1, 10.0) }.exact_days(full_year), 10).line.shape == :flat
  expect choose(Home { heating: 2.0 }.exact_days(full_year), 10).line.bends()
    == [Bend { kind: :heating, temperature: 15.0 }]
}

test "a winter that always heats has no start of heating" {
  var rng = random.new(each(0..10))
  fit = choose(Home { heating: 2.0 }.noisy_days(spread(-8.0, 10.0, 90), edit rng), 10)
  expect fit.line.shape == :sloped
  expect fit.line.bends().is_empty()
}

test "a bend needs exactly the given number of days, on either side" {
  home = Home { heating: 2.0 }
  (cold, warm) = each((10, 40), (40, 10))
  days = home.exact_days(spread(0.0, 14.0, cold) + [15.0, 15.0] + spread(16.0, 25.0, warm))
  expect choose(days, 10).line.bends() == [Bend { kind: :heating, temperature: 15.0 }]
  expect choose(days, 11).line.bends().is_empty()
  expect choose(days, 11).refused?.shape == :heating
}

test "a few hot days don't make a start of cooling" {
  weather = spread(-5.0, 21.0, 200) + spread(26.0, 34.0, 6)
  fit = choose(Home { heating: 2.0, cooling: 4.0 }.exact_days(weather), 10)
  expect fit.line.shape == :heating
  expect fit.refused?.shape == :heating_and_cooling
}

test "a heat wave doesn't move the start of heating" {
  weather = spread(-5.0, 21.0, 200) + spread(26.0, 34.0, 6)
  expect choose(Home { heating: 2.0, cooling: 4.0 }.exact_days(weather), 10).line.bends()
    == [Bend { kind: :heating, temperature: 15.0 }]
}

test "a cold snap doesn't hide the start of cooling" {
  weather = spread(0.0, 8.0, 9) + spread(16.0, 30.0, 150)
  expect choose(Home { heating: 3.0, cooling: 1.0 }.exact_days(weather), 10).line.bends()
    == [Bend { kind: :cooling, temperature: 22.0 }]
}

type RampDays = Int where 0 <= it <= 20
type Slope = Int where 1 <= it <= 5

test "the labeled bends are the home's own, for exactly the ramps that have enough days" (
  cold: RampDays,
  hot: RampDays,
  heating: Slope,
  cooling: Slope,
) {
  weather = spread(0.0, 10.0, 20).first_items(cold)
    + spread(15.5, 21.5, each(10, 40))
    + spread(26.0, 36.0, 20).first_items(hot)
  var bends = List<Bend>()
  if cold >= 10 { bends.push(Bend { kind: :heating, temperature: 15.0 }) }
  if hot >= 10 { bends.push(Bend { kind: :cooling, temperature: 22.0 }) }

  home = Home { heating: F64(heating), cooling: F64(cooling) }
  expect choose(home.exact_days(weather), 10).line.bends() == bends
}

type Few = Int where 0 <= it <= 4

test "a few wild days at either end leave the line that the other days would get" (
  cold: Few,
  hot: Few,
  cold_excess: Slope,
  hot_excess: Slope,
) {
  home = Home { heating: each(0.0, 2.0), cooling: each(0.0, 3.0) }
  usual = home.exact_days(spread(5.0, 30.0, 101))

  // Each end is wild enough to get a line refused. One may hide the other, until it's set aside.
  snap = days_of(spread(-5.0, -2.0, 4), at => 5.0.powi(2 + cold_excess) * as_float(3.0 - at))
  wave = days_of(spread(37.0, 40.0, 4), at => 5.0.powi(2 + hot_excess) * as_float(at - 32.0))
  fit = choose(usual + snap[..cold] + wave[..hot], 10)
  expect (fit.refused is none) == (cold + hot == 0)
  expect fit.line.bends() == choose(usual, 10).line.bends()
  expect is_near(fit.line.squared_error(usual), 0.0)
}

test "a home that only heats, or only cools, is never labeled as doing the other" {
  (home, bend) = each(
    (Home { heating: 3.0 }, Bend { kind: :heating, temperature: 15.0 }),
    (Home { cooling: 3.0 }, Bend { kind: :cooling, temperature: 22.0 }),
  )

  // The few days are either on the ramp, or on the level stretch.
  (few, direction) = (each(1..=9), each(1, -1))
  var rng = random.new(few)
  for _ in 0..30 {
    offsets = List.filled_by(90, index => (1 + rng.below(100)) * if index < few { -1 } else { 1 })
    weather = offsets.map(tenths => bend.temperature + Temperature.units(tenths * direction))
    line = choose(home.noisy_days(weather, edit rng), 10).line
    expect line.bends().filter(labeled => labeled.kind != bend.kind) == []
  }
}

test "a few days that turn the other way don't bend a straight season" {
  // The season never levels off, so any bend in it would come from those days alone.
  (few, slope, direction) = (each(1..=9), each(1..=5), each(1, -1))
  weather = spread(-15.0, 0.0, 61) + spread(1.0, 5.0, 9).first_items(few)
  days = days_of(weather.map(temperature => temperature * direction), temperature => {
    beyond = as_float(temperature * direction)
    10.0 + 2.0 * max(-beyond, 0.0) + F64(slope) * max(beyond - 2.0, 0.0)
  })

  fit = choose(days, 10)
  expect fit.refused is not none
  expect fit.line.bends().is_empty()
}

test "a home that goes straight from heating to cooling has one bend" {
  days = days_of(full_year, temperature => 10.0 + (as_float(temperature) - 18.0).abs())
  expect choose(days, 10).line.bends() == [Bend { kind: :changeover, temperature: 18.0 }]
}

test "two bends need days between them" {
  weather = spread(0.0, 14.0, 50) + spread(16.0, 21.0, 9) + spread(23.0, 32.0, 50)
  days = Home { heating: 2.0, cooling: 3.0 }.exact_days(weather)
  expect choose(days, 9).line.shape == :heating_and_cooling
  expect choose(days, 10).line.shape == :changeover
}

test "a handful of days only gets a flat line" {
  days = Home { heating: 2.0 }.exact_days(spread(0.0, 10.0, 5).first_items(each(1..=5)))
  expect choose(days, 3).line.shape == :flat
}

test "any days get a line that fits those that are kept no worse than their mean" (
  points: List<(i8, u8)>,
) {
  var days = Home {}.exact_days([0.0])
  for (tenths, kwh) in points { days += days_of([Temperature.units(tenths)], _ => F64(kwh)) }

  fit = choose(days, 3)
  kept = days.filter(day => fit.kept_span.has(day.temperature))
  expect fit.line.squared_error(kept) <= kept.sum(day => (day.kwh - mean_kwh(kept)).powi(2)) + 1e-6
  expect kept.size == days.size or (fit.refused is not none and kept.size >= 3)
}

test "a line is only said to be refused if it does lack days" {
  // The cooling is slight, so a changeover is often adequate where two bends are refused.
  weather = spread(0.0, 21.0, 100) + spread(23.0, 26.0, 6)
  var rng = random.new(each(0..30))
  days = Home { heating: 2.0, cooling: 1.2 }.noisy_days(weather, edit rng)
  if choose(days, 10).refused is some(line) {
    expect not (has_days_around_bends(line, days, 10) and has_days_between_bends(line, days, 10))
  }
}

// Returns `count` days, shared evenly among the points. Half are `scatter` kWh above their point,
// and half below.
fn days_around(points: [(Temperature, F64)], count: Int, scatter: F64) -> List<Day> {
  points.flat_map(((temperature, kwh)) => {
    half = List.filled(count / points.size / 2, temperature)
    days_of(half, _ => kwh + scatter) + days_of(half, _ => kwh - scatter)
  })
}

// With a scatter of 1 kWh, a line that also misses the points by m has a variance of 1 + m². The
// evidence for one more parameter that fits them is then n ln(1 + m²) - ln n. This solves for m.
fn miss_worth(evidence: F64, count: Int) -> F64 {
  (((evidence + F64(count).ln()) / F64(count)).exp() - 1.0).sqrt()
}

test "a slope is earned by evidence above 6, however many days there are" {
  count = each(24, 360)
  (evidence, shape) = each((5.9, Shape.flat), (6.1, Shape.sloped))
  miss = miss_worth(evidence, count)
  days = days_around([(0.0, 10.0 + miss), (10.0, 10.0 - miss)], count, 1.0)
  expect choose(days, 10).line.shape == shape
}

test "a bend is earned by evidence above 6, however many days there are" {
  count = each(60, 360)
  (evidence, shape) = each((5.9, Shape.sloped), (6.1, Shape.heating))

  // These points bend at 15 °C, and a straight line misses them by `rise` / √18.
  rise = miss_worth(evidence, count) * 18.0.sqrt()
  days = days_around([(0.0, 10.0 + 3.0 * rise), (10.0, 10.0 + rise), (20.0, 10.0)], count, 1.0)
  expect choose(days, 10).line.shape == shape
  expect choose(days, 10).refused is none
}

test "an error of 0.5% of the mean, plus 0.001 kWh, is too small to count" {
  (mean, negligible) = each((100.0, 0.501), (0.02, 0.0011))
  (share, shape) = each((1.0, Shape.flat), (1.03, Shape.sloped))
  miss = share * negligible
  expect choose(days_around([(0.0, mean + miss), (10.0, mean - miss)], 400, 0.0), 10).line.shape
    == shape
}

test "of two adequate lines that are equally simple, the closer wins" {
  days = days_around([(5.0, 10.0)], 20, 1.0)
  (closer, farther) = (Line { shape: :flat, base: 10.0 }, Line { shape: :flat, base: 10.1 })
  expect simplest_adequate(each([closer, farther], [farther, closer]), days) == closer
}

test "a changeover doesn't stand in for two bends when either ramp is short" {
  (shape, weather) = each(
    (Shape.heating, spread(-5.0, 21.0, 200) + spread(26.0, 34.0, 9)),
    (Shape.cooling, spread(0.0, 8.0, 9) + spread(16.0, 40.0, 200)),
  )
  days = Home { heating: 2.0, cooling: 4.0 }.exact_days(weather)
  fit = choose(days, 10)
  expect fit.line.shape == shape
  expect fit.refused?.shape == :heating_and_cooling

  // It has its days, and would otherwise have won.
  supported = supported_lines(least_squares.fit_each_shape(days), days, 10)
  expect simplest_adequate(supported, days).shape == :changeover
}

test "a shape is tried from 3 days for each number that it fits" {
  (shape, needed) = each(
    (Shape.sloped, 6),
    (Shape.heating, 9),
    (Shape.cooling, 9),
    (Shape.changeover, 12),
    (Shape.heating_and_cooling, 15),
  )
  count = each(needed - 1, needed)
  days = Home { heating: 2.0, cooling: 3.0 }.exact_days(spread(8.0, 29.0, count))
  expect lines_to_try(days, days, 3).any(line => line.shape == shape) == (count == needed)
}

test "a slope that's too slight to be chosen is still kept for the margin" {
  fit = choose(days_around([(0.0, 10.1), (10.0, 9.9)], 40, 1.0), 10)
  expect fit.line.shape == :flat
  expect is_near(fit.closest.kwh_at(0.0), 10.1)
}

test "a changeover isn't dropped for a one-bend line's short ramp" {
  days = days_of(spread(6.0, 30.0, 25), temperature => 10.0 + (as_float(temperature) - 18.0).abs())
  expect lines_to_try(days, days, 10)
    .any(line => line.shape is :heating and not has_days_around_bends(line, days, 10))
  expect choose(days, 10).line.shape == :changeover
}

test "days are only set aside if enough remain" {
  days = Home { heating: 2.0 }.exact_days(spread(5.0, 14.0, 5) + spread(15.0, 21.0, 10))
  expect choose(days, 10).line == Line { shape: :flat, base: 10.0 }
  expect choose(days, 11).line.shape == :sloped
  expect choose(days, 11).kept_span == temperature_span(days)
}

test "a sloped line goes by the days that are kept, and runs on through the rest" {
  direction = each(1, -1)
  weather = spread(-15.0, 0.0, 31) + spread(1.0, 5.0, 5)
  days = days_of(weather.map(at => at * direction), at => 12.0 + 2.0 * as_float(at).abs())
  fit = choose(days, 10)
  expect fit.refused?.shape == :heating_and_cooling and fit.line.shape == :sloped
  for at in weather {
    expect is_near(fit.line.kwh_at(at * direction), 12.0 - 2.0 * as_float(at))
  }
}

test "days are set aside until a line isn't refused, and only the first refusal is kept" {
  usual = Home { heating: 2.0, cooling: 3.0 }.exact_days(spread(5.0, 21.0, 33) + [26.0, 28.0, 30.0])
  fit = choose(usual + days_of([-5.0], _ => 9000.0), 10)
  expect fit.refused?.shape == :heating
  expect fit.line.bends() == [Bend { kind: :heating, temperature: 15.0 }]
  expect -5.0 < fit.kept_span.low and fit.kept_span.high == 22.0
}

test "days set aside still count on a bend's side" {
  usual = Home { heating: 2.0 }.exact_days(spread(9.0, 30.0, 22))
  (wild, bends) = each((3, 0), (4, 1))
  snap = days_of(spread(-5.0, -2.0, wild), at => 100.0 * as_float(3.0 - at))

  // Six of the usual days heat.
  expect choose(usual + snap, 10).line.bends().size == bends
}
