import random
import ./days { Day }
import ./homes { Home, is_near, signature_of, spread }
import ./units { as_float }

fn comparison_of(before: [Day], after: [Day]) -> Comparison {
  compare(signature_of(before), signature_of(after), 1.0, 10)
}

fn estimate_of(before: [Day], after: [Day]) -> Estimate? { comparison_of(before, after).estimate }

fn saving_of(before: [Day], after: [Day]) -> F64 {
  (estimate_of(before, after) else panic("the periods overlap")).saving()
}

const hard_winter = spread(-10.0, 20.0, 61)
const mild_winter = spread(0.0, 20.0, 41)

test "a milder winter saves nothing" {
  home = Home { heating: 2.0 }
  expect is_near(saving_of(home.exact_days(hard_winter), home.exact_days(mild_winter)), 0.0)
}

test "a real saving shows, even through a harder winter" {
  before = Home { heating: 2.0 }.exact_days(mild_winter)
  after = Home { heating: 1.5 }.exact_days(hard_winter)

  // The 41 shared days are 0, 0.5 … 15 degrees below the start of heating, or else above it.
  expect is_near(saving_of(before, after), 0.5 * 232.5 / 41.0)
  expect is_near(saving_of(after, before), -0.5 * 232.5 / 41.0)
}

test "each shared day counts once, whichever period it's from" {
  // The saving is 5 kWh at 5 °C, and 2.5 kWh at 10 °C. There are 40 days of one, and 30 of the
  // other.
  before = Home { heating: 2.0 }.exact_days(List.filled(30, 5.0) + List.filled(10, 10.0))
  after = Home { heating: 1.5 }.exact_days(List.filled(10, 5.0) + List.filled(20, 10.0))
  expect is_near(saving_of(before, after), (40.0 * 5.0 + 30.0 * 2.5) / 70.0)
}

test "heat that only one period saw adds nothing to the saving" {
  before = Home { heating: 2.0, cooling: 5.0 }.exact_days(spread(0.0, 35.0, 71))
  expect is_near(saving_of(before, Home { heating: 2.0 }.exact_days(mild_winter)), 0.0)
}

test "each period needs enough days in the shared weather" {
  winter = Home {}.exact_days(mild_winter)
  expect estimate_of(winter, Home {}.exact_days(spread(15.5, 35.5, 41))) is not none
  expect estimate_of(winter, Home {}.exact_days(spread(16.0, 36.0, 41))) is none
  expect estimate_of(winter, Home {}.exact_days(spread(0.0, 20.0, 9))) is none
  expect estimate_of(winter, Home {}.exact_days(spread(21.0, 30.0, 41))) is none
}

test "a refused bend doesn't pass for a change" {
  home = Home { heating: 2.0, cooling: 4.0 }
  before = home.exact_days(spread(0.0, 21.0, 200) + spread(22.0, 30.0, 6))
  after = home.exact_days(spread(0.0, 21.0, 150) + spread(22.0, 30.0, 60))
  expect signature_of(before).fit.refused is not none
  expect estimate_of(before, after)?.is_clear() == false
}

fn drifting_weather(count: Int, mean: F64, edit rng: random.Rng) -> List<Temperature> {
  var weather = List<Temperature>(), drift = 5.0 * rng.normal()
  for _ in 0..count {
    drift = 0.7 * drift + 3.5 * rng.normal()
    weather.push(Temperature.from_float(mean + drift, :half_even) else panic("that's finite"))
  }

  weather
}

// Both the weather and the household's habits drift from day to day.
fn lived_days(
  count: Int,
  mean: F64,
  edit rng: random.Rng,
  kwh: fn(Temperature) -> F64,
) -> List<Day> {
  weather = drifting_weather(count, mean, edit rng)
  var habit = 0.0
  homes.days_of(weather, temperature => {
    habit = 0.5 * habit + 2.0 * rng.normal()
    kwh(temperature) + habit
  })
}

const trials = 100

// Counts the trials that find a clear change, when the second season is 3 °C warmer.
fn clear_changes(before: Home, after: Home, count: Int, mean: F64) -> Int {
  var rng = random.new(1), found = 0
  for _ in 0..trials {
    earlier = lived_days(count, mean, edit rng, temperature => before.kwh(temperature))
    later = lived_days(count, mean + 3.0, edit rng, temperature => after.kwh(temperature))
    if estimate_of(earlier, later)?.is_clear() == true { found += 1 }
  }

  found
}

test "an unchanged home seldom shows a change" {
  home = Home { heating: 2.0, cooling: 3.0 }
  (count, mean) = each((40, 2.0), (120, 8.0), (120, 17.0))

  // A true 5% would exceed 10 of 100 about once in a hundred seeds.
  expect clear_changes(home, home, count, mean) <= 10
}

test "reading a line as 0 seldom makes a change, for a meter on the heating alone" {
  // The first season has few mild days, so its line often slopes on below zero.
  home = Home { base: 0.0, heating: 2.0 }
  var rng = random.new(1), found = 0
  for _ in 0..trials {
    seasons = [7.0, 13.0].map(mean => {
      weather = drifting_weather(60, mean, edit rng)
      homes.days_of(weather, temperature => home.kwh(temperature) * (0.8 + 0.4 * rng.float()))
    })

    if estimate_of(seasons[0], seasons[1])?.is_clear() == true { found += 1 }
  }

  expect found <= 10
}

test "a milder winter saves nothing in a home with backup heat" {
  // Below -3 °C, each degree takes 5 kWh and not 1. No day is off that curve.
  var rng = random.new(each(0..10))
  winters = [-1.0, 5.0].map(mean => {
    homes.days_of(drifting_weather(120, mean, edit rng), temperature => {
      Home { heating: 1.0 }.kwh(temperature) + 4.0 * max(-3.0 - as_float(temperature), 0.0)
    })
  })

  estimate = estimate_of(winters[0], winters[1]) else panic("the winters overlap")
  expect estimate.saving().abs() <= estimate.margin
}

// A home that none of the shapes fits. Its slope changes at each knee, as when backup heat cuts in
// or a heater runs flat out.
data Knee { degrees: F64, slope: F64 }

fn curved_kwh(knees: [Knee], temperature: Temperature) -> F64 {
  Home { heating: 2.0 }.kwh(temperature)
    + knees.sum(knee => knee.slope * max(knee.degrees - as_float(temperature), 0.0))
}

test "the interval holds the true saving, whatever the home's curve" {
  (count, before_mean, after_mean) = each((120, -1.0, 5.0), (120, 5.0, -1.0), (365, 4.0, 8.0))
  saving = each(0.0, 3.0)
  var rng = random.new(1), misses = 0
  for _ in 0..trials {
    knees = List.filled_by(2, _ => {
      Knee { degrees: 10.0 * rng.float() - 8.0, slope: 6.0 * rng.float() - 1.0 }
    })

    // In a larger home, the habits hide less of the curve.
    size = 1.0 + 4.0 * rng.float()
    before = lived_days(count, before_mean, edit rng, at => size * curved_kwh(knees, at))
    after = lived_days(count, after_mean, edit rng, at => size * curved_kwh(knees, at) - saving)
    estimate = estimate_of(before, after) else panic("the winters overlap")
    if not is_near(estimate.saving(), saving, estimate.margin) { misses += 1 }
  }

  expect misses <= 10
}

test "a cut of a fifth in heating is nearly always found" {
  expect clear_changes(Home { heating: 2.0 }, Home { heating: 1.6 }, 120, 2.0) >= 95
}

test "a difference has to exceed both its margin and 0.05 kWh" {
  (difference, margin, is_clear) =
    each((2.0, 1.9, true), (2.0, 2.0, false), (0.06, 0.0, true), (0.05, 0.0, false))
  expect Estimate { before: difference, after: 0.0, margin }.is_clear() == is_clear
  expect Estimate { before: 0.0, after: difference, margin }.is_clear() == is_clear
}

fn total_of(before: [Day], after: [Day]) -> Total? { comparison_of(before, after).total }

fn expect_total(before: [Day], after: [Day], kwh: F64, day_count: Int) {
  total = total_of(before, after) else panic("the change is clear")
  expect is_near(total.kwh, kwh) and total.day_count == day_count
}

test "the total has each day's own saving, and not the daily figure" {
  // After has 10 days that save 5 kWh, and 20 that save 2.5. The daily figure is 3.9.
  before = Home { heating: 2.0 }.exact_days(List.filled(30, 5.0) + List.filled(10, 10.0))
  after = Home { heating: 1.5 }.exact_days(List.filled(10, 5.0) + List.filled(20, 10.0))
  expect_total(before, after, 100.0, 30)
}

test "there's no total without a clear change" {
  home = Home { heating: 2.0 }
  after = each(home.exact_days(mild_winter), Home {}.exact_days(spread(21.0, 30.0, 41)))
  expect total_of(home.exact_days(hard_winter), after) is none
}

test "weather that Before never saw adds nothing to the total, or to its count" {
  // These are colder than all of Before's days, in the gap between them, and warmer than all.
  unseen = each(spread(-9.0, -0.1, 15), spread(4.1, 6.9, 15), spread(10.1, 35.0, 60))
  weather = spread(0.0, 3.0, 10) + spread(8.0, 10.0, 10)
  before = Home { base: 12.0, heating: 2.0, cooling: 3.0 }.exact_days(weather)
  after = Home { base: 10.0, heating: 2.0, cooling: 3.0 }.exact_days(weather + unseen)
  expect_total(before, after, 40.0, 20)
}

test "a heater that runs flat out in a harder winter doesn't add to the total" {
  // Before's line would go on rising below 0 °C, and make a saving of 110 kWh there.
  home = Home { heating: 2.0 }
  after = homes.days_of(
    spread(-10.0, 10.0, 21),
    at => home.kwh(max(at, 0.0)) - if at < 0.0 { 0.0 } else { 15.0 },
  )
  expect_total(home.exact_days(spread(0.0, 10.0, 11)), after, 165.0, 11)
}

type Gap = Int where 0 <= it <= 400

test "the same days in the same order give the same interval, whatever their dates" (
  seed: u8,
  gaps: [Gap; 4],
) {
  var rng = random.new(seed)
  days = lived_days(60, 12.0, edit rng, temperature => Home { heating: 2.0 }.kwh(temperature))
  var spaced = copy days, index = 0
  for at in 0..spaced.size {
    index += 1 + gaps[at % gaps.size]
    spaced[at].date = homes.nth_date(index)
  }

  expect estimate_of(spaced[..30], spaced[30..]) == estimate_of(days[..30], days[30..])
}

type Few = Int where 1 <= it <= 9

test "a few extreme days that the other period never saw count as if they'd been skipped" (
  seed: u8,
  few: Few,
  place: u8,
  is_hot: Bool,
  is_before: Bool,
) {
  var rng = random.new(seed)
  (season, spell) = if is_hot {
    (spread(0.0, 21.0, 60), spread(26.0, 34.0, 9))
  } else {
    (spread(16.0, 37.0, 60), spread(3.0, 11.0, 9))
  }

  home = Home { heating: 3.0, cooling: 3.0 }
  usual = homes.days_of(season, temperature => home.kwh(temperature) + 0.2 * rng.float())
  other = Home { ..home, base: 7.0 }.noisy_days(season, edit rng)
  at = Int(place) % usual.size
  whole = usual[..at] + home.exact_days(spell.first_items(few)) + usual[at..]

  // A lone day doesn't pin its bend, so noise may put a shared day on the refused ramp too.
  kept = signature_of(whole).fit.kept_span
  if few == 1 and not season.all(temperature => kept.has(temperature)) { return }

  if is_before {
    expect comparison_of(whole, other) == comparison_of(usual, other)
  } else {
    expect comparison_of(other, whole) == comparison_of(other, usual)
  }
}

test "milder weather saves nothing where it was only seen by a day that's set aside" {
  // After's coldest day is just colder than any of Before's, so it isn't compared itself.
  (cold, coldest) = each(
    (spread(14.3, 14.9, 12) + [11.1], Temperature.units(108)),
    (spread(14.1, 14.8, 12), Temperature.units(138)),
  )
  home = Home { heating: 3.0, cooling: 3.0 }
  mild = spread(15.0, 28.0, 66)
  after = home.exact_days(mild + [coldest])
  expect not signature_of(after).fit.kept_span.has(coldest)
  expect estimate_of(home.exact_days(cold + mild), after)?.is_clear() == false
}

test "a bend that owes most of its days to those set aside still gets an interval" {
  weather = spread(15.0, 22.0, 30) + [10.0, 12.0]
  snap = homes.days_of(spread(-9.0, -1.0, 9), at => 100.0 * as_float(3.0 - at))
  before = Home { heating: 2.0 }.exact_days(weather) + snap
  after = Home { base: 8.0, heating: 2.0 }.exact_days(weather + List.filled(8, 12.0))
  estimate = estimate_of(before, after) else panic("the periods overlap")
  expect is_near(estimate.saving(), 2.0) and is_near(estimate.margin, 0.0)
}

type FarCold = Int where -200 <= it <= 130

test "milder weather saves nothing, however far away the day that's set aside is" (
  tenths: FarCold,
  slope: Few,
) {
  // That day makes Before's cool days shared, though After's line has no day among them.
  home = Home { heating: F64(slope), cooling: 3.0 }
  mild = spread(15.0, 28.0, 66)
  before = home.exact_days(spread(14.1, 14.7, 12) + mild)
  after = home.exact_days(mild + [Temperature.units(tenths)])
  expect estimate_of(before, after)?.is_clear() == false
  expect estimate_of(after, before)?.is_clear() == false
}

test "an interval that's widened for a far day ends exactly at zero" {
  (home, mild) = (Home { heating: 3.0 }, spread(15.0, 28.0, 66))
  cool = home.exact_days(spread(14.1, 14.7, 12) + mild)
  far = home.exact_days(mild + [5.0])
  (before, after) = each((cool, far), (far, cool))
  estimate = estimate_of(before, after) else panic("the periods overlap")
  expect estimate.margin == estimate.saving().abs() and estimate.margin > 0.05
}

test "a far day that's set aside doesn't widen a saving that the other days show" {
  mild = spread(15.0, 28.0, 66)
  before = Home { heating: 3.0 }.exact_days(spread(14.1, 14.7, 12) + mild)
  after = Home { base: 9.0, heating: 3.0 }.exact_days(mild + [5.0])
  estimate = estimate_of(before, after) else panic("the periods overlap")
  expect estimate.is_clear() and is_near(estimate.margin, 0.0)
}

test "no change is clear if the periods only meet thanks to far days that are set aside" {
  home = Home { heating: 3.0, cooling: 3.0 }
  before = home.exact_days(spread(17.6, 18.0, 20) + [35.0])
  after = Home { ..home, base: 9.0 }.exact_days(spread(18.1, 18.5, 20) + [0.0])
  var earlier = signature_of(before[..20]), later = signature_of(after[..20])
  earlier.period.days = before
  later.period.days = after
  expect compare(earlier, later, 1.0, 10).estimate?.is_clear() == false
}
