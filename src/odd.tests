import random
import ./homes { Home, nth_date, signature_of, spread }
import ./line { Ramp }
import ./units { Temperature }

expect median([7.0]) == 7.0
expect median([9.0, 1.0, 2.0]) == 2.0
expect median([9.0, 1.0, 4.0, 2.0]) == 3.0

// Returns the energy of each odd day, among days that are each a temperature and an energy.
fn odd_kwh(line: Line, points: [(Temperature, F64)]) -> List<F64> {
  var days = List<Day>()
  for index, (temperature, kwh) in points {
    days.push(Day { date: nth_date(index), temperature, kwh })
  }

  var signature = signature_of(days)
  signature.fit.line = line
  odd_days(signature).map(day => day.kwh)
}

// It's 40 kWh at 0 °C, reaches zero at 20 °C, and runs on below that.
const sloped = Line { shape: :sloped, base: -20.0, heating: Ramp { start: 30.0, slope: 2.0 } }

test "an odd day is more than 3 times the median distance from the line" {
  // The middle two distances are 6 and 10.
  (kwh, is_odd) = each((64.0, false), (64.1, true), (16.0, false), (15.9, true))
  points = [40.0, 40.0, 34.0, 30.0, 28.0, kwh].map(energy => (Temperature.units(0), energy))
  expect odd_kwh(sloped, points) == if is_odd { [kwh] } else { [] }
}

test "in cold weather, an odd day is off by more than half of the line's value" {
  (kwh, is_odd) = each((60.0, false), (60.1, true), (20.0, false), (19.9, true))
  expect odd_kwh(sloped, [(15.0, 10.0), (15.0, 10.0), (0.0, kwh)])
    == if is_odd { [kwh] } else { [] }
}

test "in mild weather, an odd day is off by more than half of the period's mean" {
  // The line is read as 0 at 20 °C and beyond. With 16 kWh, the mean is 32.
  (kwh, is_odd) = each((16.0, false), (16.1, true))
  expect odd_kwh(sloped, [(0.0, 40.0), (0.0, 40.0), (each(20.0, 30.0), kwh)])
    == if is_odd { [kwh] } else { [] }
}

test "a day of 0 kWh is on a line that runs below zero" {
  expect odd_kwh(sloped, [(15.0, 10.0), (15.0, 10.0), (30.0, 0.0)]).is_empty()
}

test "a home that keeps to its line has no odd day" {
  home = Home { base: each(0.0, 10.0), heating: each(0.0, 2.0), cooling: each(0.0, 3.0) }
  expect odd_days(signature_of(home.exact_days(spread(-5.0, 30.0, 71)))).is_empty()
}

test "the cold days of two weeks away are named, and no day at home is" (seed: u32) {
  var rng = random.new(seed)
  var weather = spread(-5.0, 10.0, 120)
  rng.shuffle(edit weather)
  var days = Home { heating: 2.0 }.noisy_days(weather, edit rng)
  for edit day in days[40..54] { day.kwh *= 0.1 }
  (away, named) = (days[40..54], odd_days(signature_of(days)))
  expect named.all(day => away.has(day))

  // A milder day may save less than half of the period's mean, which the rule can miss.
  expect away.all(day => day.temperature > 5.0 or named.has(day))
}

test "odd days are always fewer than the rest" (first: u16, points: List<(i8, u16)>) {
  var days: List<Day> = [Day { date: nth_date(0), temperature: 0.0, kwh: F64(first) }]
  for index, (tenths, kwh) in points {
    days.push(Day {
      date: nth_date(index + 1),
      temperature: Temperature.units(tenths),
      kwh: F64(kwh),
    })
  }

  expect 2 * odd_days(signature_of(days)).size < days.size
}
