// Made-up homes whose true lines are known, for the other modules' tests.
import random
import time
import ./dates { Run }
import ./days { Day }
import ./fit { MinDays, Signature }
import ./logs { log_of, rows_of }
import ./periods { Period }
import ./readings
import ./study { Rules, Study }
import ./units { Scale, Temperature, as_float }

// It heats below 15 °C and cools above 22 °C, by these kWh for each degree.
pub data Home { base: F64 = 10.0, heating: F64 = 0.0, cooling: F64 = 0.0 }

pub fn Home.kwh(self, temperature: Temperature) -> F64 {
  degrees = as_float(temperature)
  @base + @heating * max(15.0 - degrees, 0.0) + @cooling * max(degrees - 22.0, 0.0)
}

pub fn nth_date(index: Int) -> time.Date {
  time.Date { year: 2025, month: 1, day: 1 }.plus_days(index) else panic("that's a date")
}

// Returns `count` evenly spaced temperatures, from `low` to `high`.
pub fn spread(low: Temperature, high: Temperature, count: Int) -> List<Temperature> {
  List.filled_by(count, index => low + Temperature.units((high - low).units * index / (count - 1)))
}

pub fn days_of(weather: [Temperature], kwh: fn(Temperature) -> F64) -> List<Day> {
  var result = List<Day>()
  for index, temperature in weather {
    result.push(Day { date: nth_date(index), temperature, kwh: kwh(temperature) })
  }

  result
}

pub fn Home.exact_days(self, weather: [Temperature]) -> List<Day> {
  days_of(weather, temperature => @kwh(temperature))
}

// Each day is off by about 1.5 kWh.
pub fn Home.noisy_days(self, weather: [Temperature], edit rng: random.Rng) -> List<Day> {
  days_of(weather, temperature => @kwh(temperature) + 1.5 * rng.normal())
}

// Returns 40 days at 5 °C, which are in turn 4 kWh above and below `mean`. The difference between
// two such periods has a margin of 2.02 × 4 × √(2 / 38), or 1.86 kWh.
pub fn scattered_days(mean: F64) -> List<Day> {
  List.filled_by(40, index => Day {
    date: nth_date(index),
    temperature: 5.0,
    kwh: if index % 2 == 0 { mean + 4.0 } else { mean - 4.0 },
  })
}

pub fn signature_of(days: [Day]) -> Signature {
  dates = Run { first: days[0].date, last: days[days.size - 1].date }
  Signature(Period { dates, days, logged: days.map(day => day.date) }, 10)
}

pub fn is_near(actual: F64, expected: F64, within: F64 = 1e-6) -> Bool {
  (actual - expected).abs() <= within
}

// The days are given consecutive dates, and the change comes between the two lists.
pub fn study_of(
  before: [Day],
  after: [Day],
  scale: Scale = :celsius,
  min_days: MinDays = 10,
) -> Study {
  var days = before + after
  for index in 0..days.size { days[index].date = nth_date(index) }
  rules = Rules { change: nth_date(before.size), max_missing: 2, min_days }
  Study(readings.parse(log_of(rows_of(days), scale.column)), rules)
}

// The change is on 2025-03-02. It cuts the heating by a quarter, and the weather is 4 °C milder.
pub fn retrofit_days() -> List<Day> {
  var days = Home { heating: 2.0, cooling: 3.0 }.exact_days(spread(-0.5, 29.0, 60))
    + Home { heating: 1.5, cooling: 3.0 }.exact_days(spread(3.5, 33.0, 60))
  for index in 0..days.size { days[index].date = nth_date(index) }
  days
}
