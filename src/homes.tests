// Made-up homes whose true lines are known, for the other modules' tests.
import random
import time
import ./days { Day }
import ./units { Temperature, as_float }

// It heats below 15 °C and cools above 22 °C, by these kWh for each degree.
pub data Home { base: F64 = 10.0, heating: F64 = 0.0, cooling: F64 = 0.0 }

pub fn Home.kwh(self, temperature: Temperature) -> F64 {
  degrees = as_float(temperature)
  @base + @heating * max(15.0 - degrees, 0.0) + @cooling * max(degrees - 22.0, 0.0)
}

pub fn nth_date(index: Int) -> time.Date {
  time.Date { year: 2025, month: 1, day: 1 }.plus_days(index) else panic("that's a date")
}

// Returns `count` evenly spaced temperatures, from `low` to `high`.
pub fn spread(low: Temperature, high: Temperature, count: Int) -> List<Temperature> {
  List.filled_by(count, index => low + Temperature.units((high - low).units * index / (count - 1)))
}

pub fn days_of(weather: [Temperature], kwh: fn(Temperature) -> F64) -> List<Day> {
  var result = List<Day>()
  for index, temperature in weather {
    result.push(Day { date: nth_date(index), temperature, kwh: kwh(temperature) })
  }

  result
}

pub fn Home.exact_days(self, weather: [Temperature]) -> List<Day> {
  days_of(weather, temperature => @kwh(temperature))
}

// Each day is off by about 1.5 kWh.
pub fn Home.noisy_days(self, weather: [Temperature], edit rng: random.Rng) -> List<Day> {
  days_of(weather, temperature => @kwh(temperature) + 1.5 * rng.normal())
}

pub fn is_near(actual: F64, expected: F64, within: F64 = 1e-6) -> Bool {
  (actual - expected).abs() <= within
}
