// Forms days from hours.
import time
import ./clock_changes {
  full_day_lacks_nothing, has_enough_hours, hours_in_day, hours_lacking, is_fully_measured,
  missing_hours,
}
import ./readings { Reading }
import ./units { Span, Temperature }

// A day needs at least one hour to have a mean.
pub type MissingHours = Int where 0 <= it <= 23

// `filled_hours` were missing, and are taken to be like the day's others.
pub data Day { date: time.Date, temperature: Temperature, kwh: F64, filled_hours: Int = 0 }

pub fn temperature_span(days: [Day]) -> Span {
  claim every day in days { result.low <= day.temperature <= result.high }

  temperatures = days.map(day => day.temperature)
  Span {
    low: temperatures.min() else panic("a period has a day"),
    high: temperatures.max() else panic("a period has a day"),
  }
}

pub fn mean_kwh(days: [Day]) -> F64 { days.sum(day => day.kwh) / F64(days.size) }

// A missing hour is taken to be like the day's others, so the energy is 24 times their mean.
fn mean_day(date: time.Date, readings: [Reading], filled_hours: Int) -> Day {
  measured = readings.filter_map(reading => reading.measurement)
  degrees = measured.sum(hour => hour.degrees.units)
  temperature = Temperature.from_ratio(degrees, measured.size * 1_000_000, :half_even)
    else panic("a complete day has a measurement")
  kwh = F64(measured.sum(hour => hour.kwh.units)) * 24.0 / F64(measured.size * 1_000_000)
  Day { date, temperature, kwh, filled_hours }
}

// Returns the day that one date's readings make, unless too many of its hours are missing.
fn complete_day(date: time.Date, readings: [Reading], max_missing: MissingHours) -> Day? {
  claim (result is not none) == has_enough_hours(readings, max_missing)
  claim if result is some(day) {
    day.date == date and day.filled_hours == hours_lacking(readings)
  }

  // However the missing hours are counted, a day that's used has all the rest.
  claim if result is not none {
    readings.count(reading => reading.measurement is not none)
      >= hours_in_day(readings) - max_missing
  }

  // Each of its hours is either measured or counted as filled.
  claim if result is some(day) {
    readings.count(reading => reading.measurement is not none) + day.filled_hours
      >= hours_in_day(readings)
  }

  claim if is_fully_measured(readings) { result is some(day) and day.filled_hours == 0 } by {
    full_day_lacks_nothing(readings)
  }

  missing = missing_hours(readings)
  if missing > max_missing { return none }

  // A 23-hour day can lack every hour, and still be within the limit.
  if readings.all(reading => reading.measurement is none) { return none }
  mean_day(date, readings, missing)
}

pub spec fn is_complete(date: time.Date, hours: [Reading], max_missing: Int) -> Bool {
  opaque
  has_enough_hours(hours.filter(reading => reading.date == date), max_missing)
}

spec fn hours_lacking_on(date: time.Date, hours: [Reading]) -> Int {
  opaque
  hours_lacking(hours.filter(reading => reading.date == date))
}

// `days` has each complete date of `hours` once, with its missing hours counted, and no other date.
pub spec fn are_complete_days(days: [Day], hours: [Reading], max_missing: Int) -> Bool {
  (every day in days { is_complete(day.date, hours, max_missing) })
    and (every day in days { day.filled_hours == hours_lacking_on(day.date, hours) })
    and (every reading in hours {
      if is_complete(reading.date, hours, max_missing) {
        any day in days { day.date == reading.date }
      }
    })
    and days.all_distinct(day => day.date)
}

pub fn complete_days(hours: [Reading], max_missing: MissingHours) -> List<Day> {
  claim are_complete_days(result, hours, max_missing)
  claim every day in result {
    any reading in hours { reading.date == day.date }
  }

  by_date = hours.group_by(reading => reading.date)
  days = by_date.filter_map((date, readings) => complete_day(date, readings, max_missing))
  prove every date, readings in by_date {
    identical(readings, hours.filter(reading => reading.date == date))
  }

  prove every date, _ in by_date {
    if is_complete(date, hours, max_missing) {
      any day in days { day.date == date }
    }
  }

  prove days.all_distinct(day => day.date)
  days.sorted_by(day => day.date)
}
