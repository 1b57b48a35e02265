// Counts the hours that one date lacks, allowing for the days when the clocks change.
part proofs/clock_changes

import ./readings { Reading }

fn has_measurement(readings: [Reading], hour: Int) -> Bool {
  readings.any(reading => reading.hour == hour and reading.measurement is not none)
}

spec fn hours_unmeasured(readings: [Reading], until: Int) -> Int {
  range_list(0, until).count(hour => {
    every reading in readings { reading.hour != hour or reading.measurement is none }
  })
}

// A day has 25 hours if its offsets show that the clocks went back, or else 23 if they went
// forward.
pub spec fn hours_in_day(readings: [Reading]) -> Int {
  went_back = any early in readings {
    any late in readings {
      early.hour <= late.hour and early.offset_minutes - late.offset_minutes >= 60
    }
  }

  went_forward = any early in readings {
    any late in readings {
      early.hour < late.hour and late.offset_minutes - early.offset_minutes >= 60
    }
  }

  if went_back { 25 } else if went_forward { 23 } else { 24 }
}

pub spec fn hours_lacking(readings: [Reading]) -> Int {
  jumped = if hours_in_day(readings) == 23 { 1 } else { 0 }
  max(
    max(hours_unmeasured(readings, 24) - jumped, 0),
    hours_in_day(readings) - readings.count(reading => reading.measurement is not none),
  )
}

fn clocks_went_back(readings: [Reading]) -> Bool {
  readings.any(early => {
    readings.any(
      late => early.hour <= late.hour and early.offset_minutes - late.offset_minutes >= 60
    )
  })
}

fn clocks_went_forward(readings: [Reading]) -> Bool {
  readings.any(early => {
    readings.any(
      late => early.hour < late.hour and late.offset_minutes - early.offset_minutes >= 60
    )
  })
}

fn day_length(readings: [Reading]) -> Int {
  if clocks_went_back(readings) { 25 } else if clocks_went_forward(readings) { 23 } else { 24 }
}

// Each hour on the clock needs a measurement, except the one that's jumped in spring. So does the
// one that's repeated in autumn.
pub fn missing_hours(readings: [Reading]) -> Int {
  claim result == hours_lacking(readings)

  var missing = 0
  for hour in 0..24 {
    if not has_measurement(readings, hour) { missing += 1 }
  }

  length = day_length(readings)
  if length == 23 and missing > 0 { missing -= 1 }
  max(missing, length - readings.count(reading => reading.measurement is not none))
}

// The clocks jump over the hour `jumped`, or don't change if that's 24. The rest are measured.
spec fn only_jumps(jumped: Int, readings: [Reading]) -> Bool {
  (every hour in 0..24 {
    hour == jumped
      or any reading in readings { reading.hour == hour and reading.measurement is not none }
  })
    and any first in readings {
      every reading in readings {
        reading.offset_minutes == first.offset_minutes + if reading.hour > jumped { 60 } else { 0 }
      }
    }
}

// An ordinary day, or the day of a clock change, with a measurement for each hour that passed. This
// doesn't use `hours_in_day`, so that a slip there can't change both.
pub spec fn is_fully_measured(readings: [Reading]) -> Bool {
  only_jumps(24, readings)
    or (any jumped in 1..23 { only_jumps(jumped, readings) })
    or (hours_unmeasured(readings, 24) == 0
      and readings.count(reading => reading.measurement is not none) >= 25)
}

pub spec fn has_enough_hours(readings: [Reading], max_missing: Int) -> Bool {
  hours_lacking(readings) <= max_missing
    and any reading in readings { reading.measurement is not none }
}
