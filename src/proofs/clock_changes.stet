// Lemmas for the claim that a fully measured day lacks no hour.
part of clock_changes

// Each hour on the clock is either unmeasured, or has a measured row of its own.
proof fn measured_hours_have_rows(readings: [Reading], until: Int) {
  require until >= 0
  decreases until
  claim hours_unmeasured(readings, until)
      + readings.count(reading => reading.hour < until and reading.measurement is not none)
    >= until

  if until > 0 { measured_hours_have_rows(readings, until - 1) }
}

proof fn jumped_hour_is_not_lacking(jumped: Int, readings: [Reading]) {
  require only_jumps(jumped, readings), 1 <= jumped < 23 or jumped == 24
  claim hours_lacking(readings) == 0

  measured_hours_have_rows(readings, 24)
  count_same(
    readings,
    reading => reading.hour < 24 and reading.measurement is not none,
    reading => reading.measurement is not none,
  )
  if jumped < 24 {
    prove any reading in readings { reading.hour == 0 }
    prove hours_in_day(readings) == 23
    prove hours_unmeasured(readings, 24) <= 1
  }
}

pub proof fn full_day_lacks_nothing(readings: [Reading]) {
  require is_fully_measured(readings)
  claim has_enough_hours(readings, 0)

  if only_jumps(24, readings) { jumped_hour_is_not_lacking(24, readings) }

  // The same lemma covers a spring day. An autumn day needs none.
  prove every jumped in 1..23 {
    if only_jumps(jumped, readings) { hours_lacking(readings) == 0 }
  } by {
    // The one unmeasured hour is the one that the clocks jumped over.
    if only_jumps(jumped, readings) { jumped_hour_is_not_lacking(jumped, readings) }
  }
}
