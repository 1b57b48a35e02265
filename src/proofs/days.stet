// Lemmas for the claims about which days are used, and how many are left out.
part of days

// No date is used twice, skipped twice or both, so each one in the range is in exactly one count.
proof fn each_date_counts_once(days: [Day], skipped: [time.Date], first: Int, last: Int) {
  require first <= last + 1, days.all_distinct(day => day.date), skipped.all_distinct(date => date)
  require every day in days { not skipped.has(day.date) }
  decreases last + 1 - first
  claim other_dates(days, skipped, first, last)
      + days.count(day => first <= day.date.day_number() <= last)
      + skipped.count(date => first <= date.day_number() <= last)
    == last + 1 - first

  if first <= last { each_date_counts_once(days, skipped, first, last - 1) }
}

proof fn no_date_is_between(eve: time.Date, change: time.Date) {
  require time.days_between(eve, change) == 1
  claim every date: time.Date { (date < change) == (date <= eve) }
}

proof fn sides_stay_distinct(skipped: [time.Date], change: time.Date) {
  require skipped.all_distinct(date => date)
  claim skipped.filter(date => date < change).all_distinct(date => date)
  claim skipped.filter(date => date >= change).all_distinct(date => date)
}

proof fn order_is_ignored(days: [Day], reordered: [Day], hours: [Reading], max_missing: Int) {
  require are_complete_days(days, hours, max_missing), is_permutation(days, reordered)
  claim are_complete_days(reordered, hours, max_missing)
}

// Each hour on the clock is either unmeasured, or has a measured row of its own.
proof fn measured_hours_have_rows(readings: [Reading], until: Int) {
  require until >= 0
  decreases until
  claim hours_unmeasured(readings, until)
      + readings.count(reading => reading.hour < until and reading.measurement is not none)
    >= until

  if until > 0 { measured_hours_have_rows(readings, until - 1) }
}

proof fn skipped_hour_is_not_lacking(skipped: Int, readings: [Reading]) {
  require only_skips(skipped, readings), 1 <= skipped < 23 or skipped == 24
  claim hours_lacking(readings) == 0

  measured_hours_have_rows(readings, 24)
  count_same(
    readings,
    reading => reading.hour < 24 and reading.measurement is not none,
    reading => reading.measurement is not none,
  )
  if skipped < 24 {
    prove any reading in readings { reading.hour == 0 }
    prove hours_in_day(readings) == 23
    prove hours_unmeasured(readings, 24) <= 1
  }
}

proof fn full_day_lacks_nothing(readings: [Reading]) {
  require is_fully_measured(readings)
  claim has_enough_hours(readings, 0)

  if only_skips(24, readings) { skipped_hour_is_not_lacking(24, readings) }

  // The same lemma covers a spring day. An autumn day needs none.
  prove every skipped in 1..23 {
    if only_skips(skipped, readings) { hours_lacking(readings) == 0 }
  } by {
    // The one unmeasured hour is the one that the clocks jumped over.
    if only_skips(skipped, readings) { skipped_hour_is_not_lacking(skipped, readings) }
  }
}
