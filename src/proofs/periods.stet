// Lemmas for the claims about which days are used, and how many are left out.
part of periods

// No date is used twice, skipped twice or both, so each one in the range is in exactly one count.
proof fn each_date_counts_once(days: [Day], skipped: [time.Date], first: Int, last: Int) {
  require first <= last + 1, days.all_distinct(day => day.date), skipped.all_distinct(date => date)
  require every day in days { not skipped.has(day.date) }
  decreases last + 1 - first
  claim other_dates(days, skipped, first, last)
      + days.count(day => first <= day.date.day_number() <= last)
      + skipped.count(date => first <= date.day_number() <= last)
    == last + 1 - first

  if first <= last { each_date_counts_once(days, skipped, first, last - 1) }
}

proof fn order_is_ignored(days: [Day], reordered: [Day], hours: [Reading], max_missing: Int) {
  require are_complete_days(days, hours, max_missing), is_permutation(days, reordered)
  claim are_complete_days(reordered, hours, max_missing)
}

proof fn halves_are_complete(days: [Day], hours: [Reading], change: time.Date, max_missing: Int) {
  require are_complete_days(days, hours, max_missing)
  claim are_complete_days(
    days.filter(day => day.date < change) + days.filter(day => day.date >= change),
    hours,
    max_missing,
  )

  // Each day goes to exactly one side.
  permutation_partition(days, day => day.date < change, day => day.date >= change)
  order_is_ignored(
    days,
    days.filter(day => day.date < change) + days.filter(day => day.date >= change),
    hours,
    max_missing,
  )
}

proof fn leaves_unskipped_rows(hours: [Reading], skipped: [time.Date], skips: [Run]) {
  require every reading in hours { skipped.has(reading.date) == is_skipped(reading.date, skips) }
  claim identical(hours.filter(reading => not skipped.has(reading.date)), unskipped(hours, skips))
  claim if skips.is_empty() { identical(hours, unskipped(hours, skips)) }
}
