// Lemmas for the claims about which days are used, and how many are left out.
part of days

// No two days share a date, so each date in the range is either unused or one day's.
proof fn each_day_uses_one_date(days: [Day], first: Int, last: Int) {
  require first <= last + 1, days.all_distinct(day => day.date)
  decreases last + 1 - first
  claim unused_dates(days, first, last) + days.count(day => first <= day.date.day_number() <= last)
    == last + 1 - first

  if first <= last { each_day_uses_one_date(days, first, last - 1) }
}

proof fn order_is_ignored(days: [Day], reordered: [Day], hours: [Reading], max_missing: Int) {
  require are_complete_days(days, hours, max_missing), is_permutation(days, reordered)
  claim are_complete_days(reordered, hours, max_missing)
}
