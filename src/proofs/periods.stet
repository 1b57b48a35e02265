// Lemmas for the claims about which days are used, and how many are left out.
part of periods

// No date is used twice, skipped twice or both, so each one in the range is in exactly one count.
proof fn each_date_counts_once(days: [Day], skipped: [time.Date], first: Int, last: Int) {
  require first <= last + 1, days.all_distinct(day => day.date), skipped.all_distinct(date => date)
  require every day in days { not skipped.has(day.date) }
  decreases last + 1 - first
  claim other_dates(days, skipped, first, last)
      + days.count(day => first <= day.date.day_number() <= last)
      + skipped.count(date => first <= date.day_number() <= last)
    == last + 1 - first

  if first <= last { each_date_counts_once(days, skipped, first, last - 1) }
}

proof fn no_date_is_between(eve: time.Date, change: time.Date) {
  require time.days_between(eve, change) == 1
  claim every date: time.Date { (date < change) == (date <= eve) }
}

proof fn sides_stay_distinct(skipped: [time.Date], change: time.Date) {
  require skipped.all_distinct(date => date)
  claim skipped.filter(date => date < change).all_distinct(date => date)
  claim skipped.filter(date => date >= change).all_distinct(date => date)
}

proof fn order_is_ignored(days: [Day], reordered: [Day], hours: [Reading], max_missing: Int) {
  require are_complete_days(days, hours, max_missing), is_permutation(days, reordered)
  claim are_complete_days(reordered, hours, max_missing)
}
