// Lemmas for the claims about which days are used, and how many are left out.
part of days

proof fn each_day_uses_one_date(days: [Day], first: Int, last: Int) {
  require first <= last + 1, days.all_distinct(day => day.date)
  decreases last + 1 - first
  claim unused_dates(days, first, last) + days.count(day => first <= day.date.day_number() <= last)
    == last + 1 - first

  if first <= last {
    each_day_uses_one_date(days, first, last - 1)
    at_most_one_day(days, last)
    prove days.count(day => first <= day.date.day_number() <= last)
      == days.count(day => first <= day.date.day_number() <= last - 1)
        + days.count(day => day.date.day_number() == last)
  }
}

proof fn at_most_one_day(days: [Day], number: Int) {
  require days.all_distinct(day => day.date)
  claim days.count(day => day.date.day_number() == number) <= 1

  if days.last() is some(newest) {
    earlier = days[..days.size - 1]
    at_most_one_day(earlier, number)
    prove every day in earlier { day.date.day_number() != newest.date.day_number() } by {
      time.epoch_day_round_trip(day.date)
      time.epoch_day_round_trip(newest.date)
    }
  }
}

proof fn order_is_ignored(days: [Day], reordered: [Day], hours: [Reading], max_missing: Int) {
  require are_complete_days(days, hours, max_missing), is_permutation(days, reordered)
  claim are_complete_days(reordered, hours, max_missing)

  permutation_distinct(days, reordered, day => day.date)
}
