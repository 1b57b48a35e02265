// The lemma for the claim that the table agrees with the report's counts.
part of day_table

// Each date is listed once, so the first `size` entries count the period's days up to there.
proof fn counts_agree(period: Period, listed: [Entry], size: Int) {
  require period.holds_its_days(), 0 <= size <= listed.size
  require every index, entry in listed {
    entry.date.day_number() == period.dates.first.day_number() + index
  }

  require every entry in listed {
    (entry.status is :used(_)) == (any day in period.days { day.date == entry.date })
      and (entry.status is :skipped) == period.skipped.has(entry.date)
  }

  decreases size
  claim listed[..size].count(entry => entry.status is :used(_))
    == period.days.count(day => day.date.day_number() < period.dates.first.day_number() + size)
  claim listed[..size].count(entry => entry.status is :skipped)
    == period.skipped.count(date => date.day_number() < period.dates.first.day_number() + size)
  claim listed[..size].count(entry => entry.status is :excluded)
      + listed[..size].count(entry => entry.status is :skipped)
      + listed[..size].count(entry => entry.status is :used(_))
    == size

  if size > 0 { counts_agree(period, listed, size - 1) }
}
