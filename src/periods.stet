// Divides the file's dates at the change, and accounts for each of them.
part proofs/periods

import time
import ./dates { Run }
import ./days { Day, MissingHours, are_complete_days, complete_days, is_complete }
import ./readings { Reading }
import ./skipping { StraySkip, is_skipped, skipped_dates, unskipped }

// The days that are used from `first` to `last`, and the dates that are skipped, both in order.
// `logged_dates` counts the dates that aren't skipped and have any row, complete or not.
pub data Period {
  first: time.Date,
  last: time.Date,
  days: List<Day>,
  skipped: List<time.Date> = [],
  logged_dates: Int,
}

fn Period.length(self) -> Int { time.days_between(@first, @last) + 1 }

// Counts the day numbers from `first` to `last` that are neither used nor skipped.
spec fn other_dates(days: [Day], skipped: [time.Date], first: Int, last: Int) -> Int {
  range_list(first, last + 1).count(number => {
    (every day in days { day.date.day_number() != number })
      and every date in skipped { date.day_number() != number }
  })
}

pub spec fn Period.holds_its_days(self) -> Bool {
  @first <= @last
    and @days.all_distinct(day => day.date)
    and @skipped.all_distinct(date => date)
    and (every day in @days { @first <= day.date <= @last and not @skipped.has(day.date) })
    and every date in @skipped { @first <= date <= @last }
}

pub fn Period.excluded_days(self) -> Int {
  claim if @holds_its_days() {
    result == other_dates(@days, @skipped, @first.day_number(), @last.day_number())
  } by {
    each_date_counts_once(@days, @skipped, @first.day_number(), @last.day_number())
  }

  @length() - @days.size - @skipped.size
}

// These are among the excluded days.
pub fn Period.days_without_rows(self) -> Int { @length() - @logged_dates - @skipped.size }

pub fn Period.filled_hours(self) -> Int { @days.sum(day => day.filled_hours) }

// The file can't tell these from an outage that was logged as 0.
pub fn Period.zero_days(self) -> Int { @days.count(day => day.kwh == 0.0) }

// These rows alone decide the days on each side, down to their energies and temperatures.
pub spec fn are_formed_from(
  before: [Day],
  after: [Day],
  hours: [Reading],
  change: time.Date,
  max_missing: MissingHours,
) -> Bool {
  identical(before, complete_days(hours, max_missing).filter(day => day.date < change))
    and identical(after, complete_days(hours, max_missing).filter(day => day.date >= change))
}

// `skipped` has exactly the period's dates that any of `skips` names.
pub spec fn Period.obeys(self, skips: [Run]) -> Bool {
  every date: time.Date {
    @skipped.has(date) == (@first <= date <= @last and is_skipped(date, skips))
  }
}

// These are the file's first and last dates.
pub spec fn is_extent(first: time.Date, last: time.Date, hours: [Reading]) -> Bool {
  (every reading in hours { first <= reading.date <= last })
    and (any reading in hours { reading.date == first })
    and any reading in hours { reading.date == last }
}

fn extent(hours: [Reading]) -> Run? {
  claim (result is none) == hours.is_empty()
  claim if result is some(file) { is_extent(file.first, file.last, hours) }

  first = try hours.min_by(reading => reading.date)
  last = try hours.max_by(reading => reading.date)
  Run { first: first.date, last: last.date }
}

pub type Side = before | after
pub data EmptyPeriod { side: Side, skipped_days: Int }

// Returns the periods before and after the change, whose own day belongs to the second.
pub fn split(
  hours: [Reading],
  change: time.Date,
  max_missing: MissingHours,
  skips: [Run] = [],
) -> (Period, Period) {
  claim if succeeds {
    every day in result.0.days { day.date < change }
  }

  claim if succeeds {
    every day in result.1.days { day.date >= change }
  }

  claim if succeeds {
    are_complete_days(result.0.days + result.1.days, unskipped(hours, skips), max_missing)
  }

  claim if succeeds {
    are_formed_from(result.0.days, result.1.days, unskipped(hours, skips), change, max_missing)
  }

  claim if succeeds { result.0.holds_its_days() and result.1.holds_its_days() }
  claim if succeeds { result.0.obeys(skips) and result.1.obeys(skips) }

  // The periods meet, and no reading lies outside them, so no date escapes the count.
  claim if succeeds { time.days_between(result.0.last, result.1.first) == 1 }
  claim if succeeds { is_extent(result.0.first, result.1.last, hours) }

  // A skip is refused exactly when all of the file is before it, or all of it is after.
  claim if not hours.is_empty() {
    (fails StraySkip) == any skip in skips {
      (every reading in hours { reading.date < skip.first })
        or every reading in hours { reading.date > skip.last }
    }
  }

  // A side is only empty if it has no complete date that isn't skipped.
  claim every reading in unskipped(hours, skips) {
    if is_complete(reading.date, unskipped(hours, skips), max_missing) {
      if reading.date < change {
        never fails EmptyPeriod { side: :before, .. }
      } else {
        never fails EmptyPeriod { side: :after, .. }
      }
    }
  }

  file = extent(hours) else fail EmptyPeriod { side: :before, skipped_days: 0 }
  if skips.first_where(skip => not skip.overlaps(file)) is some(skip) {
    fail StraySkip { skip, file }
  }

  // Nothing below reads a skipped date's rows. The rest are only copied if there's a skip.
  skipped = skipped_dates(file, skips)
  skipped_set = Set.of(skipped)
  kept: [Reading] = if skips.is_empty() {
    hours
  } else {
    hours.filter(reading => not skipped_set.has(reading.date))
  }

  proof filter_same(
    hours,
    reading => not skipped_set.has(reading.date),
    reading => not is_skipped(reading.date, skips),
  )
  prove if skips.is_empty() { identical(hours, unskipped(hours, skips)) }

  prove identical(kept, unskipped(hours, skips))
  days = complete_days(kept, max_missing)
  before = days.filter(day => day.date < change)
  after = days.filter(day => day.date >= change)
  skipped_before = skipped.filter(date => date < change)
  skipped_after = skipped.filter(date => date >= change)

  // Each day goes to exactly one side.
  proof permutation_partition(days, day => day.date < change, day => day.date >= change)
  proof order_is_ignored(days, before + after, kept, max_missing)
  if before.is_empty() {
    fail EmptyPeriod { side: :before, skipped_days: skipped_before.size }
  }

  if after.is_empty() {
    fail EmptyPeriod { side: :after, skipped_days: skipped_after.size }
  }

  (first, last) = (file.first, file.last)
  eve = change.plus_days(-1) else panic("there's a day before the change")
  proof time.date_round_trip_from_day(change.day_number() - 1)
  prove time.days_between(eve, change) == 1
  proof no_date_is_between(eve, change)
  prove every reading in hours { first <= reading.date <= last }
  prove every day in days { first <= day.date <= last }
  prove every day in days { not skipped.has(day.date) }
  proof sides_stay_distinct(skipped, change)
  prove before.all_distinct(day => day.date)
  prove after.all_distinct(day => day.date)
  prove first <= before[0].date <= eve and change <= after[0].date <= last
  prove every date: time.Date {
    skipped_before.has(date) == (first <= date <= eve and is_skipped(date, skips))
  }

  prove every date: time.Date {
    skipped_after.has(date) == (change <= date <= last and is_skipped(date, skips))
  }

  logged = Set.of(kept.map(reading => reading.date))
  logged_before = logged.count(date => date < change)
  logged_after = logged.size - logged_before
  (
    Period { first, last: eve, days: before, skipped: skipped_before, logged_dates: logged_before },
    Period { first: change, last, days: after, skipped: skipped_after, logged_dates: logged_after },
  )
}
