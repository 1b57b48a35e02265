// Divides the file's dates at the change, and accounts for each of them.
part proofs/periods

import time
import ./dates { Run }
import ./days { Day, MissingHours, are_complete_days, complete_days, is_complete }
import ./readings { Reading }
import ./skipping { StraySkip, is_skipped, refuse_strays, skipped_dates, unskipped, without_dates }

// Of its `dates`, these are the days that are used and the dates that are skipped, both in order.
// `logged` has those that aren't skipped and have any row, complete or not.
pub data Period {
  dates: Run,
  days: List<Day>,
  skipped: List<time.Date> = [],
  logged: List<time.Date>,
}

// Counts the day numbers from `first` to `last` that are neither used nor skipped.
spec fn other_dates(days: [Day], skipped: [time.Date], first: Int, last: Int) -> Int {
  range_list(first, last + 1).count(number => {
    (every day in days { day.date.day_number() != number })
      and every date in skipped { date.day_number() != number }
  })
}

pub spec fn Period.holds_its_days(self) -> Bool {
  @days.all_distinct(day => day.date)
    and @skipped.all_distinct(date => date)
    and (every day in @days {
      @dates.first <= day.date <= @dates.last and not @skipped.has(day.date)
    })
    and every date in @skipped { @dates.first <= date <= @dates.last }
}

pub fn Period.excluded_days(self) -> Int {
  claim if @holds_its_days() {
    result == other_dates(@days, @skipped, @dates.first.day_number(), @dates.last.day_number())
  } by {
    each_date_counts_once(@days, @skipped, @dates.first.day_number(), @dates.last.day_number())
  }

  @dates.length() - @days.size - @skipped.size
}

// These are among the excluded days.
pub fn Period.days_without_rows(self) -> Int { @dates.length() - @logged.size - @skipped.size }

pub fn Period.filled_hours(self) -> Int { @days.sum(day => day.filled_hours) }

// The file can't tell these from an outage that was logged as 0.
pub fn Period.zero_days(self) -> Int { @days.count(day => day.kwh == 0.0) }

// These rows alone decide the days on each side, down to their energies and temperatures.
pub spec fn are_formed_from(
  before: [Day],
  after: [Day],
  hours: [Reading],
  change: time.Date,
  max_missing: MissingHours,
) -> Bool {
  identical(before, complete_days(hours, max_missing).filter(day => day.date < change))
    and identical(after, complete_days(hours, max_missing).filter(day => day.date >= change))
}

// `skipped` has exactly the period's dates that any of `skips` names.
pub spec fn Period.obeys(self, skips: [Run]) -> Bool {
  every date: time.Date {
    @skipped.has(date) == (@dates.first <= date <= @dates.last and is_skipped(date, skips))
  }
}

// These are the file's first and last dates.
pub spec fn is_extent(first: time.Date, last: time.Date, hours: [Reading]) -> Bool {
  (every reading in hours { first <= reading.date <= last })
    and (any reading in hours { reading.date == first })
    and any reading in hours { reading.date == last }
}

fn extent(hours: [Reading]) -> Run? {
  claim (result is none) == hours.is_empty()
  claim if result is some(file) { is_extent(file.first, file.last, hours) }

  first = try hours.min_by(reading => reading.date)
  last = try hours.max_by(reading => reading.date)
  Run { first: first.date, last: last.date }
}

// The two sides of the change. `name` is what the table and the chart's style sheet call each.
pub table Side | title: Str {
  before       | "Before"
  after        | "After"
}

pub data EmptyPeriod { side: Side, skipped_days: Int }

fn Side.has(self, date: time.Date, change: time.Date) -> Bool {
  match self {
    :before => date < change
    :after => date >= change
  }
}

// Returns all of the file's dates as one period.
fn whole_file(hours: [Reading], max_missing: MissingHours, skips: [Run]) -> Period {
  claim if succeeds {
    identical(result.days, complete_days(unskipped(hours, skips), max_missing))
  }

  claim if succeeds {
    are_complete_days(result.days, unskipped(hours, skips), max_missing)
  }

  claim if succeeds { result.holds_its_days() and result.obeys(skips) }
  claim if succeeds { is_extent(result.dates.first, result.dates.last, hours) }
  claim if not hours.is_empty() { never fails EmptyPeriod }

  file = extent(hours) else fail EmptyPeriod { side: :before, skipped_days: 0 }
  refuse_strays(file, skips)
  skipped = skipped_dates(file, skips)

  // Nothing below reads a skipped date's rows. The rest are only copied if there's a skip.
  rows: [Reading] = if skips.is_empty() { hours } else { without_dates(hours, skipped) }
  proof leaves_unskipped_rows(hours, skipped, skips)
  prove identical(rows, unskipped(hours, skips))
  logged = Set.of(rows.map(reading => reading.date)).keys()
  Period { dates: file, days: complete_days(rows, max_missing), skipped, logged }
}

fn eve_of(change: time.Date) -> time.Date {
  claim time.days_between(result, change) == 1

  change.plus_days(-1) else panic("there's a day before the change")
}

// Returns the period that runs from one end of this one to the change, which needs a used day.
fn Period.cut(self, side: Side, change: time.Date) -> Period {
  proved require @holds_its_days()
  claim succeeds == any day in @days { side.has(day.date, change) }
  claim if side is :before { never fails EmptyPeriod { side: :after, .. } }
  claim if side is :after { never fails EmptyPeriod { side: :before, .. } }
  claim if succeeds and side is :before {
    identical(result.days, @days.filter(day => day.date < change))
      and result.dates.first == @dates.first
      and time.days_between(result.dates.last, change) == 1
  }

  claim if succeeds and side is :after {
    identical(result.days, @days.filter(day => day.date >= change))
      and result.dates.first == change
      and result.dates.last == @dates.last
  }

  claim if succeeds { result.holds_its_days() }
  claim if succeeds {
    every date: time.Date {
      result.skipped.has(date) == (@skipped.has(date) and result.dates.has(date))
    }
  }

  days = @days.filter(day => side.has(day.date, change))
  skipped = @skipped.filter(date => side.has(date, change))
  if days.is_empty() { fail EmptyPeriod { side, skipped_days: skipped.size } }

  // A used day lies between the two ends, so the run can't be backward.
  prove if side is :before { @dates.first < change } else { change <= @dates.last }
  dates = match side {
    :before => Run { first: @dates.first, last: eve_of(change) }
    :after => Run { first: change, last: @dates.last }
  }

  Period { dates, days, skipped, logged: @logged.filter(date => side.has(date, change)) }
}

// Returns the periods before and after the change, whose own day belongs to the second.
pub fn split(
  hours: [Reading],
  change: time.Date,
  max_missing: MissingHours,
  skips: [Run] = [],
) -> (Period, Period) {
  claim if succeeds {
    every day in result.0.days { day.date < change }
  }

  claim if succeeds {
    every day in result.1.days { day.date >= change }
  }

  claim if succeeds {
    are_complete_days(result.0.days + result.1.days, unskipped(hours, skips), max_missing)
  }

  claim if succeeds {
    are_formed_from(result.0.days, result.1.days, unskipped(hours, skips), change, max_missing)
  }

  claim if succeeds { result.0.holds_its_days() and result.1.holds_its_days() }
  claim if succeeds { result.0.obeys(skips) and result.1.obeys(skips) }

  // The periods meet, and no reading lies outside them, so no date escapes the count.
  claim if succeeds {
    time.days_between(result.0.dates.last, result.1.dates.first) == 1
  }

  claim if succeeds { is_extent(result.0.dates.first, result.1.dates.last, hours) }

  // A skip is refused exactly when all of the file is before it, or all of it is after.
  claim if not hours.is_empty() {
    (fails StraySkip) == any skip in skips {
      (every reading in hours { reading.date < skip.first })
        or every reading in hours { reading.date > skip.last }
    }
  }

  // A side is only empty if it has no complete date that isn't skipped.
  claim every reading in unskipped(hours, skips) {
    if is_complete(reading.date, unskipped(hours, skips), max_missing) {
      if reading.date < change {
        never fails EmptyPeriod { side: :before, .. }
      } else {
        never fails EmptyPeriod { side: :after, .. }
      }
    }
  }

  whole = whole_file(hours, max_missing, skips)
  proof halves_are_complete(whole.days, unskipped(hours, skips), change, max_missing)
  (whole.cut(:before, change), whole.cut(:after, change))
}
