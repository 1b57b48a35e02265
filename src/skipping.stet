// The dates that `--skip` leaves out.
import time
import ./dates { Run }
import ./readings { Reading }

pub spec fn is_skipped(date: time.Date, skips: [Run]) -> Bool {
  any skip in skips { skip.first <= date <= skip.last }
}

pub spec fn unskipped(hours: [Reading], skips: [Run]) -> [Reading] {
  hours.filter(reading => not is_skipped(reading.date, skips))
}

pub fn skipped_dates(file: Run, skips: [Run]) -> List<time.Date> {
  claim every date: time.Date {
    result.has(date) == (file.first <= date <= file.last and is_skipped(date, skips))
  }

  claim result.all_distinct(date => date)

  file.first.through(file.last).filter(date => skips.any(skip => skip.has(date)))
}

// A skip that's wholly outside the file's dates, which is probably in the wrong year.
pub data StraySkip { skip: Run, file: Run }

pub fn refuse_strays(file: Run, skips: [Run]) {
  if skips.first_where(skip => not skip.overlaps(file)) is some(skip) {
    fail StraySkip { skip, file }
  }
}

pub fn without_dates(hours: [Reading], skipped: [time.Date]) -> List<Reading> {
  claim identical(result, hours.filter(reading => not skipped.has(reading.date)))

  dates = Set.of(skipped)
  proof filter_same(
    hours,
    reading => not dates.has(reading.date),
    reading => not skipped.has(reading.date),
  )
  hours.filter(reading => not dates.has(reading.date))
}
