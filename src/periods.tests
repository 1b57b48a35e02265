import ./days { january, measured_hours }

test "each period needs a complete day" {
  hours = measured_hours(4, 3) + measured_hours(5, 24) + measured_hours(6, 3)
  expect split(hours, january(5), 2) fails EmptyPeriod { side: :before, skipped_days: 0 }
  expect split(hours, january(6), 2) fails EmptyPeriod { side: :after, skipped_days: 0 }
  expect split([], january(6), 2) fails EmptyPeriod { side: :before, skipped_days: 0 }
}

// One date's hours: some are measured, some more are blank, and the rest have no rows.
data Log { measured: HourCount, blank: HourCount }
type HourCount = Int where 0 <= it <= 24

test "every date is used, skipped or counted as excluded, in any order of rows" (
  logs: [Log; 5],
  is_chosen: [Bool; 5],
  max_missing: MissingHours,
) {
  // The 1st and the 7th are whole, and the logs are of the days between.
  var hours = measured_hours(1, 24) + measured_hours(7, 24)
  var used: List<time.Date> = [january(1)], skipped = List<time.Date>(), absent = List<time.Date>()
  skips_any = each(false, true)
  for index, log in logs {
    hours += measured_hours(index + 2, log.measured)
    for hour in log.measured..min(log.measured + log.blank, 24) {
      hours.push(Reading { date: january(index + 2), hour, measurement: none })
    }

    if skips_any and is_chosen[index] {
      skipped.push(january(index + 2))
    } else if 24 - log.measured <= max_missing {
      used.push(january(index + 2))
    } else if log.measured + log.blank == 0 {
      absent.push(january(index + 2))
    }
  }

  used.push(january(7))

  // Each skipped date is named twice: alone, and in its run.
  skips = skipped.reversed().map(date => Run { first: date, last: date }) + dates.runs_of(skipped)
  (before, after) = split(hours.reversed(), january(4), max_missing, skips)
  expect before.days.map(day => day.date) == used.filter(date => date.day <= 3)
  expect after.days.map(day => day.date) == used.filter(date => date.day >= 4)
  expect before.skipped == skipped.filter(date => date.day <= 3)
  expect after.skipped == skipped.filter(date => date.day >= 4)
  expect before.excluded_days() == 3 - (used + skipped).count(date => date.day <= 3)
  expect after.excluded_days() == 4 - (used + skipped).count(date => date.day >= 4)
  expect before.days_without_rows() == absent.count(date => date.day <= 3)
  expect after.days_without_rows() == absent.count(date => date.day >= 4)
}
