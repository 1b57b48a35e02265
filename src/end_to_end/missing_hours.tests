// Hours that are missing or read 0, and the days when the clocks change.
import server/scenarios { run_command }
import ../logs { hour_rows, log_of, whole_degrees }
import ../main { expect_report, with_log }
import ./samples { short_log }

test "excluded days are counted in a note" with scenarios {
  with_log(short_log(), () => {
    report = run_command("log.csv --change 2026-01-04").stdout
    expect report.contains("Excluded 2 days with more than 2 hours missing: 2 before and 0 after. ")
    expect report.ends_with(" That includes 1 day with no rows at all.\n")
    expect run_command("log.csv --change 2026-01-03 --max-missing 3").stdout
      .contains("Excluded 1 day with more than 3 hours missing: 0 before and 1 after. ")
  })
}

test "the note only mentions days without rows if there are some" with scenarios {
  with_log(short_log() + hour_rows("2026-01-03", 0, 0, "", 5), () => {
    expect run_command("log.csv --change 2026-01-03").stdout
      .ends_with("\nExcluded 2 days with more than 2 hours missing: 1 before and 1 after.\n")
  })
}

test "a saving that comes from lost peak hours has a note that counts them" with scenarios {
  var rows = ""
  for index in 0..3 {
    for (date, peak) in [("2025-06-{28 + index}", "4"), ("2025-07-0{1 + index}", "")] {
      rows.add(hour_rows(date, 0, 16, "1", whole_degrees(4 + index)))
      rows.add(hour_rows(date, 17, 18, peak, whole_degrees(4 + index)))
      rows.add(hour_rows(date, 19, 23, "1", whole_degrees(4 + index)))
    }
  }

  printed = """
    In the same weather, the home used 6.0 kWh a day less (20.0%)
      both periods saw: 4.0 to 6.0 °C
      days in that weather: 3 before and 3 after
      as metered: from 30.0 to 24.0, which is 6.0 kWh a day less (20.0%)
      same weather: from 30.0 to 24.0, which is 6.0 kWh a day less (20.0%)
      saving, with about 95% confidence: 6.0 to 6.0 kWh a day
      since the change: 18 kWh less, over 3 days

    Before: 2025-06-28 to 2025-06-30, 3 days at 4.0 to 6.0 °C
      shape: flat
      base load: 30.0 kWh a day
      a typical day is 0.0 kWh off the line

    After: 2025-07-01 to 2025-07-03, 3 days at 4.0 to 6.0 °C
      shape: flat
      base load: 24.0 kWh a day
      a typical day is 0.0 kWh off the line

    No day was excluded: none has more than 2 hours missing.
    Filled in 6 missing hours: 0 before and 6 after.

    """
  expect_report(rows, "--change 2025-07-01 --min-days 3", printed)
}

test "a used day of exactly 0 kWh is kept, and counted in a note" with scenarios {
  rows = hour_rows("2025-06-29", 0, 23, "1", 5)
    + hour_rows("2025-06-30", 0, 6, "0", 5)
    + hour_rows("2025-06-30", 7, 7, "0.024", 5)
    + hour_rows("2025-06-30", 8, 23, "0", 5)
    + hour_rows("2025-07-01", 0, 23, "0.5", 5)
    + hour_rows("2025-07-02", 0, 2, "0", 5)
    + hour_rows("2025-07-02", 3, 3, "", 5)
    + hour_rows("2025-07-02", 4, 23, "0", 5)
    + hour_rows("2025-07-03", 0, 2, "0", 5)
    + hour_rows("2025-07-03", 3, 5, "", 5)
    + hour_rows("2025-07-03", 6, 23, "0", 5)
  printed = """
    No estimate: too little weather in common
      both periods saw: 5.0 °C
      days in that weather: 2 before and 2 after
      as metered: from 12.0 to 6.0, which is 6.0 kWh a day less (50.0%)
      same weather: needs 10 days from each period

    Before: 2025-06-29 to 2025-06-30, 2 days at 5.0 °C
      shape: flat
      base load: 12.0 kWh a day
      a typical day is 12.0 kWh off the line

    After: 2025-07-01 to 2025-07-03, 2 days at 5.0 °C
      shape: flat
      base load: 6.0 kWh a day
      a typical day is 6.0 kWh off the line

    Excluded 1 day with more than 2 hours missing: 0 before and 1 after.
    Filled in 1 missing hour: 0 before and 1 after.
    Kept 1 day that read 0 kWh: 0 before and 1 after.

    """
  expect_report(rows, "--change 2025-07-01", printed)
}

test "the hour that the clocks skip in spring isn't missing" with scenarios {
  rows = hour_rows("2025-03-09", 0, 1, "1", 5, "-05:00")
    + hour_rows("2025-03-09", 3, 23, "1", 5, "-04:00")
    + hour_rows("2026-03-07", 0, 23, "0.5", 5, "-05:00")
    + hour_rows("2026-03-08", 0, 1, "0.5", 5, "-05:00")
    + hour_rows("2026-03-08", 3, 9, "0.5", 5, "-04:00")
    + hour_rows("2026-03-08", 10, 10, "", 5, "-04:00")
    + hour_rows("2026-03-08", 11, 23, "0.5", 5, "-04:00")
  printed = """
    No estimate: too little weather in common
      both periods saw: 5.0 °C
      days in that weather: 1 before and 1 after
      as metered: from 24.0 to 12.0, which is 12.0 kWh a day less (50.0%)
      same weather: needs 10 days from each period

    Before: 2025-03-09 to 2025-06-30, 1 day at 5.0 °C
      shape: flat
      base load: 24.0 kWh a day
      a typical day is 0.0 kWh off the line

    After: 2025-07-01 to 2026-03-08, 1 day at 5.0 °C
      shape: flat
      base load: 12.0 kWh a day
      a typical day is 0.0 kWh off the line

    Excluded 363 days with more than 0 hours missing: 113 before and 250 after. That includes 362 days with no rows at all.

    """
  expect_report(rows, "--change 2025-07-01 --max-missing 0", printed)
}

test "an hour that's missing when the clocks go back is counted" with scenarios {
  rows = hour_rows("2026-10-31", 0, 23, "1", 5, "-04:00")
    + hour_rows("2026-11-01", 0, 0, "1", 5, "-04:00")
    + hour_rows("2026-11-01", 1, 1, "", 5, "-04:00")
    + hour_rows("2026-11-01", 1, 23, "1", 5, "-05:00")
    + hour_rows("2026-11-02", 0, 23, "1", 5, "-05:00")
  with_log(log_of(rows), () => {
    expect run_command("log.csv --change 2026-11-02 --max-missing 0").stdout
      .ends_with("\nExcluded 1 day with more than 0 hours missing: 1 before and 0 after.\n")
  })
}

test "filled hours go by each day's own length, and only in the days that are used" with scenarios {
  rows = hour_rows("2025-03-09", 0, 1, "1", 5, "-05:00")
    + hour_rows("2025-03-09", 3, 9, "1", 5, "-04:00")
    + hour_rows("2025-03-09", 10, 11, "", 5, "-04:00")
    + hour_rows("2025-03-09", 12, 23, "1", 5, "-04:00")
    + hour_rows("2025-11-02", 0, 1, "0.5", 5, "-04:00")
    + hour_rows("2025-11-02", 1, 1, "", 5, "-05:00")
    + hour_rows("2025-11-02", 2, 23, "0.5", 5, "-05:00")
    + hour_rows("2025-11-03", 0, 3, "0.5", 5, "-05:00")
    + hour_rows("2025-11-03", 4, 6, "", 5, "-05:00")
    + hour_rows("2025-11-03", 7, 23, "0.5", 5, "-05:00")
  printed = """
    No estimate: too little weather in common
      both periods saw: 5.0 °C
      days in that weather: 1 before and 1 after
      as metered: from 24.0 to 12.0, which is 12.0 kWh a day less (50.0%)
      same weather: needs 10 days from each period

    Before: 2025-03-09 to 2025-06-30, 1 day at 5.0 °C
      shape: flat
      base load: 24.0 kWh a day
      a typical day is 0.0 kWh off the line

    After: 2025-07-01 to 2025-11-03, 1 day at 5.0 °C
      shape: flat
      base load: 12.0 kWh a day
      a typical day is 0.0 kWh off the line

    Excluded 238 days with more than 2 hours missing: 113 before and 125 after. That includes 237 days with no rows at all.
    Filled in 3 missing hours: 2 before and 1 after.

    """
  expect_report(rows, "--change 2025-07-01", printed)
}
