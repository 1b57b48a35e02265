// The dates that --skip leaves out.
import server/scenarios { CommandResult, run_command }
import ../logs { day_rows, hour_rows, log_of }
import ../main { expect_report, with_log }
import ./samples { mixed_skips, rows_with_days_away, rows_with_gaps, short_log }

// Four whole days, from 2025-06-29 to 2025-07-02.
fn four_day_log() -> Text { log_of(day_rows([(5, 1.0), (5, 1.0)], [(5, 1.0), (5, 1.0)])) }

test "skipping the days away shows the saving that they hid" with scenarios {
  printed = """
    In the same weather, the home used 3.6 kWh a day less (10.0%)
      both periods saw: 0.0 to 1.0 °C, 2.0 to 4.0 °C, 5.0 to 9.0 °C
      days in that weather: 12 before and 6 after
      as metered: from 37.2 to 31.3, which is 5.9 kWh a day less (15.8%)
      same weather: from 36.4 to 32.8, which is 3.6 kWh a day less (10.0%)
      saving, with about 95% confidence: 3.6 to 3.6 kWh a day
      since the change: 21 kWh less, over 6 days

    Before: 2025-06-17 to 2025-06-30, 12 days at 0.0 to 9.0 °C
      shape: sloped, with no bend
      2.40 kWh a day more for each °C colder
      a typical day is 0.0 kWh off the line

    After: 2025-07-01 to 2025-07-06, 6 days at 0.0 to 9.0 °C
      shape: sloped, with no bend
      2.16 kWh a day more for each °C colder
      a typical day is 0.0 kWh off the line

    Skipped 2 days (2 before and 0 after): 2025-06-23..2025-06-24.
    No other day was excluded: none has more than 2 hours missing.

    """
  options = "--change 2025-07-01 --min-days 3 --skip 2025-06-23..2025-06-24"
  expect_report(rows_with_days_away(), options, printed)
}

test "a skipped date counts once, however it's named and whatever it lacks" with scenarios {
  printed = """
    No estimate: too little weather in common
      both periods saw: 5.0 °C
      days in that weather: 3 before and 2 after
      as metered: from 24.0 to 12.0, which is 12.0 kWh a day less (50.0%)
      same weather: needs 10 days from each period

    Before: 2025-06-23 to 2025-06-30, 3 days at 5.0 °C
      shape: flat
      base load: 24.0 kWh a day
      a typical day is 0.0 kWh off the line

    After: 2025-07-01 to 2025-07-05, 2 days at 5.0 °C
      shape: flat
      base load: 12.0 kWh a day
      a typical day is 0.0 kWh off the line

    Skipped 6 days (4 before and 2 after): 2025-06-26..2025-06-28, 2025-06-30..2025-07-01, 2025-07-05.
    Excluded 2 days with more than 2 hours missing: 1 before and 1 after. That includes 2 days with no rows at all.
    Filled in 3 missing hours: 1 before and 2 after.

    """
  expect_report(rows_with_gaps(), "--change 2025-07-01 {mixed_skips}", printed)
}

test "skipped days count toward no bend and no shared weather" with scenarios {
  cold = [(0, 2.0), (1, 1.9), (2, 1.8), (3, 1.7), (4, 1.6), (6, 1.4), (7, 1.3), (8, 1.2)]
  mild = [(12, 1.0), (14, 1.0), (16, 1.0), (18, 1.0), (13, 1.0)]
  rows = day_rows(cold[..] + mild, [(12, 0.9), (14, 0.9), (16, 0.9), (18, 0.9)])
  printed = """
    No estimate: too little weather in common
      both periods saw: 12.0 to 13.0 °C, 17.0 to 18.0 °C
      days in that weather: 2 before and 2 after
      as metered: from 35.8 to 21.6, which is 14.2 kWh a day less (39.6%)
      same weather: needs 3 days from each period

    Before: 2025-06-18 to 2025-06-30, 10 days at 0.0 to 18.0 °C
      shape: sloped, with no bend
      1.47 kWh a day more for each °C colder
      a typical day is 3.1 kWh off the line

    After: 2025-07-01 to 2025-07-04, 4 days at 12.0 to 18.0 °C
      shape: flat
      base load: 21.6 kWh a day
      a typical day is 0.0 kWh off the line

    Skipped 3 days (3 before and 0 after): 2025-06-27..2025-06-28, 2025-06-30.
    No other day was excluded: none has more than 2 hours missing.
    Before: a line that bends at 10.0 °C was refused, as it needs 3 days on each side.

    """
  options = "--change 2025-07-01 --min-days 3 --skip 2025-06-27..2025-06-28 --skip 2025-06-30"
  expect_report(rows, options, printed)
}

test "skipping the file's first date doesn't move the start of its period" with scenarios {
  with_log(four_day_log(), () => {
    printed = run_command("log.csv --change 2025-07-01 --skip 0000-01-01..2025-06-29").stdout
    expect printed.contains("\nBefore: 2025-06-29 to 2025-06-30, 1 day at ")
    expect printed.contains("\nSkipped 1 day (1 before and 0 after): 2025-06-29.\n")
  })
}

test "the error for an empty period says if any of its own dates were skipped" with scenarios {
  (options, ending) = each(
    (
      "2025-07-01 --skip 2025-07-01..2025-07-02",
      "after the change on 2025-07-01, with 2 days skipped",
    ),
    (
      "2025-06-30 --skip 2025-06-01..2025-06-30",
      "before the change on 2025-06-30, with 1 day skipped",
    ),
    ("2025-07-03 --skip 2025-07-02..2025-07-09", "after the change on 2025-07-03"),
  )
  with_log(four_day_log(), () => {
    expect run_command("log.csv --change {options}")
      == CommandResult { exit_code: 1, stderr: "signature: there's no complete day {ending}\n" }
  })
}

test "a skip that's wholly outside the file's dates is refused" with scenarios {
  skip = each("2024-06-29..2024-06-30", "2025-06-28", "2025-07-03..2025-07-09")
  with_log(four_day_log(), () => {
    expect run_command("log.csv --change 2025-07-01 --skip 2025-06-30 --skip {skip}")
      == CommandResult {
        exit_code: 2,
        stderr: "signature: --skip {skip} is outside the file's dates, 2025-06-29..2025-07-02\n",
      }
  })
}

test "a backward range or a bad date is refused" with scenarios {
  skip = each(
    "2025-06-30..2025-06-29",
    "2025-06-31",
    "2025-06-30..",
    "..2025-06-30",
    "2025-06-29...2025-06-30",
    "2025-06-29..2025-06-30..2025-07-01",
    "2025-06-29,2025-07-01",
  )
  with_log(four_day_log(), () => {
    result = run_command("log.csv --change 2025-07-01 --skip {skip}")
    expect result.exit_code == 2 and result.stdout == "" and result.stderr.contains("--skip")
  })
}

test "a bad row stops the run, even on a skipped date" with scenarios {
  with_log(short_log() + hour_rows("2026-01-03", 0, 0, "-999", 5), () => {
    result = run_command("log.csv --change 2026-01-04 --skip 2026-01-03")
    expect result.exit_code == 1 and result.stderr.starts_with("signature: line 71: kwh ")
  })
}
