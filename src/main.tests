// Runs the real main on a simulated machine. The tests in end_to_end/ do too, with a file for each
// subject.
import server/scenarios { CommandResult, read_file, run_command }
import ./logs { date_after, day_rows, gappy_rows, hour_rows, log_of }
import ./end_to_end/samples {
  home_log, home_report, mixed_skips, rows_with_days_away, rows_with_gaps, short_log,
}

// The machine has just one file, which is log.csv.
pub fn with_log(log: Str, scene: fn()) {
  scenarios.run(main, autostart: false, files: [("log.csv", log.bytes)], scene)
}

// Expects exactly this report, and each of its notes in the chart.
pub fn expect_report(rows: Str, options: Str, printed: Str, column: Str = "temp_c") {
  with_log(log_of(rows, column), () => {
    expect run_command("log.csv --svg chart.svg {options}") == CommandResult { stdout: printed }
    saved = read_file("chart.svg") else panic("the chart was saved")
    notes = printed.split_text("\n\n").last() else panic("a report has paragraphs")
    for note in notes.lines() { expect saved.contains(">{note}<") }
  })
}

test "the report compares the periods, and describes each" with scenarios {
  with_log(home_log(), () => {
    expect run_command("log.csv --change 2025-03-02") == CommandResult { stdout: home_report }
  })
}

test "a refused bend is named in a note" with scenarios {
  with_log(home_log(), () => {
    expect run_command("log.csv --change 2025-03-02 --min-days 15").stdout.contains(
      "Before: a line that bends at 15.0 °C and 22.0 °C was refused, as it needs 15 days on each side and between."
    )
  })
}

test "with too few shared days, there's no estimate" with scenarios {
  with_log(short_log(), () => {
    report = run_command("log.csv --change 2026-01-04").stdout
    expect report.starts_with("No estimate: too little weather in common\n")
    expect report.contains("same weather: needs 10 days from each period\n")
  })
}

test "the options are held to their ranges" with scenarios {
  with_log(short_log(), () => {
    (option, exit_code) = each(
      ("--min-days 2", 2),
      ("--min-days 3", 0),
      ("--max-missing -1", 2),
      ("--max-missing 0", 0),
      ("--max-missing 23", 0),
      ("--max-missing 24", 2),
    )
    expect run_command("log.csv --change 2026-01-04 {option}").exit_code == exit_code
  })
}

test "a line is chosen again without a refused ramp, and may then have no bend" with scenarios {
  cold = [(4, 1.14), (5, 1.18), (8, 1.1), (10, 1.08)]
  mild = [(17, 1.01), (18, 1.0), (19, 1.0), (20, 1.0), (21, 1.0), (22, 1.0), (23, 1.0), (25, 0.95)]
  hot = [(26, 1.0), (28, 1.05), (32, 1.08)]
  rows = day_rows(cold[..] + mild + hot, [(15, 1.0)])
  printed = """
    No estimate: too little weather in common
      both periods saw: no temperature
      days in that weather: 0 before and 0 after
      as metered: from 24.9 to 24.0, which is 0.9 kWh a day less (3.8%)
      same weather: needs 4 days from each period

    Before: 2025-06-16 to 2025-06-30, 15 days at 4.0 to 32.0 °C
      shape: sloped, with no bend
      0.22 kWh a day more for each °C colder
      a typical day is 1.5 kWh off the line

    After: 2025-07-01 to 2025-07-01, 1 day at 15.0 °C
      shape: flat
      base load: 24.0 kWh a day
      a typical day is 0.0 kWh off the line

    No day was excluded: none has more than 2 hours missing.
    Before: a line that bends at 18.4 °C and 25.0 °C was refused, as it needs 4 days on each side and between.

    """
  expect_report(rows, "--change 2025-07-01 --min-days 4", printed)
}

test "a bend in weather that nobody saw keeps its label, and gets a note" with scenarios {
  winter = [(0, 2.0), (1, 1.9), (2, 1.8), (3, 1.7), (4, 1.6), (5, 1.5)]
  summer = [(25, 0.9), (26, 1.0), (27, 1.1), (28, 1.2), (29, 1.3), (30, 1.4)]
  rows = day_rows(winter[..] + summer, [(3, 1.0)])
  printed = """
    No estimate: too little weather in common
      both periods saw: 3.0 °C
      days in that weather: 1 before and 1 after
      as metered: from 34.8 to 24.0, which is 10.8 kWh a day less (31.0%)
      same weather: needs 3 days from each period

    Before: 2025-06-19 to 2025-06-30, 12 days at 0.0 to 30.0 °C
      shape: one bend, from heating to cooling
      heating turns to cooling at 18.0 °C
      2.40 kWh a day more for each °C colder
      2.40 kWh a day more for each °C warmer
      a typical day is 0.0 kWh off the line

    After: 2025-07-01 to 2025-07-01, 1 day at 3.0 °C
      shape: flat
      base load: 24.0 kWh a day
      a typical day is 0.0 kWh off the line

    No day was excluded: none has more than 2 hours missing.
    Before: the bend at 18.0 °C is in weather that this period never saw.

    """
  expect_report(rows, "--change 2025-07-01 --min-days 3", printed)
}

test "a sloped line counts as 0 in the weather where it runs below zero" with scenarios {
  before = [(0, 1.2), (2, 1.0), (4, 0.8), (6, 0.6), (8, 0.4), (14, 0.0), (15, 0.0), (18, 0.0)]
  rows = day_rows(before, [(14, 0.0), (15, 0.0), (17, 0.0), (18, 0.0)])
  printed = """
    In the same weather, there's no clear change in energy use
      both periods saw: 14.0 to 16.0 °C, 17.0 to 18.0 °C
      days in that weather: 3 before and 4 after
      as metered: from 12.0 to 0.0, which is 12.0 kWh a day less (100.0%)
      same weather: from 0.9 to 0.0, which is 0.9 kWh a day less (100.0%)
      saving, with about 95% confidence: -8.2 to 10.0 kWh a day

    Before: 2025-06-23 to 2025-06-30, 8 days at 0.0 to 18.0 °C
      shape: sloped, with no bend
      1.70 kWh a day more for each °C colder
      a typical day is 2.4 kWh off the line

    After: 2025-07-01 to 2025-07-04, 4 days at 14.0 to 18.0 °C
      shape: flat
      base load: 0.0 kWh a day
      a typical day is 0.0 kWh off the line

    No day was excluded: none has more than 2 hours missing.
    Kept 7 days that read 0 kWh: 3 before and 4 after.

    """
  expect_report(rows, "--change 2025-07-01 --min-days 3", printed)
}

test "a base load that's fitted below zero is given as 0" with scenarios {
  cold = [(0, 2.7), (2, 2.34), (4, 1.98), (7, 1.6), (11, 0.8)]
  mild = [(15, 0.0), (17, 0.0), (18, 0.0), (20, 0.0), (22, 0.0)]
  rows = day_rows(cold[..] + mild, [(18, 0.05), (20, 0.05), (22, 0.05)])
  printed = """
    In the same weather, the home used 1.2 kWh a day more
      both periods saw: 18.0 to 22.0 °C
      days in that weather: 3 before and 3 after
      as metered: from 22.6 to 1.2, which is 21.4 kWh a day less (94.7%)
      same weather: from 0.0 to 1.2, which is 1.2 kWh a day more
      saving, with about 95% confidence: -1.3 to -1.1 kWh a day
      since the change: 4 kWh more, over 3 days

    Before: 2025-06-21 to 2025-06-30, 10 days at 0.0 to 22.0 °C
      shape: one bend, for heating
      heating starts below 15.4 °C
      base load: 0.0 kWh a day
      4.24 kWh a day more for each °C colder
      a typical day is 1.1 kWh off the line

    After: 2025-07-01 to 2025-07-03, 3 days at 18.0 to 22.0 °C
      shape: flat
      base load: 1.2 kWh a day
      a typical day is 0.0 kWh off the line

    No day was excluded: none has more than 2 hours missing.
    Kept 5 days that read 0 kWh: 5 before and 0 after.

    """
  expect_report(rows, "--change 2025-07-01 --min-days 3", printed)
}

test "days away are named in a note, and still used" with scenarios {
  printed = """
    In the same weather, there's no clear change in energy use
      both periods saw: 0.0 to 1.0 °C, 2.0 to 4.0 °C, 5.0 to 9.0 °C
      days in that weather: 14 before and 6 after
      as metered: from 32.6 to 31.3, which is 1.3 kWh a day less (3.8%)
      same weather: from 32.6 to 32.8, which is 0.3 kWh a day more (0.8%)
      saving, with about 95% confidence: -19.3 to 18.7 kWh a day

    Before: 2025-06-17 to 2025-06-30, 14 days at 0.0 to 9.0 °C
      shape: flat
      base load: 32.6 kWh a day
      a typical day is 12.8 kWh off the line

    After: 2025-07-01 to 2025-07-06, 6 days at 0.0 to 9.0 °C
      shape: sloped, with no bend
      2.16 kWh a day more for each °C colder
      a typical day is 0.0 kWh off the line

    No day was excluded: none has more than 2 hours missing.
    Before: kept 2 odd days, far from the line: 2025-06-23..2025-06-24.

    """
  expect_report(rows_with_days_away(), "--change 2025-07-01 --min-days 3", printed)
}

test "each period has its own note on odd days, after the others" with scenarios {
  before = List.filled(6, 1.0) + [1.9]
  var after = List.filled(26, 1.0)
  for day in [2, 4, 6, 8, 10, 13, 14] { after[day - 1] = 0.0 }
  after[20] = 3.0
  rows = day_rows(before.map(kwh => (5, kwh)), after.map(kwh => (5, kwh)))
  printed = """
    No estimate: too little weather in common
      both periods saw: 5.0 °C
      days in that weather: 7 before and 26 after
      as metered: from 27.1 to 19.4, which is 7.7 kWh a day less (28.4%)
      same weather: needs 10 days from each period

    Before: 2025-06-24 to 2025-06-30, 7 days at 5.0 °C
      shape: flat
      base load: 27.1 kWh a day
      a typical day is 7.6 kWh off the line

    After: 2025-07-01 to 2025-07-26, 26 days at 5.0 °C
      shape: flat
      base load: 19.4 kWh a day
      a typical day is 14.9 kWh off the line

    No day was excluded: none has more than 2 hours missing.
    Kept 7 days that read 0 kWh: 0 before and 7 after.
    Before: kept 1 odd day, far from the line: 2025-06-30.
    After: kept 8 odd days, far from the line: 2025-07-02, 2025-07-04, 2025-07-06, 2025-07-08, 2025-07-13..2025-07-14, and 2 more days.

    """
  expect_report(rows, "--change 2025-07-01", printed)
}

test "skipping the days away shows the saving that they hid" with scenarios {
  printed = """
    In the same weather, the home used 3.6 kWh a day less (10.0%)
      both periods saw: 0.0 to 1.0 °C, 2.0 to 4.0 °C, 5.0 to 9.0 °C
      days in that weather: 12 before and 6 after
      as metered: from 37.2 to 31.3, which is 5.9 kWh a day less (15.8%)
      same weather: from 36.4 to 32.8, which is 3.6 kWh a day less (10.0%)
      saving, with about 95% confidence: 3.6 to 3.6 kWh a day
      since the change: 21 kWh less, over 6 days

    Before: 2025-06-17 to 2025-06-30, 12 days at 0.0 to 9.0 °C
      shape: sloped, with no bend
      2.40 kWh a day more for each °C colder
      a typical day is 0.0 kWh off the line

    After: 2025-07-01 to 2025-07-06, 6 days at 0.0 to 9.0 °C
      shape: sloped, with no bend
      2.16 kWh a day more for each °C colder
      a typical day is 0.0 kWh off the line

    Skipped 2 days (2 before and 0 after): 2025-06-23..2025-06-24.
    No other day was excluded: none has more than 2 hours missing.

    """
  options = "--change 2025-07-01 --min-days 3 --skip 2025-06-23..2025-06-24"
  expect_report(rows_with_days_away(), options, printed)
}

test "a skipped date counts once, however it's named and whatever it lacks" with scenarios {
  printed = """
    No estimate: too little weather in common
      both periods saw: 5.0 °C
      days in that weather: 3 before and 2 after
      as metered: from 24.0 to 12.0, which is 12.0 kWh a day less (50.0%)
      same weather: needs 10 days from each period

    Before: 2025-06-23 to 2025-06-30, 3 days at 5.0 °C
      shape: flat
      base load: 24.0 kWh a day
      a typical day is 0.0 kWh off the line

    After: 2025-07-01 to 2025-07-05, 2 days at 5.0 °C
      shape: flat
      base load: 12.0 kWh a day
      a typical day is 0.0 kWh off the line

    Skipped 6 days (4 before and 2 after): 2025-06-26..2025-06-28, 2025-06-30..2025-07-01, 2025-07-05.
    Excluded 2 days with more than 2 hours missing: 1 before and 1 after. That includes 2 days with no rows at all.
    Filled in 3 missing hours: 1 before and 2 after.

    """
  expect_report(rows_with_gaps(), "--change 2025-07-01 {mixed_skips}", printed)
}

test "skipped days count toward no bend and no shared weather" with scenarios {
  cold = [(0, 2.0), (1, 1.9), (2, 1.8), (3, 1.7), (4, 1.6), (6, 1.4), (7, 1.3), (8, 1.2)]
  mild = [(12, 1.0), (14, 1.0), (16, 1.0), (18, 1.0), (13, 1.0)]
  rows = day_rows(cold[..] + mild, [(12, 0.9), (14, 0.9), (16, 0.9), (18, 0.9)])
  printed = """
    No estimate: too little weather in common
      both periods saw: 12.0 to 13.0 °C, 17.0 to 18.0 °C
      days in that weather: 2 before and 2 after
      as metered: from 35.8 to 21.6, which is 14.2 kWh a day less (39.6%)
      same weather: needs 3 days from each period

    Before: 2025-06-18 to 2025-06-30, 10 days at 0.0 to 18.0 °C
      shape: sloped, with no bend
      1.47 kWh a day more for each °C colder
      a typical day is 3.1 kWh off the line

    After: 2025-07-01 to 2025-07-04, 4 days at 12.0 to 18.0 °C
      shape: flat
      base load: 21.6 kWh a day
      a typical day is 0.0 kWh off the line

    Skipped 3 days (3 before and 0 after): 2025-06-27..2025-06-28, 2025-06-30.
    No other day was excluded: none has more than 2 hours missing.
    Before: a line that bends at 10.0 °C was refused, as it needs 3 days on each side.

    """
  options = "--change 2025-07-01 --min-days 3 --skip 2025-06-27..2025-06-28 --skip 2025-06-30"
  expect_report(rows, options, printed)
}

// Four whole days, from 2025-06-29 to 2025-07-02.
fn four_day_log() -> Text { log_of(day_rows([(5, 1.0), (5, 1.0)], [(5, 1.0), (5, 1.0)])) }

test "the error for an empty period says if any of its own dates were skipped" with scenarios {
  (options, ending) = each(
    (
      "2025-07-01 --skip 2025-07-01..2025-07-02",
      "after the change on 2025-07-01, with 2 days skipped",
    ),
    (
      "2025-06-30 --skip 2025-06-01..2025-06-30",
      "before the change on 2025-06-30, with 1 day skipped",
    ),
    ("2025-07-03 --skip 2025-07-02..2025-07-09", "after the change on 2025-07-03"),
  )
  with_log(four_day_log(), () => {
    expect run_command("log.csv --change {options}")
      == CommandResult { exit_code: 1, stderr: "signature: there's no complete day {ending}\n" }
  })
}

test "a skip that's wholly outside the file's dates is refused" with scenarios {
  skip = each("2024-06-29..2024-06-30", "2025-06-28", "2025-07-03..2025-07-09")
  with_log(four_day_log(), () => {
    expect run_command("log.csv --change 2025-07-01 --skip 2025-06-30 --skip {skip}")
      == CommandResult {
        exit_code: 2,
        stderr: "signature: --skip {skip} is outside the file's dates, 2025-06-29..2025-07-02\n",
      }
  })
}

test "a backward range or a bad date is refused" with scenarios {
  skip = each(
    "2025-06-30..2025-06-29",
    "2025-06-31",
    "2025-06-30..",
    "..2025-06-30",
    "2025-06-29...2025-06-30",
    "2025-06-29..2025-06-30..2025-07-01",
    "2025-06-29,2025-07-01",
  )
  with_log(four_day_log(), () => {
    result = run_command("log.csv --change 2025-07-01 --skip {skip}")
    expect result.exit_code == 2 and result.stdout == "" and result.stderr.contains("--skip")
  })
}

test "skipping the file's first date doesn't move the start of its period" with scenarios {
  with_log(four_day_log(), () => {
    printed = run_command("log.csv --change 2025-07-01 --skip 0000-01-01..2025-06-29").stdout
    expect printed.contains("\nBefore: 2025-06-29 to 2025-06-30, 1 day at ")
    expect printed.contains("\nSkipped 1 day (1 before and 0 after): 2025-06-29.\n")
  })
}

test "a bad row stops the run, even on a skipped date" with scenarios {
  with_log(short_log() + hour_rows("2026-01-03", 0, 0, "-999", 5), () => {
    result = run_command("log.csv --change 2026-01-04 --skip 2026-01-03")
    expect result.exit_code == 1 and result.stderr.starts_with("signature: line 71: kwh ")
  })
}

test "the total goes by the weather since the change" with scenarios {
  before = [(0, 2.0), (1, 1.9), (2, 1.8), (3, 1.7), (4, 1.6)][..]
    + [(5, 1.5), (6, 1.4), (7, 1.3), (8, 1.2), (9, 1.1)]
  rows = day_rows(before, [(0, 1.5), (7, 1.15), (8, 1.1), (9, 1.05), (9, 1.05), (8, 1.1)])
  printed = """
    In the same weather, the home used 4.8 kWh a day less (14.3%)
      both periods saw: 0.0 to 1.0 °C, 6.0 to 9.0 °C
      days in that weather: 6 before and 6 after
      as metered: from 37.2 to 27.8, which is 9.4 kWh a day less (25.3%)
      same weather: from 33.6 to 28.8, which is 4.8 kWh a day less (14.3%)
      saving, with about 95% confidence: 4.8 to 4.8 kWh a day
      since the change: 23 kWh less, over 6 days

    Before: 2025-06-21 to 2025-06-30, 10 days at 0.0 to 9.0 °C
      shape: sloped, with no bend
      2.40 kWh a day more for each °C colder
      a typical day is 0.0 kWh off the line

    After: 2025-07-01 to 2025-07-06, 6 days at 0.0 to 9.0 °C
      shape: sloped, with no bend
      1.20 kWh a day more for each °C colder
      a typical day is 0.0 kWh off the line

    No day was excluded: none has more than 2 hours missing.

    """
  expect_report(rows, "--change 2025-07-01 --min-days 3", printed)
}

test "skipped and excluded days add nothing to the total" with scenarios {
  // 2025-07-03 has no rows.
  logs = [("04", 2, "0.6"), ("05", 3, "0.1"), ("06", 0, "0.6"), ("07", 0, "0.6")]
  rows = day_rows(List.filled(4, (5, 1.0)), [(5, 0.6), (5, 9.0)])
    + logs.map(((day, blank, kwh)) => gappy_rows("2025-07-{day}", blank, kwh)).join("")
  printed = """
    In the same weather, the home used 9.6 kWh a day less (40.0%)
      both periods saw: 5.0 °C
      days in that weather: 4 before and 4 after
      as metered: from 24.0 to 14.4, which is 9.6 kWh a day less (40.0%)
      same weather: from 24.0 to 14.4, which is 9.6 kWh a day less (40.0%)
      saving, with about 95% confidence: 9.6 to 9.6 kWh a day
      since the change: 38 kWh less, over 4 days

    Before: 2025-06-27 to 2025-06-30, 4 days at 5.0 °C
      shape: flat
      base load: 24.0 kWh a day
      a typical day is 0.0 kWh off the line

    After: 2025-07-01 to 2025-07-07, 4 days at 5.0 °C
      shape: flat
      base load: 14.4 kWh a day
      a typical day is 0.0 kWh off the line

    Skipped 1 day (0 before and 1 after): 2025-07-02.
    Excluded 2 days with more than 2 hours missing: 0 before and 2 after. That includes 1 day with no rows at all.
    Filled in 2 missing hours: 0 before and 2 after.

    """
  options = "--change 2025-07-01 --min-days 3 --skip 2025-07-02"
  expect_report(rows, options, printed)
}

test "a rise adds up to a total that says more" with scenarios {
  before = [(30, 40.0), (32, 38.0), (34, 36.0), (36, 34.0), (38, 32.0), (40, 30.0)]
  after = [(30, 48.0), (32, 46.0), (34, 44.0), (36, 42.0), (38, 40.0), (40, 38.0), (31, 47.0)]
  rows = day_rows(before, after)
  printed = """
    In the same weather, the home used 192.0 kWh a day more (22.7%)
      both periods saw: 30.0 to 40.0 °F
      days in that weather: 6 before and 7 after
      as metered: from 840.0 to 1045.7, which is 205.7 kWh a day more (24.5%)
      same weather: from 847.4 to 1039.4, which is 192.0 kWh a day more (22.7%)
      saving, with about 95% confidence: -192.0 to -192.0 kWh a day
      since the change: 1,344 kWh more, over 7 days

    Before: 2025-06-25 to 2025-06-30, 6 days at 30.0 to 40.0 °F
      shape: sloped, with no bend
      24.00 kWh a day more for each °F colder
      a typical day is 0.0 kWh off the line

    After: 2025-07-01 to 2025-07-07, 7 days at 30.0 to 40.0 °F
      shape: sloped, with no bend
      24.00 kWh a day more for each °F colder
      a typical day is 0.0 kWh off the line

    No day was excluded: none has more than 2 hours missing.

    """
  expect_report(rows, "--change 2025-07-01 --min-days 3", printed, "temp_f")
}

test "a total that rounds to 0 is neither less nor more" with scenarios {
  rows = day_rows(List.filled(3, (5, 1.0)), List.filled(3, (5, 1.005)))
  printed = """
    In the same weather, the home used 0.1 kWh a day more (0.5%)
      both periods saw: 5.0 °C
      days in that weather: 3 before and 3 after
      as metered: from 24.0 to 24.1, which is 0.1 kWh a day more (0.5%)
      same weather: from 24.0 to 24.1, which is 0.1 kWh a day more (0.5%)
      saving, with about 95% confidence: -0.1 to -0.1 kWh a day
      since the change: 0 kWh, over 3 days

    Before: 2025-06-28 to 2025-06-30, 3 days at 5.0 °C
      shape: flat
      base load: 24.0 kWh a day
      a typical day is 0.0 kWh off the line

    After: 2025-07-01 to 2025-07-03, 3 days at 5.0 °C
      shape: flat
      base load: 24.1 kWh a day
      a typical day is 0.0 kWh off the line

    No day was excluded: none has more than 2 hours missing.

    """
  expect_report(rows, "--change 2025-07-01 --min-days 3", printed)
}

test "with no clear change, there's no total" with scenarios {
  before = [(5, 1.0), (5, 1.2), (5, 0.8), (5, 1.0)]
  rows = day_rows(before, [(5, 0.9), (5, 1.1), (5, 0.7), (5, 1.0)])
  printed = """
    In the same weather, there's no clear change in energy use
      both periods saw: 5.0 °C
      days in that weather: 4 before and 4 after
      as metered: from 24.0 to 22.2, which is 1.8 kWh a day less (7.5%)
      same weather: from 24.0 to 22.2, which is 1.8 kWh a day less (7.5%)
      saving, with about 95% confidence: -9.2 to 12.8 kWh a day

    Before: 2025-06-27 to 2025-06-30, 4 days at 5.0 °C
      shape: flat
      base load: 24.0 kWh a day
      a typical day is 3.4 kWh off the line

    After: 2025-07-01 to 2025-07-04, 4 days at 5.0 °C
      shape: flat
      base load: 22.2 kWh a day
      a typical day is 3.5 kWh off the line

    No day was excluded: none has more than 2 hours missing.

    """
  expect_report(rows, "--change 2025-07-01 --min-days 3", printed)
}

test "the total has its own direction, even against the verdict" with scenarios {
  cold = List.filled_by(12, index => [(0, 3.0), (1, 2.8), (2, 2.6)][index % 3])
  mild = [(7, 1.8), (8, 1.7), (9, 1.6), (9, 1.6), (9, 1.6), (8, 1.7)]
  before = cold + [(7, 1.6), (8, 1.4), (9, 1.2)]
  rows = day_rows(before, [(0, 2.5), (1, 2.4), (2, 2.3)][..] + mild)
  printed = """
    In the same weather, the home used 3.1 kWh a day less (5.7%)
      both periods saw: 0.0 to 3.0 °C, 6.0 to 9.0 °C
      days in that weather: 15 before and 9 after
      as metered: from 60.5 to 45.9, which is 14.6 kWh a day less (24.2%)
      same weather: from 54.2 to 51.1, which is 3.1 kWh a day less (5.7%)
      saving, with about 95% confidence: 3.1 to 3.1 kWh a day
      since the change: 19 kWh more, over 9 days

    Before: 2025-06-16 to 2025-06-30, 15 days at 0.0 to 9.0 °C
      shape: sloped, with no bend
      4.80 kWh a day more for each °C colder
      a typical day is 0.0 kWh off the line

    After: 2025-07-01 to 2025-07-09, 9 days at 0.0 to 9.0 °C
      shape: sloped, with no bend
      2.40 kWh a day more for each °C colder
      a typical day is 0.0 kWh off the line

    No day was excluded: none has more than 2 hours missing.

    """
  expect_report(rows, "--change 2025-07-01 --min-days 3", printed)
}

test "an odd day counts toward the total, whose numbers have commas" with scenarios {
  // Each of the 1,000 dates of After has one row.
  var rows = day_rows(List.filled(10, (5, 1.0)), [])
  for index in 0..1000 {
    kwh = if index == 9 { "11" } else { "0.9" }
    rows.add(hour_rows(date_after("2025-07-01", index), 0, 0, kwh, 5))
  }

  printed = """
    In the same weather, the home used 2.2 kWh a day less (9.0%)
      both periods saw: 5.0 °C
      days in that weather: 10 before and 1000 after
      as metered: from 24.0 to 21.8, which is 2.2 kWh a day less (9.0%)
      same weather: from 24.0 to 21.8, which is 2.2 kWh a day less (9.0%)
      saving, with about 95% confidence: 1.7 to 2.6 kWh a day
      since the change: 2,158 kWh less, over 1,000 days

    Before: 2025-06-21 to 2025-06-30, 10 days at 5.0 °C
      shape: flat
      base load: 24.0 kWh a day
      a typical day is 0.0 kWh off the line

    After: 2025-07-01 to 2028-03-26, 1,000 days at 5.0 °C
      shape: flat
      base load: 21.8 kWh a day
      a typical day is 7.7 kWh off the line

    No day was excluded: none has more than 23 hours missing.
    Filled in 23,000 missing hours: 0 before and 23,000 after.
    After: kept 1 odd day, far from the line: 2025-07-10.

    """
  expect_report(rows, "--change 2025-07-01 --max-missing 23", printed)
}

test "losing every other day doesn't make the answer surer" with scenarios {
  // The habits last for four readings, which are on every other date.
  var rows = ""
  for index in 0..32 {
    habits = if index < 16 { ["1.1", "0.9"] } else { ["0.98", "0.78"] }
    rows.add(hour_rows(date_after("2025-05-30", 2 * index), 0, 23, habits[index / 4 % 2], 5))
  }

  printed = """
    In the same weather, there's no clear change in energy use
      both periods saw: 5.0 °C
      days in that weather: 16 before and 16 after
      as metered: from 24.0 to 21.1, which is 2.9 kWh a day less (12.0%)
      same weather: from 24.0 to 21.1, which is 2.9 kWh a day less (12.0%)
      saving, with about 95% confidence: -2.2 to 7.9 kWh a day

    Before: 2025-05-30 to 2025-06-30, 16 days at 5.0 °C
      shape: flat
      base load: 24.0 kWh a day
      a typical day is 2.4 kWh off the line

    After: 2025-07-01 to 2025-07-31, 16 days at 5.0 °C
      shape: flat
      base load: 21.1 kWh a day
      a typical day is 2.4 kWh off the line

    Excluded 31 days with more than 2 hours missing: 16 before and 15 after. That includes 31 days with no rows at all.

    """
  expect_report(rows, "--change 2025-07-01", printed)
}

// A day at each degree, for a home that heats below 14 °C and cools above 21 °C. It uses `share` of
// its usual energy.
fn steady_days(coldest: Int, warmest: Int, share: F64 = 1.0) -> List<(Int, F64)> {
  List.filled_by(warmest - coldest + 1, index => {
    degrees = coldest + index
    (degrees, share * (0.5 + 0.1 * F64(max(14 - degrees, 0)) + 0.15 * F64(max(degrees - 21, 0))))
  })
}

test "five hot days don't hide a saving, if After never saw such weather" with scenarios {
  wave = [(25, 1.1), (27, 1.4), (29, 1.7), (28, 1.55), (26, 1.25)]
  (usual, thrifty) = (steady_days(0, 20), steady_days(0, 20, 0.9))
  rows = day_rows(usual + usual + wave, thrifty + thrifty)
  printed = """
    In the same weather, the home used 2.4 kWh a day less (10.0%)
      both periods saw: 0.0 to 20.0 °C
      days in that weather: 42 before and 42 after
      as metered: from 25.0 to 21.6, which is 3.4 kWh a day less (13.7%)
      same weather: from 24.0 to 21.6, which is 2.4 kWh a day less (10.0%)
      saving, with about 95% confidence: 2.4 to 2.4 kWh a day
      since the change: 101 kWh less, over 42 days

    Before: 2025-05-15 to 2025-06-30, 47 days at 0.0 to 29.0 °C
      shape: one bend, for heating
      heating starts below 14.0 °C
      base load: 12.0 kWh a day
      2.40 kWh a day more for each °C colder
      a typical day is 7.2 kWh off the line

    After: 2025-07-01 to 2025-08-11, 42 days at 0.0 to 20.0 °C
      shape: one bend, for heating
      heating starts below 14.0 °C
      base load: 10.8 kWh a day
      2.16 kWh a day more for each °C colder
      a typical day is 0.0 kWh off the line

    No day was excluded: none has more than 2 hours missing.
    Before: a line that bends at 14.0 °C and 21.0 °C was refused, as it needs 10 days on each side and between.
    Before: kept 5 odd days, far from the line: 2025-06-26..2025-06-30.

    """
  expect_report(rows, "--change 2025-07-01", printed)
}

test "a refused start of heating doesn't come back as a turn to cooling" with scenarios {
  cool = [9, 10, 11, 12, 12, 13, 13, 14, 14, 15]
  before = cool.map(degrees => (degrees, 0.5 + 0.125 * F64(15 - degrees)))
    + List.filled_by(80, index => (16 + index % 10, 0.5))
  rows = day_rows(before, List.filled_by(10, index => (16 + index, 0.45)))
  printed = """
    In the same weather, the home used 1.2 kWh a day less (10.0%)
      both periods saw: 16.0 to 25.0 °C
      days in that weather: 80 before and 10 after
      as metered: from 12.9 to 10.8, which is 2.1 kWh a day less (16.3%)
      same weather: from 12.0 to 10.8, which is 1.2 kWh a day less (10.0%)
      saving, with about 95% confidence: 1.2 to 1.2 kWh a day
      since the change: 12 kWh less, over 10 days

    Before: 2025-04-02 to 2025-06-30, 90 days at 9.0 to 25.0 °C
      shape: flat
      base load: 12.0 kWh a day
      a typical day is 3.2 kWh off the line

    After: 2025-07-01 to 2025-07-10, 10 days at 16.0 to 25.0 °C
      shape: flat
      base load: 10.8 kWh a day
      a typical day is 0.0 kWh off the line

    No day was excluded: none has more than 2 hours missing.
    Before: a line that bends at 15.0 °C was refused, as it needs 10 days on each side.
    Before: kept 5 odd days, far from the line: 2025-04-02..2025-04-06.

    """
  expect_report(rows, "--change 2025-07-01", printed)
}

test "a winter's few mild days aren't set aside" with scenarios {
  winter = List.filled_by(15, index => (index - 5, 3.0 - 0.125 * F64(index)))
  mild = List.filled_by(15, index => (16 + index % 5, 0.5))
  rows = day_rows(winter + mild[..5] + [(20, 0.5)], winter + mild)
  printed = """
    In the same weather, there's no clear change in energy use
      both periods saw: -5.0 to 10.0 °C, 15.0 to 20.0 °C
      days in that weather: 21 before and 30 after
      as metered: from 39.9 to 31.5, which is 8.4 kWh a day less (21.0%)
      same weather: from 35.0 to 34.9, which is 0.0 kWh a day less (0.1%)
      saving, with about 95% confidence: -19.5 to 19.5 kWh a day

    Before: 2025-06-10 to 2025-06-30, 21 days at -5.0 to 20.0 °C
      shape: sloped, with no bend
      2.48 kWh a day more for each °C colder
      a typical day is 2.8 kWh off the line

    After: 2025-07-01 to 2025-07-30, 30 days at -5.0 to 20.0 °C
      shape: one bend, for heating
      heating starts below 15.0 °C
      base load: 12.0 kWh a day
      3.00 kWh a day more for each °C colder
      a typical day is 0.0 kWh off the line

    No day was excluded: none has more than 2 hours missing.
    Before: a line that bends at 15.0 °C was refused, as it needs 10 days on each side.

    """
  expect_report(rows, "--change 2025-07-01", printed)
}

// A home that saves 10%, with some `extreme` days in the middle of Before.
fn rows_around(extreme: [(Int, F64)]) -> Text {
  (usual, thrifty) = (steady_days(9, 28), steady_days(9, 28, 0.9))
  day_rows(usual + extreme + usual, thrifty + thrifty)
}

test "a cold snap leaves both bends, and the saving" with scenarios {
  rows = rows_around([(0, 7.9), (-3, 14.2), (-5, 18.4), (-2, 12.1)])
  printed = """
    In the same weather, the home used 1.9 kWh a day less (10.0%)
      both periods saw: 9.0 to 28.0 °C
      days in that weather: 40 before and 40 after
      as metered: from 45.8 to 17.0, which is 28.9 kWh a day less (63.0%)
      same weather: from 18.8 to 17.0, which is 1.9 kWh a day less (10.0%)
      saving, with about 95% confidence: 1.9 to 1.9 kWh a day
      since the change: 75 kWh less, over 40 days

    Before: 2025-05-18 to 2025-06-30, 44 days at -5.0 to 28.0 °C
      shape: two bends, for heating and cooling
      heating starts below 14.0 °C
      cooling starts above 21.0 °C
      base load: 12.0 kWh a day
      2.40 kWh a day more for each °C colder
      3.60 kWh a day more for each °C warmer
      a typical day is 83.8 kWh off the line

    After: 2025-07-01 to 2025-08-09, 40 days at 9.0 to 28.0 °C
      shape: two bends, for heating and cooling
      heating starts below 14.0 °C
      cooling starts above 21.0 °C
      base load: 10.8 kWh a day
      2.16 kWh a day more for each °C colder
      3.24 kWh a day more for each °C warmer
      a typical day is 0.0 kWh off the line

    No day was excluded: none has more than 2 hours missing.
    Before: a line that bends at 3.5 °C and 21.8 °C was refused, as it needs 10 days on each side and between.
    Before: kept 4 odd days, far from the line: 2025-06-07..2025-06-10.

    """
  expect_report(rows, "--change 2025-07-01", printed)
}

test "one faulty cold day leaves both bends, and the saving" with scenarios {
  printed = """
    In the same weather, the home used 1.9 kWh a day less (10.0%)
      both periods saw: 9.0 to 28.0 °C
      days in that weather: 40 before and 40 after
      as metered: from 25.4 to 17.0, which is 8.4 kWh a day less (33.3%)
      same weather: from 18.8 to 17.0, which is 1.9 kWh a day less (10.0%)
      saving, with about 95% confidence: 1.9 to 1.9 kWh a day
      since the change: 75 kWh less, over 40 days

    Before: 2025-05-21 to 2025-06-30, 41 days at 7.0 to 28.0 °C
      shape: two bends, for heating and cooling
      heating starts below 14.0 °C
      cooling starts above 21.0 °C
      base load: 12.0 kWh a day
      2.40 kWh a day more for each °C colder
      3.60 kWh a day more for each °C warmer
      a typical day is 40.5 kWh off the line

    After: 2025-07-01 to 2025-08-09, 40 days at 9.0 to 28.0 °C
      shape: two bends, for heating and cooling
      heating starts below 14.0 °C
      cooling starts above 21.0 °C
      base load: 10.8 kWh a day
      2.16 kWh a day more for each °C colder
      3.24 kWh a day more for each °C warmer
      a typical day is 0.0 kWh off the line

    No day was excluded: none has more than 2 hours missing.
    Before: a line that bends at 9.1 °C and 21.5 °C was refused, as it needs 10 days on each side and between.
    Before: kept 1 odd day, far from the line: 2025-06-10.

    """
  expect_report(rows_around([(7, 12.0)]), "--change 2025-07-01", printed)
}
