// The shape of each line, its bends, and the floor at zero.
import server/scenarios { run_command }
import ../logs { day_rows }
import ../main { expect_report, with_log }
import ./samples { home_log }

test "a home that only cools gets one bend, for cooling" with scenarios {
  before = List.filled_by(12, index => (16 + index, 0.5 + 0.15 * F64(max(index - 5, 0))))
  after = List.filled_by(13, index => (17 + index, 0.4 + 0.12 * F64(max(index - 4, 0))))
  printed = """
    In the same weather, the home used 3.8 kWh a day less (20.0%)
      both periods saw: 17.0 to 27.0 °C
      days in that weather: 11 before and 11 after
      as metered: from 18.3 to 17.6, which is 0.7 kWh a day less (4.0%)
      same weather: from 18.9 to 15.1, which is 3.8 kWh a day less (20.0%)
      saving, with about 95% confidence: 3.8 to 3.8 kWh a day
      since the change: 42 kWh less, over 11 days

    Before: 2025-06-19 to 2025-06-30, 12 days at 16.0 to 27.0 °C
      shape: one bend, for cooling
      cooling starts above 21.0 °C
      base load: 12.0 kWh a day
      3.60 kWh a day more for each °C warmer
      a typical day is 0.0 kWh off the line

    After: 2025-07-01 to 2025-07-13, 13 days at 17.0 to 29.0 °C
      shape: one bend, for cooling
      cooling starts above 21.0 °C
      base load: 9.6 kWh a day
      2.88 kWh a day more for each °C warmer
      a typical day is 0.0 kWh off the line

    No day was excluded: none has more than 2 hours missing.

    """
  expect_report(day_rows(before, after), "--change 2025-07-01 --min-days 4", printed)
}

test "a refused bend is named in a note" with scenarios {
  with_log(home_log(), () => {
    expect run_command("log.csv --change 2025-03-02 --min-days 15").stdout.contains(
      "Before: a line that bends at 15.0 °C and 22.0 °C was refused, as it needs 15 days on each side and between."
    )
  })
}

test "a winter's few mild days aren't set aside" with scenarios {
  winter = List.filled_by(15, index => (index - 5, 3.0 - 0.125 * F64(index)))
  mild = List.filled_by(15, index => (16 + index % 5, 0.5))
  rows = day_rows(winter + mild[..5] + [(20, 0.5)], winter + mild)
  printed = """
    In the same weather, there's no clear change in energy use
      both periods saw: -5.0 to 10.0 °C, 15.0 to 20.0 °C
      days in that weather: 21 before and 30 after
      as metered: from 39.9 to 31.5, which is 8.4 kWh a day less (21.0%)
      same weather: from 35.0 to 34.9, which is 0.0 kWh a day less (0.1%)
      saving, with about 95% confidence: -19.5 to 19.5 kWh a day

    Before: 2025-06-10 to 2025-06-30, 21 days at -5.0 to 20.0 °C
      shape: sloped, with no bend
      2.48 kWh a day more for each °C colder
      a typical day is 2.8 kWh off the line

    After: 2025-07-01 to 2025-07-30, 30 days at -5.0 to 20.0 °C
      shape: one bend, for heating
      heating starts below 15.0 °C
      base load: 12.0 kWh a day
      3.00 kWh a day more for each °C colder
      a typical day is 0.0 kWh off the line

    No day was excluded: none has more than 2 hours missing.
    Before: a line that bends at 15.0 °C was refused, as it needs 10 days on each side.

    """
  expect_report(rows, "--change 2025-07-01", printed)
}

test "a line has no bend if one lacks days, and no more can be set aside" with scenarios {
  // Setting the two cold days aside leaves a start of cooling, with only 6 days above it.
  mild = [16, 17, 17, 19, 20, 21].map(degrees => (degrees, 0.5))
  hot = [(22, 0.6), (22, 0.6), (22, 0.6), (23, 0.7), (23, 0.7), (25, 0.9)]
  rows = day_rows([(7, 2.1), (13, 0.9)][..] + mild + hot, [(18, 0.5)])
  printed = """
    No estimate: too little weather in common
      both periods saw: 18.0 °C
      days in that weather: 0 before and 1 after
      as metered: from 17.3 to 12.0, which is 5.3 kWh a day less (30.7%)
      same weather: needs 7 days from each period

    Before: 2025-06-17 to 2025-06-30, 14 days at 7.0 to 25.0 °C
      shape: sloped, with no bend
      0.87 kWh a day more for each °C warmer
      a typical day is 13.5 kWh off the line

    After: 2025-07-01 to 2025-07-01, 1 day at 18.0 °C
      shape: flat
      base load: 12.0 kWh a day
      a typical day is 0.0 kWh off the line

    No day was excluded: none has more than 2 hours missing.
    Before: a line that bends at 15.5 °C was refused, as it needs 7 days on each side.
    Before: kept 2 odd days, far from the line: 2025-06-17..2025-06-18.

    """
  expect_report(rows, "--change 2025-07-01 --min-days 7", printed)
}

test "a bend in weather that nobody saw keeps its label, and gets a note" with scenarios {
  winter = [(0, 2.0), (1, 1.9), (2, 1.8), (3, 1.7), (4, 1.6), (5, 1.5)]
  summer = [(25, 0.9), (26, 1.0), (27, 1.1), (28, 1.2), (29, 1.3), (30, 1.4)]
  rows = day_rows(winter[..] + summer, [(3, 1.0)])
  printed = """
    No estimate: too little weather in common
      both periods saw: 3.0 °C
      days in that weather: 1 before and 1 after
      as metered: from 34.8 to 24.0, which is 10.8 kWh a day less (31.0%)
      same weather: needs 3 days from each period

    Before: 2025-06-19 to 2025-06-30, 12 days at 0.0 to 30.0 °C
      shape: one bend, from heating to cooling
      heating turns to cooling at 18.0 °C
      2.40 kWh a day more for each °C colder
      2.40 kWh a day more for each °C warmer
      a typical day is 0.0 kWh off the line

    After: 2025-07-01 to 2025-07-01, 1 day at 3.0 °C
      shape: flat
      base load: 24.0 kWh a day
      a typical day is 0.0 kWh off the line

    No day was excluded: none has more than 2 hours missing.
    Before: the bend at 18.0 °C is in weather that this period never saw.

    """
  expect_report(rows, "--change 2025-07-01 --min-days 3", printed)
}

test "a sloped line counts as 0 in the weather where it runs below zero" with scenarios {
  before = [(0, 1.2), (2, 1.0), (4, 0.8), (6, 0.6), (8, 0.4), (14, 0.0), (15, 0.0), (18, 0.0)]
  rows = day_rows(before, [(14, 0.0), (15, 0.0), (17, 0.0), (18, 0.0)])
  printed = """
    In the same weather, there's no clear change in energy use
      both periods saw: 14.0 to 16.0 °C, 17.0 to 18.0 °C
      days in that weather: 3 before and 4 after
      as metered: from 12.0 to 0.0, which is 12.0 kWh a day less (100.0%)
      same weather: from 0.9 to 0.0, which is 0.9 kWh a day less (100.0%)
      saving, with about 95% confidence: -8.2 to 10.0 kWh a day

    Before: 2025-06-23 to 2025-06-30, 8 days at 0.0 to 18.0 °C
      shape: sloped, with no bend
      1.70 kWh a day more for each °C colder
      a typical day is 2.4 kWh off the line

    After: 2025-07-01 to 2025-07-04, 4 days at 14.0 to 18.0 °C
      shape: flat
      base load: 0.0 kWh a day
      a typical day is 0.0 kWh off the line

    No day was excluded: none has more than 2 hours missing.
    Kept 7 days that read 0 kWh: 3 before and 4 after.

    """
  expect_report(rows, "--change 2025-07-01 --min-days 3", printed)
}

test "a base load that's fitted below zero is given as 0" with scenarios {
  cold = [(0, 2.7), (2, 2.34), (4, 1.98), (7, 1.6), (11, 0.8)]
  mild = [(15, 0.0), (17, 0.0), (18, 0.0), (20, 0.0), (22, 0.0)]
  rows = day_rows(cold[..] + mild, [(18, 0.05), (20, 0.05), (22, 0.05)])
  printed = """
    In the same weather, the home used 1.2 kWh a day more
      both periods saw: 18.0 to 22.0 °C
      days in that weather: 3 before and 3 after
      as metered: from 22.6 to 1.2, which is 21.4 kWh a day less (94.7%)
      same weather: from 0.0 to 1.2, which is 1.2 kWh a day more
      saving, with about 95% confidence: -1.3 to -1.1 kWh a day
      since the change: 4 kWh more, over 3 days

    Before: 2025-06-21 to 2025-06-30, 10 days at 0.0 to 22.0 °C
      shape: one bend, for heating
      heating starts below 15.4 °C
      base load: 0.0 kWh a day
      4.24 kWh a day more for each °C colder
      a typical day is 1.1 kWh off the line

    After: 2025-07-01 to 2025-07-03, 3 days at 18.0 to 22.0 °C
      shape: flat
      base load: 1.2 kWh a day
      a typical day is 0.0 kWh off the line

    No day was excluded: none has more than 2 hours missing.
    Kept 5 days that read 0 kWh: 5 before and 0 after.

    """
  expect_report(rows, "--change 2025-07-01 --min-days 3", printed)
}
