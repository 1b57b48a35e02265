// The total since the change.
import server/scenarios
import ../logs { date_after, day_rows, gappy_rows, hour_rows }
import ../main { expect_report }

test "the total goes by the weather since the change" with scenarios {
  before = [(0, 2.0), (1, 1.9), (2, 1.8), (3, 1.7), (4, 1.6)][..]
    + [(5, 1.5), (6, 1.4), (7, 1.3), (8, 1.2), (9, 1.1)]
  rows = day_rows(before, [(0, 1.5), (7, 1.15), (8, 1.1), (9, 1.05), (9, 1.05), (8, 1.1)])
  printed = """
    In the same weather, the home used 4.8 kWh a day less (14.3%)
      both periods saw: 0.0 to 1.0 °C, 6.0 to 9.0 °C
      days in that weather: 6 before and 6 after
      as metered: from 37.2 to 27.8, which is 9.4 kWh a day less (25.3%)
      same weather: from 33.6 to 28.8, which is 4.8 kWh a day less (14.3%)
      saving, with about 95% confidence: 4.8 to 4.8 kWh a day
      since the change: 23 kWh less, over 6 days

    Before: 2025-06-21 to 2025-06-30, 10 days at 0.0 to 9.0 °C
      shape: sloped, with no bend
      2.40 kWh a day more for each °C colder
      a typical day is 0.0 kWh off the line

    After: 2025-07-01 to 2025-07-06, 6 days at 0.0 to 9.0 °C
      shape: sloped, with no bend
      1.20 kWh a day more for each °C colder
      a typical day is 0.0 kWh off the line

    No day was excluded: none has more than 2 hours missing.

    """
  expect_report(rows, "--change 2025-07-01 --min-days 3", printed)
}

test "a rise adds up to a total that says more" with scenarios {
  before = [(30, 40.0), (32, 38.0), (34, 36.0), (36, 34.0), (38, 32.0), (40, 30.0)]
  after = [(30, 48.0), (32, 46.0), (34, 44.0), (36, 42.0), (38, 40.0), (40, 38.0), (31, 47.0)]
  rows = day_rows(before, after)
  printed = """
    In the same weather, the home used 192.0 kWh a day more (22.7%)
      both periods saw: 30.0 to 40.0 °F
      days in that weather: 6 before and 7 after
      as metered: from 840.0 to 1045.7, which is 205.7 kWh a day more (24.5%)
      same weather: from 847.4 to 1039.4, which is 192.0 kWh a day more (22.7%)
      saving, with about 95% confidence: -192.0 to -192.0 kWh a day
      since the change: 1,344 kWh more, over 7 days

    Before: 2025-06-25 to 2025-06-30, 6 days at 30.0 to 40.0 °F
      shape: sloped, with no bend
      24.00 kWh a day more for each °F colder
      a typical day is 0.0 kWh off the line

    After: 2025-07-01 to 2025-07-07, 7 days at 30.0 to 40.0 °F
      shape: sloped, with no bend
      24.00 kWh a day more for each °F colder
      a typical day is 0.0 kWh off the line

    No day was excluded: none has more than 2 hours missing.

    """
  expect_report(rows, "--change 2025-07-01 --min-days 3", printed, "temp_f")
}

test "the total has its own direction, even against the verdict" with scenarios {
  cold = List.filled_by(12, index => [(0, 3.0), (1, 2.8), (2, 2.6)][index % 3])
  mild = [(7, 1.8), (8, 1.7), (9, 1.6), (9, 1.6), (9, 1.6), (8, 1.7)]
  before = cold + [(7, 1.6), (8, 1.4), (9, 1.2)]
  rows = day_rows(before, [(0, 2.5), (1, 2.4), (2, 2.3)][..] + mild)
  printed = """
    In the same weather, the home used 3.1 kWh a day less (5.7%)
      both periods saw: 0.0 to 3.0 °C, 6.0 to 9.0 °C
      days in that weather: 15 before and 9 after
      as metered: from 60.5 to 45.9, which is 14.6 kWh a day less (24.2%)
      same weather: from 54.2 to 51.1, which is 3.1 kWh a day less (5.7%)
      saving, with about 95% confidence: 3.1 to 3.1 kWh a day
      since the change: 19 kWh more, over 9 days

    Before: 2025-06-16 to 2025-06-30, 15 days at 0.0 to 9.0 °C
      shape: sloped, with no bend
      4.80 kWh a day more for each °C colder
      a typical day is 0.0 kWh off the line

    After: 2025-07-01 to 2025-07-09, 9 days at 0.0 to 9.0 °C
      shape: sloped, with no bend
      2.40 kWh a day more for each °C colder
      a typical day is 0.0 kWh off the line

    No day was excluded: none has more than 2 hours missing.

    """
  expect_report(rows, "--change 2025-07-01 --min-days 3", printed)
}

test "a total that rounds to 0 is neither less nor more" with scenarios {
  rows = day_rows(List.filled(3, (5, 1.0)), List.filled(3, (5, 1.005)))
  printed = """
    In the same weather, the home used 0.1 kWh a day more (0.5%)
      both periods saw: 5.0 °C
      days in that weather: 3 before and 3 after
      as metered: from 24.0 to 24.1, which is 0.1 kWh a day more (0.5%)
      same weather: from 24.0 to 24.1, which is 0.1 kWh a day more (0.5%)
      saving, with about 95% confidence: -0.1 to -0.1 kWh a day
      since the change: 0 kWh, over 3 days

    Before: 2025-06-28 to 2025-06-30, 3 days at 5.0 °C
      shape: flat
      base load: 24.0 kWh a day
      a typical day is 0.0 kWh off the line

    After: 2025-07-01 to 2025-07-03, 3 days at 5.0 °C
      shape: flat
      base load: 24.1 kWh a day
      a typical day is 0.0 kWh off the line

    No day was excluded: none has more than 2 hours missing.

    """
  expect_report(rows, "--change 2025-07-01 --min-days 3", printed)
}

test "with no clear change, there's no total" with scenarios {
  before = [(5, 1.0), (5, 1.2), (5, 0.8), (5, 1.0)]
  rows = day_rows(before, [(5, 0.9), (5, 1.1), (5, 0.7), (5, 1.0)])
  printed = """
    In the same weather, there's no clear change in energy use
      both periods saw: 5.0 °C
      days in that weather: 4 before and 4 after
      as metered: from 24.0 to 22.2, which is 1.8 kWh a day less (7.5%)
      same weather: from 24.0 to 22.2, which is 1.8 kWh a day less (7.5%)
      saving, with about 95% confidence: -9.2 to 12.8 kWh a day

    Before: 2025-06-27 to 2025-06-30, 4 days at 5.0 °C
      shape: flat
      base load: 24.0 kWh a day
      a typical day is 3.4 kWh off the line

    After: 2025-07-01 to 2025-07-04, 4 days at 5.0 °C
      shape: flat
      base load: 22.2 kWh a day
      a typical day is 3.5 kWh off the line

    No day was excluded: none has more than 2 hours missing.

    """
  expect_report(rows, "--change 2025-07-01 --min-days 3", printed)
}

test "skipped and excluded days add nothing to the total" with scenarios {
  // 2025-07-03 has no rows.
  logs = [("04", 2, "0.6"), ("05", 3, "0.1"), ("06", 0, "0.6"), ("07", 0, "0.6")]
  rows = day_rows(List.filled(4, (5, 1.0)), [(5, 0.6), (5, 9.0)])
    + logs.map(((day, blank, kwh)) => gappy_rows("2025-07-{day}", blank, kwh)).join("")
  printed = """
    In the same weather, the home used 9.6 kWh a day less (40.0%)
      both periods saw: 5.0 °C
      days in that weather: 4 before and 4 after
      as metered: from 24.0 to 14.4, which is 9.6 kWh a day less (40.0%)
      same weather: from 24.0 to 14.4, which is 9.6 kWh a day less (40.0%)
      saving, with about 95% confidence: 9.6 to 9.6 kWh a day
      since the change: 38 kWh less, over 4 days

    Before: 2025-06-27 to 2025-06-30, 4 days at 5.0 °C
      shape: flat
      base load: 24.0 kWh a day
      a typical day is 0.0 kWh off the line

    After: 2025-07-01 to 2025-07-07, 4 days at 5.0 °C
      shape: flat
      base load: 14.4 kWh a day
      a typical day is 0.0 kWh off the line

    Skipped 1 day (0 before and 1 after): 2025-07-02.
    Excluded 2 days with more than 2 hours missing: 0 before and 2 after. That includes 1 day with no rows at all.
    Filled in 2 missing hours: 0 before and 2 after.

    """
  options = "--change 2025-07-01 --min-days 3 --skip 2025-07-02"
  expect_report(rows, options, printed)
}

test "an odd day counts toward the total, whose numbers have commas" with scenarios {
  // Each of the 1,000 dates of After has one row.
  var rows = day_rows(List.filled(10, (5, 1.0)), [])
  for index in 0..1000 {
    kwh = if index == 9 { "11" } else { "0.9" }
    rows.add(hour_rows(date_after("2025-07-01", index), 0, 0, kwh, 5))
  }

  printed = """
    In the same weather, the home used 2.2 kWh a day less (9.0%)
      both periods saw: 5.0 °C
      days in that weather: 10 before and 1000 after
      as metered: from 24.0 to 21.8, which is 2.2 kWh a day less (9.0%)
      same weather: from 24.0 to 21.8, which is 2.2 kWh a day less (9.0%)
      saving, with about 95% confidence: 1.7 to 2.6 kWh a day
      since the change: 2,158 kWh less, over 1,000 days

    Before: 2025-06-21 to 2025-06-30, 10 days at 5.0 °C
      shape: flat
      base load: 24.0 kWh a day
      a typical day is 0.0 kWh off the line

    After: 2025-07-01 to 2028-03-26, 1,000 days at 5.0 °C
      shape: flat
      base load: 21.8 kWh a day
      a typical day is 7.7 kWh off the line

    No day was excluded: none has more than 23 hours missing.
    Filled in 23,000 missing hours: 0 before and 23,000 after.
    After: kept 1 odd day, far from the line: 2025-07-10.

    """
  expect_report(rows, "--change 2025-07-01 --max-missing 23", printed)
}
