// The days on a refused ramp, which the line is chosen without.
import server/scenarios
import ../logs { day_rows }
import ../main { expect_report }

// A day at each degree, for a home that heats below 14 °C and cools above 21 °C. It uses `share` of
// its usual energy.
fn steady_days(coldest: Int, warmest: Int, share: F64 = 1.0) -> List<(Int, F64)> {
  List.filled_by(warmest - coldest + 1, index => {
    degrees = coldest + index
    (degrees, share * (0.5 + 0.1 * F64(max(14 - degrees, 0)) + 0.15 * F64(max(degrees - 21, 0))))
  })
}

// A home that saves 10%, with some `extreme` days in the middle of Before.
fn rows_around(extreme: [(Int, F64)]) -> Text {
  (usual, thrifty) = (steady_days(9, 28), steady_days(9, 28, 0.9))
  day_rows(usual + extreme + usual, thrifty + thrifty)
}

test "a cold snap leaves both bends, and the saving" with scenarios {
  rows = rows_around([(0, 7.9), (-3, 14.2), (-5, 18.4), (-2, 12.1)])
  printed = """
    In the same weather, the home used 1.9 kWh a day less (10.0%)
      both periods saw: 9.0 to 28.0 °C
      days in that weather: 40 before and 40 after
      as metered: from 45.8 to 17.0, which is 28.9 kWh a day less (63.0%)
      same weather: from 18.8 to 17.0, which is 1.9 kWh a day less (10.0%)
      saving, with about 95% confidence: 1.9 to 1.9 kWh a day
      since the change: 75 kWh less, over 40 days

    Before: 2025-05-18 to 2025-06-30, 44 days at -5.0 to 28.0 °C
      shape: two bends, for heating and cooling
      heating starts below 14.0 °C
      cooling starts above 21.0 °C
      base load: 12.0 kWh a day
      2.40 kWh a day more for each °C colder
      3.60 kWh a day more for each °C warmer
      a typical day is 83.8 kWh off the line

    After: 2025-07-01 to 2025-08-09, 40 days at 9.0 to 28.0 °C
      shape: two bends, for heating and cooling
      heating starts below 14.0 °C
      cooling starts above 21.0 °C
      base load: 10.8 kWh a day
      2.16 kWh a day more for each °C colder
      3.24 kWh a day more for each °C warmer
      a typical day is 0.0 kWh off the line

    No day was excluded: none has more than 2 hours missing.
    Before: a line that bends at 3.5 °C and 21.8 °C was refused, as it needs 10 days on each side and between.
    Before: kept 4 odd days, far from the line: 2025-06-07..2025-06-10.

    """
  expect_report(rows, "--change 2025-07-01", printed)
}

test "one faulty cold day leaves both bends, and the saving" with scenarios {
  printed = """
    In the same weather, the home used 1.9 kWh a day less (10.0%)
      both periods saw: 9.0 to 28.0 °C
      days in that weather: 40 before and 40 after
      as metered: from 25.4 to 17.0, which is 8.4 kWh a day less (33.3%)
      same weather: from 18.8 to 17.0, which is 1.9 kWh a day less (10.0%)
      saving, with about 95% confidence: 1.9 to 1.9 kWh a day
      since the change: 75 kWh less, over 40 days

    Before: 2025-05-21 to 2025-06-30, 41 days at 7.0 to 28.0 °C
      shape: two bends, for heating and cooling
      heating starts below 14.0 °C
      cooling starts above 21.0 °C
      base load: 12.0 kWh a day
      2.40 kWh a day more for each °C colder
      3.60 kWh a day more for each °C warmer
      a typical day is 40.5 kWh off the line

    After: 2025-07-01 to 2025-08-09, 40 days at 9.0 to 28.0 °C
      shape: two bends, for heating and cooling
      heating starts below 14.0 °C
      cooling starts above 21.0 °C
      base load: 10.8 kWh a day
      2.16 kWh a day more for each °C colder
      3.24 kWh a day more for each °C warmer
      a typical day is 0.0 kWh off the line

    No day was excluded: none has more than 2 hours missing.
    Before: a line that bends at 9.1 °C and 21.5 °C was refused, as it needs 10 days on each side and between.
    Before: kept 1 odd day, far from the line: 2025-06-10.

    """
  expect_report(rows_around([(7, 12.0)]), "--change 2025-07-01", printed)
}

test "a line is chosen again without a refused ramp, and may then have no bend" with scenarios {
  cold = [(4, 1.14), (5, 1.18), (8, 1.1), (10, 1.08)]
  mild = [(17, 1.01), (18, 1.0), (19, 1.0), (20, 1.0), (21, 1.0), (22, 1.0), (23, 1.0), (25, 0.95)]
  hot = [(26, 1.0), (28, 1.05), (32, 1.08)]
  rows = day_rows(cold[..] + mild + hot, [(15, 1.0)])
  printed = """
    No estimate: too little weather in common
      both periods saw: no temperature
      days in that weather: 0 before and 0 after
      as metered: from 24.9 to 24.0, which is 0.9 kWh a day less (3.8%)
      same weather: needs 4 days from each period

    Before: 2025-06-16 to 2025-06-30, 15 days at 4.0 to 32.0 °C
      shape: sloped, with no bend
      0.22 kWh a day more for each °C colder
      a typical day is 1.5 kWh off the line

    After: 2025-07-01 to 2025-07-01, 1 day at 15.0 °C
      shape: flat
      base load: 24.0 kWh a day
      a typical day is 0.0 kWh off the line

    No day was excluded: none has more than 2 hours missing.
    Before: a line that bends at 18.4 °C and 25.0 °C was refused, as it needs 4 days on each side and between.

    """
  expect_report(rows, "--change 2025-07-01 --min-days 4", printed)
}

test "a refused start of heating doesn't come back as a turn to cooling" with scenarios {
  cool = [9, 10, 11, 12, 12, 13, 13, 14, 14, 15]
  before = cool.map(degrees => (degrees, 0.5 + 0.125 * F64(15 - degrees)))
    + List.filled_by(80, index => (16 + index % 10, 0.5))
  rows = day_rows(before, List.filled_by(10, index => (16 + index, 0.45)))
  printed = """
    In the same weather, the home used 1.2 kWh a day less (10.0%)
      both periods saw: 16.0 to 25.0 °C
      days in that weather: 80 before and 10 after
      as metered: from 12.9 to 10.8, which is 2.1 kWh a day less (16.3%)
      same weather: from 12.0 to 10.8, which is 1.2 kWh a day less (10.0%)
      saving, with about 95% confidence: 1.2 to 1.2 kWh a day
      since the change: 12 kWh less, over 10 days

    Before: 2025-04-02 to 2025-06-30, 90 days at 9.0 to 25.0 °C
      shape: flat
      base load: 12.0 kWh a day
      a typical day is 3.2 kWh off the line

    After: 2025-07-01 to 2025-07-10, 10 days at 16.0 to 25.0 °C
      shape: flat
      base load: 10.8 kWh a day
      a typical day is 0.0 kWh off the line

    No day was excluded: none has more than 2 hours missing.
    Before: a line that bends at 15.0 °C was refused, as it needs 10 days on each side.
    Before: kept 5 odd days, far from the line: 2025-04-02..2025-04-06.

    """
  expect_report(rows, "--change 2025-07-01", printed)
}

test "five hot days don't hide a saving, if After never saw such weather" with scenarios {
  wave = [(25, 1.1), (27, 1.4), (29, 1.7), (28, 1.55), (26, 1.25)]
  (usual, thrifty) = (steady_days(0, 20), steady_days(0, 20, 0.9))
  rows = day_rows(usual + usual + wave, thrifty + thrifty)
  printed = """
    In the same weather, the home used 2.4 kWh a day less (10.0%)
      both periods saw: 0.0 to 20.0 °C
      days in that weather: 42 before and 42 after
      as metered: from 25.0 to 21.6, which is 3.4 kWh a day less (13.7%)
      same weather: from 24.0 to 21.6, which is 2.4 kWh a day less (10.0%)
      saving, with about 95% confidence: 2.4 to 2.4 kWh a day
      since the change: 101 kWh less, over 42 days

    Before: 2025-05-15 to 2025-06-30, 47 days at 0.0 to 29.0 °C
      shape: one bend, for heating
      heating starts below 14.0 °C
      base load: 12.0 kWh a day
      2.40 kWh a day more for each °C colder
      a typical day is 7.2 kWh off the line

    After: 2025-07-01 to 2025-08-11, 42 days at 0.0 to 20.0 °C
      shape: one bend, for heating
      heating starts below 14.0 °C
      base load: 10.8 kWh a day
      2.16 kWh a day more for each °C colder
      a typical day is 0.0 kWh off the line

    No day was excluded: none has more than 2 hours missing.
    Before: a line that bends at 14.0 °C and 21.0 °C was refused, as it needs 10 days on each side and between.
    Before: kept 5 odd days, far from the line: 2025-06-26..2025-06-30.

    """
  expect_report(rows, "--change 2025-07-01", printed)
}

test "the margin allows for the bend that shared days set aside would have made" with scenarios {
  before = steady_days(8, 20) + [(23, 0.8), (26, 1.25)]
  rows = day_rows(before, steady_days(7, 23, 0.9))
  printed = """
    In the same weather, there's no clear change in energy use
      both periods saw: 8.0 to 21.0 °C, 22.0 to 23.0 °C
      days in that weather: 14 before and 16 after
      as metered: from 17.0 to 14.9, which is 2.1 kWh a day less (12.4%)
      same weather: from 15.4 to 13.8, which is 1.5 kWh a day less (10.0%)
      saving, with about 95% confidence: -1.2 to 4.3 kWh a day

    Before: 2025-06-16 to 2025-06-30, 15 days at 8.0 to 26.0 °C
      shape: one bend, for heating
      heating starts below 14.0 °C
      base load: 12.0 kWh a day
      2.40 kWh a day more for each °C colder
      a typical day is 5.0 kWh off the line

    After: 2025-07-01 to 2025-07-17, 17 days at 7.0 to 23.0 °C
      shape: one bend, for heating
      heating starts below 14.0 °C
      base load: 10.8 kWh a day
      2.16 kWh a day more for each °C colder
      a typical day is 1.8 kWh off the line

    No day was excluded: none has more than 2 hours missing.
    Before: a line that bends at 14.0 °C and 21.0 °C was refused, as it needs 3 days on each side and between.
    After: a line that bends at 14.0 °C and 21.0 °C was refused, as it needs 3 days on each side and between.
    Before: kept 1 odd day, far from the line: 2025-06-30.

    """
  expect_report(rows, "--change 2025-07-01 --min-days 3", printed)
}
