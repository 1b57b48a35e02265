// Days that are far from the line.
import server/scenarios
import ../logs { day_rows }
import ../main { expect_report }
import ./samples { rows_with_days_away }

test "days away are named in a note, and still used" with scenarios {
  printed = """
    In the same weather, there's no clear change in energy use
      both periods saw: 0.0 to 1.0 °C, 2.0 to 4.0 °C, 5.0 to 9.0 °C
      days in that weather: 14 before and 6 after
      as metered: from 32.6 to 31.3, which is 1.3 kWh a day less (3.8%)
      same weather: from 32.6 to 32.8, which is 0.3 kWh a day more (0.8%)
      saving, with about 95% confidence: -19.3 to 18.7 kWh a day

    Before: 2025-06-17 to 2025-06-30, 14 days at 0.0 to 9.0 °C
      shape: flat
      base load: 32.6 kWh a day
      a typical day is 12.8 kWh off the line

    After: 2025-07-01 to 2025-07-06, 6 days at 0.0 to 9.0 °C
      shape: sloped, with no bend
      2.16 kWh a day more for each °C colder
      a typical day is 0.0 kWh off the line

    No day was excluded: none has more than 2 hours missing.
    Before: kept 2 odd days, far from the line: 2025-06-23..2025-06-24.

    """
  expect_report(rows_with_days_away(), "--change 2025-07-01 --min-days 3", printed)
}

test "each period has its own note on odd days, after the others" with scenarios {
  before = List.filled(6, 1.0) + [1.9]
  var after = List.filled(26, 1.0)
  for day in [2, 4, 6, 8, 10, 13, 14] { after[day - 1] = 0.0 }
  after[20] = 3.0
  rows = day_rows(before.map(kwh => (5, kwh)), after.map(kwh => (5, kwh)))
  printed = """
    No estimate: too little weather in common
      both periods saw: 5.0 °C
      days in that weather: 7 before and 26 after
      as metered: from 27.1 to 19.4, which is 7.7 kWh a day less (28.4%)
      same weather: needs 10 days from each period

    Before: 2025-06-24 to 2025-06-30, 7 days at 5.0 °C
      shape: flat
      base load: 27.1 kWh a day
      a typical day is 7.6 kWh off the line

    After: 2025-07-01 to 2025-07-26, 26 days at 5.0 °C
      shape: flat
      base load: 19.4 kWh a day
      a typical day is 14.9 kWh off the line

    No day was excluded: none has more than 2 hours missing.
    Kept 7 days that read 0 kWh: 0 before and 7 after.
    Before: kept 1 odd day, far from the line: 2025-06-30.
    After: kept 8 odd days, far from the line: 2025-07-02, 2025-07-04, 2025-07-06, 2025-07-08, 2025-07-13..2025-07-14, and 2 more days.

    """
  expect_report(rows, "--change 2025-07-01", printed)
}
