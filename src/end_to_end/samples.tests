// The logs that the tests of several subjects share.
import ../homes
import ../logs { day_rows, gappy_rows, hour_rows, log_of, rows_of }

// The change is on 2025-03-02.
pub fn home_log() -> Text { log_of(rows_of(homes.retrofit_days())) }

pub const home_report = """
  In the same weather, the home used 1.3 kWh a day less (7.2%)
    both periods saw: 3.5 to 29.0 °C
    days in that weather: 52 before and 52 after
    as metered: from 20.9 to 19.8, which is 1.1 kWh a day less (5.3%)
    same weather: from 18.3 to 17.0, which is 1.3 kWh a day less (7.2%)
    saving, with about 95% confidence: 1.3 to 1.3 kWh a day
    since the change: 69 kWh less, over 52 days

  Before: 2025-01-01 to 2025-03-01, 60 days at -0.5 to 29.0 °C
    shape: two bends, for heating and cooling
    heating starts below 15.0 °C
    cooling starts above 22.0 °C
    base load: 10.0 kWh a day
    2.00 kWh a day more for each °C colder
    3.00 kWh a day more for each °C warmer
    a typical day is 0.0 kWh off the line

  After: 2025-03-02 to 2025-04-30, 60 days at 3.5 to 33.0 °C
    shape: two bends, for heating and cooling
    heating starts below 15.0 °C
    cooling starts above 22.0 °C
    base load: 10.0 kWh a day
    1.50 kWh a day more for each °C colder
    3.00 kWh a day more for each °C warmer
    a typical day is 0.0 kWh off the line

  No day was excluded: none has more than 2 hours missing.

  """

// Four days at 5 °C. The second lacks 3 hours, and the third has no rows.
pub fn short_log() -> Text {
  log_of(
    hour_rows("2026-01-01", 0, 23, "1", 5)
      + hour_rows("2026-01-02", 0, 20, "1", 5)
      + hour_rows("2026-01-04", 0, 23, "1", 5)
  )
}

// A home that saves 10%, and was empty on 2025-06-23 and 2025-06-24.
pub fn rows_with_days_away() -> Text {
  early = [(0, 2.0), (1, 1.9), (2, 1.8), (3, 1.7), (4, 1.6), (5, 1.5)]
  away = [(4, 0.2), (5, 0.2)]
  late = [(6, 1.4), (7, 1.3), (8, 1.2), (9, 1.1), (4, 1.6), (5, 1.5)]
  after = [(0, 1.8), (3, 1.53), (6, 1.26), (7, 1.17), (8, 1.08), (9, 0.99)]
  day_rows(early[..] + away + late, after)
}

// 2025-06-24, 2025-06-27 and 2025-07-03 have no rows.
pub fn rows_with_gaps() -> Text {
  logs = [
    ("06-23", 0, "1"),
    ("06-25", 1, "1"),
    ("06-26", 3, "1"),
    ("06-28", 1, "0"),
    ("06-29", 0, "1"),
    ("06-30", 0, "9"),
    ("07-01", 0, "9"),
    ("07-02", 0, "0.5"),
    ("07-04", 2, "0.5"),
    ("07-05", 0, "0.4"),
  ]
  logs.map(((day, blank, kwh)) => gappy_rows("2025-{day}", blank, kwh)).join("")
}

pub const mixed_skips =
  "--skip 2025-07-05..2025-08-31 --skip 2025-06-26..2025-06-28 --skip 2025-07-01"
    + " --skip 2025-06-30 --skip 2025-06-27..2025-06-28"
