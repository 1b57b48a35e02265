// Writes the CSV that the program reads, for the other modules' tests.
import time
import ./days { Day }
import ./units { Temperature }

pub fn log_of(rows: Str, column: Str = "temp_c") -> Text { "time,kwh,{column}\n{rows}" }

// Alike rows, from the hour `first` to the hour `last`. A blank `kwh` makes them missing.
pub fn hour_rows(
  date: Str,
  first: Int,
  last: Int,
  kwh: Str,
  degrees: Temperature,
  offset: Str = "",
) -> Text {
  var rows = ""
  for hour in first..=last {
    rows.add("{date}T{hour.zero_pad(2)}:00{offset},{kwh},{degrees}\n")
  }

  rows
}

// A day whose first `blank` hours are missing.
pub fn gappy_rows(date: Str, blank: Int, kwh: Str, degrees: Temperature = 5) -> Text {
  hour_rows(date, 0, blank - 1, "", degrees) + hour_rows(date, blank, 23, kwh, degrees)
}

// Writes each day as 24 equal hours.
pub fn rows_of(days: [Day]) -> Text {
  days.map(day => hour_rows("{day.date}", 0, 23, "{day.kwh / 24.0}", day.temperature)).join("")
}

pub fn date_after(start: Str, days: Int) -> Text {
  date = time.Date.parse(start)?.plus_days(days) else panic("that's a date")
  "{date}"
}

pub fn whole_degrees(count: Int) -> Temperature { Temperature.units(10 * count) }

// Whole days on each side of 2025-07-01. Each is its temperature, and the kWh of each of its hours.
pub fn day_rows(before: [(Int, F64)], after: [(Int, F64)]) -> Text {
  var rows = ""
  for index, (degrees, kwh) in before + after {
    date = date_after("2025-07-01", index - before.size)
    rows.add(hour_rows(date, 0, 23, "{kwh}", whole_degrees(degrees)))
  }

  rows
}
