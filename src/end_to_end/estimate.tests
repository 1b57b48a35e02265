// The saving in the same weather, and its interval.
import server/scenarios { run_command }
import ../logs { date_after, hour_rows }
import ../main { expect_report, with_log }
import ./samples { short_log }

test "with too few shared days, there's no estimate" with scenarios {
  with_log(short_log(), () => {
    report = run_command("log.csv --change 2026-01-04").stdout
    expect report.starts_with("No estimate: too little weather in common\n")
    expect report.contains("same weather: needs 10 days from each period\n")
  })
}

test "losing every other day doesn't make the answer surer" with scenarios {
  // The habits last for four readings, which are on every other date.
  var rows = ""
  for index in 0..32 {
    habits = if index < 16 { ["1.1", "0.9"] } else { ["0.98", "0.78"] }
    rows.add(hour_rows(date_after("2025-05-30", 2 * index), 0, 23, habits[index / 4 % 2], 5))
  }

  printed = """
    In the same weather, there's no clear change in energy use
      both periods saw: 5.0 °C
      days in that weather: 16 before and 16 after
      as metered: from 24.0 to 21.1, which is 2.9 kWh a day less (12.0%)
      same weather: from 24.0 to 21.1, which is 2.9 kWh a day less (12.0%)
      saving, with about 95% confidence: -2.2 to 7.9 kWh a day

    Before: 2025-05-30 to 2025-06-30, 16 days at 5.0 °C
      shape: flat
      base load: 24.0 kWh a day
      a typical day is 2.4 kWh off the line

    After: 2025-07-01 to 2025-07-31, 16 days at 5.0 °C
      shape: flat
      base load: 21.1 kWh a day
      a typical day is 2.4 kWh off the line

    Excluded 31 days with more than 2 hours missing: 16 before and 15 after. That includes 31 days with no rows at all.

    """
  expect_report(rows, "--change 2025-07-01", printed)
}
