// The input that is read, and the input that is refused.
import server/scenarios { CommandResult, run_command }
import ../logs { day_rows, hour_rows, log_of, whole_degrees }
import ../main { with_log }
import ./samples { short_log }

// Rewrites a log with its newest row first, other columns, seconds in its times and CR LF.
fn as_spreadsheet(rows: Str) -> Text {
  var text = "Temp_C,Note,KWH,Time\r\n"
  for row in rows.lines().reversed() {
    [stamp, kwh, degrees] = row.split(',').list() else panic("a row has three cells")
    text.add("{degrees},ok,{kwh},{stamp.replace("T", " ")}:00\r\n")
  }

  text
}

test "a spreadsheet's export is read, with its NA and NaN as missing hours" with scenarios {
  var rows = day_rows(List.filled(3, (5, 1.0)), List.filled(4, (5, 0.75)))
  gaps = [
    ("2025-06-29", 7, "1", "NaN"),
    ("2025-07-02", 1, "0.75", "NA"),
    ("2025-07-02", 2, "0.75", "NaN"),
    ("2025-07-02", 3, "0.75", "NA"),
    ("2025-07-03", 4, "0.75", "NaN"),
    ("2025-07-03", 5, "0.75", "NA"),
  ]
  for (date, hour, kwh, marker) in gaps {
    rows = rows.replace(hour_rows(date, hour, hour, kwh, 5), hour_rows(date, hour, hour, marker, 5))
  }

  printed = """
    In the same weather, the home used 6.0 kWh a day less (25.0%)
      both periods saw: 5.0 °C
      days in that weather: 3 before and 3 after
      as metered: from 24.0 to 18.0, which is 6.0 kWh a day less (25.0%)
      same weather: from 24.0 to 18.0, which is 6.0 kWh a day less (25.0%)
      saving, with about 95% confidence: 6.0 to 6.0 kWh a day
      since the change: 18 kWh less, over 3 days

    Before: 2025-06-28 to 2025-06-30, 3 days at 5.0 °C
      shape: flat
      base load: 24.0 kWh a day
      a typical day is 0.0 kWh off the line

    After: 2025-07-01 to 2025-07-04, 3 days at 5.0 °C
      shape: flat
      base load: 18.0 kWh a day
      a typical day is 0.0 kWh off the line

    Excluded 1 day with more than 2 hours missing: 0 before and 1 after.
    Filled in 3 missing hours: 1 before and 2 after.

    """
  with_log(as_spreadsheet(rows), () => {
    expect run_command("log.csv --change 2025-07-01 --min-days 3")
      == CommandResult { stdout: printed }
  })
}

test "bad input is named, with its line" with scenarios {
  with_log(log_of(hour_rows("2026-01-31", 7, 7, "1", -999), "temp_f"), () => {
    expect run_command("log.csv --change 2026-01-04") == CommandResult {
      exit_code: 1,
      stderr: "signature: line 2: temp_f must be blank, or a number from -94 to 158\n",
    }

    expect run_command("x --change 2026-01-04")
      == CommandResult { exit_code: 2, stderr: "signature: \"x\": no such file or folder\n" }
  })
}

test "the marker -99 is a bad row, in either scale" with scenarios {
  (column, cold, mild, range) =
    each(("temp_c", 5, 5, "-70 to 70"), ("temp_f", -94, 41, "-94 to 158"))
  rows = day_rows(List.filled(3, (cold, 1.0)), [(mild, 1.0)])
    + hour_rows("2025-07-02", 0, 0, "1", -99)
    + hour_rows("2025-07-03", 0, 23, "1", whole_degrees(mild))
  with_log(log_of(rows, column), () => {
    expect run_command("log.csv --change 2025-07-01") == CommandResult {
      exit_code: 1,
      stderr: "signature: line 98: {column} must be blank, or a number from {range}\n",
    }
  })
}

test "a repeated hour is refused, with both of its lines" with scenarios {
  rows = day_rows([(5, 1.0)], [(5, 1.0)]) + hour_rows("2025-07-01", 1, 1, "1", 5)
  with_log(log_of(rows), () => {
    expect run_command("log.csv --change 2025-07-01") == CommandResult {
      exit_code: 1,
      stderr: "signature: line 50: this hour is also on line 27 (if the clocks went back, give the times UTC offsets)\n",
    }
  })
}

test "a change outside the data is refused" with scenarios {
  with_log(short_log(), () => {
    expect run_command("log.csv --change 2026-01-05") == CommandResult {
      exit_code: 1,
      stderr: "signature: there's no complete day after the change on 2026-01-05\n",
    }
  })
}
