// Saving the chart and the table.
import server/scenarios { CommandResult, read_file, run_command, write_file }
import ../chart
import ../homes
import ../logs { day_rows, log_of }
import ../main { with_log }
import ../report
import ./samples {
  home_log, home_report, mixed_skips, rows_with_days_away, rows_with_gaps, short_log,
}

test "--svg saves the chart, and the report is still printed" with scenarios {
  with_log(home_log(), () => {
    expect run_command("log.csv --change 2025-03-02 --svg chart.svg")
      == CommandResult { stdout: home_report }
    expect read_file("chart.svg")?.starts_with("<svg ") == true
  })
}

test "the saved chart is the study's, under the options that were given" with scenarios {
  with_log(home_log(), () => {
    days = homes.retrofit_days()
    expected = homes.study_of(days[..60], days[60..], min_days: 15)
    expect run_command("log.csv --change 2025-03-02 --min-days 15 --svg chart.svg")
      == CommandResult { stdout: report.text(expected) }
    expect read_file("chart.svg") == chart.svg(expected)
  })
}

test "--days replaces a file with a row for each date, and leaves the report alone" with scenarios {
  with_log(log_of(rows_with_gaps()), () => {
    write_file("days.csv", "old\n".repeat(500))
    command = "log.csv --change 2025-07-01 {mixed_skips}"
    expect run_command("{command} --days days.csv") == run_command(command)
    expect read_file("days.csv") == """
      date,period,status,temp_c,kwh,line_kwh,filled_hours,shared,odd
      2025-06-23,before,used,5.0,24.00,24.00,0,yes,no
      2025-06-24,before,excluded,,,,,,
      2025-06-25,before,used,5.0,24.00,24.00,1,yes,no
      2025-06-26,before,skipped,,,,,,
      2025-06-27,before,skipped,,,,,,
      2025-06-28,before,skipped,,,,,,
      2025-06-29,before,used,5.0,24.00,24.00,0,yes,no
      2025-06-30,before,skipped,,,,,,
      2025-07-01,after,skipped,,,,,,
      2025-07-02,after,used,5.0,12.00,12.00,0,yes,no
      2025-07-03,after,excluded,,,,,,
      2025-07-04,after,used,5.0,12.00,12.00,2,yes,no
      2025-07-05,after,skipped,,,,,,

      """
  })
}

test "the table marks the odd days as used, and is saved beside the chart" with scenarios {
  with_log(log_of(rows_with_days_away()), () => {
    command = "log.csv --change 2025-07-01 --min-days 3 --svg chart.svg --days days.csv"
    expect run_command(command).exit_code == 0
    expect read_file("chart.svg")?.starts_with("<svg ") == true
    saved = read_file("days.csv") else panic("the table was saved")
    expect saved.lines().filter(row => row.ends_with(",yes")) == [
      "2025-06-23,before,used,4.0,4.80,32.57,0,yes,yes",
      "2025-06-24,before,used,5.0,4.80,32.57,0,yes,yes",
    ]
  })
}

test "the chart never replaces the readings" with scenarios {
  with_log(short_log(), () => {
    expect run_command("log.csv --change 2026-01-04 --svg ./log.csv")
      == CommandResult { exit_code: 2, stderr: "signature: --svg names the input file\n" }
    expect read_file("log.csv") == short_log()
  })
}

test "the table never replaces the readings" with scenarios {
  log = log_of(day_rows([(5, 1.0)], [(5, 1.0)]))
  with_log(log, () => {
    expect run_command("log.csv --change 2025-07-01 --days ./log.csv")
      == CommandResult { exit_code: 2, stderr: "signature: --days names the input file\n" }
    expect read_file("log.csv") == log
  })
}

test "nothing is written if an output names the input, or both name one file" with scenarios {
  (options, problem) = each(
    ("--svg new --days ./log.csv", "--days names the input file"),
    ("--svg log.csv --days new", "--svg names the input file"),
    ("--svg new --days new", "--days names the chart's file"),
    ("--svg new --days ./new", "--days names the chart's file"),
    ("--svg ./old --days old", "--days names the chart's file"),
  )
  with_log(short_log(), () => {
    write_file("old", "kept")
    expect run_command("log.csv --change 2026-01-04 {options}")
      == CommandResult { exit_code: 2, stderr: "signature: {problem}\n" }
    expect read_file("log.csv") == short_log() and read_file("old") == "kept"
    expect read_file("new") is none
  })
}

test "a chart that can't be saved is an error" with scenarios {
  with_log(short_log(), () => {
    result = run_command("log.csv --change 2026-01-04 --svg nowhere/chart.svg")
    expect result.exit_code == 3
    expect result.stderr.starts_with("signature: the chart wasn't saved: ")
  })
}

test "a table that can't be saved is an error" with scenarios {
  with_log(short_log(), () => {
    result = run_command("log.csv --change 2026-01-04 --days nowhere/days.csv")
    expect result.exit_code == 3
    expect result.stderr.starts_with("signature: the table wasn't saved: ")
  })
}
