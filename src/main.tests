// Runs the real main on a simulated machine. The tests in end_to_end/ do too, with a file for each
// subject.
import server/scenarios { CommandResult, read_file, run_command }
import ./logs { log_of }
import ./end_to_end/samples { home_log, home_report, short_log }

// The machine has just one file, which is log.csv.
pub fn with_log(log: Str, scene: fn()) {
  scenarios.run(main, autostart: false, files: [("log.csv", log.bytes)], scene)
}

// Expects exactly this report, and each of its notes in the chart.
pub fn expect_report(rows: Str, options: Str, printed: Str, column: Str = "temp_c") {
  with_log(log_of(rows, column), () => {
    expect run_command("log.csv --svg chart.svg {options}") == CommandResult { stdout: printed }
    saved = read_file("chart.svg") else panic("the chart was saved")
    notes = printed.split_text("\n\n").last() else panic("a report has paragraphs")
    for note in notes.lines() { expect saved.contains(">{note}<") }
  })
}

test "the report compares the periods, and describes each" with scenarios {
  with_log(home_log(), () => {
    expect run_command("log.csv --change 2025-03-02") == CommandResult { stdout: home_report }
  })
}

test "the options are held to their ranges" with scenarios {
  with_log(short_log(), () => {
    (option, exit_code) = each(
      ("--min-days 2", 2),
      ("--min-days 3", 0),
      ("--max-missing -1", 2),
      ("--max-missing 0", 0),
      ("--max-missing 23", 0),
      ("--max-missing 24", 2),
    )
    expect run_command("log.csv --change 2026-01-04 {option}").exit_code == exit_code
  })
}
