// The command line, the files and the exit codes. No other module uses a port.
import cli
import file_details
import io
import system
import time
import ./chart
import ./dates
import ./day_table
import ./days
import ./fit
import ./periods
import ./readings
import ./report
import ./skipping
import ./study { Rules, Study }

// Finds where a home's heating and cooling begin, and whether a change saved energy.
data Options {
  file: cli.File,  // hourly CSV with the columns time, kwh, and temp_c or temp_f
  change: time.Date,  // the first day of the new control method
  svg: cli.File?,  // save the chart here
  days: cli.File?,  // save a CSV here, with a row for each date
  max_missing: days.MissingHours = 2,  // exclude a day that lacks more hours than this
  min_days: fit.MinDays = 10,  // the days that a bend needs on each side
  skip: List<dates.Run>,  // leave out a DATE, or the dates FIRST..LAST
}

Options is cli.Cli {
  file as "FILE",
  change as "--change DATE",
  max_missing as "--max-missing HOURS",
  skip as "--skip DATES"
}

// Each case holds the message for the user.
type Failure = bad_data(Text) | bad_option(Text) | read_failed(Text) | write_failed(Text)

table Output | noun: Str | option: Str {
  svg        | "chart"   | "--svg"
  days       | "table"   | "--days"
}

fn read_hours(file: cli.File) -> readings.Readings {
  bytes = io.reader(file.path()).read_all() catch e { fail Failure.read_failed("{e}") }
  text = bytes.utf8() else fail Failure.bad_data("the input isn't UTF-8")
  readings.parse(text) catch e {
    fail Failure.bad_data("line {e.line}: {e.problem.message()}")
  }
}

fn empty_message(period: periods.EmptyPeriod, change: time.Date) -> Text {
  message = "there's no complete day {period.side.name} the change on {change}"
  if period.skipped_days == 0 { return message }
  "{message}, with {report.day_count(period.skipped_days)} skipped"
}

fn read_study(options: Options) -> Study {
  claim if succeeds {
    result.rules.change == options.change
      and result.rules.max_missing == options.max_missing
      and result.rules.min_days == options.min_days
      and result.rules.skips == options.skip
  }

  input = read_hours(options.file)
  rules = Rules {
    change: options.change,
    max_missing: options.max_missing,
    min_days: options.min_days,
    skips: options.skip,
  }

  Study(input, rules) catch e {
    match e {
      periods.EmptyPeriod(period) => fail Failure.bad_data(empty_message(period, options.change))
      skipping.StraySkip(stray) =>
        fail Failure.bad_option("--skip {stray.skip} is outside the file's dates, {stray.file}")
    }
  }
}

fn is_one_file(first: Path, second: Path) -> Bool {
  if io.stat(first) is not none or io.stat(second) is not none {
    return io.is_same_file(first, second)
  }

  // A file that doesn't exist yet may still have two names, and one may be a link.
  (one, other) = (file_details.resolve_link(first), file_details.resolve_link(second))
  io.is_within(one, other) and io.is_within(other, one)
}

// The input was just read, so it exists, and `io.is_same_file` is enough to recognize it.
fn check_not_input(output: Output, file: Path, input: Path) {
  is_input = io.is_same_file(input, file) catch e { fail unsaved(output, e) }
  if is_input {
    fail Failure.bad_option("{output.option} names the input file")
  }
}

// Neither output has to exist yet, and `io.is_same_file` would then take them for two files.
fn check_not_chart(table_file: Path, chart_file: Path) {
  is_chart = is_one_file(chart_file, table_file) catch e { fail unsaved(:days, e) }
  if is_chart { fail Failure.bad_option("--days names the chart's file") }
}

fn check_outputs(options: Options) {
  input = options.file.path()
  if options.svg is some(file) { check_not_input(:svg, file.path(), input) }
  if options.days is some(file) { check_not_input(:days, file.path(), input) }
  if options.svg is some(chart_file) and options.days is some(table_file) {
    check_not_chart(table_file.path(), chart_file.path())
  }
}

fn unsaved(output: Output, error: io.Error) -> Failure {
  :write_failed("the {output.noun} wasn't saved: {error}")
}

fn save(output: Output, file: Path, contents: Str) {
  io.save_or_print(file, add => add(contents)) catch e { fail unsaved(output, e) }
}

fn run(options: Options) {
  // The chart, the table and the report are made from the same study.
  claim read_study.calls.size <= 1
  claim before chart.svg(shown) { last read_study returned found and identical(found, shown) }
  claim before day_table.csv(shown) { last read_study returned found and identical(found, shown) }
  claim before report.text(shown) { last read_study returned found and identical(found, shown) }

  // Neither file is written until both names have been checked.
  claim before io.save_or_print(_, _) { check_outputs returned _ }

  findings = read_study(options)
  check_outputs(options)
  if options.svg is some(file) { save(:svg, file.path(), chart.svg(findings)) }
  if options.days is some(file) { save(:days, file.path(), day_table.csv(findings)) }

  io.with_stdout(add => add(report.text(findings))) catch e {
    fail Failure.write_failed("the report is incomplete: {e}")
  }
}

fn report_error(exit_code: u8, message: Str) -> u8 {
  io.report(exit_code, "signature: {system.unquoted_line(message)}")
}

fn main() -> u8 {
  options = cli.read<Options>("signature") catch e { return cli.report(e) }
  run(options) catch failure {
    return match failure {
      :bad_data(message) => report_error(1, message)
      :bad_option(message) | :read_failed(message) => report_error(2, message)
      :write_failed(message) => report_error(3, message)
    }
  }

  0
}
