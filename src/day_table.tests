import random
import ./chart
import ./dates { Run }
import ./homes { Home, days_of, nth_date, spread, study_of }
import ./logs { gappy_rows, log_of, rows_of, whole_degrees }
import ./readings
import ./report

test "each row has its own period's line, which is read as 0 below zero" {
  // The first line is fitted to -4.34 kWh at 18 °F. Only it has days colder than 14 °F.
  before = days_of(
    [0.0, 2.0, 4.0, 6.0, 8.0, 14.0, 15.0, 18.0],
    at => max(28.8 - 2.4 * units.as_float(at), 0.0),
  )
  after = Home { base: 3.0 }.exact_days([14.0, 18.0, 18.5])
  expect csv(study_of(before, after, :fahrenheit)) == """
    date,period,status,temp_f,kwh,line_kwh,filled_hours,shared,odd
    2025-01-01,before,used,0.0,28.80,26.22,0,no,no
    2025-01-02,before,used,2.0,24.00,22.83,0,no,no
    2025-01-03,before,used,4.0,19.20,19.43,0,no,no
    2025-01-04,before,used,6.0,14.40,16.03,0,no,no
    2025-01-05,before,used,8.0,9.60,12.64,0,no,no
    2025-01-06,before,used,14.0,0.00,2.45,0,yes,no
    2025-01-07,before,used,15.0,0.00,0.75,0,yes,no
    2025-01-08,before,used,18.0,0.00,0.00,0,yes,no
    2025-01-09,after,used,14.0,3.00,3.00,0,yes,no
    2025-01-10,after,used,18.0,3.00,3.00,0,yes,no
    2025-01-11,after,used,18.5,3.00,3.00,0,no,no

    """
}

const log_days = 40

// A date's rows. It may have none or lack some hours, and it's sometimes a day away.
fn random_rows(date: time.Date, is_whole: Bool, edit rng: random.Rng) -> Text {
  degrees = rng.below(30) - 5
  kwh = if rng.below(8) == 0 { 0 } else { 2 + max(15 - degrees, 0) / 4 }
  is_gappy = not is_whole and rng.below(2) == 1
  if is_gappy and rng.below(4) == 3 { return "" }
  blank = if is_gappy { rng.below(5) } else { 0 }
  gappy_rows("{date}", blank, "{kwh}", whole_degrees(degrees))
}

// The first and last dates are whole, and aren't skipped, so neither period is empty.
fn random_log(edit rng: random.Rng) -> List<Text> {
  List.filled_by(
    log_days,
    index => random_rows(nth_date(index), index % (log_days - 1) == 0, edit rng),
  )
}

fn random_skips(edit rng: random.Rng) -> List<Run> {
  List.filled_by(rng.below(4), _ => {
    first = 1 + rng.below(log_days - 7)
    Run { first: nth_date(first), last: nth_date(first + rng.below(6)) }
  })
}

fn study_with(log: [Text], skips: [Run]) -> Study {
  rules = study.Rules { change: nth_date(log_days / 2), max_missing: 2, min_days: 5, skips }
  Study(readings.parse(log_of(log.join(""))), rules)
}

// Returns the numbers that follow `opening` in its line of the report, or zeros if it has none.
fn numbers_after(printed: Str, opening: Str) -> List<Int> {
  rest = printed.cut_text(opening).1 else return List.filled(4, 0)
  rest.cut('\n').0.words().filter_map(word => word.trim_prefix("(").to_int())
}

test "the table has each date once, and agrees with the report's counts" (seed: u32) {
  var rng = random.new(seed)
  skips = random_skips(edit rng)
  findings = study_with(random_log(edit rng), skips)
  (saved, printed) = (csv(findings), report.text(findings))
  rows = saved.lines()[1..].map(row => row.split(',').list())
  expect rows.size == log_days
  for index, row in rows {
    date = nth_date(index)
    expect row.size == 9 and row[0] == "{date}"
    expect row[1] == if index < log_days / 2 { "before" } else { "after" }
    expect (row[2] == "skipped") == skips.any(skip => skip.first <= date <= skip.last)
    expect row[3..].all(cell => cell.is_empty() == (row[2] is "skipped" | "excluded"))
  }

  for side, title in ["Before", "After"] {
    own = rows.filter(row => row[1] == title.lower_ascii())
    expect own.count(row => row[2] == "used") == numbers_after(printed, "\n{title}: 20")[0]
    expect own.count(row => row[2] == "skipped") == numbers_after(printed, "\nSkipped ")[1 + side]
    expect own.count(row => row[2] == "excluded") == numbers_after(printed, "\nExcluded ")[2 + side]
    expect own.filter_map(row => row[6].to_int()).sum()
      == numbers_after(printed, "\nFilled in ")[1 + side]
    expect own.count(row => row[7] == "yes") == numbers_after(printed, "in that weather: ")[side]
    expect own.count(row => row[8] == "yes") == numbers_after(printed, "\n{title}: kept ")[0]
  }
}

test "a skipped date's readings change nothing in the report, the chart or the table" (seed: u32) {
  var rng = random.new(seed)
  skips = random_skips(edit rng)
  log = random_log(edit rng)
  var edited = copy log
  for index in 0..log_days {
    date = nth_date(index)
    if skips.any(skip => skip.has(date)) { edited[index] = random_rows(date, false, edit rng) }
  }

  (one, other) = (study_with(log, skips), study_with(edited, skips))
  expect report.text(one) == report.text(other)
  expect chart.svg(one) == chart.svg(other)
  expect csv(one) == csv(other)
}

test "the report's total can be added up again from the table's shared days" (seed: u32) {
  // Before uses 240 kWh on each day, from 0 to 19 °C, so its line is known. After uses at most
  // 168, which is a clear change unless very few days are left.
  var rng = random.new(seed)
  var log = random_log(edit rng)
  for index in 0..log_days / 2 {
    day = Day { date: nth_date(index), temperature: whole_degrees(index), kwh: 240.0 }
    log[index] = rows_of([day])
  }

  findings = study_with(log, random_skips(edit rng))
  (saved, printed) = (csv(findings), report.text(findings))
  energies = saved.lines()
    .map(row => row.split(',').list())
    .filter(row => row[1] == "after" and row[7] == "yes")
    .map(row => row[4].trim_suffix(".00").to_int() else panic("each reading is whole"))
  if not printed.starts_with("In the same weather, the home used ") {
    expect not printed.contains("since the change")
  } else {
    total = energies.sum(kwh => 240 - kwh).with_commas()
    expect printed.contains("  since the change: {total} kWh less, over {energies.size} days\n\n")
  }
}
