// The saving in the same weather, and its interval.
import server/scenarios { run_command }
import ../logs { date_after, day_rows, hour_rows }
import ../main { expect_report, with_log }
import ./samples { short_log }

test "with too few shared days, there's no estimate" with scenarios {
  with_log(short_log(), () => {
    report = run_command("log.csv --change 2026-01-04").stdout
    expect report.starts_with("No estimate: too little weather in common\n")
    expect report.contains("same weather: needs 10 days from each period\n")
  })
}

test "losing every other day doesn't make the answer surer" with scenarios {
  // The habits last for four readings, which are on every other date.
  var rows = ""
  for index in 0..32 {
    habits = if index < 16 { ["1.1", "0.9"] } else { ["0.98", "0.78"] }
    rows.add(hour_rows(date_after("2025-05-30", 2 * index), 0, 23, habits[index / 4 % 2], 5))
  }

  printed = """
    In the same weather, there's no clear change in energy use
      both periods saw: 5.0 °C
      days in that weather: 16 before and 16 after
      as metered: from 24.0 to 21.1, which is 2.9 kWh a day less (12.0%)
      same weather: from 24.0 to 21.1, which is 2.9 kWh a day less (12.0%)
      saving, with about 95% confidence: -2.2 to 7.9 kWh a day

    Before: 2025-05-30 to 2025-06-30, 16 days at 5.0 °C
      shape: flat
      base load: 24.0 kWh a day
      a typical day is 2.4 kWh off the line

    After: 2025-07-01 to 2025-07-31, 16 days at 5.0 °C
      shape: flat
      base load: 21.1 kWh a day
      a typical day is 2.4 kWh off the line

    Excluded 31 days with more than 2 hours missing: 16 before and 15 after. That includes 31 days with no rows at all.

    """
  expect_report(rows, "--change 2025-07-01", printed)
}

test "three days on one side of a bend are enough to show their own scatter" with scenarios {
  (cold, mild) = ([(10, 1.1), (10, 1.2), (12, 0.85)], List.filled_by(8, index => 16 + index))
  before = cold[..] + mild.map(degrees => (degrees, 0.5))
  after = [(10, 0.9), (11, 0.8), (12, 0.7)][..] + mild.map(degrees => (degrees, 0.4))
  rows = day_rows(before, after)
  printed = """
    In the same weather, the home used 3.1 kWh a day less (20.1%)
      both periods saw: 10.0 to 13.0 °C, 15.0 to 23.0 °C
      days in that weather: 11 before and 11 after
      as metered: from 15.6 to 12.2, which is 3.4 kWh a day less (21.7%)
      same weather: from 15.4 to 12.3, which is 3.1 kWh a day less (20.1%)
      saving, with about 95% confidence: 2.5 to 3.7 kWh a day
      since the change: 34 kWh less, over 11 days

    Before: 2025-06-20 to 2025-06-30, 11 days at 10.0 to 23.0 °C
      shape: one bend, for heating
      heating starts below 14.3 °C
      base load: 12.0 kWh a day
      3.63 kWh a day more for each °C colder
      a typical day is 0.5 kWh off the line

    After: 2025-07-01 to 2025-07-11, 11 days at 10.0 to 23.0 °C
      shape: one bend, for heating
      heating starts below 15.0 °C
      base load: 9.6 kWh a day
      2.40 kWh a day more for each °C colder
      a typical day is 0.0 kWh off the line

    No day was excluded: none has more than 2 hours missing.
    Before: the bend at 14.3 °C is in weather that this period never saw.

    """
  expect_report(rows, "--change 2025-07-01 --min-days 3", printed)
}

test "a change that rests on far days set aside has its interval widened just to zero"
    with scenarios {
  // After's two cold days make 14 °C shared, though its line is only a guess there.
  cool = [(12, 0.875), (13, 0.75), (14, 0.625), (14, 0.625), (14, 0.625)]
  mild = List.filled_by(9, index => (15 + index, 0.5))
  rows = day_rows(cool[..] + mild, mild + [(5, 1.75), (7, 1.5)])
  printed = """
    In the same weather, there's no clear change in energy use
      both periods saw: 14.0 to 23.0 °C
      days in that weather: 12 before and 9 after
      as metered: from 13.7 to 16.9, which is 3.2 kWh a day more (23.3%)
      same weather: from 12.4 to 12.0, which is 0.4 kWh a day less (3.4%)
      saving, with about 95% confidence: 0.0 to 0.9 kWh a day

    Before: 2025-06-17 to 2025-06-30, 14 days at 12.0 to 23.0 °C
      shape: one bend, for heating
      heating starts below 15.0 °C
      base load: 12.0 kWh a day
      3.00 kWh a day more for each °C colder
      a typical day is 0.0 kWh off the line

    After: 2025-07-01 to 2025-07-11, 11 days at 5.0 to 23.0 °C
      shape: flat
      base load: 12.0 kWh a day
      a typical day is 11.6 kWh off the line

    No day was excluded: none has more than 2 hours missing.
    After: a line that bends at 15.0 °C was refused, as it needs 3 days on each side.
    After: kept 2 odd days, far from the line: 2025-07-10..2025-07-11.

    """
  expect_report(rows, "--change 2025-07-01 --min-days 3", printed)
}
