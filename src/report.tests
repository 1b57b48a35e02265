import ./homes { Home, nth_date, scattered_days, spread, study_of }
import ./logs { hour_rows, log_of, rows_of }
import ./readings
import ./units { Temperature }

test change_text {
  20.0, 15.0 => "5.0 kWh a day less (25.0%)"
  20.0, 25.0 => "5.0 kWh a day more (25.0%)"
  20.0, 0.0  => "20.0 kWh a day less (100.0%)"
  0.1, 0.3   => "0.2 kWh a day more (200.0%)"
  0.04, 3.04 => "3.0 kWh a day more"
  0.0, 3.0   => "3.0 kWh a day more"
}

test interval_text {
  Estimate { before: 20.0, after: 17.0, margin: 0.5 }  => "2.5 to 3.5 kWh a day"
  Estimate { before: 17.0, after: 20.0, margin: 0.5 }  => "-3.5 to -2.5 kWh a day"
  Estimate { before: 20.0, after: 19.0, margin: 1.02 } => "0.0 to 2.0 kWh a day"
}

test total_text {
  Total { kwh: 1204.4, day_count: 151 }  => "1,204 kWh less, over 151 days"
  Total { kwh: -999.5, day_count: 1000 } => "1,000 kWh more, over 1,000 days"
  Total { kwh: 2.5, day_count: 3 }       => "3 kWh less, over 3 days"
  Total { kwh: 0.5, day_count: 3 }       => "1 kWh less, over 3 days"
  Total { kwh: -0.5, day_count: 3 }      => "1 kWh more, over 3 days"
  Total { kwh: 0.499999, day_count: 3 }  => "0 kWh, over 3 days"
  Total { kwh: -0.499999, day_count: 3 } => "0 kWh, over 3 days"
  Total { kwh: 0.0, day_count: 3 }       => "0 kWh, over 3 days"
}

test "readings that add up to exactly a half round away from zero" {
  // Each day after the change differs by 0.3, 0.9, 1.5 … kWh, which few floats hold exactly.
  (odd, count) = (1 + 2 * each(0..6), each(5, 1005))
  (sign, word) = each((-1.0, "less"), (1.0, "more"))
  before = Home { base: 24.0 }.exact_days(List.filled(5, 5.0))
  after = Home { base: 24.0 + sign * 0.3 * F64(odd) }.exact_days(List.filled(count, 5.0))
  whole = (3 * odd * count + 5) / 10
  expect text(study_of(before, after, min_days: 3))
    .contains("since the change: {whole.with_commas()} kWh {word}, ")
}

test "a change is only announced beyond its margin, and in its own direction" {
  (kwh, finding, interval) = each(
    (18.0, "the home used 2.0 kWh a day less (10.0%)", "0.1 to 3.9"),
    (18.2, "there's no clear change in energy use", "-0.1 to 3.7"),
    (21.8, "there's no clear change in energy use", "-3.7 to 0.1"),
    (22.0, "the home used 2.0 kWh a day more (10.0%)", "-3.9 to -0.1"),
  )
  report = text(study_of(scattered_days(20.0), scattered_days(kwh)))
  expect report.starts_with("In the same weather, {finding}\n")
  expect report.contains("\n  saving, with about 95% confidence: {interval} kWh a day\n")
}

test "the verdict follows the same weather, and not the meter" {
  (heating, finding) = each(
    (2.0, "there's no clear change in energy use"),
    (2.2, "the home used 2.0 kWh a day more (6.7%)"),
  )
  hard_winter = Home { heating: 2.0 }.exact_days(spread(-10.0, 10.0, 41))
  report = text(study_of(hard_winter, Home { heating }.exact_days(spread(0.0, 10.0, 21))))
  expect report.starts_with("In the same weather, {finding}\n")
  expect report.contains("\n  days in that weather: 21 before and 21 after\n")
  expect report.lines()
    .any(line => line.starts_with("  as metered: from 40.0") and line.contains("less"))
}

test "a Fahrenheit report is in °F throughout" {
  before = Home { heating: 2.0 }.exact_days(spread(0.0, 10.0, 11))
  expect text(study_of(before, scattered_days(20.0), :fahrenheit)) == """
    No estimate: too little weather in common
      both periods saw: 5.0 °F
      days in that weather: 1 before and 40 after
      as metered: from 30.0 to 20.0, which is 10.0 kWh a day less (33.3%)
      same weather: needs 10 days from each period

    Before: 2025-01-01 to 2025-01-11, 11 days at 0.0 to 10.0 °F
      shape: sloped, with no bend
      2.00 kWh a day more for each °F colder
      a typical day is 0.0 kWh off the line

    After: 2025-01-12 to 2025-02-20, 40 days at 5.0 °F
      shape: flat
      base load: 20.0 kWh a day
      a typical day is 4.0 kWh off the line

    No day was excluded: none has more than 2 hours missing.

    """
}

test "a January and a July don't make a negative base load" {
  days = Home { base: 5.0, heating: 2.0, cooling: 3.0 }.exact_days(
    spread(-5.0, 5.0, 31) + spread(24.0, 31.0, 31)
  )
  expect not text(study_of(days, days)).contains("base load: -")
}

type MildDays = Int where 0 <= it <= 20
type Slope = Int where 1 <= it <= 5

test "a base load is the home's own, and is given if enough days used just that" (
  mild: MildDays,
  heating: Slope,
  cooling: Slope,
) {
  (winter, summer) = (spread(-5.0, 5.0, 20), spread(26.0, 33.0, 20))
  weather = each(winter, summer, winter + summer) + spread(16.0, 21.0, 20).first_items(mild)
  days = Home { heating: F64(heating), cooling: F64(cooling) }.exact_days(weather)
  facts = line_facts(homes.signature_of(days).fit.line, :celsius)
  expect facts.filter(fact => fact.starts_with("base load"))
    == if mild >= 10 { ["base load: 10.0 kWh a day"] } else { [] }
}

test "every count in a note has commas from 1,000" {
  // Every other date has one row. The first uses next to nothing, and the rest use nothing at all.
  var log = log_of(hour_rows("{nth_date(0)}", 0, 0, "0.000001", 5))
  for index in 1..2003 { log.add(hour_rows("{nth_date(2 * index)}", 0, 0, "0", 5)) }
  rules = study.Rules { change: nth_date(2002), max_missing: 23, min_days: 10 }
  expect notes(Study(readings.parse(log), rules)) == [
    "Excluded 2,002 days with more than 23 hours missing: 1,001 before and 1,001 after. That includes 2,002 days with no rows at all.",
    "Filled in 46,069 missing hours: 23,023 before and 23,046 after.",
    "Kept 2,002 days that read 0 kWh: 1,000 before and 1,002 after.",
    "Before: kept 1 odd day, far from the line: 2025-01-01.",
  ]
}

test "a bend is seen from a day within 1 °C or 1.8 °F, in its own period" {
  (scale, reach) = each((Scale.celsius, 10), (Scale.fahrenheit, 18))
  direction = each(-1, 1)
  [near, far] = [reach, reach + 1].map(distance => {
    nearest = Temperature.units(150 + direction * distance)
    Home { heating: 2.0 }.exact_days(spread(0.0, 9.0, 10) + [nearest] + spread(20.0, 29.0, 10))
  }) else panic("there are two")

  unseen = "the bend at 15.0 {scale.symbol} is in weather that this period never saw."
  expect notes(study_of(far, near, scale))[1..] == ["Before: {unseen}"]
  expect notes(study_of(near, far, scale))[1..] == ["After: {unseen}"]
}

test "the notes come in their order, and a refused bend isn't also called unseen" {
  home = Home { base: 0.0, heating: 2.0, cooling: 3.0 }
  weather = spread(0.0, 9.0, 10) + spread(17.0, 20.0, 10) + spread(25.0, 34.0, 10)
  logged = home.exact_days(weather + weather[..25])
  log = log_of(rows_of(logged)).replace("2025-01-01T05:00,1.25,", "2025-01-01T05:00,,")
  rules = study.Rules { change: nth_date(30), max_missing: 2, min_days: 10 }
  expect notes(Study(readings.parse(log), rules)) == [
    "No day was excluded: none has more than 2 hours missing.",
    "Filled in 1 missing hour: 1 before and 0 after.",
    "Kept 20 days that read 0 kWh: 10 before and 10 after.",
    "After: a line that bends at 15.0 °C and 22.0 °C was refused, as it needs 10 days on each side and between.",
    "Before: the bend at 15.0 °C is in weather that this period never saw.",
    "Before: the bend at 22.0 °C is in weather that this period never saw.",
    "After: the bend at 15.0 °C is in weather that this period never saw.",
    "After: kept 5 odd days, far from the line: 2025-02-20..2025-02-24.",
  ]
}

// A period at 5 °C, with a day for each character. A dot uses 24 kWh, an x uses 1, and a space
// isn't a used day.
fn odd_note_of(pattern: Str) -> Text? {
  var used = List<days.Day>()
  for index, mark in pattern.bytes {
    kwh = if mark == 'x' { 1.0 } else { 24.0 }
    if mark != ' ' {
      used.push(days.Day { date: nth_date(index), temperature: 5.0, kwh })
    }
  }

  odd_note(:before, homes.signature_of(used))
}

test "a note lists the five longest runs of odd days, and counts the rest" {
  (pattern, count, listed) = each(
    ("x", "1 odd day", "01"),
    ("xx x", "3 odd days", "01..02, 04"),
    ("x.x.x.x.xx", "6 odd days", "01, 03, 05, 07, 09..10"),
    ("x.x.x.x.x.x", "6 odd days", "01, 03, 05, 07, 09, and 1 more day"),
    (
      "x.xx.xx.xx.xx.xx.xxx",
      "14 odd days",
      "03..04, 06..07, 09..10, 12..13, 18..20, and 3 more days",
    ),
  )
  expect odd_note_of(pattern + ".".repeat(80))?.replace("2025-01-", "")
    == "Before: kept {count}, far from the line: {listed}."
}

test "the counts of odd days have commas from 1,000" {
  note = odd_note_of("x....".repeat(1005)) else panic("there are odd days")
  expect note.starts_with("Before: kept 1,005 odd days, ")
  expect note.ends_with(" 2025-01-21, and 1,000 more days.")
}

test "the counts of skipped days have commas from 1,000" {
  log = log_of([0, 2002].map(index => hour_rows("{nth_date(index)}", 0, 0, "1", 5)).join(""))
  skips: List<Run> = [Run { first: nth_date(1), last: nth_date(2001) }]
  rules = study.Rules { change: nth_date(1001), max_missing: 23, min_days: 10, skips }
  expect notes(Study(readings.parse(log), rules))[..2] == [
    "Skipped 2,001 days (1,000 before and 1,001 after): 2025-01-02..2030-06-25.",
    "No other day was excluded: none has more than 23 hours missing.",
  ]
}
