import ./readings { Measurement }

pub fn january(day: time.Day) -> time.Date { time.Date { year: 2026, month: 1, day } }

// Each hour uses 1.5 kWh, and its temperature is the hour's number.
pub fn measured_hours(day: time.Day, count: Int) -> List<Reading> {
  List.filled_by(count, hour => Reading {
    date: january(day),
    hour,
    measurement: Measurement { kwh: 1.5, degrees: readings.Degrees.units(hour * 1_000_000) },
  })
}

test "a whole day has its total energy and its mean temperature" {
  expect complete_days(measured_hours(5, 24), 0)
    == [Day { date: january(5), temperature: 11.5, kwh: 36.0 }]
}

test "missing hours don't pass for a saving" {
  expect complete_days(measured_hours(5, 22), 2)
    == [Day { date: january(5), temperature: 10.5, kwh: 36.0, filled_hours: 2 }]
}

test "one missing hour too many excludes the day" {
  max_missing = each(0, 2, 23)
  expect complete_days(measured_hours(5, 24 - max_missing), max_missing).size == 1
  expect complete_days(measured_hours(5, 23 - max_missing), max_missing).is_empty()
}

test "a repeated clock hour neither fills a gap nor adds energy" {
  expect complete_days(measured_hours(5, 23) + measured_hours(5, 1), 0).is_empty()
  expect complete_days(measured_hours(5, 24) + measured_hours(5, 1), 0)[0].kwh == 36.0
}

type WholeDegrees = Int where -94 <= it <= 158
type Row = absent | blank | measured(kwh: u8, degrees: WholeDegrees)

test "a day's numbers come from its measured hours alone" (rows: [Row; 24]) {
  // Another date's rows are mixed in with them.
  var hours = List<Reading>(), count = 0.0, total_kwh = 0.0, total_degrees = 0.0
  for hour, row in rows {
    hours.push(measured_hours(6, 24)[hour])
    match row {
      :absent => {}
      :blank => hours.push(Reading { date: january(5), hour, measurement: none })
      :measured(kwh, degrees) => {
        measurement = Measurement {
          kwh: readings.Kwh.units(Int(kwh) * 1_000_000),
          degrees: readings.Degrees.units(degrees * 1_000_000),
        }

        hours.push(Reading { date: january(5), hour, measurement })
        count += 1.0
        total_kwh += F64(kwh)
        total_degrees += F64(degrees)
      }
    }
  }

  days = complete_days(hours, 23)
  expect days.size == if count == 0.0 { 1 } else { 2 }
  if days is [day, _] {
    expect F64(day.filled_hours) == 24.0 - count
    expect (day.kwh - 24.0 * total_kwh / count).abs() <= 1e-9
    expect (F64(day.temperature.units) - 10.0 * total_degrees / count).abs() <= 0.5
  }
}

test "a day of 25 hours is used exactly when few enough of them are missing" (rows: [Row; 24]) {
  // Midnight is measured, and the clocks go back at 02:00. Half of the other hours may be missing.
  var hours = measured_hours(5, 1), missing = 0
  hours[0].offset_minutes = 60
  for index, row in rows {
    var reading = measured_hours(5, 24)[max(index, 1)]
    if index == 0 { reading.offset_minutes = 60 }
    if index < 12 and row is not :measured(_, _) {
      missing += 1
      reading.measurement = none
      if row is :absent { continue }
    }

    hours.push(reading)
  }

  expect complete_days(hours, missing).size == 1
  if missing > 0 { expect complete_days(hours, missing - 1).is_empty() }
}

// A row for each hour that passes in a day whose clocks move by `shift` hours, after `elapsed`
// hours.
fn clock_change_day(shift: Int, elapsed: Int, offset_minutes: Int) -> List<Reading> {
  List.filled_by(24 - shift, index => {
    moved = if index < elapsed { 0 } else { shift }
    Reading { ..measured_hours(5, 24)[index + moved], offset_minutes: offset_minutes + 60 * moved }
  })
}

type Elapsed = Int where 1 <= it <= 22

test "a day only lacks hours that passed, however its clocks change" (
  elapsed: Elapsed,
  offset_minutes: i8,
  gaps: List<u8>,
) {
  var hours = clock_change_day(each(-1, 0, 1), elapsed, offset_minutes)
  for gap in gaps { hours[Int(gap) % hours.size].measurement = none }
  if each(false, true) { hours.reverse() }

  missing = hours.count(reading => reading.measurement is none)
  for max_missing in 0..24 {
    expect complete_days(hours, max_missing).map(day => (day.kwh, day.filled_hours))
      == if missing <= max_missing and missing < hours.size { [(36.0, missing)] } else { [] }
  }
}

test "a day is an hour shorter if its offsets go forward by an hour or more" {
  (minutes, measured, missing) =
    each((30, 23, 1), (59, 23, 1), (60, 23, 0), (90, 24, 0), (120, 22, 1))
  var hours = measured_hours(5, 2) + measured_hours(5, 24).last_items(measured - 2)
  for edit reading in hours[2..] { reading.offset_minutes = minutes }
  expect missing_hours(hours) == missing
}
