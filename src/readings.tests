fn parse_lines(lines: Str) -> List<Reading> { parse("time,kwh,temp_c\n{lines}").hours }

test "columns are found by name, in any order and case" {
  readings =
    parse("Temp_F, note, KWH ,Time\r\n41.5,hello, 0.30000000000000004 ,2026-01-31 07:00\r\n")
  expect readings.scale == :fahrenheit
  expect readings.hours == [
    Reading {
      date: time.Date { year: 2026, month: 1, day: 31 },
      hour: 7,
      measurement: Measurement { kwh: 0.3, degrees: 41.5 },
    },
  ]
}

test "two other columns may share a name" {
  expect parse("time,kwh,quality,temp_c,quality\n2026-01-31T07:00,1,good,2,fair").hours
    == parse_lines("2026-01-31T07:00,1,2")
}

type Heading = time | kwh | temp_c | note | flag

test "more columns change nothing, unless they repeat one that's read" (
  added: List<(Heading, u8)>,
) {
  var columns: List<(Text, Text)> = [("time", "2026-01-31T07:00"), ("kwh", "1"), ("temp_c", "2")]
  for (heading, place) in added {
    name = if place < 128 { "{heading.name}" } else { " {heading.name.upper_ascii()}" }
    columns.insert(Int(place) % (columns.size + 1), (name, "9"))
  }

  text =
    columns.map(column => column.0).join(",") + "\n" + columns.map(column => column.1).join(",")
  if added.all(((heading, _)) => heading is :note | :flag) {
    expect parse(text).hours == parse_lines("2026-01-31T07:00,1,2")
  } else {
    expect parse(text) fails BadInput { line: 1, problem: :not_csv(:duplicate_column) }
  }
}

test "a bad header is named by its own line" {
  expect parse("\n\ntime,kwh\n") fails BadInput { line: 3, problem: :bad_header }
}

test "the header needs each column, and just one scale" {
  header = each("", "time,kwh", "time,temp_c", "kwh,temp_c", "time,kwh,temp_c,temp_f")
  expect parse(header) fails BadInput { line: 1, problem: :bad_header }
}

test "an hour keeps the date and the hour that were written" {
  ending = each("", ":00", ":00.000Z", "Z", "-05:00", ":00+05:30")
  [reading] = parse_lines("2026-01-31T23:00{ending},1,2") else panic("there's one row")
  expect "{reading.date} {reading.hour}" == "2026-01-31 23"
}

test "a time that isn't a real whole hour is refused" {
  stamp = each(
    "",
    "2026-01-31",
    "2026-02-30T07:00",
    "2026-01-31T24:00",
    "2026-01-31T07:15",
    "2026-01-31T07:00:30",
    "2026-01-31T07:00:00.5Z",
    "2026-01-31T07:00 PM",
    "2026-01-31T07:00+25:00",
  )
  expect parse_lines("{stamp},1,2") fails BadInput { line: 2, problem: :bad_time }
}

test "an hour that lacks either value is missing, and not zero" {
  cells = each(",2", "1,", ",", "NA,2", "1,NaN")
  expect parse_lines("2026-01-31T07:00,{cells}")[0].measurement is none
}

test "an impossible energy is refused" {
  kwh = each("-0.1", "-999", "1000001", "inf", "1e300", "lots")
  expect parse_lines("2026-01-31T07:00,{kwh},") fails BadInput { line: 2, problem: :bad_energy }
}

test "an impossible temperature is refused" {
  degrees = each("-999", "-100.1", "-99.9", "-99", "-70.1", "70.1", "inf", "mild")
  expect parse_lines("2026-01-31T07:00,,{degrees}") fails BadInput {
    line: 2,
    problem: :bad_temperature(:celsius),
  }
}

test "the same hour can't be given twice, however it's written" {
  (first, second) = each(
    ("2026-01-31T07:00", "2026-01-31 07:00:00"),
    ("2026-01-31T23:00-05:00", "2026-02-01T04:00Z"),
  )
  expect parse_lines("{first},1,2\n{second},1,2") fails BadInput {
    line: 3,
    problem: :repeated_hour(2),
  }
}

test "offsets tell apart the two hours when the clocks go back" {
  expect parse_lines("2026-11-01T01:00-04:00,1,2\n2026-11-01T01:00-05:00,1,2").size == 2
  expect parse_lines("2026-11-01T01:00-04:00,1,2\n2026-11-01T01:00,1,2") fails BadInput {
    line: 3,
    problem: :mixed_offsets,
  }
}

test "a short row is refused" {
  expect parse_lines("2026-01-31T07:00,1") fails BadInput {
    line: 2,
    problem: :not_csv(:wrong_cell_count),
  }
}

test "a long row is refused, since a decimal comma would shift its cells" {
  expect parse_lines("2026-01-31T07:00,1,5,2") fails BadInput {
    line: 2,
    problem: :not_csv(:wrong_cell_count),
  }
}

test "damaged input is read or refused, without a panic" (position: u16, new_byte: u8?) {
  var input = copy "time,kwh,temp_c\n2026-01-31T07:00:00-05:00,1.5,-2\n".bytes
  index = Int(position) % input.size
  if new_byte is some(byte) { input[index] = byte } else { input.truncate(index) }
  _ = parse(input.utf8_lossy()) catch e { expect 1 <= e.line <= 3 }
}

// There are few hours and offsets, so that rows often name the same time, even across midnight.
data Row { hours_from_start: Few, hours_ahead: Few, is_blank: Bool }
type Few = Int where 0 <= it <= 5

test "each row is read once, unless it repeats any earlier one" (rows: List<Row>) {
  lines = rows
    .map(row => {
      local = 20 + row.hours_from_start + row.hours_ahead
      stamp = "2026-01-0{1 + local / 24}T{(local % 24).zero_pad(2)}:00+0{row.hours_ahead}:00"
      "{stamp},{if row.is_blank { "" } else { "0" }},2\n"
    })
    .join("")

  for index, row in rows {
    if rows[..index].find_where(earlier => earlier.hours_from_start == row.hours_from_start)
        is some(first) {
      expect parse_lines(lines) fails BadInput {
        line: index + 2,
        problem: :repeated_hour(first + 2),
      }

      return
    }
  }

  expect parse_lines(lines).map(reading => reading.measurement is none)
    == rows.map(row => row.is_blank)
}

test "each range includes its ends, in either scale" {
  (column, lowest, highest) = each(("temp_c", -70, 70), ("temp_f", -94, 158))
  start = "time,kwh,{column}\n2026-01-31T07:00,{each(0, 1_000_000)},{each(lowest, highest)}"
  expect parse(start).hours[0].measurement is not none
  expect parse("{start}.1") fails BadInput { line: 2, problem: :bad_temperature(_) }
}

test "an offset can't follow a time that has none" {
  expect parse_lines("2026-11-01T01:00,1,2\n2026-11-01T01:00-04:00,1,2") fails BadInput {
    line: 3,
    problem: :mixed_offsets,
  }
}

type Tenths = Int where -2000 <= it <= 2000

test "a temperature is read exactly if it's within 70 °C of freezing" (tenths: Tenths) {
  (column, is_weather) =
    each(("temp_c", tenths.abs() <= 700), ("temp_f", (tenths - 320).abs() * 5 <= 700 * 9))
  text = "time,kwh,{column}\n2026-01-31T07:00,1,{F64(tenths) / 10.0}"
  if is_weather {
    expect parse(text).hours[0].measurement?.degrees == Millionths.units(tenths * 100_000)
  } else {
    expect parse(text) fails BadInput { line: 2, problem: :bad_temperature(_) }
  }
}
