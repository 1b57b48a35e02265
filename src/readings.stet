// Reads the hourly CSV. Whatever could be misread is refused, with its line number.
import csv
import time
import ./units { Scale }

// These ranges are wider than any home's use or weather. They catch markers such as -99 and -999.
const max_kwh = 1_000_000
pub type Millionths = Decimal(6)
pub type Kwh = Millionths where 0 <= it <= max_kwh
pub type Degrees = Millionths where -94 <= it <= 158

pub data Measurement { kwh: Kwh, degrees: Degrees }

// The date and the hour are the home's own, as written. An hour that lacks its energy or its
// temperature has no measurement.
pub data Reading {
  date: time.Date,
  hour: time.Hour,
  offset_minutes: Int = 0,
  measurement: Measurement?,
}

pub data Readings { scale: Scale, hours: List<Reading> }

pub data BadInput { line: Int, problem: Problem }

pub type Problem =
  | not_csv(csv.ErrorKind)
  | bad_header
  | bad_time
  | mixed_offsets
  | repeated_hour(first_line: Int)
  | bad_energy
  | bad_temperature(Scale)

pub fn Problem.message(self) -> Text {
  match self {
    :not_csv(kind) => "{kind.message()}"
    :bad_header => "the header needs the columns time, kwh, and either temp_c or temp_f"
    :bad_time => "the time must be on the hour, as in 2026-01-31T07:00 or 2026-01-31T07:00-05:00"
    :mixed_offsets => "either every time has a UTC offset, or none does"
    :repeated_hour(first_line) =>
      "this hour is also on line {first_line} (if the clocks went back, give the times UTC offsets)"
    :bad_energy => "kwh must be blank, or a number from 0 to {max_kwh.with_commas()}"
    :bad_temperature(scale) =>
      "{scale.column} must be blank, or a number from {scale.lowest} to {scale.highest}"
  }
}

data Stamp { date: time.Date, hour: time.Hour, offset_minutes: Int? }

// Two stamps name the same hour exactly when this is the same.
fn Stamp.utc_minutes(self) -> Int {
  (@date.day_number() * 24 + @hour) * 60 - (@offset_minutes else 0)
}

// Reads Z, +01:00 or -05:00, as minutes.
fn parse_offset(text: Str) -> Int? {
  if text == "Z" { return 0 }
  (_, offset) = time.Timestamp.parse_zoned("2000-01-01T00:00:00{text}") catch _ { return none }
  if text.starts_with("+") or text.starts_with("-") { offset } else { none }
}

// Reads 2026-01-31T07:00. A space may stand for the T, and zero seconds and an offset may follow.
fn parse_stamp(text: Str) -> Stamp? {
  (date_text, some(clock)) = text.cut(if text.has('T') { 'T' } else { ' ' }) else return none
  (hour_text, some(after_hour)) = clock.cut(':') else return none
  date = try time.Date.parse(date_text)
  hour = try time.Hour.of(try hour_text.parse_digits(10))
  zone = (try after_hour.strip_prefix("00")).trim_prefix(":00").trim_prefix(".000")
  if zone.is_empty() { return Stamp { date, hour, offset_minutes: none } }
  Stamp { date, hour, offset_minutes: try parse_offset(zone) }
}

fn is_missing(cell: Str) -> Bool { cell.lower_ascii() is "" | "na" | "nan" }

// The numbers are read as floats, since exports often hold values like 0.30000000000000004.
fn parse_kwh(cell: Str) -> Kwh? {
  Kwh.of(try Millionths.from_float(try cell.to_float(), :half_even))
}

fn parse_degrees(cell: Str, scale: Scale) -> Degrees? {
  number = try cell.to_float()
  if not (F64(scale.lowest) <= number <= F64(scale.highest)) { return none }
  Degrees.of(try Millionths.from_float(number, :half_even))
}

// A damaged cell is refused even if the other one is blank.
fn parse_measurement(energy: Str, temperature: Str, scale: Scale) -> Measurement? {
  kwh = parse_kwh(energy)
  degrees = parse_degrees(temperature, scale)
  if kwh is none and not is_missing(energy) { fail Problem.bad_energy }
  if degrees is none and not is_missing(temperature) { fail Problem.bad_temperature(scale) }
  Measurement { kwh: try kwh, degrees: try degrees }
}

data Columns { time: Int, energy: Int, temperature: Int, scale: Scale }

// Only the columns that are read need names of their own.
fn find_column(names: [Text], wanted: Str) -> Int {
  if names.count(name => name == wanted) > 1 { fail Problem.not_csv(:duplicate_column) }
  names.find(wanted) else fail Problem.bad_header
}

fn find_columns(names: [Text]) -> Columns {
  [scale] = Scale.all.filter(scale => names.has(scale.column)) else fail Problem.bad_header
  Columns {
    time: find_column(names, "time"),
    energy: find_column(names, "kwh"),
    temperature: find_column(names, scale.column),
    scale,
  }
}

// The hours that have been read, so that none is counted twice.
type SeenHours { lines: Map<Int, Int> = Map(), have_offsets: Bool? = none }

fn SeenHours.add(edit self, stamp: Stamp, line: Int) {
  // A time without an offset can't be compared with one that has it.
  has_offset = stamp.offset_minutes is not none
  if @have_offsets == some(not has_offset) { fail Problem.mixed_offsets }
  @have_offsets = has_offset

  if @lines.get(stamp.utc_minutes()) is some(first) { fail Problem.repeated_hour(first) }
  @lines[stamp.utc_minutes()] = line
}

fn parse_rows(text: Str) -> Readings {
  var rows = csv.reader(text, ',')
  if not rows.next() { fail BadInput { line: 1, problem: :bad_header } }
  names = rows.row.map(name => name.trim().lower_ascii())
  columns = find_columns(names) catch problem { fail BadInput { line: rows.line, problem } }

  var hours = List<Reading>(), seen = SeenHours {}
  while rows.next() {
    {
      if rows.row.size != names.size { fail Problem.not_csv(:wrong_cell_count) }
      stamp = parse_stamp(rows.row[columns.time].trim()) else fail Problem.bad_time
      seen.add(stamp, rows.line)
      energy = rows.row[columns.energy].trim()
      temperature = rows.row[columns.temperature].trim()
      measurement = parse_measurement(energy, temperature, columns.scale)
      offset_minutes = stamp.offset_minutes else 0
      hours.push(Reading { date: stamp.date, hour: stamp.hour, offset_minutes, measurement })
    } catch problem {
      fail BadInput { line: rows.line, problem }
    }
  }

  Readings { scale: columns.scale, hours }
}

pub fn parse(text: Str) -> Readings {
  parse_rows(text) catch csv.ParseError(e) {
    fail BadInput { line: e.line, problem: :not_csv(e.kind) }
  }
}
