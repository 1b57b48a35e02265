import random
import ./dates
import ./days { Day }
import ./homes { Home, days_of, is_near, retrofit_days, scattered_days, spread, study_of }
import ./logs { log_of, rows_of }
import ./readings

fn retrofit() -> Study { study_of(retrofit_days()[..60], retrofit_days()[60..]) }

test "the chart has a marker for each day, and the report's verdict and note" {
  chart = svg(study_of(retrofit_days()[..60], retrofit_days()[60..110]))
  expect chart.count("class='day before'") == 60
  expect chart.count("class='day after'") == 50
  expect svg(retrofit()).contains(">In the same weather, the home used 1.3 kWh a day less (7.2%)<")
  expect chart.contains(">No day was excluded: none has more than 2 hours missing.<")
}

test "days and lines are drawn where the axes say" {
  // The axes run from -1.5 to 34 °C, over 716 pixels, and from 0 to 46.15 kWh, over 420.
  chart = svg(retrofit())
  expect chart.contains("class='day before' cx='114.3' cy='226.0'")  // 0 °C and 40 kWh
  expect chart.contains(
    "class='fit before' points='104.2,216.9 416.8,499.0 558.0,499.0 699.2,307.9'"
  )
}

test "any two periods are drawn inside the frame" (ones: List<(i8, u16)>, others: List<(i8, u16)>) {
  var periods = List<List<Day>>()
  for points in [ones, others] {
    var days = Home { base: 0.0 }.exact_days([0.0])
    for (fifths, kwh) in points {
      days += days_of([Temperature.units(2 * Int(fifths))], _ => F64(kwh))
    }

    periods.push(days)
  }

  study = study_of(periods[0], periods[1])
  frame = Frame(study)
  for signature in [study.before, study.after] {
    days = signature.period.days
    points = days.map(day => frame.point(day.temperature, day.kwh))
    for point in points + frame.path(signature.fit.line, temperature_span(days)) {
      expect plot_left <= point.x <= plot_right and plot_top <= point.y <= plot_bottom + 0.01
    }
  }

  expect not svg(study).lower_ascii().contains("nan")
}

test "each bend is marked, and labeled with its temperature" {
  chart = svg(retrofit())
  side = each(Side.all)
  expect chart.count("class='bend {side.name}'") == 2
  expect chart.contains(">{side.title}: heating starts below 15.0 °C<")
  expect chart.contains(">{side.title}: cooling starts above 22.0 °C<")
}

test "a line with no bend gets no start of heating" {
  winter = spread(-10.0, 10.0, 30)
  chart = svg(study_of(Home { heating: 2.0 }.exact_days(winter), Home {}.exact_days(winter)))
  expect chart.contains(">Before: sloped, with no bend<") and chart.contains(">After: flat<")
  expect not chart.contains("class='bend") and not chart.contains("starts")
}

test "labels stay on the page and apart, when the bends are near an edge" {
  (weather, scale) = each(
    (spread(13.0, 24.0, 60) + spread(25.0, 70.0, 10), units.Scale.celsius),
    (spread(-90.0, 12.0, 10) + spread(13.0, 24.0, 60), units.Scale.fahrenheit),
  )
  days = Home { heating: 9.0, cooling: 9.0 }.exact_days(weather)
  study = study_of(days, days, scale)
  [heating, cooling] = place_labels(Frame(study), :before, study) else panic("there are two bends")
  expect heating.left >= page_margin
  expect heating.left + heating.width < cooling.left
  expect cooling.left + cooling.width <= width - page_margin
}

test "the gap between the lines is shaded only from 3.5 to 29 °C, which both periods saw" {
  corners = "184.8,289.7 416.8,499.0 558.0,499.0 699.2,307.9 699.2,307.9 558.0,499.0 416.8,499.0 184.8,342.0"
  expect svg(retrofit()).contains("class='gap' points='{corners}'")
  expect svg(retrofit()).count("<polygon class='gap'") == 1
}

test "the panel has the report's numbers, in its order" {
  words = [
    "As metered",
    "20.9",
    "19.8",
    "1.1 kWh a day less (5.3%)",
    "In the same weather",
    "18.3",
    "17.0",
    "1.3 kWh a day less (7.2%)",
  ]
  chart = svg(retrofit())
  expect words.map(word => chart.find_bytes(">{word}<") else panic("no {word}")).is_sorted()
}

test "a winter and a summer aren't compared" {
  home = Home { heating: 2.0, cooling: 3.0 }
  chart =
    svg(study_of(home.exact_days(spread(-5.0, 10.0, 30)), home.exact_days(spread(18.0, 30.0, 30))))
  expect chart.contains(">No estimate: too little weather in common<")
  expect not chart.contains("class='gap'") and not chart.contains("class='blank shared'")
}

// The tests below read the SVG itself, which has one element on each line.
fn elements(chart: Str, class: Str) -> List<Str> {
  chart.lines().filter(element => element.contains(" class='{class}'"))
}

fn between(whole: Str, opening: Str, closing: Str) -> Text {
  rest = whole.cut_text(opening).1 else panic("no {opening} in {whole}")
  rest.cut_text(closing).0
}

fn wording(element: Str) -> Text { between(element, ">", "<").replace("&#39;", "'") }
fn number(digits: Str) -> F64 { digits.to_float() else panic("{digits} isn't a number") }
fn attribute(element: Str, name: Str) -> F64 { number(between(element, " {name}='", "'")) }

fn footer_rows(chart: Str) -> List<Str> {
  elements(chart, "quiet").filter(element => attribute(element, "y") > plot_bottom)
}

// An indented row continues the one above.
fn drawn_notes(chart: Str) -> Text {
  rows = footer_rows(chart).map(row => {
    (if attribute(row, "x") > page_margin { " " } else { "\n" }) + wording(row)
  })

  rows.join("").trim_start()
}

fn points_of(element: Str) -> List<Point> {
  if element.starts_with("<circle") {
    return [Point { x: attribute(element, "cx"), y: attribute(element, "cy") }]
  }

  between(element, " points='", "'").split(' ').map(pair => {
    (x, some(y)) = pair.cut(',') else panic("a point has two numbers")
    Point { x: number(x), y: number(y) }
  })
}

fn center_of(element: Str) -> Point {
  points = points_of(element)
  count = F64(points.size)
  Point { x: points.sum(point => point.x) / count, y: points.sum(point => point.y) / count }
}

// Finds a value's pixel as a reader would, from the first and last labels on its axis.
fn pixel_by_labels(labels: [Str], coordinate: Str, value: F64) -> F64 {
  (first, last) = (labels[0], labels[labels.size - 1])
  (low, high) = (number(wording(first)), number(wording(last)))
  share = (value - low) / (high - low)
  attribute(first, coordinate) * (1.0 - share) + attribute(last, coordinate) * share
}

fn expect_drawn_at_degrees(chart: Str, points: [Point], values: [(F64, F64)]) {
  (x_labels, y_labels) = (elements(chart, "quiet middle"), elements(chart, "quiet end"))
  expect points.size == values.size

  // Every pixel is rounded to a tenth, and an energy's label sits 4 pixels below its grid line.
  for index, (degrees, kwh) in values {
    expect is_near(points[index].x, pixel_by_labels(x_labels, "x", degrees), 0.2)
    expect is_near(points[index].y, pixel_by_labels(y_labels, "y", kwh) - 4.0, 0.2)
  }
}

fn expect_drawn_at(chart: Str, points: [Point], values: [(Temperature, F64)]) {
  expect_drawn_at_degrees(chart, points, values.map(((at, kwh)) => (as_float(at), kwh)))
}

// A submeter is on the heating, the cooling or both, so it reads nothing on a mild day.
table Meter  | base: F64 | fewest_days: Int | most_days: Int {
  whole_home | 20.0      | 1                | 60
  submeter   | 0.0       | 6                | 45
}

// Any kind of home, in any season.
fn random_days(meter: Meter, edit rng: random.Rng) -> List<Day> {
  home = Home { base: meter.base, heating: F64(rng.below(3)), cooling: F64(rng.below(3)) }
  (low, high) = (Temperature.units(rng.below(200) - 50), Temperature.units(150 + rng.below(200)))
  count = meter.fewest_days + rng.below(meter.most_days - meter.fewest_days + 1)
  weather = spread(low, high, count + 1)[1..]
  match meter {
    :whole_home => home.noisy_days(weather, edit rng)
    :submeter => days_of(weather, at => home.kwh(at) * (0.7 + 0.6 * rng.float()))
  }
}

fn random_study(meter: Meter, seed: u32) -> Study {
  var rng = random.new(seed)
  before = random_days(meter, edit rng)
  after = random_days(meter, edit rng)
  study_of(before, after, if rng.below(2) == 0 { :celsius } else { :fahrenheit }, 3 + rng.below(10))
}

// The line is straight between its corners, but turns along the axis wherever it crosses zero.
fn expected_path(line: Line, corners: [Temperature]) -> List<(F64, F64)> {
  var path = List<(F64, F64)>()
  for index, corner in corners {
    previous = corners[max(index - 1, 0)]
    (from, to) = (line.fitted_at(previous), line.fitted_at(corner))
    if from * to < 0.0 {
      path.push(((as_float(previous) * to - as_float(corner) * from) / (to - from), 0.0))
    }

    path.push((as_float(corner), line.kwh_at(corner)))
  }

  path
}

fn expect_drawn_by_labels(study: Study) {
  chart = svg(study)
  for (name, signature) in [("before", study.before), ("after", study.after)] {
    (line, days) = (signature.fit.line, signature.period.days)
    markers = elements(chart, "day {name}").map(center_of)
    expect_drawn_at(chart, markers, days.map(day => (day.temperature, day.kwh)))

    bends = line.bends().map(bend => bend.temperature)
    marks = elements(chart, "bend {name}").map(center_of)
    expect_drawn_at(chart, marks, bends.map(at => (at, line.kwh_at(at))))

    span = temperature_span(days)
    [_, fitted] = elements(chart, "fit {name}") else panic("there's a legend, and then the line")
    expect_drawn_at_degrees(
      chart,
      points_of(fitted),
      expected_path(line, [span.low] + bends + [span.high]),
    )
  }
}

test "each day, bend and line is where the axes' labels put it" (seed: u32) {
  expect_drawn_by_labels(random_study(:whole_home, seed))
}

test "a sloped line that runs on through days set aside turns where it reaches zero" {
  study = random_study(:whole_home, 21509)
  expect study.after.fit.line.fitted_at(temperature_span(study.after.period.days).high) < 0.0
  expect_drawn_by_labels(study)
}

test "the chart says what the printed report does" (seed: u32) {
  study = random_study(:whole_home, seed)
  (chart, printed) = (svg(study), report.text(study))
  [comparison, before, after, notes] =
    printed.split_text("\n\n").list() else panic("a report has four paragraphs")
  expect elements(chart, "title").map(wording) == [comparison.lines()[0]]
  expect drawn_notes(chart) == notes.trim_end()

  for (title, paragraph) in [("Before", before), ("After", after)] {
    expect chart.contains(">{paragraph.cut_text(" at ").0}<")
    bends = paragraph.lines().filter(fact => fact.contains(" starts ") or fact.contains(" turns "))
    labels = if bends.is_empty() {
      [between(paragraph, "shape: ", "\n")]
    } else {
      bends.map(fact => "{fact.trim()}")
    }

    expect elements(chart, "label {title.lower_ascii()}").map(wording)
      == labels.map(label => "{title}: {label}")
  }

  // Each change is a pair of bars, with their difference below.
  all_wording = chart.lines().filter(element => element.starts_with("<text")).map(wording).join("|")
  changes = comparison.lines().filter(fact => fact.contains(", which is "))
  bars = all_wording.split_text("|Before|").list()[1..]
  expect bars.size == changes.size
  for index, fact in changes {
    (from, to) = (between(fact, "from ", " "), between(fact, " to ", ","))
    expect bars[index].starts_with("{from}|After|{to}|{between(fact, "which is ", "\n")}|")
  }

  total = comparison.cut_text("\n  since the change: ").1
  expect (total is not none) == comparison.starts_with("In the same weather, the home used ")
  since = total.map(words => " Since the change: {words}.") else ""
  [subheading] = elements(chart, "subtitle quiet").map(wording) else panic("there's one subtitle")
  expect subheading
    == if comparison.starts_with("No estimate") {
      "Days at temperatures that both periods saw: {between(comparison, "that weather: ", "\n")}."
    } else {
      interval = between(comparison, "confidence: ", "\n")
      "With about 95% confidence, the saving is {interval}.{since}"
    }
}

test "each period's refused line has a note, which is on the page" {
  home = Home { heating: 2.0, cooling: 4.0 }
  before = home.exact_days(spread(0.0, 14.0, 30) + spread(16.0, 21.0, 6))
  after = home.exact_days(spread(0.0, 21.0, 60) + spread(26.0, 34.0, 6))
  chart = svg(study_of(before, after))
  notes = elements(chart, "quiet").filter(element => element.contains("refused"))
  expect notes.map(wording) == [
    "Before: a line that bends at 15.0 °C was refused, as it needs 10 days on each side.",
    "After: a line that bends at 15.0 °C and 22.0 °C was refused, as it needs 10 days on each side and between.",
  ]
  expect attribute(notes[0], "y") + 13.0 <= attribute(notes[1], "y")
  expect attribute(notes[1], "y") < number(between(chart, ` height="`, `"`))
}

test "a saving inside its margin isn't the chart's title" {
  chart = svg(study_of(scattered_days(20.0), scattered_days(19.0)))
  expect elements(chart, "title").map(wording)
    == ["In the same weather, there's no clear change in energy use"]
  expect chart.contains(">With about 95% confidence, the saving is -0.9 to 2.9 kWh a day.<")
}

test "the subtitle ends with the total, which leaves out the 8 days that only After saw" {
  expect elements(svg(retrofit()), "subtitle quiet").map(wording) == [
    "With about 95% confidence, the saving is 1.3 to 1.3 kWh a day. Since the change: 69 kWh less, over 52 days.",
  ]
}

test "the panel's four bars share one scale" {
  // The meter has 40 and 24 kWh, and the same weather has 30 and 24.
  before = Home { heating: 2.0 }.exact_days(spread(-10.0, 10.0, 41))
  chart = svg(study_of(before, Home { heating: 1.4 }.exact_days(spread(0.0, 10.0, 11))))
  bars = chart.lines().filter(element => element.starts_with("<rect class='key "))
  expect bars.map(bar => attribute(bar, "width")) == [130.0, 78.0, 97.5, 78.0]
  expect chart.contains(">Both lines, over the same 32 days<")
}

test "each range that both periods saw is clear, and only shaded if there's an estimate" {
  (min_days, gaps) = each((4, 2), (5, 0))
  before = Home {}.exact_days([0.0, 1.0, 25.0, 26.0])
  study = study_of(before, Home {}.exact_days(spread(0.0, 26.0, 27)), min_days: min_days)
  expect report.text(study).contains("  both periods saw: 0.0 to 2.0 °C, 24.0 to 26.0 °C\n")

  chart = svg(study)
  bands = elements(chart, "blank shared")
  expect bands.size == 2 and chart.count("<polygon class='gap'") == gaps
  labels = elements(chart, "quiet middle")
  for index, (low, high) in [(-0.05, 2.05), (23.95, 26.05)] {
    left = attribute(bands[index], "x")
    expect is_near(left, pixel_by_labels(labels, "x", low), 0.2)
    expect is_near(left + attribute(bands[index], "width"), pixel_by_labels(labels, "x", high), 0.2)
  }
}

test "no energy is printed or drawn below zero" (seed: u32) {
  study = random_study(:submeter, seed)
  printed = report.text(study)
  for fact in printed.lines() {
    if fact.contains("base load: ") or fact.contains("same weather: ") { expect not fact.has('-') }
  }

  chart = svg(study)
  lowest = elements(chart, "quiet end")[0]
  expect number(wording(lowest)) == 0.0 and attribute(lowest, "y") == plot_bottom + 4.0
  for element in chart.lines() {
    if element.contains(" class='day ") {
      expect center_of(element).y <= plot_bottom
    } else if element.starts_with("<poly") or element.starts_with("<circle") {
      expect points_of(element).all(point => point.y <= plot_bottom)
    }
  }
}

// Reads a drawn path's height at `x`. Rounding may put that just beyond its last point.
fn height_at(path: [Point], x: F64) -> F64 {
  next = path.find_where(point => point.x > x) else return path[path.size - 1].y
  if next == 0 { return path[0].y }
  (left, right) = (path[next - 1], path[next])
  left.y + (right.y - left.y) * (x - left.x) / (right.x - left.x)
}

test "a line is drawn as fitted down to the axis, then along it, with no mark there" (seed: u32) {
  study = random_study(:submeter, seed)
  (chart, frame) = (svg(study), Frame(study))
  for side in Side.all {
    signature = study.signature(side)
    line = signature.fit.line
    path = points_of(elements(chart, "fit {side.name}")[1])
    for temperature in temperature_span(signature.period.days).steps() {
      point = frame.point(temperature, max(line.fitted_at(temperature), 0.0))

      // Both of a pixel's coordinates are rounded to a tenth.
      heights = [-0.1, 0.0, 0.1].map(shift => height_at(path, point.x + shift))
      expect heights.any(y => y <= point.y + 0.2) and heights.any(y => y >= point.y - 0.2)
    }

    marks = line.bends().map(bend => (bend.temperature, max(line.base, 0.0)))
    expect_drawn_at(chart, elements(chart, "bend {side.name}").map(center_of), marks)
  }
}

// Expects every word of the notes, in rows that are apart and on the page.
fn expect_whole_notes(study: Study) {
  chart = svg(study)
  expect drawn_notes(chart) == report.notes(study).join("\n")

  var above = plot_bottom
  for row in footer_rows(chart) {
    // In Helvetica, nothing in a date is wider than a digit's 7.3 pixels.
    expect attribute(row, "x") + 7.3 * F64(wording(row).char_count()) <= width
    expect attribute(row, "y") >= above + 13.0
    above = attribute(row, "y")
  }

  expect above + 4.0 <= number(between(chart, ` height="`, `"`))
}

// The home is empty for two days in each 14, seven times over.
fn weekends_away() -> List<Day> {
  var days = Home { base: 24.0 }.exact_days(List.filled(98, Temperature.units(50)))
  for index in 0..days.size {
    if index % 14 < 2 { days[index].kwh = 1.0 }
  }

  days
}

test "a long note wraps, and the page grows to hold it" {
  study = study_of(weekends_away(), weekends_away())
  expect report.notes(study).size == 3 and footer_rows(svg(study)).size == 5
  expect_whole_notes(study)
}

test "an odd day keeps its marker and gets a ring, which has a key" {
  (before_away, after_away) = (each(0, 2), each(0, 3))
  [before, after] = [before_away, after_away].map(away => {
    var days = Home { base: 24.0 }.exact_days(spread(0.0, 9.0, 30))
    for edit day in days[14..14 + away] { day.kwh = 2.0 }
    days
  }) else panic("there are two")

  // With 31, there's no estimate.
  chart = svg(study_of(before, after, min_days: each(10, 31)))
  for (name, days) in [("before", before), ("after", after)] {
    away = days.filter(day => day.kwh == 2.0).map(day => (day.temperature, day.kwh))
    expect_drawn_at(chart, elements(chart, "ring odd {name}").map(center_of), away)
    expect elements(chart, "day {name}").size == 30
  }

  keys = if before_away + after_away > 0 { 1 } else { 0 }
  expect elements(chart, "ring sample").size == keys
  expect chart.count(">Odd day, far from its line<") == keys
}

test "skipped days aren't drawn, and their note has every run, however many there are" {
  // Every third date is skipped, and so is the one after every sixth.
  skips = List.filled_by(40, index => {
    dates.Run { first: homes.nth_date(3 * index), last: homes.nth_date(3 * index + index % 2) }
  })

  input = readings.parse(log_of(rows_of(retrofit_days())))
  skipping = Study(input, study.Rules { ..retrofit().rules, skips })
  expect report.notes(skipping)[0]
    == "Skipped 60 days (30 before and 30 after): {skips.map(skip => "{skip}").join(", ")}."
  expect_whole_notes(skipping)
  expect elements(svg(skipping), "day {each("before", "after")}").size == 30
}
