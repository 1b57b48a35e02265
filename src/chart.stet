// The study as an SVG scatter chart.
import markup
import unicode/wrapping
import ./axis { Axis }
import ./days { temperature_span }
import ./drawing {
  Point, circle, diamond, fitted_text, polygon, polyline, rectangle, ring, segment, text,
  upward_text,
}
import ./line { Line }
import ./odd { odd_days }
import ./panel
import ./periods { Side }
import ./report
import ./study { Study }
import ./units { Span, Temperature, as_float }

const style: Html = embed "chart_style.html"

const width = 1100.0
const page_margin = 32.0
const plot_left = 84.0
const plot_right = 800.0
const plot_top = 170.0
const plot_bottom = 590.0
const panel_left = 840.0
const notes_top = 668.0
const note_height = 19.0
const note_indent = 16.0
const note_char_width = 7.2  // A list of dates has about this mean, in a wide fallback font.
const label_char_width = 6.4

// Each period has a lane of its own above the plot, so that their labels don't collide when their
// bends are close.
table lane(side: Side) -> F64 {
  :before => 137.0
  :after  => 159.0
}

// The periods differ in shape as well as color, for print and for color-blind readers.
fn marker(side: Side, class: Str, center: Point) -> Html {
  match side {
    :before => circle("{class} {side.name}", center, 3.0)
    :after => diamond("{class} {side.name}", center, 3.8)
  }
}

type Frame { x: Axis, y: Axis }

fn Frame.new(study: Study) -> Frame {
  // Energy is drawn from zero, so that a small saving doesn't look large.
  var most = 0.0
  for side in Side.all {
    signature = study.signature(side)
    for day in signature.period.days {
      most = max(most, max(day.kwh, signature.fit.line.kwh_at(day.temperature)))
    }
  }

  span = temperature_span(study.before.period.days + study.after.period.days)
  (coldest, warmest) = (as_float(span.low), as_float(span.high))
  Frame {
    x: Axis { low: coldest - 1.0, high: warmest + 1.0, start: plot_left, end: plot_right },
    y: Axis { low: 0.0, high: most * 1.05 + 1.0, start: plot_bottom, end: plot_top },
  }
}

fn Frame.x_of(self, temperature: Temperature) -> F64 { @x.pixel(as_float(temperature)) }

fn Frame.point(self, temperature: Temperature, kwh: F64) -> Point {
  Point { x: @x_of(temperature), y: @y.pixel(kwh) }
}

fn Frame.path(self, line: Line, span: Span) -> List<Point> {
  line.outline(span).map(vertex => Point { x: @x.pixel(vertex.degrees), y: @y.pixel(vertex.kwh) })
}

// The plot is gray except where both periods saw the temperature. There the gap between the lines
// is shaded, if it went into an estimate.
fn shared_weather(frame: Frame, study: Study) -> List<Html> {
  height = plot_bottom - plot_top
  var parts: List<Html> = [
    rectangle("unshared", plot_left, plot_top, plot_right - plot_left, height),
  ]
  for span in study.comparison.overlap.spans {
    // A temperature stands for all that round to it.
    left = frame.x.pixel(as_float(span.low) - 0.05)
    right = frame.x.pixel(as_float(span.high) + 0.05)
    parts.push(rectangle("blank shared", left, plot_top, right - left, height))
    if study.comparison.estimate is none { continue }

    back = frame.path(study.after.fit.line, span).reversed()
    parts.push(polygon("gap", frame.path(study.before.fit.line, span) + back))
  }

  parts
}

fn subtitle(study: Study) -> Text {
  if study.comparison.estimate is some(estimate) {
    confidence = "With about 95% confidence, the saving is {report.interval_text(estimate)}."
    total = study.comparison.total else return confidence
    return "{confidence} Since the change: {report.total_text(total)}."
  }

  "Days at temperatures that both periods saw: {report.shared_days_text(study)}."
}

fn axes(frame: Frame, study: Study) -> List<Html> {
  var parts = List<Html>()
  for tick in frame.x.ticks() {
    parts.push(segment("grid", tick.pixel, plot_top, tick.pixel, plot_bottom))
    parts.push(text("quiet middle", tick.pixel, plot_bottom + 19.0, tick.label))
  }

  for tick in frame.y.ticks() {
    parts.push(segment("grid", plot_left, tick.pixel, plot_right, tick.pixel))
    parts.push(text("quiet end", plot_left - 9.0, tick.pixel + 4.0, tick.label))
  }

  x_title = "Mean outdoor temperature of the day ({study.scale.symbol})"
  parts.push(text("middle", (plot_left + plot_right) / 2.0, plot_bottom + 41.0, x_title))
  parts.push(
    upward_text("middle", page_margin + 2.0, (plot_top + plot_bottom) / 2.0, "Energy (kWh a day)")
  )
  parts
}

fn scatter(frame: Frame, side: Side, study: Study) -> List<Html> {
  study.signature(side).period.days
    .map(day => marker(side, "day", frame.point(day.temperature, day.kwh)))
}

fn odd_rings(frame: Frame, side: Side, study: Study) -> List<Html> {
  odd_days(study.signature(side))
    .map(day => ring("odd {side.name}", frame.point(day.temperature, day.kwh)))
}

// A line stops where its own period's days do.
fn fitted_line(frame: Frame, side: Side, study: Study) -> List<Html> {
  signature = study.signature(side)
  path = frame.path(signature.fit.line, temperature_span(signature.period.days))
  [polyline("halo", path), polyline("fit {side.name}", path)]
}

// Marks each bend, and joins it to its lane.
fn bend_marks(frame: Frame, side: Side, study: Study) -> List<Html> {
  line = study.signature(side).fit.line
  var parts = List<Html>()
  for bend in line.bends() {
    corner = frame.point(bend.temperature, line.kwh_at(bend.temperature))
    parts.push(segment("leader {side.name}", corner.x, lane(side) - 11.0, corner.x, corner.y))
    parts.push(circle("bend {side.name}", corner, 4.5))
  }

  parts
}

data Label { words: Text, left: F64, width: F64 }

// A label for heating goes on the cold side of its bend, and any other on the warm side. It moves
// right where it would leave the page, or run into the one before.
fn place_labels(frame: Frame, side: Side, study: Study) -> List<Label> {
  var labels = List<Label>(), free = page_margin
  for bend in study.signature(side).fit.line.bends() {
    words = "{side.title}: {report.bend_label(bend, study.scale)}"
    label_width = label_char_width * F64(words.char_count())
    x = frame.x_of(bend.temperature)
    left = max(if bend.kind is :heating { x - label_width - 6.0 } else { x + 6.0 }, free)
    labels.push(Label { words, left, width: label_width })
    free = left + label_width + 12.0
  }

  labels
}

fn bend_labels(frame: Frame, side: Side, study: Study) -> List<Html> {
  line = study.signature(side).fit.line
  if line.bends().is_empty() {
    return [
      text("label {side.name}", plot_left, lane(side), "{side.title}: {line.shape.description}"),
    ]
  }

  var parts = List<Html>()
  for label in place_labels(frame, side, study) {
    // This hides any leader that passes behind the words.
    parts.push(rectangle("blank", label.left, lane(side) - 12.0, label.width, 16.0))
    parts.push(fitted_text("label {side.name}", label.left, lane(side), label.width, label.words))
  }

  parts
}

fn legend(side: Side, study: Study) -> List<Html> {
  period = study.signature(side).period
  (x, y) = (plot_left + 360.0 * F64(Int(side)), 102.0)
  words = "{side.title}: {period.dates.first} to {period.dates.last}, {report.day_count(period.days.size)}"
  [
    segment("fit {side.name}", x + 14.0, y - 4.0, x + 32.0, y - 4.0),
    marker(side, "key", Point { x: x + 4.0, y: y - 4.0 }),
    text("", x + 40.0, y, words),
  ]
}

fn note_rows(note: Str) -> List<Text> {
  room = width - 2.0 * page_margin - note_indent
  wrapping.at_spaces(note, room, word => note_char_width * F64(word.char_count()))
}

pub fn svg(study: Study) -> Text {
  frame = Frame(study)
  title = report.verdict(study)
  var parts = shared_weather(frame, study) + axes(frame, study)
  parts.push(text("title", page_margin, 44.0, title))
  parts.push(text("subtitle quiet", page_margin, 69.0, subtitle(study)))
  parts += panel.draw(study, Point { x: panel_left, y: plot_top + 30.0 })
  for side in Side.all { parts += legend(side, study) + scatter(frame, side, study) }
  for side in Side.all { parts += odd_rings(frame, side, study) }
  for side in Side.all { parts += fitted_line(frame, side, study) }
  for side in Side.all { parts += bend_marks(frame, side, study) }
  for side in Side.all { parts += bend_labels(frame, side, study) }

  var bottom = notes_top
  for note in report.notes(study) {
    for index, row in note_rows(note) {
      parts.push(
        text("quiet", page_margin + if index == 0 { 0.0 } else { note_indent }, bottom, row)
      )
      bottom += note_height
    }
  }

  height = bottom + 8.0
  page: Html = """
    <svg xmlns="http://www.w3.org/2000/svg" width="{width}" height="{height}" viewBox="0 0 {width} {height}" role="img">
    <title>{title}</title>
    {style}<rect width="100%" height="100%" fill="white"/>
    {parts}</svg>

    """
  page.xml()
}
