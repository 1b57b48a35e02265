// The bars beside the plot, which set what the meter says against the same weather.
import markup
import ./days { mean_kwh }
import ./drawing { Point, rectangle, ring, text }
import ./odd { odd_days }
import ./periods { Side }
import ./report { change_text, tenths }
import ./study { Study }

const label_width = 48.0
const longest_bar = 130.0
const section_height = 142.0

// `full` is the energy of the longest bar in the panel, so that all of them share a scale.
fn bars(corner: Point, before: F64, after: F64, full: F64) -> List<Html> {
  var parts = List<Html>(), y = corner.y + 34.0
  for (side, kwh) in [(Side.before, before), (Side.after, after)] {
    length = if kwh > 0.0 { longest_bar * kwh / full } else { 0.0 }
    parts.push(text("", corner.x, y + 14.0, side.title))
    parts.push(rectangle("key {side.name}", corner.x + label_width, y, length, 19.0))
    parts.push(text("", corner.x + label_width + length + 6.0, y + 14.0, tenths(kwh)))
    y += 24.0
  }

  parts.push(text("strong", corner.x, y + 18.0, change_text(before, after)))
  parts
}

fn heading(corner: Point, title: Str, detail: Str) -> List<Html> {
  [text("heading", corner.x, corner.y, title), text("quiet", corner.x, corner.y + 20.0, detail)]
}

fn swatch(class: Str, x: F64, y: F64, words: Str) -> List<Html> {
  [rectangle(class, x, y - 12.0, 20.0, 15.0), text("quiet", x + 28.0, y, words)]
}

fn odd_key(study: Study, x: F64, y: F64) -> List<Html> {
  if Side.all.all(side => odd_days(study.signature(side)).is_empty()) { return [] }
  [
    ring("sample", Point { x: x + 10.0, y: y - 4.5 }),
    text("quiet", x + 28.0, y, "Odd day, far from its line"),
  ]
}

pub fn draw(study: Study, corner: Point) -> List<Html> {
  (before, after) = (mean_kwh(study.before.period.days), mean_kwh(study.after.period.days))
  second = Point { x: corner.x, y: corner.y + section_height }
  key_y = second.y + section_height
  var parts = heading(corner, "As metered", "Each period in its own weather")
  parts += swatch("unshared", corner.x, key_y, "Not seen by both periods")

  estimate = study.comparison.estimate else {
    need = "Needs {report.day_count(study.rules.min_days)} from each period"
    parts += bars(corner, before, after, max(before, after))
    parts += odd_key(study, corner.x, key_y + 24.0)
    return parts + heading(second, "In the same weather", need)
  }

  full = max(max(before, after), max(estimate.before, estimate.after))
  shared_days = report.day_count(study.comparison.weather.size)
  parts += bars(corner, before, after, full)
  parts += heading(second, "In the same weather", "Both lines, over the same {shared_days}")
  parts += bars(second, estimate.before, estimate.after, full)
  parts += swatch("gap", corner.x, key_y + 24.0, "The difference that's counted")
  parts + odd_key(study, corner.x, key_y + 48.0)
}
