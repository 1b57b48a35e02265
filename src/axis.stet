// Maps values to pixels, and finds round numbers to label.

// `low` is drawn at the pixel `start`, and `high` at `end`.
pub data Axis { low: F64, high: F64, start: F64, end: F64 } where low < high

const most_steps = 10.0

// Returns the smallest of 0.1, 0.2, 0.5, 1, 2, 5, 10 … that crosses `range` in few enough steps.
fn round_step(range: F64) -> F64 {
  var power = 0.1
  loop {
    for factor in [1.0, 2.0, 5.0] {
      if factor * power * most_steps >= range { return factor * power }
    }

    power *= 10.0
  }
}

pub fn Axis.pixel(self, value: F64) -> F64 {
  @start + (@end - @start) * (value - @low) / (@high - @low)
}

pub data Tick { pixel: F64, label: Text }

pub fn Axis.ticks(self) -> List<Tick> {
  step = round_step(@high - @low)
  first = (@low / step).ceil().to_int() else panic("a chart's values are finite")
  last = (@high / step).floor().to_int() else panic("a chart's values are finite")
  List.filled_by(last - first + 1, index => {
    value = F64(first + index) * step
    Tick { pixel: @pixel(value), label: value.to_fixed(if step < 1.0 { 1 } else { 0 }) }
  })
}

fn labels(low: F64, high: F64) -> Text {
  Axis { low, high, start: 0.0, end: 1.0 }.ticks().map(tick => tick.label).join(" ")
}

expect labels(-7.3, 28.1) == "-5 0 5 10 15 20 25"
expect labels(0.0, 0.75) == "0.0 0.1 0.2 0.3 0.4 0.5 0.6 0.7"

test "an axis has a readable number of ticks, all within its ends" (start: i16, range: u32) {
  low = F64(start) / 10.0
  ticks = Axis { low, high: low + 1.0 + F64(range) / 10.0, start: 100.0, end: 500.0 }.ticks()
  expect ticks.all(tick => 99.99 <= tick.pixel <= 500.01)
  expect 4 <= ticks.size <= 11
}
