// A line of daily energy against temperature: a base load, plus a ramp for heating, for cooling, or
// for both.
import ./days { Day }
import ./units { Span, Temperature, as_float }

// `parameters` is how many numbers are fitted, which is what makes a shape more or less simple.
// A sloped line has one ramp, which runs straight on through its start, and so has no bend. In a
// changeover, both ramps start at the same temperature.
pub table Shape       | parameters: Int | description: Str {
  flat                | 1               | "flat"
  sloped              | 2               | "sloped, with no bend"
  heating             | 3               | "one bend, for heating"
  cooling             | 3               | "one bend, for cooling"
  changeover          | 4               | "one bend, from heating to cooling"
  heating_and_cooling | 5               | "two bends, for heating and cooling"
}

// `slope` is the extra kWh a day for each degree beyond `start`.
pub data Ramp { start: Temperature, slope: F64 }

pub data Line { shape: Shape, base: F64, heating: Ramp? = none, cooling: Ramp? = none }

pub table BendKind | label: Str {
  heating          | "heating starts below"
  cooling          | "cooling starts above"
  changeover       | "heating turns to cooling at"
}

pub data Bend { kind: BendKind, temperature: Temperature }

pub spec fn Line.has_corner_at(self, temperature: Temperature) -> Bool {
  @shape is not :sloped and (@heating?.start == temperature or @cooling?.start == temperature)
}

// The line has no corner that its shape would hide.
pub spec fn Line.is_true_to_shape(self) -> Bool {
  if @shape is :changeover { @heating?.start == @cooling?.start } else { true }
}

// Returns the bends from the coldest.
pub fn Line.bends(self) -> List<Bend> {
  claim every bend in result { @has_corner_at(bend.temperature) }
  claim if @shape is not :sloped and @heating is some(ramp) {
    any bend in result { bend.temperature == ramp.start }
  }

  claim if @shape is not (:sloped | :changeover) and @cooling is some(ramp) {
    any bend in result { bend.temperature == ramp.start }
  }

  var bends = List<Bend>()
  if @shape is :sloped { return bends }
  if @heating is some(ramp) {
    if @shape is :changeover { return [Bend { kind: :changeover, temperature: ramp.start }] }
    bends.push(Bend { kind: :heating, temperature: ramp.start })
  }

  if @cooling is some(ramp) { bends.push(Bend { kind: :cooling, temperature: ramp.start }) }
  bends
}

// The line as it was fitted, which may run below zero. This is for judging the fit, and isn't
// shown.
pub fn Line.fitted_at(self, temperature: Temperature) -> F64 {
  // A sloped line is straight, even beyond the days that it was fitted to.
  claim if @shape is :sloped and @heating is some(ramp) and @cooling is none {
    identical(result, @base + ramp.slope * as_float(ramp.start - temperature))
  }

  claim if @shape is :sloped and @cooling is some(ramp) and @heating is none {
    identical(result, @base + ramp.slope * as_float(temperature - ramp.start))
  }

  var kwh = @base
  if @heating is some(ramp) {
    kwh += ramp.slope * @degrees_up_ramp(ramp.start - temperature)
  }

  if @cooling is some(ramp) {
    kwh += ramp.slope * @degrees_up_ramp(temperature - ramp.start)
  }

  kwh
}

fn Line.degrees_up_ramp(self, beyond_start: Temperature) -> F64 {
  as_float(if @shape is :sloped { beyond_start } else { max(beyond_start, 0) })
}

// The energy that the line stands for. Where it runs below zero, that's 0.
pub fn Line.kwh_at(self, temperature: Temperature) -> F64 {
  claim not (result < 0.0)

  max(@fitted_at(temperature), 0.0)
}

// A line that never levels off doesn't show a base load.
pub fn Line.base_load(self) -> F64? {
  claim if result is some(kwh) { not (kwh < 0.0) }

  if @shape is :sloped | :changeover { none } else { max(@base, 0.0) }
}

pub fn Line.mean_kwh(self, weather: [Temperature]) -> F64 {
  claim not (result < 0.0)

  weather.sum(temperature => @kwh_at(temperature)) / F64(weather.size)
}

// `degrees` isn't a Temperature, since a line may reach zero between two tenths.
pub data Vertex { degrees: F64, kwh: F64 }

// Returns what to join to draw `kwh_at` over the span: its ends, its bends, and where it meets
// zero.
pub fn Line.outline(self, span: Span) -> List<Vertex> {
  claim every vertex in result { not (vertex.kwh < 0.0) }

  corners = @bends().map(bend => bend.temperature).filter(corner => span.has(corner))
  var vertices = List<Vertex>(), previous = span.low
  for next in [span.low] + corners + [span.high] {
    if @zero_between(previous, next) is some(degrees) {
      vertices.push(Vertex { degrees, kwh: 0.0 })
    }

    vertices.push(Vertex { degrees: as_float(next), kwh: @kwh_at(next) })
    previous = next
  }

  vertices
}

// Returns the degrees at which a straight stretch of the line crosses zero.
fn Line.zero_between(self, cold: Temperature, warm: Temperature) -> F64? {
  (from, to) = (@fitted_at(cold), @fitted_at(warm))
  if not (min(from, to) < 0.0 < max(from, to)) { return none }
  as_float(cold) + as_float(warm - cold) * from / (from - to)
}

pub fn Line.residual(self, day: Day) -> F64 { day.kwh - @fitted_at(day.temperature) }

pub fn Line.squared_error(self, days: [Day]) -> F64 { days.sum(day => @residual(day).powi(2)) }

test "a line that dips below zero is drawn along it, between the points where it crosses" {
  line = Line {
    shape: :changeover,
    base: -1.0,
    heating: Ramp { start: 18.0, slope: 4.0 },
    cooling: Ramp { start: 18.0, slope: 1.0 },
  }

  expect line.outline(Span { low: 16.0, high: 20.0 }).map(vertex => (vertex.degrees, vertex.kwh))
    == [(16.0, 7.0), (17.75, 0.0), (18.0, 0.0), (19.0, 0.0), (20.0, 1.0)]
}

test "a line is level between its ramps, and rises beyond each" {
  line = Line {
    shape: :heating_and_cooling,
    base: 10.0,
    heating: Ramp { start: 15.0, slope: 2.0 },
    cooling: Ramp { start: 22.0, slope: 3.0 },
  }

  expect line.kwh_at(-5.0) == 50.0
  expect line.kwh_at(each(15.0, 18.0, 22.0)) == 10.0
  expect line.kwh_at(24.5) == 17.5
}

test "a sloped line runs straight on through its ramp's start" {
  ramp = Ramp { start: 15.0, slope: 2.0 }
  expect Line { shape: :sloped, base: 10.0, heating: ramp }.kwh_at(18.0) == 4.0
  expect Line { shape: :sloped, base: 10.0, cooling: ramp }.kwh_at(12.0) == 4.0
}
