// Fits a line of each shape. Once its bends are placed, a line is an ordinary regression on
// degrees below and above them, so this tries every tenth of a degree and keeps the best.
import ./days { Day, mean_kwh, temperature_span }
import ./line { Line, Ramp, Shape }
import ./units { Temperature, as_float }

// What a regression needs to know of the days' degrees beyond `start`: their mean, and the sums of
// their centered squares and of their centered products with the energy.
data Sums { start: Temperature, mean: F64, squares: F64, products: F64 }

type Degrees = fn(Temperature, Temperature) -> F64

fn degrees_below(start: Temperature, temperature: Temperature) -> F64 {
  as_float(max(start - temperature, 0))
}

fn degrees_above(start: Temperature, temperature: Temperature) -> F64 {
  as_float(max(temperature - start, 0))
}

fn sums_at(start: Temperature, days: [Day], kwh: F64, beyond: Degrees) -> Sums {
  degrees = days.map(day => beyond(start, day.temperature))
  mean = degrees.sum() / F64(days.size)
  var squares = 0.0, products = 0.0
  for index, day in days {
    squares += (degrees[index] - mean).powi(2)
    products += (degrees[index] - mean) * (day.kwh - kwh)
  }

  Sums { start, mean, squares, products }
}

// `gain` is how much less squared error the line has than a flat one.
data Candidate { line: Line, gain: F64 }

// `below` and `above` have an entry for each tenth of a degree, from the coldest day to the
// warmest.
type Search { day_count: F64, mean_kwh: F64, below: List<Sums>, above: List<Sums> }
  claim @below.size == @above.size
  claim every at, cold in @below { cold.start == @above[at].start }

fn Search.new(days: [Day]) -> Search {
  starts = temperature_span(days).steps()
  kwh = mean_kwh(days)
  Search {
    day_count: F64(days.size),
    mean_kwh: kwh,
    below: starts.map(start => sums_at(start, days, kwh, degrees_below)),
    above: starts.map(start => sums_at(start, days, kwh, degrees_above)),
  }
}

// Heating and cooling only add energy, so there's no ramp where energy would fall.
fn Sums.ramp(self) -> Ramp? {
  if @products <= 0.0 { return none }
  Ramp { start: @start, slope: @products / @squares }
}

fn Search.heating_only(self, shape: Shape, cold: Sums) -> Candidate? {
  heating = try cold.ramp()
  line = Line { shape, base: @mean_kwh - heating.slope * cold.mean, heating }
  Candidate { line, gain: heating.slope * cold.products }
}

fn Search.cooling_only(self, shape: Shape, hot: Sums) -> Candidate? {
  cooling = try hot.ramp()
  line = Line { shape, base: @mean_kwh - cooling.slope * hot.mean, cooling }
  Candidate { line, gain: cooling.slope * hot.products }
}

fn Search.both(self, shape: Shape, cold: Sums, hot: Sums) -> Candidate? {
  // No day is on both ramps, so their centered products come from their means alone.
  cross = -@day_count * cold.mean * hot.mean
  determinant = cold.squares * hot.squares - cross * cross

  // The days don't tell the two slopes apart, and what's left of the determinant is rounding.
  if determinant <= 1e-9 * cold.squares * hot.squares { return none }

  cold_slope = (cold.products * hot.squares - hot.products * cross) / determinant
  hot_slope = (hot.products * cold.squares - cold.products * cross) / determinant
  if cold_slope <= 0.0 or hot_slope <= 0.0 { return none }

  line = Line {
    shape,
    base: @mean_kwh - cold_slope * cold.mean - hot_slope * hot.mean,
    heating: Ramp { start: cold.start, slope: cold_slope },
    cooling: Ramp { start: hot.start, slope: hot_slope },
  }

  Candidate { line, gain: cold_slope * cold.products + hot_slope * hot.products }
}

fn keep_better(edit best: Candidate?, offered: Candidate?) {
  candidate = offered else return
  if best is some(held) and held.gain >= candidate.gain { return }
  best = candidate
}

fn Search.fit_shape(self, shape: Shape) -> Line? {
  claim if result is some(line) { line.is_true_to_shape() }

  var best: Candidate? = none
  match shape {
    :flat => return Line { shape, base: @mean_kwh }
    :sloped => {
      keep_better(edit best, @heating_only(shape, @below[@below.size - 1]))
      keep_better(edit best, @cooling_only(shape, @above[0]))
    }
    :heating => for cold in @below { keep_better(edit best, @heating_only(shape, cold)) }
    :cooling => for hot in @above { keep_better(edit best, @cooling_only(shape, hot)) }
    :changeover => for at, cold in @below { keep_better(edit best, @both(shape, cold, @above[at])) }
    :heating_and_cooling => for at, cold in @below {
      for hot in @above[at + 1..] { keep_better(edit best, @both(shape, cold, hot)) }
    }
  }

  best?.line
}

// Returns the best line of each shape that has one, simplest first. There's always a flat one.
pub fn fit_each_shape(days: [Day]) -> List<Line> {
  claim every line in result { line.is_true_to_shape() }

  search = Search(days)
  Shape.all.filter_map(shape => search.fit_shape(shape))
}
