// Chooses a period's line: the simplest adequate one, of those whose bends the days support.
import ./days { Day, mean_kwh, temperature_span }
import ./least_squares
import ./line { Line }
import ./periods { Period }
import ./units { Span, Temperature }

// Two days always lie on a line, so it takes a third to say anything.
pub type MinDays = Int where it >= 3

// A line with nearly as many parameters as there are days would fit any of them.
const days_per_parameter = 3

// A difference of 6 in the Bayesian information criterion is, by convention, strong evidence.
const strong_evidence = 6.0

// `line` is fitted to the days in `kept_span`, and any others are set aside.
// `refused` is the line that all of the days would have got, if its bends had had enough of them.
// `closest` has the least error over all of the days, and is only used to judge how sure `line` is.
pub data Fit { line: Line, kept_span: Span, refused: Line?, closest: Line }

spec fn fewest_on_a_side(temperature: Temperature, days: [Day]) -> Int {
  min(
    days.count(day => day.temperature < temperature),
    days.count(day => day.temperature > temperature),
  )
}

spec fn every_bend_has_days(line: Line, days: [Day], min_days: Int) -> Bool {
  every bend in line.bends() { fewest_on_a_side(bend.temperature, days) >= min_days }
}

// This reads the ramps, so it also covers a corner that `Line.bends` failed to list.
spec fn every_corner_has_days(line: Line, days: [Day], min_days: Int) -> Bool {
  every corner: Temperature {
    if line.has_corner_at(corner) { fewest_on_a_side(corner, days) >= min_days }
  }
}

spec fn bends_are_apart(line: Line, days: [Day], min_days: Int) -> Bool {
  if line.bends() is [cold, hot] {
    days.count(day => cold.temperature < day.temperature < hot.temperature) >= min_days
  } else {
    true
  }
}

pub spec fn is_supported(line: Line, days: [Day], min_days: Int) -> Bool {
  every_bend_has_days(line, days, min_days)
    and every_corner_has_days(line, days, min_days)
    and bends_are_apart(line, days, min_days)
}

spec fn is_fitted_to(line: Line, days: [Day]) -> Bool {
  any fitted in least_squares.fit_each_shape(days) { identical(fitted, line) }
}

// The line was fitted to the kept days alone, so no other day pulls it.
pub spec fn Fit.rests_on_kept_days(self, days: [Day]) -> Bool {
  is_fitted_to(@line, days_within(@kept_span, days))
}

// A day is only set aside if a line was refused, and enough days remain.
pub spec fn Fit.keeps_enough(self, days: [Day], min_days: Int) -> Bool {
  (every day in days { @kept_span.has(day.temperature) })
    or (@refused is not none and days.count(day => @kept_span.has(day.temperature)) >= min_days)
}

// A day that's exactly at the bend is on neither side.
fn has_days_on_both_sides(bend: Temperature, days: [Day], min_days: MinDays) -> Bool {
  days.count(day => day.temperature < bend) >= min_days
    and days.count(day => day.temperature > bend) >= min_days
}

fn has_days_around_bends(line: Line, days: [Day], min_days: MinDays) -> Bool {
  claim result == every_bend_has_days(line, days, min_days)

  line.bends().all(bend => has_days_on_both_sides(bend.temperature, days, min_days))
}

// With no days between two bends, the base load could be anything, and the bends would move with
// it.
fn has_days_between_bends(line: Line, days: [Day], min_days: MinDays) -> Bool {
  [cold, hot] = line.bends() else return true
  days.count(day => cold.temperature < day.temperature < hot.temperature) >= min_days
}

fn has_enough_days(line: Line, days: [Day], min_days: MinDays) -> Bool {
  has_days_around_bends(line, days, min_days) and has_days_between_bends(line, days, min_days)
}

// A bend is first placed where it fits best, and only then asked for its days. Searching just where
// there are enough would let a few hot days put a bend at the nearest allowed temperature.
fn supported_lines(lines: [Line], days: [Day], min_days: MinDays) -> List<Line> {
  claim every line in result {
    any given in lines { identical(given, line) }
  }

  claim every line in result { every_bend_has_days(line, days, min_days) }
  claim every line in result { bends_are_apart(line, days, min_days) }

  lines.filter(line => has_enough_days(line, days, min_days))
}

// The lines are fitted to `kept_days`, but all of the `days` count on a bend's sides.
fn lines_to_try(kept_days: [Day], days: [Day], min_days: MinDays) -> List<Line> {
  claim every line in result { line.is_true_to_shape() }
  claim every line in result { is_fitted_to(line, kept_days) }

  lines = least_squares.fit_each_shape(kept_days).filter(line => {
    line.shape is :flat or line.shape.parameters * days_per_parameter <= kept_days.size
  })

  // A changeover stands in for two bends that are too close together. If one of those is too near
  // the edge instead, it would just tilt the base load toward the few days beyond.
  has_bend_near_edge = lines.any(line => {
    line.shape is :heating_and_cooling and not has_days_around_bends(line, days, min_days)
  })

  lines.filter(line => not (line.shape is :changeover and has_bend_near_edge))
}

// The Bayesian information criterion, which is lower for a better line.
fn score(line: Line, days: [Day]) -> F64 {
  count = F64(days.size)

  // Errors below this are rounding, and a line earns nothing by shrinking them.
  negligible_kwh = 0.005 * mean_kwh(days) + 0.001
  variance = max(line.squared_error(days) / count, negligible_kwh.powi(2))
  count * variance.ln() + F64(line.shape.parameters) * count.ln()
}

// A line is adequate unless there's strong evidence for another.
fn simplest_adequate(lines: [Line], days: [Day]) -> Line {
  claim any line in lines { identical(line, result) }

  best = lines.min_by(line => score(line, days)) else panic("there's always a flat line")
  limit = score(best, days) + strong_evidence
  adequate = lines.filter(line => score(line, days) <= limit)
  adequate.min_by(line => (line.shape.parameters, score(line, days)))
    else panic("the best line is adequate")
}

fn min_by_error(lines: [Line], days: [Day]) -> Line {
  lines.min_by(line => line.squared_error(days)) else panic("there's always a flat line")
}

// Returns what `Fit.closest` would be, for a period with just these days.
pub fn closest_line(days: [Day], min_days: MinDays) -> Line {
  min_by_error(lines_to_try(days, days, min_days), days)
}

fn days_within(span: Span, days: [Day]) -> List<Day> {
  claim identical(result, days.filter(day => span.low <= day.temperature <= span.high))

  days.filter(day => span.has(day.temperature))
}

// A ramp is the side of a bend where the line heats or cools, and it's short if too few days lie
// there. The level side of a bend is never cut off, however few days it has.
fn without_short_ramps(span: Span, line: Line, days: [Day], min_days: MinDays) -> Span {
  claim if every_bend_has_days(line, days, min_days) { result == span }

  var rest = span
  for bend in line.bends() {
    colder = days.count(day => day.temperature < bend.temperature)
    warmer = days.count(day => day.temperature > bend.temperature)
    if bend.kind is :heating | :changeover and colder < min_days { rest.low = bend.temperature }
    if bend.kind is :cooling | :changeover and warmer < min_days { rest.high = bend.temperature }
  }

  rest
}

// One try at choosing a line, with the days outside `kept_span` set aside. `wanted` is the simplest
// adequate one of `lines`, whether or not its bends have enough days.
data Attempt { kept_span: Span, kept_days: List<Day>, lines: List<Line>, wanted: Line }

spec fn Attempt.rests_on_kept_days(self, days: [Day]) -> Bool {
  identical(@kept_days, days_within(@kept_span, days))
    and every line in @lines { line.is_true_to_shape() and is_fitted_to(line, @kept_days) }
}

fn Attempt.new(kept_span: Span, days: [Day], min_days: MinDays) -> Attempt {
  claim result.kept_span == kept_span and result.rests_on_kept_days(days)

  kept_days = days_within(kept_span, days)
  lines = lines_to_try(kept_days, days, min_days)
  wanted = simplest_adequate(lines, kept_days)
  Attempt { kept_span, kept_days, lines, wanted }
}

// The days on a short ramp would pull any other line, and so move or hide its bends. Returns the
// span that sets them aside, unless there are none, or too few days would remain.
fn Attempt.narrower_span(self, days: [Day], min_days: MinDays) -> Span? {
  rest = without_short_ramps(@kept_span, @wanted, days, min_days)
  if min_days <= days_within(rest, days).size < @kept_days.size { rest } else { none }
}

// Returns the line to show, once no more days can be set aside.
fn Attempt.final_line(self, days: [Day], min_days: MinDays) -> Line {
  claim any line in @lines { identical(line, result) }
  claim every_bend_has_days(result, days, min_days) and bends_are_apart(result, days, min_days)

  // If a bend still lacks days, any other would just be that one, moved to where there are enough.
  claim every_bend_has_days(@wanted, days, min_days) or result.bends().is_empty()

  may_bend = has_days_around_bends(@wanted, days, min_days)
  allowed = @lines.filter(line => may_bend or line.bends().is_empty())
  simplest_adequate(supported_lines(allowed, days, min_days), @kept_days)
}

fn choose(days: [Day], min_days: MinDays) -> Fit {
  claim result.line.is_true_to_shape()
  claim is_supported(result.line, days, min_days)
  claim result.rests_on_kept_days(days)
  claim result.keeps_enough(days, min_days)

  // Only the first attempt has all of the days, so the refusal and the closest line come from it.
  var attempt = Attempt(temperature_span(days), days, min_days)
  refused = if has_enough_days(attempt.wanted, days, min_days) {
    none
  } else {
    some(attempt.wanted)
  }

  closest = min_by_error(attempt.lines, days)

  while attempt.narrower_span(days, min_days) is some(span) {
    // The prover can find these by itself, but only after a long search.
    invariant attempt.rests_on_kept_days(days)
    invariant attempt.kept_span == temperature_span(days)
      or (refused is not none and attempt.kept_days.size >= min_days)
    invariant refused is not none or every_bend_has_days(attempt.wanted, days, min_days)

    attempt = Attempt(span, days, min_days)
  }

  Fit { line: attempt.final_line(days, min_days), kept_span: attempt.kept_span, refused, closest }
}

// One period, and the line through its days.
pub data Signature { period: Period, fit: Fit }

pub fn Signature.new(period: Period, min_days: MinDays) -> Signature {
  claim identical(result.period, period)
  claim is_supported(result.fit.line, period.days, min_days)
  claim result.fit.rests_on_kept_days(period.days)
  claim result.fit.keeps_enough(period.days, min_days)

  Signature { period, fit: choose(period.days, min_days) }
}
