// How far off a line's mean energy may be, over some weather. The margin aims at 95% confidence.
import ./days { Day }
import ./fit { MinDays, Signature }
import ./line { Bend, Line }
import ./overlap { has_seen, is_within_reach }
import ./units { Span, Temperature, as_float }

fn is_fitted_or_compared(day: Day, kept_span: Span, shared: Set<Temperature>) -> Bool {
  kept_span.has(day.temperature) or shared.has(day.temperature)
}

// The line misses a day that was set aside, but that only matters if the day stands for some of the
// shared weather.
fn counted_days(signature: Signature, weather: [Temperature], reach: Temperature) -> List<Day> {
  (days, kept_span, shared) = (signature.period.days, signature.fit.kept_span, Set.of(weather))
  core = days.filter(day => is_fitted_or_compared(day, kept_span, shared))

  // The period may only have seen a temperature by way of a day that's just beyond it.
  days.filter(day => {
    is_fitted_or_compared(day, kept_span, shared) or shared.any(temperature => {
      is_within_reach(day, temperature, reach) and not has_seen(core, temperature, reach)
    })
  })
}

// All that the margin knows of a period: its line, the days that count, and the line that has the
// least error over those days.
pub data Basis { line: Line, days: List<Day>, closest: Line }

pub fn Basis.new(
  signature: Signature,
  weather: [Temperature],
  reach: Temperature,
  min_days: MinDays,
) -> Basis {
  claim identical(result.line, signature.fit.line)

  // Every day that's fitted or compared counts.
  claim every day in signature.period.days {
    if signature.fit.kept_span.has(day.temperature) or weather.has(day.temperature) {
      any counted in result.days { identical(counted, day) }
    }
  }

  // None does that's set aside and far from the shared weather.
  claim every day in result.days {
    signature.fit.kept_span.has(day.temperature)
      or weather.has(day.temperature)
      or any temperature in weather {
        (day.temperature.units - temperature.units).abs() <= reach.units
      }
  }

  days = counted_days(signature, weather, reach)
  has_every_day = days.size == signature.period.days.size
  closest = if has_every_day { signature.fit.closest } else { fit.closest_line(days, min_days) }
  Basis { line: signature.fit.line, days, closest }
}

// Bends divide a line into straight stretches, which are numbered from the coldest.
fn stretch_of(temperature: Temperature, bends: [Bend]) -> Int {
  bends.count(bend => bend.temperature < temperature)
}

// The variance of one day around a straight stretch of the line.
fn day_variance(line: Line, days: [Day]) -> F64 {
  require days.size >= 3

  line.squared_error(days) / (F64(days.size) - 2.0)
}

// The variance of a straight regression through `days`, at the mean of `weather`, as a multiple of
// one day's. A level stretch gets the slope's term too, since it may have a slope that was too
// slight to find.
fn leverage(days: [Day], weather: [Temperature]) -> F64 {
  require not days.is_empty()

  count = F64(days.size)
  center = days.sum(day => as_float(day.temperature)) / count
  distance = weather.sum(as_float) / F64(weather.size) - center

  // Each temperature was rounded to a tenth. That much spread also keeps this from being zero.
  rounding = 0.1.powi(2) / 12.0
  spread = days.sum(day => (as_float(day.temperature) - center).powi(2) + rounding)
  1.0 / count + distance.powi(2) / spread
}

// With its bends free to move, each stretch is in effect fitted alone, and has its own scatter.
fn variance_if_independent(line: Line, days: [Day], weather: [Temperature]) -> F64 {
  bends = line.bends()
  var variance = 0.0
  for stretch, part in weather.group_by(temperature => stretch_of(temperature, bends)) {
    fitted = days.filter(day => stretch_of(day.temperature, bends) == stretch)

    // If most of a stretch's days were set aside, too few may be left to show its own scatter.
    each_day = day_variance(line, if fitted.size >= 3 { fitted } else { days })
    variance += (F64(part.size) / F64(weather.size)).powi(2) * (each_day * leverage(fitted, part))
  }

  variance
}

// Visitors and holidays last for days, so neighboring days repeat each other's errors. Returns how
// many days are then worth one independent day, from the correlation of each with the next. A
// habit outlasts a gap in the readings, so the dates between two days don't matter.
fn days_per_independent_day(line: Line, days: [Day]) -> F64 {
  var products = 0.0
  for at in 1..days.size {
    products += line.residual(days[at - 1]) * line.residual(days[at])
  }

  if products <= 0.0 { return 1.0 }
  correlation = products / line.squared_error(days)
  (1.0 + correlation) / (1.0 - correlation)
}

// Student's t for a two-sided 95% interval, by the start of its Cornish-Fisher series.
fn student_t(freedom: F64) -> F64 {
  1.96 + 2.372 / freedom + 2.823 / freedom.powi(2) + 2.556 / freedom.powi(3)
}

// The margin that comes from the days' scatter around the line.
fn scatter(basis: Basis, weather: [Temperature]) -> F64 {
  (line, days) = (basis.line, basis.days)
  repetition = days_per_independent_day(line, days)
  freedom = max(F64(days.size) / repetition - F64(line.shape.parameters), 1.0)
  student_t(freedom) * (repetition * variance_if_independent(line, days, weather)).sqrt()
}

// Unlike the estimate, the margin follows a line below zero.
fn fitted_mean(line: Line, weather: [Temperature]) -> F64 {
  weather.sum(temperature => line.fitted_at(temperature)) / F64(weather.size)
}

// A bend that was refused, or too slight to earn its place, may be real. This is how much it would
// move the mean.
fn shape_doubt(basis: Basis, weather: [Temperature]) -> F64 {
  fitted_mean(basis.closest, weather) - fitted_mean(basis.line, weather)
}

// A home may curve in a way that no shape follows, and days outside the weather pull the line too.
// This is how much the mean would move if each temperature went by the days within `reach` of it.
fn misfit(basis: Basis, weather: [Temperature], reach: Temperature) -> F64 {
  (line, days) = (basis.line, basis.days)
  var total = 0.0
  for temperature, alike in weather.group_by(temperature => temperature) {
    nearby = days.filter(day => is_within_reach(day, temperature, reach))
    if nearby.is_empty() { panic("the period saw all of the weather") }
    total += F64(alike.size) * nearby.sum(day => line.residual(day)) / F64(nearby.size)
  }

  total / F64(weather.size)
}

// Returns the margin on the difference between the two lines' means.
pub fn of_difference(
  before: Basis,
  after: Basis,
  weather: [Temperature],
  reach: Temperature,
) -> F64 {
  // A missed bend shows in both of these, so adding them would count it twice.
  by_shape = shape_doubt(before, weather) - shape_doubt(after, weather)
  by_days = misfit(before, weather, reach) - misfit(after, weather, reach)
  scatter(before, weather).hypot(scatter(after, weather)) + max(by_shape.abs(), by_days.abs())
}
