// How far off a line's mean energy may be, over some weather. The margin aims at 95% confidence.
import ./days { Day, Period, temperature_span }
import ./fit { Fit, MinDays, Signature }
import ./line { Bend, Line }
import ./overlap { has_seen }
import ./units { Temperature, as_float }

// Returns the days that the margin goes by. The line misses a day that was set aside, but that only
// matters if the day stands for some of the shared weather.
fn counted_days(signature: Signature, weather: [Temperature], reach: Temperature) -> List<Day> {
  (days, kept, shared) = (signature.period.days, signature.fit.kept_span, Set.of(weather))
  core = days.filter(day => kept.has(day.temperature) or shared.has(day.temperature))

  // The period may only have seen a temperature by way of a day that's just beyond it.
  days.filter(day => {
    kept.has(day.temperature) or shared.has(day.temperature) or shared.any(temperature => {
      is_within_reach(day, temperature, reach) and not has_seen(core, temperature, reach)
    })
  })
}

fn is_within_reach(day: Day, temperature: Temperature, reach: Temperature) -> Bool {
  temperature - reach <= day.temperature <= temperature + reach
}

// Returns the same line, in a period that has only the counted days.
fn counted_part(
  signature: Signature,
  weather: [Temperature],
  reach: Temperature,
  min_days: MinDays,
) -> Signature {
  claim identical(result.fit.line, signature.fit.line)

  // Every day that's fitted or compared counts.
  claim every day in signature.period.days {
    if signature.fit.kept_span.has(day.temperature) or weather.has(day.temperature) {
      any counted in result.period.days { identical(counted, day) }
    }
  }

  // None does that's set aside and far from the shared weather.
  claim every day in result.period.days {
    signature.fit.kept_span.has(day.temperature)
      or weather.has(day.temperature)
      or any temperature in weather {
        (day.temperature.units - temperature.units).abs() <= reach.units
      }
  }

  days = counted_days(signature, weather, reach)
  if days.size == signature.period.days.size { return signature }
  Signature {
    period: Period { ..signature.period, days },
    fit: Fit { ..signature.fit, closest: fit.closest_line(days, min_days) },
  }
}

// Bends divide a line into straight stretches, which are numbered from the coldest.
fn stretch_of(temperature: Temperature, bends: [Bend]) -> Int {
  bends.count(bend => bend.temperature < temperature)
}

// The variance of one day around a straight stretch of the line.
fn day_variance(line: Line, days: [Day]) -> F64 {
  require days.size >= 3

  line.squared_error(days) / (F64(days.size) - 2.0)
}

// The variance of a straight regression through `days`, at the mean of `weather`, as a multiple of
// one day's. A level stretch gets the slope's term too, since it may have a slope that was too
// slight to find.
fn leverage(days: [Day], weather: [Temperature]) -> F64 {
  require not days.is_empty()

  count = F64(days.size)
  center = days.sum(day => as_float(day.temperature)) / count
  distance = weather.sum(as_float) / F64(weather.size) - center

  // Each temperature was rounded to a tenth. That much spread also keeps this from being zero.
  rounding = 0.1.powi(2) / 12.0
  spread = days.sum(day => (as_float(day.temperature) - center).powi(2) + rounding)
  1.0 / count + distance.powi(2) / spread
}

// With its bends free to move, each stretch is in effect fitted alone, and has its own scatter.
fn variance_if_independent(line: Line, days: [Day], weather: [Temperature]) -> F64 {
  bends = line.bends()
  var variance = 0.0
  for stretch, part in weather.group_by(temperature => stretch_of(temperature, bends)) {
    fitted = days.filter(day => stretch_of(day.temperature, bends) == stretch)

    // If most of a stretch's days were set aside, too few may be left to show its own scatter.
    each_day = day_variance(line, if fitted.size >= 3 { fitted } else { days })
    variance += (F64(part.size) / F64(weather.size)).powi(2) * (each_day * leverage(fitted, part))
  }

  variance
}

// Visitors and holidays last for days, so neighboring days repeat each other's errors. Returns how
// many days are then worth one independent day, from the correlation of each with the next. A
// habit outlasts a gap in the readings, so the dates between two days don't matter.
fn days_per_independent_day(line: Line, days: [Day]) -> F64 {
  var products = 0.0
  for at in 1..days.size {
    products += line.residual(days[at - 1]) * line.residual(days[at])
  }

  if products <= 0.0 { return 1.0 }
  correlation = products / line.squared_error(days)
  (1.0 + correlation) / (1.0 - correlation)
}

// Student's t for a two-sided 95% interval, by the start of its Cornish-Fisher series.
fn student_t(freedom: F64) -> F64 {
  1.96 + 2.372 / freedom + 2.823 / freedom.powi(2) + 2.556 / freedom.powi(3)
}

// The margin that comes from the days' scatter around the line.
fn scatter(signature: Signature, weather: [Temperature]) -> F64 {
  (line, days) = (signature.fit.line, signature.period.days)
  repetition = days_per_independent_day(line, days)
  freedom = max(F64(days.size) / repetition - F64(line.shape.parameters), 1.0)
  student_t(freedom) * (repetition * variance_if_independent(line, days, weather)).sqrt()
}

// Unlike the estimate, the margin follows a line below zero.
fn fitted_mean(line: Line, weather: [Temperature]) -> F64 {
  weather.sum(temperature => line.fitted_at(temperature)) / F64(weather.size)
}

// A bend that was refused, or too slight to earn its place, may be real. This is how much it would
// move the mean.
fn shape_doubt(signature: Signature, weather: [Temperature]) -> F64 {
  fitted_mean(signature.fit.closest, weather) - fitted_mean(signature.fit.line, weather)
}

// A home may curve in a way that no shape follows, and days outside the weather pull the line too.
// This is how much the mean would move if each temperature went by the days within `reach` of it.
fn misfit(signature: Signature, weather: [Temperature], reach: Temperature) -> F64 {
  (line, days) = (signature.fit.line, signature.period.days)
  var total = 0.0
  for temperature, alike in weather.group_by(temperature => temperature) {
    nearby = days.filter(day => is_within_reach(day, temperature, reach))
    if nearby.is_empty() { panic("the period saw all of the weather") }
    total += F64(alike.size) * nearby.sum(day => line.residual(day)) / F64(nearby.size)
  }

  total / F64(weather.size)
}

fn of_difference(
  before: Signature,
  after: Signature,
  weather: [Temperature],
  reach: Temperature,
) -> F64 {
  // A missed bend shows in both of these, so adding them would count it twice.
  by_shape = shape_doubt(before, weather) - shape_doubt(after, weather)
  by_days = misfit(before, weather, reach) - misfit(after, weather, reach)
  scatter(before, weather).hypot(scatter(after, weather)) + max(by_shape.abs(), by_days.abs())
}

// A difference that would print as 0.0 isn't a finding, however small its margin is.
pub fn is_clear(difference: F64, margin: F64) -> Bool { difference.abs() > max(margin, 0.05) }

fn saving_over(weather: [Temperature], before: Signature, after: Signature) -> F64 {
  before.fit.line.mean_kwh(weather) - after.fit.line.mean_kwh(weather)
}

// Returns the margin on the difference between the two lines' means.
pub fn of_saving(
  before: Signature,
  after: Signature,
  weather: [Temperature],
  reach: Temperature,
  min_days: MinDays,
) -> F64 {
  earlier = counted_part(before, weather, reach, min_days)
  later = counted_part(after, weather, reach, min_days)
  margin = of_difference(earlier, later, weather, reach)
  saving = saving_over(weather, before, after)
  if not is_clear(saving, margin) { return margin }

  // A far day that's set aside can stretch the weather beyond a period's counted days, where its
  // line is only a guess. If the change rests on that guess, the interval has to reach zero.
  spans = [temperature_span(earlier.period.days), temperature_span(later.period.days)]
  known = weather.filter(temperature => spans.all(span => span.has(temperature)))
  is_shown = not known.is_empty() and is_clear(saving_over(known, before, after), margin)
  if is_shown { margin } else { saving.abs() }
}
