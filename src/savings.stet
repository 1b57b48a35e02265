// Compares the two periods by running the same days of weather through both lines.
import ./days { Day, temperature_span }
import ./fit { MinDays, Signature }
import ./line { Line }
import ./margin { Basis }
import ./overlap { Overlap, days_seen_by, saw, seen_by }
import ./units { Temperature }

// Each period's kWh a day, in the same weather, and the 95% margin on their difference.
pub data Estimate { before: F64, after: F64, margin: F64 }

pub fn Estimate.saving(self) -> F64 { @before - @after }

// A difference that would print as 0.0 isn't a finding, however small its margin is.
pub fn Estimate.is_clear(self) -> Bool {
  claim result == ((@before - @after).abs() > @margin and (@before - @after).abs() > 0.05)

  @saving().abs() > max(@margin, 0.05)
}

// The energy saved since the change, which is negative if more was used, and the days added up.
pub data Total { kwh: F64, day_count: Int }

// The sum and the count are both of just these days.
pub spec fn Total.adds_up(self, days: [Day], line: Line) -> Bool {
  identical(@kwh, days.sum(day => line.kwh_at(day.temperature) - day.kwh))
    and @day_count == days.size
}

// `weather` has the temperature of each day, from either period, that the estimate covers. There's
// only a total if the estimate is clear.
pub data Comparison {
  overlap: Overlap,
  weather: List<Temperature>,
  estimate: Estimate?,
  total: Total?,
}

fn Estimate.new(before: Line, after: Line, weather: [Temperature], margin: F64) -> Estimate {
  Estimate { before: before.mean_kwh(weather), after: after.mean_kwh(weather), margin }
}

// A far day that's set aside can stretch the weather beyond a period's counted days, where its line
// is only a guess. A change rests on that guess if it isn't clear in the rest of the weather.
fn rests_on_a_guess(before: Basis, after: Basis, weather: [Temperature], margin: F64) -> Bool {
  spans = [temperature_span(before.days), temperature_span(after.days)]
  known = weather.filter(temperature => spans.all(span => span.has(temperature)))
  known.is_empty() or not Estimate(before.line, after.line, known, margin).is_clear()
}

pub fn estimate_over(
  weather: [Temperature],
  before: Signature,
  after: Signature,
  reach: Temperature,
  min_days: MinDays,
) -> Estimate {
  earlier = Basis(before, weather, reach, min_days)
  later = Basis(after, weather, reach, min_days)
  width = margin.of_difference(earlier, later, weather, reach)
  var estimate = Estimate(before.fit.line, after.fit.line, weather, width)

  // Such a change isn't announced, so its interval is widened just to zero.
  if estimate.is_clear() and rests_on_a_guess(earlier, later, weather, width) {
    estimate.margin = estimate.saving().abs()
  }

  estimate
}

// Outside the shared weather, Before's line is only a guess, so a day there adds nothing.
fn total_over(weather: [Temperature], before: Signature, after: Signature) -> Total {
  claim result.adds_up(
    after.period.days.filter(day => weather.has(day.temperature)),
    before.fit.line,
  )

  shared = Set.of(weather)
  proof filter_same(
    after.period.days,
    day => shared.has(day.temperature),
    day => weather.has(day.temperature),
  )
  counted = after.period.days.filter(day => shared.has(day.temperature))
  Total {
    kwh: counted.sum(day => before.fit.line.kwh_at(day.temperature) - day.kwh),
    day_count: counted.size,
  }
}

pub fn compare(
  before: Signature,
  after: Signature,
  reach: Temperature,
  min_days: MinDays,
) -> Comparison {
  claim every temperature in result.weather {
    saw(before.period.days, temperature, reach) and saw(after.period.days, temperature, reach)
  }

  claim result.overlap.before == seen_by(before.period.days, after.period.days, reach)
  claim result.overlap.after == seen_by(after.period.days, before.period.days, reach)
  claim result.weather == result.overlap.before + result.overlap.after
  claim if result.estimate is some(estimate) {
    identical(estimate.before, before.fit.line.mean_kwh(result.weather))
      and identical(estimate.after, after.fit.line.mean_kwh(result.weather))
      and identical(
        estimate.margin,
        estimate_over(result.weather, before, after, reach, min_days).margin,
      )
  }

  claim (result.estimate is not none)
    == (result.overlap.before.size >= min_days and result.overlap.after.size >= min_days)

  claim (result.total is not none) == (result.estimate is some(estimate) and estimate.is_clear())
  claim if result.total is some(total) {
    total.adds_up(days_seen_by(after.period.days, before.period.days, reach), before.fit.line)
      and total.day_count == result.overlap.after.size
  }

  shared = overlap.find(before.period.days, after.period.days, reach)

  // Taking the days of both favors neither, so swapping the periods only changes the sign.
  weather = shared.before + shared.after
  proof overlap.picks_shared_days(after.period.days, before.period.days, reach)
  has_enough = min(shared.before.size, shared.after.size) >= min_days
  estimate = if has_enough {
    some(estimate_over(weather, before, after, reach, min_days))
  } else {
    none
  }

  total = if estimate?.is_clear() == true {
    some(total_over(shared.after, before, after))
  } else {
    none
  }

  Comparison { overlap: shared, weather, estimate, total }
}
