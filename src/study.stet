// All that the report, the chart and the table show. Each reads it here, so they can't disagree.
import time
import ./dates { Run }
import ./days { MissingHours }
import ./fit { MinDays, Signature, is_supported }
import ./line { Bend }
import ./overlap { days_seen_by, has_seen, saw, seen_by }
import ./periods { EmptyPeriod, Side }
import ./readings { Readings }
import ./savings { Comparison }
import ./skipping { unskipped }
import ./units { Scale, Temperature }

pub data Rules {
  change: time.Date,
  max_missing: MissingHours,
  min_days: MinDays,
  skips: List<Run> = [],
}

// This repeats `Scale.reach` on purpose, so that a slip in that table can't change the claims too.
spec fn one_celsius_degree(scale: Scale) -> Temperature {
  match scale {
    :celsius => 1.0
    :fahrenheit => 1.8
  }
}

pub type Study {
  pub readonly scale: Scale,
  pub readonly rules: Rules,
  pub readonly before: Signature,
  pub readonly after: Signature,
  pub readonly comparison: Comparison,
}
  // No day is on the wrong side of the change.
  claim every day in @before.period.days { day.date < @rules.change }
  claim every day in @after.period.days { day.date >= @rules.change }

  // The periods meet, and `excluded_days` counts exactly the dates that are neither used nor
  // skipped.
  claim time.days_between(@before.period.dates.last, @after.period.dates.first) == 1
  claim @before.period.holds_its_days() and @after.period.holds_its_days()

  // The skipped dates are the ones that were asked for.
  claim @before.period.obeys(@rules.skips) and @after.period.obeys(@rules.skips)

  // No bend lacks days, in either period.
  claim is_supported(@before.fit.line, @before.period.days, @rules.min_days)
  claim is_supported(@after.fit.line, @after.period.days, @rules.min_days)

  // No day that's set aside pulls a line, and none is set aside without a refusal.
  claim @before.fit.rests_on_kept_days(@before.period.days)
  claim @after.fit.rests_on_kept_days(@after.period.days)
  claim @before.fit.keeps_enough(@before.period.days, @rules.min_days)
  claim @after.fit.keeps_enough(@after.period.days, @rules.min_days)

  // Nothing is compared at a temperature that either period didn't see.
  claim every temperature in @comparison.weather {
    saw(@before.period.days, temperature, one_celsius_degree(@scale))
      and saw(@after.period.days, temperature, one_celsius_degree(@scale))
  }

  // The weather has each day, from either period, whose temperature the other saw.
  claim @comparison.overlap.before
    == seen_by(@before.period.days, @after.period.days, one_celsius_degree(@scale))
  claim @comparison.overlap.after
    == seen_by(@after.period.days, @before.period.days, one_celsius_degree(@scale))
  claim @comparison.weather == @comparison.overlap.before + @comparison.overlap.after

  // Each period's own line is averaged over all of that weather, and nothing else.
  claim if @comparison.estimate is some(estimate) {
    identical(estimate.before, @before.fit.line.mean_kwh(@comparison.weather))
      and identical(estimate.after, @after.fit.line.mean_kwh(@comparison.weather))
  }

  // The margin goes by that weather too, and by the same reach.
  claim if @comparison.estimate is some(estimate) {
    identical(
      estimate.margin,
      savings.estimate_over(
        @comparison.weather,
        @before,
        @after,
        one_celsius_degree(@scale),
        @rules.min_days,
      ).margin,
    )
  }

  // Neither period is estimated to use less than nothing.
  claim if @comparison.estimate is some(estimate) {
    not (estimate.before < 0.0 or estimate.after < 0.0)
  }

  // There's an estimate exactly when each period has enough days in that weather.
  claim (@comparison.estimate is not none)
    == (@comparison.overlap.before.size >= @rules.min_days
      and @comparison.overlap.after.size >= @rules.min_days)

  // There's a total exactly when the change is clear.
  claim (@comparison.total is not none)
    == (@comparison.estimate is some(estimate) and estimate.is_clear())

  // It sums and counts each of After's used days whose temperature Before saw, and no other.
  claim if @comparison.total is some(total) {
    total.adds_up(
      days_seen_by(@after.period.days, @before.period.days, one_celsius_degree(@scale)),
      @before.fit.line,
    )
  }

  // It never rests on more or fewer of After's days than the verdict does.
  claim if @comparison.total is some(total) { total.day_count == @comparison.overlap.after.size }

pub fn Study.new(readings: Readings, rules: Rules) -> Study {
  claim if succeeds { result.scale == readings.scale and result.rules == rules }
  claim if succeeds {
    days.are_complete_days(
      result.before.period.days + result.after.period.days,
      unskipped(readings.hours, rules.skips),
      rules.max_missing,
    )
  }

  // No row of a skipped date goes into any day's energy or temperature.
  claim if succeeds {
    periods.are_formed_from(
      result.before.period.days,
      result.after.period.days,
      unskipped(readings.hours, rules.skips),
      rules.change,
      rules.max_missing,
    )
  }

  // Skipped or not, the file's first and last dates are the periods' outer ends.
  claim if succeeds {
    periods.is_extent(
      result.before.period.dates.first, result.after.period.dates.last, readings.hours,
    )
  }

  // A side is only empty if it has no complete date that isn't skipped.
  claim every reading in unskipped(readings.hours, rules.skips) {
    if days.is_complete(reading.date, unskipped(readings.hours, rules.skips), rules.max_missing) {
      if reading.date < rules.change {
        never fails EmptyPeriod { side: :before, .. }
      } else {
        never fails EmptyPeriod { side: :after, .. }
      }
    }
  }

  (earlier, later) = periods.split(readings.hours, rules.change, rules.max_missing, rules.skips)
  before = Signature(earlier, rules.min_days)
  after = Signature(later, rules.min_days)
  comparison = savings.compare(before, after, readings.scale.reach, rules.min_days)
  Study { scale: readings.scale, rules, before, after, comparison }
}

pub fn Study.signature(self, side: Side) -> read Signature {
  match side {
    :before => @before
    :after => @after
  }
}

// Returns the labeled bends that are in weather which their own period didn't see, from the
// coldest.
pub fn unseen_bends(signature: Signature, scale: Scale) -> List<Bend> {
  claim every bend: Bend {
    result.has(bend)
      == (signature.fit.line.bends().has(bend)
        and not saw(signature.period.days, bend.temperature, one_celsius_degree(scale)))
  }

  signature.fit.line.bends()
    .filter(bend => not has_seen(signature.period.days, bend.temperature, scale.reach))
}
