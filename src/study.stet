// Everything that the report and the chart show. Both read it from here, so they can't disagree.
import time
import ./days { MissingHours, Period }
import ./fit { Fit, MinDays }
import ./readings { Readings }
import ./units { Scale }

pub data Rules { change: time.Date, max_missing: MissingHours, min_days: MinDays }

// One period, and the line through its days.
pub data Signature { period: Period, fit: Fit }

fn Signature.new(period: Period, min_days: MinDays) -> Signature {
  Signature { period, fit: fit.choose(period.days, min_days) }
}

pub data Study { scale: Scale, rules: Rules, before: Signature, after: Signature }

pub fn Study.new(readings: Readings, rules: Rules) -> Study {
  (earlier, later) = days.split(readings.hours, rules.change, rules.max_missing)
  before = Signature(earlier, rules.min_days)
  after = Signature(later, rules.min_days)
  Study { scale: readings.scale, rules, before, after }
}
