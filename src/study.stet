// Everything that the report and the chart show. Both read it from here, so they can't disagree.
import time
import ./days { MissingHours }
import ./fit { MinDays, Signature }
import ./readings { Readings }
import ./savings { Comparison }
import ./units { Scale }

pub data Rules { change: time.Date, max_missing: MissingHours, min_days: MinDays }

pub data Study {
  scale: Scale,
  rules: Rules,
  before: Signature,
  after: Signature,
  comparison: Comparison,
}

pub fn Study.new(readings: Readings, rules: Rules) -> Study {
  (earlier, later) = days.split(readings.hours, rules.change, rules.max_missing)
  before = Signature(earlier, rules.min_days)
  after = Signature(later, rules.min_days)
  comparison = savings.compare(before, after, readings.scale.reach, rules.min_days)
  Study { scale: readings.scale, rules, before, after, comparison }
}
