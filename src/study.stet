// Everything that the report and the chart show. Both read it from here, so they can't disagree.
import time
import ./days { MissingHours, Period }
import ./readings { Readings }
import ./units { Scale }

pub data Rules { change: time.Date, max_missing: MissingHours }

pub data Study { scale: Scale, rules: Rules, before: Period, after: Period }

pub fn Study.new(readings: Readings, rules: Rules) -> Study {
  (before, after) = days.split(readings.hours, rules.change, rules.max_missing)
  Study { scale: readings.scale, rules, before, after }
}
