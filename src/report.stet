// The study in words.
import ./dates { Run, longest, runs_of }
import ./days { mean_kwh, temperature_span }
import ./fit { Signature }
import ./line { Bend, Line, Ramp }
import ./odd { odd_days }
import ./periods { Side }
import ./savings { Estimate, Total }
import ./study { Study, unseen_bends }
import ./units { Scale }

const most_odd_runs = 5

// A sum of floats can fall just short of an exact half. This is a tenth of a reading's last digit.
const tie_slack_kwh = 1e-7

pub fn day_count(count: Int) -> Text { count.with_noun("day", "days") }

// A tiny negative number would otherwise print as -0.0.
pub fn tenths(number: F64) -> Text {
  if number.abs() < 0.05 { "0.0" } else { number.to_fixed(1) }
}

pub fn bend_label(bend: Bend, scale: Scale) -> Text {
  "{bend.kind.label} {scale.show(bend.temperature)}"
}

fn by_period(before: Int, after: Int) -> Text {
  "{before.with_commas()} before and {after.with_commas()} after"
}

fn run_list(runs: [Run]) -> Text { runs.map(run => "{run}").join(", ") }

fn skipping_note(study: Study) -> Text? {
  (before, after) = (study.before.period.skipped, study.after.period.skipped)
  skipped = before + after
  if skipped.is_empty() { return none }
  sides = by_period(before.size, after.size)
  "Skipped {day_count(skipped.size)} ({sides}): {run_list(runs_of(skipped))}."
}

fn exclusion_note(study: Study, follows_skips: Bool) -> Text {
  (before, after) = (study.before.period.excluded_days(), study.after.period.excluded_days())
  reason = "more than {study.rules.max_missing.with_noun("hour", "hours")} missing"
  if before + after == 0 {
    return "No {if follows_skips { "other day" } else { "day" }} was excluded: none has {reason}."
  }

  note = "Excluded {day_count(before + after)} with {reason}: {by_period(before, after)}."

  // A file of two winters leaves out the summer on purpose, which shouldn't read as a faulty meter.
  absent = study.before.period.days_without_rows() + study.after.period.days_without_rows()
  if absent == 0 {
    note
  } else {
    "{note} That includes {day_count(absent)} with no rows at all."
  }
}

fn filling_note(study: Study) -> Text? {
  (before, after) = (study.before.period.filled_hours(), study.after.period.filled_hours())
  if before + after == 0 { return none }
  "Filled in {(before + after).with_noun("missing hour")}: {by_period(before, after)}."
}

fn zero_note(study: Study) -> Text? {
  (before, after) = (study.before.period.zero_days(), study.after.period.zero_days())
  if before + after == 0 { return none }
  "Kept {day_count(before + after)} that read 0 kWh: {by_period(before, after)}."
}

fn refusal_note(side: Side, study: Study) -> Text? {
  bends = (try study.signature(side).fit.refused).bends()
  places = bends.map(bend => study.scale.show(bend.temperature)).join(" and ")
  around = if bends.size == 1 { "on each side" } else { "on each side and between" }
  need = "{day_count(study.rules.min_days)} {around}"
  "{side.title}: a line that bends at {places} was refused, as it needs {need}."
}

fn unseen_note(side: Side, bend: Bend, scale: Scale) -> Text {
  "{side.title}: the bend at {scale.show(bend.temperature)} is in weather that this period never saw."
}

fn unseen_notes(study: Study) -> List<Text> {
  claim every side in Side.all {
    every bend in unseen_bends(study.signature(side), study.scale) {
      result.has(unseen_note(side, bend, study.scale))
    }
  }

  Side.all.flat_map(side => {
    unseen_bends(study.signature(side), study.scale)
      .map(bend => unseen_note(side, bend, study.scale))
  })
}

fn odd_note(side: Side, signature: Signature) -> Text? {
  odd = odd_days(signature).map(day => day.date)
  if odd.is_empty() { return none }

  listed = longest(runs_of(odd), most_odd_runs)
  unlisted = odd.size - listed.sum(run => run.length())
  rest = if unlisted == 0 { "" } else { ", and {unlisted.with_noun("more day")}" }
  "{side.title}: kept {odd.size.with_noun("odd day")}, far from the line: {run_list(listed)}{rest}."
}

pub fn notes(study: Study) -> List<Text> {
  claim every bend in unseen_bends(study.before, study.scale) {
    result.has(unseen_note(:before, bend, study.scale))
  }

  claim every bend in unseen_bends(study.after, study.scale) {
    result.has(unseen_note(:after, bend, study.scale))
  }

  var lines = List<Text>()
  if skipping_note(study) is some(note) { lines.push(note) }
  lines.push(exclusion_note(study, follows_skips: not lines.is_empty()))
  if filling_note(study) is some(note) { lines.push(note) }
  if zero_note(study) is some(note) { lines.push(note) }
  lines
    + Side.all.filter_map(side => refusal_note(side, study))
    + unseen_notes(study)
    + Side.all.filter_map(side => odd_note(side, study.signature(side)))
}

fn slope_text(ramp: Ramp, direction: Str, scale: Scale) -> Text {
  "{ramp.slope.to_fixed(2)} kWh a day more for each {scale.symbol} {direction}"
}

fn line_facts(line: Line, scale: Scale) -> List<Text> {
  var facts: List<Text> = ["shape: {line.shape.description}"]
  for bend in line.bends() { facts.push(bend_label(bend, scale)) }
  if line.base_load() is some(kwh) { facts.push("base load: {tenths(kwh)} kWh a day") }
  if line.heating is some(ramp) { facts.push(slope_text(ramp, "colder", scale)) }
  if line.cooling is some(ramp) { facts.push(slope_text(ramp, "warmer", scale)) }
  facts
}

fn section(heading: Str, facts: [Text]) -> Text {
  heading + facts.map(fact => "\n  {fact}").join("")
}

fn period_section(side: Side, signature: Signature, scale: Scale) -> Text {
  (period, line) = (signature.period, signature.fit.line)
  seen = "{day_count(period.days.size)} at {temperature_span(period.days).show(scale)}"
  error = (line.squared_error(period.days) / F64(period.days.size)).sqrt()
  facts = line_facts(line, scale) + ["a typical day is {tenths(error)} kWh off the line"]
  section("{side.title}: {period.dates.first} to {period.dates.last}, {seen}", facts)
}

// Describes a change in kWh a day, as in "3.2 kWh a day less (10.4%)".
pub fn change_text(before: F64, after: F64) -> Text {
  difference = (before - after).abs()
  amount = "{tenths(difference)} kWh a day {if after > before { "more" } else { "less" }}"

  // There's no share of an amount that prints as zero.
  if before < 0.05 { amount } else { "{amount} ({tenths(100.0 * difference / before)}%)" }
}

fn change_fact(name: Str, before: F64, after: F64) -> Text {
  "{name}: from {tenths(before)} to {tenths(after)}, which is {change_text(before, after)}"
}

pub fn verdict(study: Study) -> Text {
  // A change is announced exactly when it's clear.
  claim result.starts_with("In the same weather, the home used ")
    == (study.comparison.estimate is some(estimate) and estimate.is_clear())

  estimate = study.comparison.estimate else return "No estimate: too little weather in common"
  if not estimate.is_clear() {
    return "In the same weather, there's no clear change in energy use"
  }

  "In the same weather, the home used {change_text(estimate.before, estimate.after)}"
}

pub fn interval_text(estimate: Estimate) -> Text {
  (low, high) = (estimate.saving() - estimate.margin, estimate.saving() + estimate.margin)
  "{tenths(low)} to {tenths(high)} kWh a day"
}

// Describes a total, as in "1,204 kWh less, over 151 days".
pub fn total_text(total: Total) -> Text {
  whole = (total.kwh.abs() + tie_slack_kwh).round().to_int() else panic("the readings are bounded")
  direction = if whole == 0 { "" } else if total.kwh > 0.0 { " less" } else { " more" }
  "{whole.with_commas()} kWh{direction}, over {day_count(total.day_count)}"
}

pub fn shared_days_text(study: Study) -> Text {
  overlap = study.comparison.overlap
  "{overlap.before.size} before and {overlap.after.size} after"
}

fn comparison_section(study: Study) -> Text {
  spans = study.comparison.overlap.spans.map(span => span.show(study.scale)).join(", ")
  var facts: List<Text> = [
    "both periods saw: {if spans.is_empty() { "no temperature" } else { spans }}",
    "days in that weather: {shared_days_text(study)}",
    change_fact(
      "as metered",
      mean_kwh(study.before.period.days),
      mean_kwh(study.after.period.days),
    ),
  ]
  if study.comparison.estimate is some(estimate) {
    facts.push(change_fact("same weather", estimate.before, estimate.after))
    facts.push("saving, with about 95% confidence: {interval_text(estimate)}")
  } else {
    facts.push("same weather: needs {day_count(study.rules.min_days)} from each period")
  }

  if study.comparison.total is some(total) { facts.push("since the change: {total_text(total)}") }
  section(verdict(study), facts)
}

pub fn text(study: Study) -> Text {
  sections = Side.all.map(side => period_section(side, study.signature(side), study.scale))
  paragraphs = [comparison_section(study)] + sections + [notes(study).join("\n")]
  paragraphs.join("\n\n") + "\n"
}
