// The study in words.
import ./days { Period }
import ./study { Study }

pub fn day_count(count: Int) -> Text { count.with_noun("day", "days") }

pub fn exclusion_note(study: Study) -> Text {
  (before, after) = (study.before.excluded_days(), study.after.excluded_days())
  reason = "more than {study.rules.max_missing.with_noun("hour", "hours")} missing"
  if before + after == 0 { return "No day was excluded: none has {reason}." }
  "Excluded {day_count(before + after)} with {reason}: {before} before and {after} after."
}

fn period_lines(name: Str, period: Period) -> List<Text> {
  ["{name}: {period.first} to {period.last}, {day_count(period.days.size)} used"]
}

pub fn text(study: Study) -> Text {
  paragraphs = [
    period_lines("Before", study.before).join("\n"),
    period_lines("After", study.after).join("\n"),
    exclusion_note(study),
  ]
  paragraphs.join("\n\n") + "\n"
}
