// The study as a CSV, with a row for each date from the file's first to its last.
part proofs/day_table

import time
import ./days { Day }
import ./fit { Signature }
import ./odd { odd_days }
import ./periods { Period, Side }
import ./study { Study }
import ./units { Temperature }

type Status = used(Day) | excluded | skipped
data Entry { date: time.Date, status: Status }

fn status_on(date: time.Date, used: Map<time.Date, Day>, skipped: Set<time.Date>) -> Status {
  if used.get(date) is some(day) { return :used(day) }
  if skipped.has(date) { :skipped } else { :excluded }
}

fn entries(period: Period) -> List<Entry> {
  claim result.map(entry => entry.date) == period.dates.first.through(period.dates.last)
  claim if period.holds_its_days() {
    every entry in result {
      match entry.status {
        :used(shown) => shown.date == entry.date
          and any day in period.days { identical(day, shown) }
        :skipped => period.skipped.has(entry.date)
        :excluded => not period.skipped.has(entry.date)
          and every day in period.days { day.date != entry.date }
      }
    }
  }

  // These are the counts that the report gives.
  claim if period.holds_its_days() {
    result.count(entry => entry.status is :used(_)) == period.days.size
      and result.count(entry => entry.status is :skipped) == period.skipped.size
      and result.count(entry => entry.status is :excluded) == period.excluded_days()
  }

  used = Map.of(period.days, day => (day.date, day))
  skipped = Set.of(period.skipped)
  listed = period.dates.first.through(period.dates.last)
    .map(date => Entry { date, status: status_on(date, used, skipped) })
  proof if period.holds_its_days() { counts_agree(period, listed, listed.size) }
  listed
}

fn yes_or_no(is_so: Bool) -> Str {
  if is_so { "yes" } else { "no" }
}

fn period_rows(side: Side, signature: Signature, shared: Set<Temperature>) -> Text {
  odd = Set.of(odd_days(signature).map(day => day.date))
  var rows = ""
  for entry in entries(signature.period) {
    cells = match entry.status {
      :excluded => "excluded,,,,,,"
      :skipped => "skipped,,,,,,"
      :used(day) => {
        energy = "{day.kwh.to_fixed(2)},{signature.fit.line.kwh_at(day.temperature).to_fixed(2)}"
        flags = "{yes_or_no(shared.has(day.temperature))},{yes_or_no(odd.has(day.date))}"
        "used,{day.temperature},{energy},{day.filled_hours},{flags}"
      }
    }

    rows.add("{entry.date},{side.name},{cells}\n")
  }

  rows
}

pub fn csv(study: Study) -> Text {
  shared = Set.of(study.comparison.weather)
  "date,period,status,{study.scale.column},kwh,line_kwh,filled_hours,shared,odd\n"
    + Side.all.map(side => period_rows(side, study.signature(side), shared)).join("")
}
