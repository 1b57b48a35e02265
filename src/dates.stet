// Runs of consecutive dates.
import time

// From `first` to `last`, including both.
pub data Run { first: time.Date, last: time.Date } where first <= last

pub fn Run.length(self) -> Int { time.days_between(@first, @last) + 1 }

pub fn Run.has(self, date: time.Date) -> Bool { @first <= date <= @last }

pub fn Run.overlaps(self, other: Run) -> Bool { @first <= other.last and other.first <= @last }

pub Run is Shown {
  fn text(self) -> Text {
    if @first == @last { "{@first}" } else { "{@first}..{@last}" }
  }
}

pub Run is FromText {
  misfit = "must be a date, or a range such as 2024-12-20..2025-01-03 that runs forward"

  fn read(text: Str) -> Run? {
    (start, end) = text.cut_text("..")
    (first, last) = (try time.Date.parse(start), try time.Date.parse(end else start))
    if first <= last { Run { first, last } } else { none }
  }
}

// Joins dates that follow each other.
pub fn runs_of(rising: [time.Date]) -> List<Run> {
  var runs = List<Run>()
  for date in rising {
    if edit runs.last() is some(run) and time.days_between(run.last, date) == 1 {
      run.last = date
    } else {
      runs.push(Run { first: date, last: date })
    }
  }

  runs
}

// Returns the `count` longest runs, in order of date. The earlier wins a tie.
pub fn longest(runs: [Run], count: Size) -> List<Run> {
  runs.sorted_by(run => (-run.length(), run.first)).first_items(count).sorted_by(run => run.first)
}
