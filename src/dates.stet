// Runs of consecutive dates.
import time

// From `first` to `last`, including both.
pub data Run { first: time.Date, last: time.Date }

pub fn Run.length(self) -> Int { time.days_between(@first, @last) + 1 }

pub Run is Shown {
  fn text(self) -> Text {
    if @first == @last { "{@first}" } else { "{@first}..{@last}" }
  }
}

// Joins dates that follow each other.
pub fn runs_of(rising: [time.Date]) -> List<Run> {
  var runs = List<Run>()
  for date in rising {
    if edit runs.last() is some(run) and time.days_between(run.last, date) == 1 {
      run.last = date
    } else {
      runs.push(Run { first: date, last: date })
    }
  }

  runs
}

// Returns the `count` longest runs, in order of date. The earlier wins a tie.
pub fn longest(runs: [Run], count: Size) -> List<Run> {
  runs.sorted_by(run => (-run.length(), run.first)).first_items(count).sorted_by(run => run.first)
}
