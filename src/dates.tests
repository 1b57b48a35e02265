import ./homes { nth_date }

test "runs hold exactly their dates, and no two could be joined" (is_chosen: List<Bool>) {
  // These start just before a new year.
  var chosen = List<time.Date>()
  for index, is_in in is_chosen {
    if is_in { chosen.push(nth_date(index - 3)) }
  }

  runs = runs_of(chosen)
  expect runs.flat_map(run => run.first.through(run.last)) == chosen
  expect runs.sum(run => run.length()) == chosen.size
  for at in 1..runs.size {
    expect time.days_between(runs[at - 1].last, runs[at].first) > 1
  }
}
