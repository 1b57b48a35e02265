# Notes

## Open questions about the spec
None.

## Rules that must always hold
1. A day with too many missing hours is never used, and every day that's left out is counted.
2. No hour is counted twice, and a missing hour is never taken for an hour that used nothing.
3. No bend is shown without enough days on both sides of it.
4. The line is the simplest one that fits: noise doesn't earn a bend, and a clear bend is found.
5. Savings come only from temperatures that both periods saw. That includes the total since the change.
6. Milder weather isn't passed off as a saving.
7. The chart shows the same days, bends and numbers as the report.
8. Every hour that's filled in is counted. A fully measured day that isn't skipped is always used, if
   its clocks don't change, or its offsets show them moving by one hour.
9. A labeled bend is in weather that its period saw, or a note says that it isn't.
10. No base load, estimate of use or drawn line is ever below zero.
11. Whatever valid readings a skipped date has, the report, the chart and the table are the same, so
    long as the file's first and last dates stay as they are.
12. Every date from the file's first to its last is exactly one of used, excluded and skipped, and
    the table agrees with the report's counts.
13. No day is left out for being odd.
14. The total's count is exactly the number of days that went into it, and the chart gives the same
    total and count as the report.
15. The same used days, in the same order and periods, give the same interval, whatever their dates.
16. Days that are set aside, and far from the shared weather, never widen the interval, except to
    keep rule 6. If a change is only clear thanks to weather that such a day made shared, its interval
    is widened just to zero.
17. Days set aside never pull the line that's shown.

## Other rules that a user would notice
- A bad row stops the run, and is named by its line. That includes a repeated hour, a time that isn't
  on the hour, and a file in which only some times have offsets.
- An hour's energy is from 0 to 1,000,000 kWh, and its temperature from -70 to 70 °C (-94 to 158 °F),
  including the ends. So markers such as -99 and -999 are refused, and so is a net meter's export of
  solar power.
- Columns may come in any order and case, and other columns are ignored, even if they share a name.
- A row belongs to the date that's written in it, whatever its offset.
- A day has 25 hours to be missing from if the offsets in its own rows go back by an hour or more, or
  else 23 if they go forward by that much. Both are scaled to 24 hours. Any other day has 24, so a
  skipped hour counts as missing if the file has no offsets, or the clocks change at midnight. A day
  whose clocks go forward by two hours keeps 23, and so lacks one.
- A day with no measured hour is always excluded, unless it's skipped.
- A date with no rows, between the file's first date and its last, counts as excluded, unless it's
  skipped.
- A skipped date counts once, as skipped, and toward no other note. A bad row in it still stops the
  run. Its period keeps its first and last dates, so its rows still mark where the file begins or ends.
- Each `--skip` is cut to the file's first and last dates. One that's wholly outside them exits with
  2, even if a period is empty too. A file with no rows has no such dates, and exits with 1.
- A missing hour in a day that's used is taken to be like the day's others.
- A day of 0 kWh is a reading, and not an outage. A note counts the used days that are exactly 0,
  with each hour read to a millionth of a kWh.
- The notes come in this order: skipped days, excluded days, filled hours, days of 0 kWh, refused
  lines, unseen bends, odd days. Before comes first, and then the coldest bend. Only the note on
  excluded days is given when there's nothing to count. After a note on skipped days, it then says
  "No other day".
- A note lists dates in order, and joins those that follow each other on the calendar in a run. So a
  date that isn't used ends a run of odd days, and a run of skipped days may cross the change.
- Every run of skipped days is listed. Of a period's odd days, only the five longest runs are, with
  the earlier winning a tie, and the other days are counted.
- The chart only has a key for odd days if it rings one. A long note wraps at its spaces, and the
  chart grows to hold it.
- In a note, one hour or day is singular, and every count has commas from 1,000.
- A period saw a temperature that lies between its coldest and warmest days, and also within 1 °C
  (1.8 °F) of one of its days. A bend in weather that it didn't see keeps its line and its label.
- A period that heats on every day, or cools on every day, may get a sloped line, with no bend.
- A period with no used day is an error, whose message counts its skipped dates, if it has any. If
  both have none, the message is about Before. Too little shared weather isn't an error: the report
  and the chart say that there's no estimate.
- A bend is placed where it fits best, and is refused if too few days lie beyond it. It isn't moved
  to where there are enough. A note names a line that lost only for that reason.
- A day that's exactly at a bend is on neither side.
- Two bends also need `--min-days` days between them. Otherwise one bend, from heating straight to
  cooling, may stand in for both.
- That one bend isn't tried if the closest two-bend line has too few days beyond either of its
  bends. So a few hot or cold days usually give a note on a refused line, and not a turn from
  heating to cooling.
- A base load is only given for a line with a level stretch, so not for a sloped one, or one that
  turns from heating straight to cooling.
- Wherever a line runs below zero, it's read as 0: in the base load, at each temperature of the
  estimate before averaging, in the total, in finding odd days, in the table and in the chart. There
  the axis starts at 0, and the line runs along it, with no mark or label where they meet. The fitting,
  the choice of shape, the typical error and the margin's width go by the line as it was fitted.
- A typical error of up to 0.5% of the fitted days' mean energy, plus 0.001 kWh, is too small to
  count. A line earns no slope or bend by fitting more closely than that.
- Of two adequate lines that are equally simple, the closer is taken.
- Heating and cooling only add energy, so no line has a bend beyond which it falls.
- A shape other than flat is only tried with 3 days for each number that it fits, so two bends
  need 15. Days set aside don't count toward those.
- When a line is refused because too few days lie where it heats, or where it cools, those days are
  set aside, and the line is chosen again from the rest, in any shape. That repeats if the new line is
  refused too, but the note names only the first.
- If a bend lacks days but there are none to set aside, as with a winter's few mild days, or fewer
  than `--min-days` would remain, no more are set aside, and the line has no bend. If both ends lack
  days, both are set aside or neither is.
- Days set aside are still used days: drawn, counted on a bend's sides, compared, in the typical
  error, and possibly odd. A sloped line runs straight on through them.
- A line is fitted to all of its period's other days, including those that the comparison leaves out.
- In the margin, a day that's set aside counts like any other if it's in the shared weather, or within
  1 °C of a shared temperature that its period only saw thanks to unshared days set aside. Otherwise
  it's as if it were skipped.
- If that leaves fewer than three days on one side of a bend, the margin there takes the scatter of
  all the days that it counts.
- For errors that last several days, a used day's neighbor is its period's next used day, whatever
  dates lie between.
- A difference of 0.05 kWh a day or less is never called a clear change.
- The total since the change is given exactly when the verdict announces a change. It ends the
  report's first paragraph, and the chart's subtitle.
- It adds up Before's line less the day's own energy, for each of After's used days in the shared
  weather, odd or not. It isn't scaled up for any other date.
- Only its sum is rounded, to a whole kWh, with a half going away from zero. A sum within a
  ten-millionth of a kWh of a half is taken for that half, since the arithmetic isn't exact.
- It says "less" or "more" by its own sign, whatever the verdict says, and neither if it rounds to 0.
  Both of its numbers have commas from 1,000.
- The chart and the table each replace a file of the same name. If either names the input, or both
  name one file, however it's spelled and whether or not it exists yet, nothing is written.
- The chart is saved first, then the table, and then the report is printed. A failure stops the rest,
  and leaves what was already saved.
