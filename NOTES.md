# Notes

## Rules that must always hold
1. Every date from the file's first to its last is exactly one of used, excluded and skipped, and is
   counted as that. A day with too many missing hours is never used, and none is left out for being odd.
2. A fully measured day that isn't skipped is always used, if its clocks don't change, or its offsets
   show them moving by one hour.
3. No hour is counted twice. A missing hour is never taken for an hour that used nothing, and every
   hour that's filled in is counted.
4. Whatever valid readings a skipped date has, the report, the chart and the table are the same, so
   long as the file's first and last dates stay as they are.
5. The line is the simplest one that fits: noise doesn't earn a bend, and a clear bend is found.
6. No bend is shown without enough days on both sides of it. A labeled bend is in weather that its
   period saw, or a note says that it isn't.
7. No base load, estimate of use or drawn line is ever below zero.
8. Savings come only from temperatures that both periods saw. That includes the total since the change,
   whose count is exactly the number of days that went into it.
9. Milder weather isn't passed off as a saving.
10. Days set aside never pull the line that's shown. Those far from the shared weather never widen the
    interval, except just to zero, to keep rule 9.
11. The same used days, in the same order and periods, give the same interval, whatever their dates.
12. The chart shows the same days, bends and numbers as the report, including the total and its count.
    The table agrees with the report's counts.

## Other rules that a user would notice
These are the rules that neither SPEC.md nor README.md gives.

### Input and days
- A bad row stops the run, even on a skipped date, and is named by its line. That includes a repeated
  hour, a time that isn't on the hour, and a file in which only some times have offsets.
- An hour's energy is from 0 to 1,000,000 kWh, so a net meter's export of solar power is refused. That
  range and the temperature's both include their ends.
- Columns may come in any order and case, and other columns are ignored, even if they share a name.
- A row belongs to the date that's written in it, whatever its offset.
- A day has 25 hours to be missing from if the offsets in its own rows go back by an hour or more, or
  else 23 if they go forward by that much. Any other day has 24, so the hour that the clocks jump
  counts as missing if the file has no offsets, or the clocks change at midnight. A day whose clocks go
  forward by two hours keeps 23, and so lacks one.
- A period with no used day exits with 1, and the message counts its skipped dates, if it has any. If
  both have none, the message is about Before. A `--skip` outside the file's dates is refused first,
  but a file with no rows has no such dates, and exits with 1.

### Lines and bends
- A bend is placed where it fits best, and is refused if too few days lie beyond it. It isn't moved
  to where there are enough. A day that's exactly at a bend is on neither side.
- If two bends lack days between them, one bend, from heating straight to cooling, may stand in for
  both. It isn't tried if the best two-bend line has too few days beyond either of its bends.
- A bend in weather that its period didn't see keeps its line and its label.
- Heating and cooling only add energy, so no line has a bend beyond which it falls.
- A period that heats on every day, or cools on every day, may get a sloped line. A base load is only
  given for a line with a level stretch, so not for that one, or one that turns from heating straight
  to cooling.
- A shape other than flat is only tried with 3 fitted days for each number that it fits, so two bends
  need 15.
- A typical error of up to 0.5% of the fitted days' mean energy, plus 0.001 kWh, is too small to
  count. A line earns no slope or bend by fitting more closely than that.
- Of two adequate lines that are equally simple, the closer is taken.
- A line is read as 0 at each temperature before it's averaged, and also in the total, in finding odd
  days and in the table. The chart's axis starts at 0, and the line runs along it, with no mark or
  label where they meet. The fitting, the choice of shape, the typical error and the margin's width go
  by the line as it was fitted.

### Days set aside
- The line that's chosen without them may have any shape, and a sloped one runs straight on through
  them. They count in the typical error.
- The days on a bend's level side, such as a winter's few mild days, are never set aside, and none are
  if fewer than `--min-days` would remain. If both ends lack days, both are set aside or neither is.
- In the margin, one counts like any other day if it's in the shared weather, or within 1 °C of a
  shared temperature that its period only saw thanks to unshared days set aside. Otherwise it's as if
  it were skipped. If that leaves fewer than three days on one side of a bend, the margin there takes
  the scatter of all the days that it counts.

### The estimate and the total
- Too little shared weather isn't an error. The report and the chart say that there's no estimate.
- For errors that last several days, a used day's neighbor is its period's next used day.
- The total ends the report's first paragraph, and the chart's subtitle. Only its sum is rounded, to a
  whole kWh, with a half going away from zero. A sum within a ten-millionth of a kWh of a half is taken
  for that half, since the arithmetic isn't exact. If it rounds to 0, it says neither "less" nor "more".

### Notes and saved files
- The notes come in this order: skipped days, excluded days, filled hours, days of 0 kWh, refused
  lines, unseen bends, odd days. Before comes first, and then the coldest bend. Only the note on
  excluded days is given when there's nothing to count. After a note on skipped days, it then says
  "No other day".
- The note on days of 0 kWh counts the used days that are exactly 0, with each hour read to a millionth
  of a kWh.
- A note only names a refused line that lost for lack of days alone, and only a period's first.
- A note lists dates in order, and joins those that follow each other on the calendar in a run. So a
  date that isn't used ends a run of odd days, and a run of skipped days may cross the change. Among
  a period's longest runs of odd days, the earlier wins a tie, and the days left unlisted are counted.
- In a note, one hour or day is singular. Every count in a note, and both of the total's numbers, have
  commas from 1,000.
- The chart only has a key for odd days if it rings one. A long note wraps at its spaces, and the
  chart grows to hold it.
- The chart replaces a file of the same name, as the table does. If either names the input, or both
  name one file, however it's spelled and whether or not it exists yet, nothing is written.
- The chart is saved first, then the table, and then the report is printed. A failure stops the rest,
  and leaves what was already saved.
