# Notes

## Open questions about the spec
- **What if heating runs on every day of a period?** The spec lists flat, one-bend and two-bend
  lines. A cold winter on its own is a plain slope, and a bend forced onto it would label a start of
  heating that nobody saw. So a sloped line with no bend is tried too, and it gets no label.
- **How many are "too many" missing hours, and "enough" days?** The spec gives no numbers. A day may
  lack 2 hours, and a bend needs 10 days on each side. Options change both.
- **What has a period "actually seen"?** Taken strictly: a temperature that lies between the
  period's coldest and warmest days, and also within 1 °C (1.8 °F) of one of its days. So a period
  of January and July hasn't seen April.
- **Should the compared lines be fitted to the shared days alone?** Each is its whole period's line,
  as the chart draws it, so days that only one period saw still pull it. For an unchanged home with
  backup heat and a winter 6 °C milder, the estimate averages a 4% saving. The margin covers that,
  so it's seldom announced. Fitting again would cut the pull, and put two more lines on the chart.
- **Is a missing hour like the day's others?** It's taken to be, and the report doesn't say how many
  days had one. If the example home's meter lost its two peak hours on every day of a second,
  identical year, that would be announced as a 2.9% saving. The alternatives are to fill an hour from
  the same hour of nearby days, or to warn when the periods' gaps differ.
- **Is a whole day of 0 kWh a reading or an outage?** It's taken as a reading, since a meter on the
  heating alone has such days. A logger that writes 0 on one day in 20 shows a 5% saving.
- **Should yesterday's temperature count?** The spec has only the day's own. In a heavy home, where
  yesterday's has 40% of the effect, a winter 3 °C milder looks like a 2% saving, which is announced
  in about a quarter of trials. The alternative is to plot a weighted mean of both days.
- **Should a bend need more than days on each side?** That's all that's asked, so a label can be
  wrong in three ways. In a winter alone, the start of backup heat is labeled as the start of
  heating. January and July alone get a turn from heating to cooling in weather that they never saw.
  And habits that last a week or so earn a false bend in nearly one year in ten, since the choice of
  shape takes days to be independent. Stricter rules would also refuse some real bends.

## Rules that must always hold
1. A day with too many missing hours is never used, and every day that's left out is counted.
2. No hour is counted twice, and a missing hour is never taken for an hour that used nothing.
3. No bend is shown without enough days on both sides of it.
4. The line is the simplest one that fits: noise doesn't earn a bend, and a clear bend is found.
5. Savings come only from temperatures that both periods saw.
6. Milder weather isn't passed off as a saving.
7. The chart shows the same days, bends and numbers as the report.

## Other rules that a user would notice
- A bad row stops the run, and is named by its line. That includes a repeated hour, a time that isn't
  on the hour, and a file in which only some times have offsets.
- An hour's energy is from 0 to 1,000,000 kWh, and its temperature from -100 to 70 °C. So markers
  such as -999 are refused, and so is a net meter's export of solar power.
- Columns may come in any order and case, and other columns are ignored, even if they share a name.
- A row belongs to the date that's written in it, whatever its offset.
- When the clocks change, the 23-hour day has one missing hour, and both it and the 25-hour day are
  scaled to 24 hours. A day has 25 hours to be missing from if the offsets in its own rows go back.
- A date with no rows, between the file's first date and its last, counts as excluded.
- A period with no complete day is an error. Too little shared weather isn't: the report and the
  chart say that there's no estimate.
- A bend is placed where it fits best, and is refused if too few days lie beyond it. It isn't moved
  to where there are enough. A note names a line that lost only for that reason.
- A day that's exactly at a bend is on neither side.
- Two bends also need `--min-days` days between them. Otherwise one bend, from heating straight to
  cooling, may stand in for both.
- That one bend isn't tried if the closest two-bend line has too few days beyond either of its
  bends. So a few hot or cold days usually give a note on a refused line, and not a turn from
  heating to cooling.
- A base load is only given for a line with a level stretch, so not for a sloped one, or one that
  turns from heating straight to cooling.
- A typical error of up to 0.5% of the period's mean daily energy, plus 0.001 kWh, is too small to
  count. A line earns no slope or bend by fitting more closely than that.
- Of two adequate lines that are equally simple, the closer is taken.
- Heating and cooling only add energy, so no line has a bend beyond which it falls.
- A shape other than flat is only tried with 3 days for each number that it fits, so two bends
  need 15.
- When two bends are refused because too few days lie beyond one, those days are drawn, but the
  other bend is fitted without them. If that leaves no bend with enough days, the line has none. The
  margin widens to cover any of those days that are in the shared weather.
- Otherwise a line is fitted to all of its period's days, including those that the comparison leaves
  out.
- A difference of 0.05 kWh a day or less is never called a clear change.
- The chart replaces a file of the same name, unless that's the input.
