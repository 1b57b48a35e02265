# Notes

## Open questions about the spec
- **What if heating runs on every day of a period?** The spec lists flat, one-bend and two-bend
  lines. A cold winter on its own is a plain slope, and a bend forced onto it would label a start of
  heating that nobody saw. So a sloped line with no bend is tried too, and it gets no label.
- **How many are "too many" missing hours, and "enough" days?** The spec gives no numbers. A day may
  lack 2 hours, and a bend needs 10 days on each side. Options change both.
- **What has a period "actually seen"?** Taken strictly: a temperature that lies between the
  period's coldest and warmest days, and also within 1 °C (1.8 °F) of one of its days. So a period
  of January and July hasn't seen April.

## Rules that must always hold
1. A day with too many missing hours is never used, and every day that's left out is counted.
2. No hour is counted twice, and a missing hour is never taken for an hour that used nothing.
3. No bend is shown without enough days on both sides of it.
4. The line is the simplest one that fits: noise doesn't earn a bend, and a clear bend is found.
5. Savings come only from temperatures that both periods saw.
6. Milder weather isn't passed off as a saving.
7. The chart shows the same days, bends and numbers as the report.
