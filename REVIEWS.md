# Reviews

## 2027-01-08, at ff4f587
Two bugs. In each, a few days of extreme weather turn a real saving into "no clear change".

This script writes the inputs. They have no noise, and After uses exactly 10% less at every
temperature. Run each file with `--change 2025-07-01`.

```python
from datetime import date, timedelta
from math import cos

def save(name, use, before, after):
    with open(name, "w") as file:
        print("time,kwh,temp_c", file=file)
        for at, t in enumerate(before + after, -len(before)):
            day, kwh = date(2025, 7, 1) + timedelta(at), use(t) * (1 if at < 0 else 0.9)
            for hour in range(24):
                print(f"{day}T{hour:02}:00,{kwh / 24:.6f},{t}", file=file)

def heat_pump(t): return 12 + max(14 - t, 0) + 2 * max(t - 21, 0) + 8 * max(3 - t, 0)
def ordinary(t): return 10 + 2 * max(15 - t, 0) + 4 * max(t - 21, 0)

for name, mean in [("snap.csv", 20), ("cooler.csv", 19)]:
    year = [round(mean + 8 * cos(day / 58.1) + 3 * cos(day), 1) for day in range(361)]
    save(name, heat_pump, year[:190] + [0, -3, -5, -2] + year[190:], year)

spring = list(range(21)) * 4
save("wave.csv", ordinary, spring + [25, 27, 29, 28, 26], spring)
```

### Bug 1: a four-day cold snap removes both of a year's bends
- **Input.** snap.csv: a home that heats below 14 °C and cools above 21 °C. Before's year has four
  freezing days on backup heat.
- **Right answer.** Before's cooling starts at about 21 °C, with 163 warmer days to show it, and its
  heating at about 14 °C, with 76 colder ones. Rule 4 says that a clear bend is found. README.md says
  that a few days beyond one bend can't move the other, and NOTES.md only lets the line lose it if no
  bend with enough days is left without them. With `--skip 2025-01-07..2025-01-10`, the program finds
  both bends exactly, a saving of 10.0% and a total of 602 kWh.
- **What it did.** It refused a line that bends at 4.1 and 21.4 °C, and gave Before "sloped, with no
  bend" and "0.30 kWh a day more for each °C warmer". The verdict was "no clear change" (-0.9 to
  5.6 kWh a day), with no total.
- **How often.** With random weather and noise, this home's Before came out flat or sloped in 43 of
  100 trials, and each of those lost the saving.
- **One bad reading does the same.** In the output of examples/home.py, set the energy at
  2025-01-24T12:00 to 200. Before loses both bends and the saving, and has 20 odd days, where it had
  none. The note lists only ordinary summer days, and not the bad one.

### Bug 2: hot days that are neither fitted nor compared hide a saving
- **Input.** wave.csv: two springs with the same weather, but Before ends with five hot days.
- **Right answer.** 2.1 kWh a day less (10.0%), and 180 kWh over 84 days, as it prints with
  `--skip 2025-06-26..2025-06-30`. Both lines are the same with or without that skip, and all 168
  compared days lie exactly on them. NOTES.md widens the margin for the days beyond a refused bend
  "that are in the shared weather", and none of these five is.
- **What it did.** "No clear change", an interval of -4.0 to 8.3 kWh a day, and no total.
- **How often.** With random weather and noise, it missed the saving in all of 100 trials, and found
  it in all of them once the five days were skipped.

### Known gaps, for the owner to decide
README.md or NOTES.md names each of these. The first four come with no note of their own.
- **Backup heat is mislabeled in a whole year too,** and not just "in a winter alone". In cooler.csv,
  heating starts below 14 °C throughout. The report says 9.7 °C before and 14.0 °C after, which looks
  like the new thermostat's doing.
- **A home that lags the weather breaks rule 6.** With 40% of its load following yesterday's
  temperature, an unchanged home had a change announced in 75 of 100 winters that were 3 °C milder.
- **The total can be far off.** With 9 hot days before and 45 after, Before's cooling bend was refused,
  and a true 1,530 kWh printed as "630 kWh less".
- **An absence can be missed.** Two weeks at exactly half of the usual energy got no odd day.
- **Gaps at the peak.** An unchanged home whose meter began to lose its two peak hours showed a
  saving of 14.3%, with an interval of 4.0 to 4.0 kWh a day.
- **Outages logged as 0.** 22 such days in 400 showed a saving of 5.6%, and a total of 436 kWh.

### What else I tried, and found sound
- The 23 current given cases, and the chart by eye.
- 8,000 random files, with gaps, skips, ties, tiny periods and both scales, against a separate model
  of the days, the table, shared weather, odd days, the days around each bend and the total. None
  differed or panicked, and the chart's total always matched the report's.
- 4,000 noisy homes with known lines. The interval missed the true saving in 32 of 3,775 estimates.
- Three more named gaps, 100 trials each. Unshared cold days and `--min-days 3` announced no false
  change. Week-long habits earned a false bend in 6.
- A BOM, CRLF, quoted cells that look like rows, odd numbers, a file twice over or cut short, and the
  clock changes of seven time zones.
- Outputs that reach the input or each other through links, pipes, and the table given back as input.
- A century of hours over the whole range of temperatures (1.3 s), and dates from year 1 to 9999 (0.6 s).
