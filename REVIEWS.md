# Reviews
Each describes the program as it was then. Bugs 1 to 4, and the marker -99, have since been dealt with.

## 2027-01-08, at ff4f587
Two bugs. In each, a few days of extreme weather turn a real saving into "no clear change".

This script writes the inputs. They have no noise, and After uses exactly 10% less at every
temperature. Run each file with `--change 2025-07-01`.

```python
from datetime import date, timedelta
from math import cos

def save(name, use, before, after):
    with open(name, "w") as file:
        print("time,kwh,temp_c", file=file)
        for at, t in enumerate(before + after, -len(before)):
            day, kwh = date(2025, 7, 1) + timedelta(at), use(t) * (1 if at < 0 else 0.9)
            for hour in range(24):
                print(f"{day}T{hour:02}:00,{kwh / 24:.6f},{t}", file=file)

def heat_pump(t): return 12 + max(14 - t, 0) + 2 * max(t - 21, 0) + 8 * max(3 - t, 0)
def ordinary(t): return 10 + 2 * max(15 - t, 0) + 4 * max(t - 21, 0)

for name, mean in [("snap.csv", 20), ("cooler.csv", 19)]:
    year = [round(mean + 8 * cos(day / 58.1) + 3 * cos(day), 1) for day in range(361)]
    save(name, heat_pump, year[:190] + [0, -3, -5, -2] + year[190:], year)

spring = list(range(21)) * 4
save("wave.csv", ordinary, spring + [25, 27, 29, 28, 26], spring)
```

### Bug 1: a four-day cold snap removes both of a year's bends
- **Input.** snap.csv: a home that heats below 14 °C and cools above 21 °C. Before's year has four
  freezing days on backup heat.
- **Right answer.** Before's cooling starts at about 21 °C, with 163 warmer days to show it, and its
  heating at about 14 °C, with 76 colder ones. Rule 4 says that a clear bend is found. README.md says
  that a few days beyond one bend can't move the other, and NOTES.md only lets the line lose it if no
  bend with enough days is left without them. With `--skip 2025-01-07..2025-01-10`, the program finds
  both bends exactly, a saving of 10.0% and a total of 602 kWh.
- **What it did.** It refused a line that bends at 4.1 and 21.4 °C, and gave Before "sloped, with no
  bend" and "0.30 kWh a day more for each °C warmer". The verdict was "no clear change" (-0.9 to
  5.6 kWh a day), with no total.
- **How often.** With random weather and noise, this home's Before came out flat or sloped in 43 of
  100 trials, and each of those lost the saving.
- **One bad reading does the same.** In the output of examples/home.py, set the energy at
  2025-01-24T12:00 to 200. Before loses both bends and the saving, and has 20 odd days, where it had
  none. The note lists only ordinary summer days, and not the bad one.

### Bug 2: hot days that are neither fitted nor compared hide a saving
- **Input.** wave.csv: two springs with the same weather, but Before ends with five hot days.
- **Right answer.** 2.1 kWh a day less (10.0%), and 180 kWh over 84 days, as it prints with
  `--skip 2025-06-26..2025-06-30`. Both lines are the same with or without that skip, and all 168
  compared days lie exactly on them. NOTES.md widens the margin for the days beyond a refused bend
  "that are in the shared weather", and none of these five is.
- **What it did.** "No clear change", an interval of -4.0 to 8.3 kWh a day, and no total.
- **How often.** With random weather and noise, it missed the saving in all of 100 trials, and found
  it in all of them once the five days were skipped.

### Known gaps, for the owner to decide
README.md or NOTES.md names each of these. The first four come with no note of their own.
- **Backup heat is mislabeled in a whole year too,** and not just "in a winter alone". In cooler.csv,
  heating starts below 14 °C throughout. The report says 9.7 °C before and 14.0 °C after, which looks
  like the new thermostat's doing.
- **A home that lags the weather breaks rule 6.** With 40% of its load following yesterday's
  temperature, an unchanged home had a change announced in 75 of 100 winters that were 3 °C milder.
- **The total can be far off.** With 9 hot days before and 45 after, Before's cooling bend was refused,
  and a true 1,530 kWh printed as "630 kWh less".
- **An absence can be missed.** Two weeks at exactly half of the usual energy got no odd day.
- **Gaps at the peak.** An unchanged home whose meter began to lose its two peak hours showed a
  saving of 14.3%, with an interval of 4.0 to 4.0 kWh a day.
- **Outages logged as 0.** 22 such days in 400 showed a saving of 5.6%, and a total of 436 kWh.

### What else I tried, and found sound
- The 23 current given cases, and the chart by eye.
- 8,000 random files, with gaps, skips, ties, tiny periods and both scales, against a separate model
  of the days, the table, shared weather, odd days, the days around each bend and the total. None
  differed or panicked, and the chart's total always matched the report's.
- 4,000 noisy homes with known lines. The interval missed the true saving in 32 of 3,775 estimates.
- Three more named gaps, 100 trials each. Unshared cold days and `--min-days 3` announced no false
  change. Week-long habits earned a false bend in 6.
- A BOM, CRLF, quoted cells that look like rows, odd numbers, a file twice over or cut short, and the
  clock changes of seven time zones.
- Outputs that reach the input or each other through links, pipes, and the table given back as input.
- A century of hours over the whole range of temperatures (1.3 s), and dates from year 1 to 9999 (0.6 s).

## 2027-01-08, at 9a27fd2
Two more bugs, both smaller than those above, which are still open. This review looked at ordinary
weather, part years and gaps between days.

This script writes the inputs. Run each file with `--change 2025-07-01`.

```python
from datetime import date, timedelta
from math import cos
from random import Random

def save(name, before, after, step=1):
    with open(name, "w") as file:
        print("time,kwh,temp_c", file=file)
        for at, (t, kwh) in list(enumerate(before + after, -len(before)))[::step]:
            day = date(2025, 7, 1) + timedelta(at)
            for hour in range(24):
                print(f"{day}T{hour:02}:00,{kwh / 24:.6f},{t}", file=file)

def heated(base, weather): return [(t, base + 3 * max(15 - t, 0)) for t in weather]
def season(mean): return [round(mean + 4 * cos(d) + 2 * cos(d / 3.7), 1) for d in range(120)]

summer = heated(12, [9, 10, 11, 12, 12, 13, 13, 14, 14, 15] + list(range(16, 26)) * 8)
save("summer.csv", summer, summer)

rng, habit, days = Random(11), 0, []
for t, kwh in heated(12, season(5) * 2):
    habit = 0.7 * habit + rng.gauss(0, 2)
    days.append((t, kwh + habit))
save("daily.csv", days[:120], days[120:])
save("gappy.csv", days[:120], days[120:], step=2)

save("heater.csv", heated(0, season(10)), heated(0, season(14)))

drift = [(t, kwh + d / 60) for d, (t, kwh) in enumerate(heated(12, season(5)))]
save("drift.csv", drift, [(t, 0.9 * kwh) for t, kwh in drift])

spring = heated(12, list(range(5, 16)) * 3) + [(t, 12 + 6 * (t - 21)) for t in range(23, 28)]
save("spring.csv", spring, spring)
```

### Bug 3: a refused bend comes back as a turn from heating to cooling
- **Input.** summer.csv: a home that heats below 15 °C and never cools, with nine days below that.
- **Right answer.** No bend, and a note on the refused one. Nine days are too few, and NOTES.md says
  that such a bend "isn't moved to where there are enough". Nothing should be labeled as cooling,
  since the home uses exactly 12 kWh on every day from 15 to 25 °C.
- **What it did.** The report and the chart both say "heating turns to cooling at 15.1 °C", above a
  note that the bend at 15.0 °C was refused. The report's cooling is 0.01 kWh a day for each °C.
- **How often.** In 83 of 1,641 noisy 90-day periods that had 4 to 9 days beyond their only bend. A
  home that only cools gets a label for heating in the same way.

### Bug 4: losing every other day narrows the margin, and announces a false saving
- **Input.** gappy.csv, which is daily.csv without every second day. The home is unchanged, both
  periods have the same weather, and its habits last about three days.
- **Right answer.** No clear change, as it prints for daily.csv (-0.1 to 3.2 kWh a day). README.md
  says that the margin allows "for errors that last several days", and half of the data can't make
  the answer surer.
- **What it did.** It announced a saving of 0.6 to 2.7 kWh a day, and a total of 99 kWh less.
- **How often.** Over 1,000 seeds, it announced a change in 215 gappy files, and in 44 whole ones.
  Other gaps matter less. In whole years of a similar home, it announced 90 of 1,000 with no gaps,
  83 without weekends, 106 with half of the days lost at random, and 205 without every second day.

### More gaps, for the owner to decide
Each of these does what NOTES.md or README.md says.
- **-99 and -99.9 are taken for temperatures,** though they're common markers for a missing one. In
  the output of examples/home.py, set temp_c to -99 on every 100th line from 2025-07-01 on. The saving
  goes from 8.4% to 12.0%, and the total from 673 to 946 kWh. The only new note lists five odd days.
- **Reading a line as 0 can pass milder weather off as a saving,** against rule 6. heater.csv is an
  unchanged meter on the heating alone, and gets "0.2 kWh a day less (2.0%)". With a base load of
  10 kWh added, there's no clear change. In noise-free winters with 3 to 9 mild days before, a change
  was announced in 60 of 229 when After was 5 °C milder, and in 15 with 3% noise. A ticket asked for
  both the floor and the unchanged margin.
- **A period that loses its bends can get a false base load.** spring.csv has 30 days of heating and
  five of cooling. It gets "flat" and "base load: 28.2 kWh a day", for a true 12.
- **A slow drift in a very steady home hides a saving.** In drift.csv, no day is more than about 1 kWh
  from its line, yet an exact saving of 4.3 kWh a day gets an interval of -1.9 to 10.4. A simulated
  home could do this. In similar homes, 0.3 kWh of daily noise was enough to end it.

### What else I tried, and found sound
- 20,000 homes with known lines, over 30 to 365 days. Without noise, each bend with 15 days on both
  sides was found, or joined its neighbor in one turn whose typical error was at most 0.2 kWh. With
  noise, an unchanged home had a change announced in 90 of 4,476 estimates.
- 2,000 files with their periods swapped, and their temperatures shifted or mirrored. No verdict
  changed, and swapping only changed the interval's sign.
- Periods of two weeks, a year against three weeks, and `--min-days` from 3 to the largest number.
- Outputs named as a folder, a full disk, standard output, or the input by a roundabout path. The
  input was never touched. Malformed `--skip` ranges, CR line ends and a trailing `,,` are refused.
- Charts in a browser, for a huge load in Fahrenheit, a tiny one, all zeros and a day at -99 °C.
