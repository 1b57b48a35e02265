"""Prints a made-up home's hourly readings: python3 examples/home.py [DAYS_IN_EACH_PERIOD]

A new thermostat goes in on 2025-07-01. It starts heating at 14 °C and not 15.5, and cooling at 22.5
and not 21. The time after it is also 2 °C milder, and the meter drops out now and then.
"""
import math
import random
import sys
from datetime import date, timedelta

CHANGE = date(2025, 7, 1)

days = int(sys.argv[1]) if len(sys.argv) > 1 else 365
rng = random.Random(7)
weather = habit = 0.0

print("time,kwh,temp_c")
for offset in range(-days, days):
    day = CHANGE + timedelta(offset)
    heat_below, cool_above, warming = (15.5, 21.0, 0.0) if offset < 0 else (14.0, 22.5, 2.0)
    weather = 0.7 * weather + rng.gauss(0, 2.2)
    habit = 0.4 * habit + rng.gauss(0, 1.7)
    season = math.cos(2 * math.pi * (day.timetuple().tm_yday - 20) / 365)
    mean = 12 - 12 * season + weather + warming
    load = 12 + 1.7 * max(heat_below - mean, 0) + 2.1 * max(mean - cool_above, 0)
    kwh = max(load * rng.gauss(1, 0.04) + habit, 0)
    outage = rng.randrange(1, 12) if rng.random() < 0.03 else 0
    for hour in range(24):
        swing = math.cos(2 * math.pi * (hour - 15) / 24)
        energy = "" if hour < outage else f"{kwh / 24 * (1 + 0.2 * swing):.3f}"
        print(f"{day}T{hour:02}:00,{energy},{mean + 4 * swing:.1f}")
