#!/usr/bin/env python3
"""Runs the built program on a whole city, and checks the plan that it prints against the input.

There's a row for each of 200,000 households, on a grid of 80 by 40 cells of 500 m. The weather lasts
for 7 days, or for the number of days that's given as an argument.
"""
import datetime
import math
import random
import sys

from valleys import Home, Hour, city, place_in_city

BUDGET = 250_000_000_001
days = int(sys.argv[1]) if len(sys.argv) > 1 else 7
rng = random.Random(1)
valley = city()

for _ in range(200_000):
    column, row = place_in_city(rng)
    valley.homes.append(Home(
        column, row, district=f"Khoroo {column // 8}-{row // 8}", residents=rng.randint(1, 7),
        stove=rng.choice(["ger stove", "wall stove", "district heat"]),
        firing=rng.choice(list(valley.setup["firings"])), heat_kw=rng.choice([4, 5, 6, 10, 12, 15]),
        hookups=rng.choice(["", "power", "gas", "power gas"]),
    ))

valley.weather = []
for at in range(24 * days):
    sun = max(0, math.sin(math.pi * (at % 24 - 9) / 12))
    valley.weather.append(Hour(
        date=str(datetime.date(2026, 11, 1) + datetime.timedelta(days=at // 24)), hour=at % 24,
        lid_m=rng.randint(60, 140) + int(500 * sun),
        wind_from_deg=rng.randint(0, 360), wind_m_s=round(rng.uniform(0, 3), 1),
        upper_wind_from_deg=rng.randint(270, 330), upper_wind_m_s=rng.randint(2, 8),
    ))

bought = valley.plan(BUDGET, by="home").rows()
assert len({each["homes_csv_line"] for each in bought}) == len(bought), "a home got two upgrades"
spent = 0
for each in bought:
    home = valley.homes[int(each["homes_csv_line"]) - 2]
    upgrade = valley.setup["upgrades"][each["upgrade"]]
    stove = valley.setup["stoves"][upgrade["stove"]]
    assert each["households"] == "1" and int(each["cost_mnt"]) == upgrade["cost"], each
    assert home.stove in upgrade["replaces"], each
    assert stove["heat_kw"] >= home.heat_kw, each
    assert set(stove["needs"]) <= set(home.hookups.split()), each
    spent += upgrade["cost"]
assert 0 <= BUDGET - spent < 4_500_000, spent

# The benefits that the plan lists add up to the drop that its two simulations show, which are
# printed to 0.1 µg/m³.
whole_valley = valley.run("plan", "--budget", str(BUDGET)).text.splitlines()[-1]
residents, before, after = whole_valley.split()[2:5]
drop = sum(float(each["benefit"]) for each in bought) / int(residents.replace(",", ""))
assert drop > 10 and abs(float(before) - float(after) - drop) <= 0.1, (before, after, drop)

assert len(valley.run("exposure", "--by", "cell", "--csv").rows()) == 80 * 40
assert len(valley.run("rank", "--csv").rows()) == 3 * len({home.district for home in valley.homes})
