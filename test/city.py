#!/usr/bin/env python3
"""Runs the built program on a whole city, and checks the plan that it prints against the input.

There's a row for each of 200,000 households, on a grid of 80 by 40 cells of 500 m. The weather lasts
for 7 days, or for the number of days that's given as an argument.
"""
import csv
import datetime
import io
import json
import math
import os
import pathlib
import random
import subprocess
import sys
import time

BUDGET = 250_000_000_001
days = int(sys.argv[1]) if len(sys.argv) > 1 else 7
rng = random.Random(1)

setup = json.loads((pathlib.Path(__file__).parent / "../example/valley.json").read_text())
setup["grid"].update(columns=80, rows=40, cell_m=500)

homes = []
for _ in range(200_000):
    column, row = rng.randint(10, 70), rng.randint(5, 35)
    homes.append({
        "district": f"Khoroo {column // 8}-{row // 8}", "column": column, "row": row,
        "households": 1, "residents": rng.randint(1, 7),
        "stove": rng.choice(["ger stove", "wall stove", "district heat"]),
        "firing": rng.choice(list(setup["firings"])), "heat_kw": rng.choice([4, 5, 6, 10, 12, 15]),
        "hookups": rng.choice(["", "power", "gas", "power gas"]),
    })

weather = []
for at in range(24 * days):
    sun = max(0, math.sin(math.pi * (at % 24 - 9) / 12))
    weather.append({
        "date": datetime.date(2026, 11, 1) + datetime.timedelta(days=at // 24), "hour": at % 24,
        "lid_m": rng.randint(60, 140) + int(500 * sun),
        "wind_from_deg": rng.randint(0, 360), "wind_m_s": round(rng.uniform(0, 3), 1),
        "upper_wind_from_deg": rng.randint(270, 330), "upper_wind_m_s": rng.randint(2, 8),
    })

pathlib.Path("valley.json").write_text(json.dumps(setup))
for name, rows in [("homes.csv", homes), ("weather.csv", weather)]:
    with open(name, "w", newline="") as file:
        writer = csv.DictWriter(file, list(rows[0]))
        writer.writeheader()
        writer.writerows(rows)


def run(*arguments):
    start = time.monotonic()
    output = subprocess.check_output([os.environ["PROGRAM"], *arguments], encoding="utf-8")
    print(*arguments, f"took {time.monotonic() - start:.1f} s")
    return output


def table(*arguments):
    return list(csv.DictReader(io.StringIO(run(*arguments, "--csv"))))


bought = table("plan", ".", "--budget", str(BUDGET), "--by", "home")
assert len({each["homes_csv_line"] for each in bought}) == len(bought), "a home got two upgrades"
spent = 0
for each in bought:
    home = homes[int(each["homes_csv_line"]) - 2]
    upgrade = setup["upgrades"][each["upgrade"]]
    stove = setup["stoves"][upgrade["stove"]]
    assert each["households"] == "1" and int(each["cost_mnt"]) == upgrade["cost"], each
    assert home["stove"] in upgrade["replaces"], each
    assert stove["heat_kw"] >= home["heat_kw"], each
    assert set(stove["needs"]) <= set(home["hookups"].split()), each
    spent += upgrade["cost"]
assert 0 <= BUDGET - spent < 4_500_000, spent

# The benefits that the plan lists add up to the drop that its two simulations show, which are
# printed to 0.1 µg/m³.
residents, before, after = run("plan", ".", "--budget", str(BUDGET)).splitlines()[-1].split()[2:5]
promised = sum(float(each["benefit"]) for each in bought) / int(residents.replace(",", ""))
assert promised > 10 and abs(float(before) - float(after) - promised) <= 0.1, (before, after, promised)

assert len(table("exposure", ".", "--by", "cell")) == 80 * 40
assert len(table("rank", ".")) == 3 * len({home["district"] for home in homes})
