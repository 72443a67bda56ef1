#!/usr/bin/env python3
"""Plans for 200,000 households, with money that runs out and comes back thousands of times.

The budget pays for 70,000 clean stoves, which is all the stock, 70,000 dearer and dirtier ones, and
one cheap trade. Each trade gives back a clean stove, and the swap to that saves more than it cost.
"""
import json
import os
import pathlib
import resource
import subprocess

STOCK, OTHERS, MAX_CPU_SECONDS = 70_000, 130_000, 20
UPGRADES = {"Clean": (9, 1_000_000, []), "Middling": (10, 1_400_000, []), "Fan": (8.5, 1_050_000, ["power"])}

setup = json.loads((pathlib.Path(__file__).parent / "../example/valley.json").read_text())
setup["stoves"], setup["upgrades"] = {"coal": {"heat_kw": 8, "smoke_g_per_hour": 36, "needs": []}}, {}
for name, (smoke, cost, needs) in UPGRADES.items():
    setup["stoves"][name] = {"heat_kw": 8, "smoke_g_per_hour": smoke, "needs": needs}
    setup["upgrades"][name] = {"replaces": ["coal"], "stove": name, "cost": cost}
setup["upgrades"]["Clean"]["stock"] = STOCK
pathlib.Path("valley.json").write_text(json.dumps(setup))
pathlib.Path("homes.csv").write_text(
    "district,column,row,households,residents,stove,firing,heat_kw,hookups\n"
    + "A,1,1,1,4,coal,always,5,power\n" * STOCK
    + "A,1,1,1,4,coal,always,5,\n" * OTHERS
)
pathlib.Path("weather.csv").write_text(
    "date,hour,lid_m,wind_from_deg,wind_m_s,upper_wind_from_deg,upper_wind_m_s\n"
    "2027-01-01,0,100,270,1,,\n"
)

budget = STOCK * 2_400_000 + 50_000
command = [os.environ["PROGRAM"], "plan", ".", "--budget", str(budget), "--csv"]
rows = [row.split(",") for row in subprocess.check_output(command, encoding="utf-8").splitlines()[1:]]
expected = {"Clean": STOCK, "Fan": STOCK, "Middling": (budget - STOCK * 2_050_000) // 1_400_000}
assert {row[1]: int(row[2]) for row in rows} == expected, rows

seconds = resource.getrusage(resource.RUSAGE_CHILDREN).ru_utime
assert seconds < MAX_CPU_SECONDS, f"the plan took {seconds:.0f} s"
