#!/usr/bin/env python3
"""Plans for 200,000 households with 24 upgrades on offer, in a limited amount of processor time.

Each upgrade is cleaner than the last and worse value, and there's money for everything, so every
household trades its way up through all of them.
"""
import json
import os
import pathlib
import resource
import subprocess

HOMES, UPGRADES, MAX_CPU_SECONDS = 200_000, 24, 40

setup = json.loads((pathlib.Path(__file__).parent / "../example/valley.json").read_text())
setup["stoves"] = {
    f"stove {at}": {"heat_kw": 8, "smoke_g_per_hour": UPGRADES - at, "needs": []}
    for at in range(UPGRADES + 1)
}
setup["upgrades"] = {
    f"Upgrade {at}": {"replaces": ["stove 0"], "stove": f"stove {at}", "cost": at * at}
    for at in range(1, UPGRADES + 1)
}
pathlib.Path("valley.json").write_text(json.dumps(setup))
pathlib.Path("homes.csv").write_text(
    "district,column,row,households,residents,stove,firing,heat_kw,hookups\n"
    + "".join(f"A,{1 + at % 24},{1 + at % 11},1,4,stove 0,always,5,\n" for at in range(HOMES))
)
pathlib.Path("weather.csv").write_text(
    "date,hour,lid_m,wind_from_deg,wind_m_s,upper_wind_from_deg,upper_wind_m_s\n"
    "2027-01-01,0,100,270,1,,\n"
)

budget = HOMES * UPGRADES**2
command = [os.environ["PROGRAM"], "plan", ".", "--budget", str(budget), "--csv"]
rows = subprocess.check_output(command, encoding="utf-8").splitlines()[1:]
assert [row.split(",")[:4] for row in rows] == [["A", f"Upgrade {UPGRADES}", str(HOMES), str(budget)]], rows

seconds = resource.getrusage(resource.RUSAGE_CHILDREN).ru_utime
assert seconds < MAX_CPU_SECONDS, f"the plan took {seconds:.0f} s"
