#!/usr/bin/env python3
"""Plans for 200,000 households within 500 supplies and a stock that runs out, and checks what's
printed against the input. Then it does the same with 10,000 promises.

Tens of thousands of trades free room that others wait for, so it also checks that the plan takes
little longer than one without limits.
"""
import collections
import csv
import io
import json
import os
import pathlib
import random
import resource
import shutil
import subprocess

HOMES, SUPPLIES, BUDGET = 200_000, 500, 900_000_000_000
MAX_SLOWDOWN = 6  # It's about 2. This leaves room for a noisy machine.
rng = random.Random(1)

example = pathlib.Path(__file__).parent / "../example"
shutil.copy(example / "weather.csv", ".")
setup = json.loads((example / "valley.json").read_text())
setup["grid"].update(columns=80, rows=40, cell_m=500)
stoves, upgrades = setup["stoves"], setup["upgrades"]
stoves["electric heater"].update(smoke_g_per_hour=2, draws_kw={"power": 5})
stoves["heat pump"] = {"heat_kw": 5, "smoke_g_per_hour": 0, "needs": ["power"], "draws_kw": {"power": 2}}
upgrades["Heat pump"] = {"replaces": ["ger stove"], "stove": "heat pump", "cost": 4_000_000}
del upgrades["Gas boiler"]

# Each home's column, row and supply.
homes = [(rng.randint(10, 70), rng.randint(5, 35), f"s{rng.randrange(SUPPLIES)}") for _ in range(HOMES)]


def write_valley():
    pathlib.Path("valley.json").write_text(json.dumps(setup))
    pathlib.Path("homes.csv").write_text(
        "district,column,row,households,residents,stove,firing,heat_kw,hookups\n"
        + "".join(
            f"A,{column},{row},1,4,ger stove,workers,4,{supply if 'supplies' in setup else 'power'}\n"
            for column, row, supply in homes
        )
    )


def plan(by):
    """Returns the table, and the processor time that it took."""
    before = resource.getrusage(resource.RUSAGE_CHILDREN).ru_utime
    command = [os.environ["PROGRAM"], "plan", ".", "--budget", str(BUDGET), "--by", by, "--csv"]
    output = subprocess.check_output(command, encoding="utf-8")
    seconds = resource.getrusage(resource.RUSAGE_CHILDREN).ru_utime - before
    return list(csv.DictReader(io.StringIO(output))), seconds


write_valley()
_, unlimited_seconds = plan("district")

# One supply feeds two others, which feed the rest.
supplies = setup["supplies"] = {"s0": {"hookup": "power", "spare_kw": 120_000}}
for at in range(1, SUPPLIES):
    spare_kw, above = (60_005, 0) if at <= 2 else (260, 1 + at % 2)
    supplies[f"s{at}"] = {"hookup": "power", "spare_kw": spare_kw, "fed_by": f"s{above}"}
stock = {"Clean stove": 40_000, "Electric heater": 10_000, "Heat pump": 50_000}
for name, units in stock.items():
    upgrades[name]["stock"] = units
write_valley()

_, seconds = plan("district")
print(f"the plan took {seconds:.1f} s, and {unlimited_seconds:.1f} s without limits")
assert seconds < MAX_SLOWDOWN * unlimited_seconds

available = {name: supply["spare_kw"] for name, supply in supplies.items()} | stock


def checked_plan():
    """Returns the list by home, once it's been checked against the budget and the limits."""
    bought, used = plan("home")[0], collections.Counter()
    for each in bought:
        used[each["upgrade"]] += int(each["households"])
        draw = stoves[upgrades[each["upgrade"]]["stove"]].get("draws_kw", {}).get("power", 0)
        supply = homes[int(each["homes_csv_line"]) - 2][2]
        while supply:
            used[supply] += int(each["households"]) * draw
            supply = supplies[supply].get("fed_by")

    assert sum(int(each["households"]) * upgrades[each["upgrade"]]["cost"] for each in bought) <= BUDGET
    assert all(used[name] <= amount for name, amount in available.items())
    assert used["s0"] > 120_000 - 5 and used["Clean stove"] == 40_000 and used["Heat pump"] == 50_000
    listed = [(each["limit"], float(each["used"])) for each in plan("limit")[0]]
    assert listed == [(name, used[name]) for name in available]
    return bought


checked_plan()

# One home in twenty is promised an upgrade. These are by their lines of homes.csv.
promised = {line: rng.choice(list(stock)) for line in range(2, HOMES + 2, 20)}
path = pathlib.Path("homes.csv")
header, *rows = path.read_text().splitlines()
path.write_text(f"{header},promised\n" + "".join(f"{row},{promised.get(line, '')}\n" for line, row in enumerate(rows, 2)))
given = [(int(each["homes_csv_line"]), each["upgrade"]) for each in checked_plan()]
assert [(line, name) for line, name in given if line in promised] == list(promised.items())
