#!/usr/bin/env python3
"""Plans for 200,000 households within 500 supplies and a stock that runs out, and checks what's
printed against the input. Then it does the same with 10,000 promises.

Tens of thousands of trades free room that others wait for, so it also checks that the plan takes
little longer than one without limits.
"""
import collections
import random

from valleys import Home, city, place_in_city

HOMES, SUPPLIES, BUDGET = 200_000, 500, 900_000_000_000
MAX_SLOWDOWN = 6  # It's about 2. This leaves room for a noisy machine.
rng = random.Random(1)

valley = city()
stoves, upgrades = valley.setup["stoves"], valley.setup["upgrades"]
stoves["electric heater"].update(smoke_g_per_hour=2, draws_kw={"power": 5})
valley.add_upgrade("Heat pump", "ger stove", 4_000_000, smoke_g_per_hour=0, heat_kw=5, draws_kw={"power": 2})
del upgrades["Gas boiler"]

places_and_supplies = [(place_in_city(rng), f"s{rng.randrange(SUPPLIES)}") for _ in range(HOMES)]
valley.homes = [Home(*place, hookups="power") for place, _ in places_and_supplies]
unlimited = valley.plan(BUDGET)

# One supply feeds two others, which feed the rest.
supplies = valley.setup["supplies"] = {"s0": {"hookup": "power", "spare_kw": 120_000}}
for at in range(1, SUPPLIES):
    spare_kw, above = (60_005, 0) if at <= 2 else (260, 1 + at % 2)
    supplies[f"s{at}"] = {"hookup": "power", "spare_kw": spare_kw, "fed_by": f"s{above}"}
stock = {"Clean stove": 40_000, "Electric heater": 10_000, "Heat pump": 50_000}
for name, units in stock.items():
    upgrades[name]["stock"] = units
valley.homes = [Home(*place, hookups=supply) for place, supply in places_and_supplies]
assert valley.plan(BUDGET).seconds < MAX_SLOWDOWN * unlimited.seconds

available = {name: supply["spare_kw"] for name, supply in supplies.items()} | stock


def checked_plan():
    """Returns the list by home, once it's been checked against the budget and the limits."""
    bought, used = valley.plan(BUDGET, by="home").rows(), collections.Counter()
    for each in bought:
        used[each["upgrade"]] += int(each["households"])
        draw = stoves[upgrades[each["upgrade"]]["stove"]].get("draws_kw", {}).get("power", 0)
        supply = valley.homes[int(each["homes_csv_line"]) - 2].hookups
        while supply:
            used[supply] += int(each["households"]) * draw
            supply = supplies[supply].get("fed_by")

    assert sum(int(each["households"]) * upgrades[each["upgrade"]]["cost"] for each in bought) <= BUDGET
    assert all(used[name] <= amount for name, amount in available.items())
    assert used["s0"] > 120_000 - 5 and used["Clean stove"] == 40_000 and used["Heat pump"] == 50_000
    listed = [(each["limit"], float(each["used"])) for each in valley.plan(BUDGET, by="limit").rows()]
    assert listed == [(name, used[name]) for name in available]
    return bought


checked_plan()

# One home in twenty is promised an upgrade. These are by their lines of homes.csv.
promised = {line: rng.choice(list(stock)) for line in range(2, HOMES + 2, 20)}
for line, name in promised.items():
    valley.homes[line - 2].promised = name
given = [(int(each["homes_csv_line"]), each["upgrade"]) for each in checked_plan()]
assert [(line, name) for line, name in given if line in promised] == list(promised.items())
