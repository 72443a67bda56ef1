#!/usr/bin/env python3
"""Plans for 200,000 households with 24 upgrades on offer, in a limited amount of processor time.

Each upgrade is cleaner than the last and worse value, and there's money for everything, so every
household trades its way up through all of them.
"""
from valleys import Home, Hour, Valley

HOMES, UPGRADES, MAX_CPU_SECONDS = 200_000, 24, 40

valley = Valley()
valley.setup["upgrades"].clear()
valley.add_stove("coal", smoke_g_per_hour=UPGRADES)
for at in range(1, UPGRADES + 1):
    valley.add_upgrade(f"Upgrade {at}", "coal", cost=at * at, smoke_g_per_hour=UPGRADES - at)
valley.homes = [Home(1 + at % 24, 1 + at % 11, stove="coal", firing="always") for at in range(HOMES)]
valley.weather = [Hour()]

budget = HOMES * UPGRADES**2
plan = valley.plan(budget)
bought = [(row["district"], row["upgrade"], int(row["households"]), int(row["cost_mnt"])) for row in plan.rows()]
assert bought == [("A", f"Upgrade {UPGRADES}", HOMES, budget)], plan.text
assert plan.seconds < MAX_CPU_SECONDS
