#!/usr/bin/env python3
"""Plans for 200,000 households, with money that runs out and comes back thousands of times.

The budget pays for 70,000 clean stoves, which is all the stock, 70,000 dearer and dirtier ones, and
one cheap trade. Each trade gives back a clean stove, and the swap to that saves more than it cost.
"""
from valleys import Home, Hour, Valley

STOCK, OTHERS, MAX_CPU_SECONDS = 70_000, 130_000, 20

valley = Valley()
valley.setup["upgrades"].clear()
valley.add_stove("coal", smoke_g_per_hour=36)
valley.add_upgrade("Clean", "coal", 1_000_000, smoke_g_per_hour=9)
valley.add_upgrade("Middling", "coal", 1_400_000, smoke_g_per_hour=10)
valley.add_upgrade("Fan", "coal", 1_050_000, smoke_g_per_hour=8.5, draws_kw={"power": 0.1})
valley.setup["upgrades"]["Clean"]["stock"] = STOCK
for hookups, count in [("power", STOCK), ("", OTHERS)]:
    valley.homes += [Home(1, 1, stove="coal", firing="always", hookups=hookups)] * count
valley.weather = [Hour()]

budget = STOCK * 2_400_000 + 50_000
plan = valley.plan(budget)
expected = {"Clean": STOCK, "Fan": STOCK, "Middling": (budget - STOCK * 2_050_000) // 1_400_000}
assert {row["upgrade"]: int(row["households"]) for row in plan.rows()} == expected, plan.text
assert plan.seconds < MAX_CPU_SECONDS
