#!/usr/bin/env python3
"""Plans for homes whose power and gas are both limited. The order of the words in their hookups
mustn't change the plan, and it has to take little longer than one without limits.

The largest valley has 8 gas heaters on offer, or the number that's given as an argument.
"""
import random
import sys

from valleys import Home, city, place_in_city

BUDGET = 900_000_000_000
MAX_SLOWDOWN = 5  # It's 1 to 2. This leaves room for a noisy machine.


def add_upgrades(valley, models, short):
    """For each hookup that runs out, adds heaters that need much of it, and a dearer upgrade for small
    homes, which needs none. So each trade frees room that many homes wait for. If both run out,
    they're freed in turn, while some homes wait for the two at once."""
    def add_heaters(old, fuels):
        valley.setup["stoves"][old] = valley.setup["stoves"]["ger stove"]
        for at in range(models):
            draws = {hookup: 9 if hookup in fuels else (10 + at) / 100 for hookup in ["power", "gas"]}
            heater = dict(smoke_g_per_hour=(100 - at) / 100, heat_kw=12, draws_kw=draws)
            valley.add_upgrade(f"{old} {at}", old, 2_000_000 + 20_000 * at, **heater)

    plentiful = {hookup: 2 for hookup in ["power", "gas"] if hookup not in short}
    for fuel in short:
        add_heaters(fuel, [fuel])
        valley.add_upgrade(f"{fuel} pump", fuel, 4_000_000, smoke_g_per_hour=0, heat_kw=5, draws_kw=plentiful)
    if not plentiful:
        add_heaters("both", short)


def plan(valley, lines_of_homes, hookups):
    """Plans with these hookups for every home, where {power} and {gas} stand for its own lines."""
    for home, lines in zip(valley.homes, lines_of_homes):
        home.hookups = hookups.format(**lines)
    return valley.plan(BUDGET)


def check(households, models, lines, short, has_mains=False):
    """`lines` has how many supplies each hookup has, and those in `short` run out. With `has_mains`,
    one more supply feeds each hookup's lines, and it's that one that runs out."""
    print(f"{lines}, short of {short}: without limits, and then in each order")
    rng = random.Random(1)
    valley = city()
    valley.setup.update(stoves={"ger stove": valley.setup["stoves"]["ger stove"]}, upgrades={})
    add_upgrades(valley, models, short)
    stoves = sorted({upgrade["replaces"][0] for upgrade in valley.setup["upgrades"].values()})

    lines_of_homes = []
    for _ in range(households):
        valley.homes.append(Home(*place_in_city(rng), stove=rng.choice(stoves), heat_kw=rng.choice([4, 8])))
        lines_of_homes.append({hookup: f"{hookup}{rng.randrange(count)}" for hookup, count in lines.items()})
    unlimited = plan(valley, lines_of_homes, "power gas")

    supplies = valley.setup["supplies"] = {}
    for hookup, count in lines.items():
        spare_kw = households * (27 if hookup in short else 50) // (10 * len(short))
        line = dict(hookup=hookup, spare_kw=spare_kw // count)
        if has_mains:
            supplies[f"{hookup}-main"] = dict(hookup=hookup, spare_kw=spare_kw)
            line.update(spare_kw=spare_kw, fed_by=f"{hookup}-main")
        supplies |= {f"{hookup}{at}": line for at in range(count)}

    one, other = plan(valley, lines_of_homes, "{power} {gas}"), plan(valley, lines_of_homes, "{gas} {power}")
    assert one.text == other.text

    # Times under half a second are mostly noise.
    assert max(one.seconds, other.seconds) < MAX_SLOWDOWN * max(unlimited.seconds, 0.5)


check(200_000, int(sys.argv[1]) if len(sys.argv) > 1 else 8, {"power": 499, "gas": 1}, ["gas"])

for lines in [{"power": 499, "gas": 1}, {"power": 250, "gas": 250}]:
    for short in [["gas"], ["power"], ["gas", "power"]]:
        for has_mains in [False, True]:
            check(30_000, 6, lines, short, has_mains)
