#!/usr/bin/env python3
"""Plans for homes whose power and gas are both limited. The order of the words in their hookups
mustn't change the plan, and it has to take little longer than one without limits.

The largest valley has 8 gas heaters on offer, or the number that's given as an argument.
"""
import json
import os
import pathlib
import random
import resource
import shutil
import subprocess
import sys

MAX_SLOWDOWN = 5  # It's 1 to 2. This leaves room for a noisy machine.

example = pathlib.Path(__file__).parent / "../example"
shutil.copy(example / "weather.csv", ".")


def add_upgrades(setup, models, short):
    """For each hookup that runs out, adds heaters that need much of it, and a dearer upgrade for small
    homes, which needs none. So each trade frees room that many homes wait for. If both run out,
    they're freed in turn, while some homes wait for the two at once."""
    def add(old, name, cost, heat, smoke, draws):
        setup["stoves"][old] = setup["stoves"]["ger stove"]
        setup["stoves"][name] = dict(heat_kw=heat, smoke_g_per_hour=smoke, needs=list(draws), draws_kw=draws)
        setup["upgrades"][name] = dict(replaces=[old], stove=name, cost=cost)

    def add_heaters(old, fuels):
        for at in range(models):
            draws = {hookup: 9 if hookup in fuels else (10 + at) / 100 for hookup in ["power", "gas"]}
            add(old, f"{old} {at}", 2_000_000 + 20_000 * at, 12, (100 - at) / 100, draws)

    plentiful = {hookup: 2 for hookup in ["power", "gas"] if hookup not in short}
    for fuel in short:
        add_heaters(fuel, [fuel])
        add(fuel, f"{fuel} pump", 4_000_000, 5, 0, plentiful)
    if not plentiful:
        add_heaters("both", short)


def plan(setup, homes, hookups):
    """Returns the table, and the processor time that it took."""
    pathlib.Path("valley.json").write_text(json.dumps(setup))
    pathlib.Path("homes.csv").write_text(
        "district,column,row,households,residents,stove,firing,heat_kw,hookups\n"
        + "".join(f"{row},{hookups.format(**lines)}\n" for row, lines in homes)
    )
    before = resource.getrusage(resource.RUSAGE_CHILDREN).ru_utime
    command = [os.environ["PROGRAM"], "plan", ".", "--budget", "900000000000", "--csv"]
    output = subprocess.check_output(command)
    return output, resource.getrusage(resource.RUSAGE_CHILDREN).ru_utime - before


def check(households, models, lines, short, has_mains=False):
    """`lines` has how many supplies each hookup has, and those in `short` run out. With `has_mains`,
    one more supply feeds each hookup's lines, and it's that one that runs out."""
    rng = random.Random(1)
    setup = json.loads((example / "valley.json").read_text())
    setup["grid"].update(columns=80, rows=40, cell_m=500)
    setup["stoves"], setup["upgrades"] = {"ger stove": setup["stoves"]["ger stove"]}, {}
    add_upgrades(setup, models, short)
    stoves = sorted({upgrade["replaces"][0] for upgrade in setup["upgrades"].values()})

    homes = [(
        f"A,{rng.randint(10, 70)},{rng.randint(5, 35)},1,4,{rng.choice(stoves)},workers,{rng.choice([4, 8])}",
        {hookup: f"{hookup}{rng.randrange(count)}" for hookup, count in lines.items()},
    ) for _ in range(households)]
    _, unlimited = plan(setup, homes, "power gas")

    setup["supplies"] = {}
    for hookup, count in lines.items():
        spare_kw = households * (27 if hookup in short else 50) // (10 * len(short))
        line = dict(hookup=hookup, spare_kw=spare_kw // count)
        if has_mains:
            setup["supplies"][f"{hookup}-main"] = dict(hookup=hookup, spare_kw=spare_kw)
            line.update(spare_kw=spare_kw, fed_by=f"{hookup}-main")
        setup["supplies"] |= {f"{hookup}{at}": line for at in range(count)}

    (one, first), (other, second) = plan(setup, homes, "{power} {gas}"), plan(setup, homes, "{gas} {power}")
    print(f"{lines}, short of {short}: {first:.1f} s and {second:.1f} s, or {unlimited:.1f} s without limits")
    assert one == other
    assert max(first, second) < MAX_SLOWDOWN * max(unlimited, 0.5)  # Shorter times are mostly noise.


check(200_000, int(sys.argv[1]) if len(sys.argv) > 1 else 8, {"power": 499, "gas": 1}, ["gas"])

for lines in [{"power": 499, "gas": 1}, {"power": 250, "gas": 250}]:
    for short in [["gas"], ["power"], ["gas", "power"]]:
        for has_mains in [False, True]:
            check(30_000, 6, lines, short, has_mains)
