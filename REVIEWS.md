# Reviews

## 2027-01-08, at 1887893

### Bug: with power and gas both limited, a plan can take 30 times as long
**Input.** 200,000 households on 499 power lines and one gas main, which runs out. The upgrades are a
heat pump that's big enough for half the homes, and some gas heaters that each need gas and a little
power, for a fan. Save the script below, and run it from the project's top:

    python3 gen.py tmp/slow 23 "LINE main"
    tmp/winter-smoke plan tmp/slow --budget 900000000000 --csv

**The right answer** comes in a few seconds. README.md says that 500 supplies add up to 1 s, or 7 s
in its worst case of 24 upgrades, and the ticket for limits asked for about twice the time at most.
The order of the words in a home's `hookups` shouldn't matter.

**What it did.** It took 99 s, against 4 s with no supplies. With `main p7` in place of `p7 main` in
every row, it printed the same plan in 3 s. The slow order, power and then gas, is README.md's own.

| Gas heaters | `"LINE main"` | `"main LINE"` |
|-|-|-|
| 3 | 7.2 s | 0.9 s |
| 8 | 26 s | 1.4 s |
| 23 | 99 s | 3.3 s |

```python
import json, random, shutil, sys, os
out, models, hookups = sys.argv[1], int(sys.argv[2]), sys.argv[3]
r, v = random.Random(1), json.load(open("example/valley.json"))
v["grid"].update(columns=80, rows=40, cell_m=500)
v["supplies"] = {f"p{i}": {"hookup": "power", "spare_kw": 2000} for i in range(499)}
v["supplies"]["main"] = {"hookup": "gas", "spare_kw": 540000}
v["stoves"], v["upgrades"] = {"ger stove": v["stoves"]["ger stove"]}, {}
def add(name, cost, heat, smoke, **draws):
    v["stoves"][name] = dict(heat_kw=heat, smoke_g_per_hour=smoke, needs=list(draws), draws_kw=draws)
    v["upgrades"][name] = dict(replaces=["ger stove"], stove=name, cost=cost)
for j in range(models):
    add(f"Gas {j}", 2000000 + 20000 * j, 12, (100 - j) / 100, power=(10 + j) / 100, gas=9)
add("Heat pump", 4000000, 5, 0, power=2)
os.makedirs(out); json.dump(v, open(f"{out}/valley.json", "w")); shutil.copy("example/weather.csv", out)
with open(f"{out}/homes.csv", "w") as f:
    print("district,column,row,households,residents,stove,firing,heat_kw,hookups", file=f)
    for _ in range(200000):
        print(f"A,{r.randint(10, 70)},{r.randint(5, 35)},1,4,ger stove,workers,{r.choice([4, 8])},"
              + hookups.replace("LINE", f"p{r.randrange(499)}"), file=f)
```

### For the owner to decide
Each of these follows README.md or NOTES.md, but could hurt a user. The worst is first.

1. **A header spelled `Promised` drops every contract, without a word.** In the ticket's first case,
   with that one letter changed, East is promised two heaters and gets two clean stoves, with exit
   code 0. So does `promise`, or `promised` with an invisible zero-width space. Should a header that's
   so close be refused, as any other misspelled column is?
2. **One wall cancels a wind that blows away from it, without a word.** Give example/ a lower wind
   of 3 m/s from due north. The mean is 59.6 with no walls, and 523.3 with only a north wall, though
   the south is open. It's the harm that adjacent walls are refused for. Should it be refused too?
3. **A household can keep a dearer and worse upgrade while a better one is left in stock.** Take two
   homes, one clean stove in stock (12 g/h, 1,000,000 ₮), a middling stove (24 g/h, 1,200,000 ₮) and
   a heater that only the first home can take. The first takes the clean stove, the second the
   middling one, and then the first trades up. The clean stove ends up unused, with nobody waiting,
   though it would save the second home 200,000 ₮ and half its smoke. Should a plan also make trades
   that help more and cost no more?
4. **One contract that cuts no smoke stops the whole plan** (NOTES.md, question 2). That includes an
   ordinary one: a heat pump for a home that has an electric heater, which would free kW.
5. **With limits, a plan can give a fifth of the benefit that its money could buy.** Take ten homes on
   a 10 kW line, 5 kW heaters at 3,000,000 ₮, 1 kW heat pumps at 4,000,000 ₮, and 40,000,000 ₮. It buys
   two heaters and leaves 34,000,000 ₮, where ten heat pumps fit. Only README.md warns of this.
6. **A homes.csv that's cut short can pass for a whole one.** Cut at the end of a line, it loses the
   later homes. Cut just after a row's last comma, it loses that row's promise too.

### What was tried, and found right
- 40,000 random valleys with three hookups, trees of supplies, stock and promises, against a new
  model in exact fractions that buys for one household at a time. Every plan, refusal, limit and count
  of households waiting agreed. Two rankings put a total that's zero on paper last among the zeros, and
  printed it as `-0.000000`. NOTES.md allows for that rounding.
- 300 random valleys with wind, walls, a moving lid and a leap day, against a new model of the air.
  Each cell's mean, and the benefit downwind, agreed to six digits.
- About 120 odd inputs: byte-order marks, line endings, blank rows, repeated rows, headers and keys,
  files cut short, numbers and dates in other forms, names like formulas, links, and budgets at
  and just below the promises' cost.
- The largest grid, 10 billion households, the largest cost and stock, and too much smoke to count.
