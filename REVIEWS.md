# Reviews

These describe the program as it was. Since mended: the second review's bug 1 and question 1, and the
first review's bug and questions 1, 3 and 4. README.md now gives the memory of bug 2.

## 2027-01-08, a second review, at 1c0e5db
The code hasn't changed since the review below, so its bug and its questions are still open.

### Bug 1: a plan pays for upgrades whose smoke reaches nobody
**Input.** The example's valley.json, with a steady west wind, and sheds 17 km downwind of the only
residents. From the project's top:

```sh
mkdir -p tmp/sheds && cp example/valley.json tmp/sheds
{ head -1 example/homes.csv
  echo "Flats,3,6,1000,4000,district heat,always,4,"
  echo "Sheds,20,6,1000,0,ger stove,workers,4,power"; } > tmp/sheds/homes.csv
{ head -1 example/weather.csv
  for hour in $(seq 0 23); do echo "2027-01-01,$hour,100,270,3,,"; done; } > tmp/sheds/weather.csv
tmp/winter-smoke plan tmp/sheds --budget 3000000000
```

**The right answer** is to buy nothing. By the program's own simulation, nobody breathes any smoke:
`exposure` leaves its percentages blank, which it does only for a total of exactly zero. Rule 6 of
NOTES.md says that money never goes to an upgrade that doesn't help, and README.md says that a benefit
is what a second simulation shows. Commit e4a51fe treated the same harm, from another input, as a bug.

**What it did.** It spent 2,800,000,000 ₮ on 1,000 electric heaters, and listed their benefit as 0.0
(`0.000000` in CSV), with a mean of 0.0 before and after. Two weeks of that weather give the same plan.
Promising those heaters is accepted too, though a promise that doesn't help is meant to be refused.
With `mixing_m2_s` at 0, it rightly buys nothing. Homes that do help are still served first, so what's
wasted is money that should have been left over.

### Bug 2 (minor): with full power lines, a plan takes three times the memory that README.md gives
**Input.** 200,000 households on 500 power lines that fill up, with 12 clean stoves and 12 electric
heaters on offer. Save the script below, and run:

    python3 gen.py tmp/big 12 500
    tmp/winter-smoke plan tmp/big --budget 900000000000 --csv

**The right answer** needs about 550 MB at most, which is README.md's 80 MB, 140 MB for 24 upgrades,
and 330 MB for its worst case of limits.

**What it did.** It peaked at 1,730 MB, against 230 MB with no supplies (`12 0`). It took 12 to 17 s,
against 5 to 7 s. With 8 of each upgrade it's 420 MB, and with 4 it's 180 MB.

```python
import json, random, shutil, sys, os
out, models, lines = sys.argv[1], int(sys.argv[2]), int(sys.argv[3])
r, v = random.Random(1), json.load(open("example/valley.json"))
v["grid"].update(columns=80, rows=40, cell_m=500)
v["supplies"] = {f"p{i}": {"hookup": "power", "spare_kw": 100} for i in range(lines)}
v["stoves"], v["upgrades"] = {"old": dict(heat_kw=7, smoke_g_per_hour=20, needs=[])}, {}
def add(name, cost, smoke, **draws):
    v["stoves"][name] = dict(heat_kw=7, smoke_g_per_hour=smoke, needs=list(draws), draws_kw=draws)
    v["upgrades"][name] = dict(replaces=["old"], stove=name, cost=cost)
for j in range(models): add(f"Heater {j}", 3000000 + 100000 * j, 0, power=7 - j / 4)
for j in range(models): add(f"Stove {j}", 1000000 + 150000 * j, round(6 * 0.85**j, 3))
os.makedirs(out); json.dump(v, open(f"{out}/valley.json", "w")); shutil.copy("example/weather.csv", out)
with open(f"{out}/homes.csv", "w") as f:
    print("district,column,row,households,residents,stove,firing,heat_kw,hookups", file=f)
    for i in range(200000):
        print(f"A,{r.randint(10, 70)},{r.randint(5, 35)},1,4,old,workers,4,"
              + (f"p{i % lines}" if lines else "power"), file=f)
```

### For the owner to decide
None of these breaks README.md or NOTES.md, but each could hurt a user. The worst is first.

1. **A night's fire that's written in two parts gets a second cold start, without a word.** In
   example/, write the workers' fire from 18 to 1 as 18 to 24 and 0 to 1. The mean goes from 342.9 to
   395.1, and 1,424 of the 16,666 upgrades for 20 billion ₮ go to other homes. Only NOTES.md gives the
   rule. Should two times that meet at midnight count as one fire?
2. **The answer depends on how much empty land the grid includes,** since smoke that leaves it never
   comes back. Crop the example's columns to its homes, and the mean is 325.6. With 20 empty columns at
   each end it's 358.3, and for 20 billion ₮, 1,056 stoves move from Bayanzurkh to Songinokhairkhan.
   Should README.md advise a margin, as it advises weeks of weather?
3. **One district can be listed as two that look the same.** `Чингэлтэй` with `й` as one character,
   and with it as `и` and a combining breve, get separate rows. Names must match exactly, and nothing
   declares the districts. Should such names be joined, or refused?
4. **An idealized wind can make a run 20 times slower.** Take 80 by 40 cells of 500 m, homes all down
   column 3, no eddies or leak, and 120 days of west wind (1 m/s, and 4 m/s aloft) under a 100 m lid.
   `rank` takes 2 s, or over 35 s if the last 80 hours blow from the east. No changeable weather that was
   tried did this, so it isn't counted as a bug.

### What was tried, and found right
- The time of 400 random plans for 20,000 households on 500 power lines in five layouts, with up to
  24 upgrades. None failed or took over 3 s.
- 200,000 districts, a supply for each of 200,000 homes, 20,000 stove types, ten years of weather,
  a lid just below `top_m` every day, 16,384 columns and a million blank rows.
- In 300 random plans, the tables by district and by home agreed with each other, with the stock
  that's used, with what's left over and with the drop in smoke.
- README.md's 0.5% for the time step: a new model with steps of one second gives the example a mean
  of 341.2, against the program's 342.9.
- The command line: 32 odd folder names and paths, 16 ways to write a budget, and a full or closed
  standard output.
- District names like numbers, dates and totals, years from 1 to 9999, `NULL`, `NA` and `NaN` in
  cells, JSON nulls, digits past the third decimal, UTF-16 and semicolons.

## 2027-01-08, at 1887893

### Bug: with power and gas both limited, a plan can take 30 times as long
**Input.** 200,000 households on 499 power lines and one gas main, which runs out. The upgrades are a
heat pump that's big enough for half the homes, and some gas heaters that each need gas and a little
power, for a fan. Save the script below, and run it from the project's top:

    python3 gen.py tmp/slow 23 "LINE main"
    tmp/winter-smoke plan tmp/slow --budget 900000000000 --csv

**The right answer** comes in a few seconds. README.md says that 500 supplies add up to 1 s, or 7 s
in its worst case of 24 upgrades, and the ticket for limits asked for about twice the time at most.
The order of the words in a home's `hookups` shouldn't matter.

**What it did.** It took 99 s, against 4 s with no supplies. With `main p7` in place of `p7 main` in
every row, it printed the same plan in 3 s. The slow order, power and then gas, is README.md's own.

| Gas heaters | `"LINE main"` | `"main LINE"` |
|-|-|-|
| 3 | 7.2 s | 0.9 s |
| 8 | 26 s | 1.4 s |
| 23 | 99 s | 3.3 s |

```python
import json, random, shutil, sys, os
out, models, hookups = sys.argv[1], int(sys.argv[2]), sys.argv[3]
r, v = random.Random(1), json.load(open("example/valley.json"))
v["grid"].update(columns=80, rows=40, cell_m=500)
v["supplies"] = {f"p{i}": {"hookup": "power", "spare_kw": 2000} for i in range(499)}
v["supplies"]["main"] = {"hookup": "gas", "spare_kw": 540000}
v["stoves"], v["upgrades"] = {"ger stove": v["stoves"]["ger stove"]}, {}
def add(name, cost, heat, smoke, **draws):
    v["stoves"][name] = dict(heat_kw=heat, smoke_g_per_hour=smoke, needs=list(draws), draws_kw=draws)
    v["upgrades"][name] = dict(replaces=["ger stove"], stove=name, cost=cost)
for j in range(models):
    add(f"Gas {j}", 2000000 + 20000 * j, 12, (100 - j) / 100, power=(10 + j) / 100, gas=9)
add("Heat pump", 4000000, 5, 0, power=2)
os.makedirs(out); json.dump(v, open(f"{out}/valley.json", "w")); shutil.copy("example/weather.csv", out)
with open(f"{out}/homes.csv", "w") as f:
    print("district,column,row,households,residents,stove,firing,heat_kw,hookups", file=f)
    for _ in range(200000):
        print(f"A,{r.randint(10, 70)},{r.randint(5, 35)},1,4,ger stove,workers,{r.choice([4, 8])},"
              + hookups.replace("LINE", f"p{r.randrange(499)}"), file=f)
```

### For the owner to decide
Each of these follows README.md or NOTES.md, but could hurt a user. The worst is first.

1. **A header spelled `Promised` drops every contract, without a word.** In the ticket's first case,
   with that one letter changed, East is promised two heaters and gets two clean stoves, with exit
   code 0. So does `promise`, or `promised` with an invisible zero-width space. Should a header that's
   so close be refused, as any other misspelled column is?
2. **One wall cancels a wind that blows away from it, without a word.** Give example/ a lower wind
   of 3 m/s from due north. The mean is 59.6 with no walls, and 523.3 with only a north wall, though
   the south is open. It's the harm that adjacent walls are refused for. Should it be refused too?
3. **A household can keep a dearer and worse upgrade while a better one is left in stock.** Take two
   homes, one clean stove in stock (12 g/h, 1,000,000 ₮), a middling stove (24 g/h, 1,200,000 ₮) and
   a heater that only the first home can take. The first takes the clean stove, the second the
   middling one, and then the first trades up. The clean stove ends up unused, with nobody waiting,
   though it would save the second home 200,000 ₮ and half its smoke. Should a plan also make trades
   that help more and cost no more?
4. **One contract that cuts no smoke stops the whole plan** (NOTES.md, question 2). That includes an
   ordinary one: a heat pump for a home that has an electric heater, which would free kW.
5. **With limits, a plan can give a fifth of the benefit that its money could buy.** Take ten homes on
   a 10 kW line, 5 kW heaters at 3,000,000 ₮, 1 kW heat pumps at 4,000,000 ₮, and 40,000,000 ₮. It buys
   two heaters and leaves 34,000,000 ₮, where ten heat pumps fit. Only README.md warns of this.
6. **A homes.csv that's cut short can pass for a whole one.** Cut at the end of a line, it loses the
   later homes. Cut just after a row's last comma, it loses that row's promise too.

### What was tried, and found right
- 40,000 random valleys with three hookups, trees of supplies, stock and promises, against a new
  model in exact fractions that buys for one household at a time. Every plan, refusal, limit and count
  of households waiting agreed. Two rankings put a total that's zero on paper last among the zeros, and
  printed it as `-0.000000`. NOTES.md allows for that rounding.
- 300 random valleys with wind, walls, a moving lid and a leap day, against a new model of the air.
  Each cell's mean, and the benefit downwind, agreed to six digits.
- About 120 odd inputs: byte-order marks, line endings, blank rows, repeated rows, headers and keys,
  files cut short, numbers and dates in other forms, names like formulas, links, and budgets at
  and just below the promises' cost.
- The largest grid, 10 billion households, the largest cost and stock, and too much smoke to count.
