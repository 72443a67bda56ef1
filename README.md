# Winter Smoke Over Districts

In winter, a lid of warm air traps stove smoke over Ulaanbaatar. Much of that smoke comes from the
ger districts, which are neighborhoods of felt dwellings and small houses. The city's planners have
money to improve the heating in only some of those homes, and `winter-smoke` helps them choose which.

You describe the valley's homes, stoves and weather. The program simulates where the smoke goes and
who breathes it. Then it spends your budget on the upgrades that spare people the most smoke for their
cost, counting those who live downwind. It never goes over the budget or leaves a home without heat.
The last section says which such rules are proved, and which are only tested.

## A first plan
Build the program, and plan how to spend 20 billion tögrög (₮) in example/, whose numbers are made up:

    stet build -o tmp/winter-smoke
    tmp/winter-smoke plan example --budget 20000000000

It prints this:

    Upgrades for a budget of 20,000,000,000 ₮

    District    Upgrade      Households        Cost (₮)       Benefit  Per million ₮
    Bayanzurkh  Clean stove      14,168  17,001,600,000  54,734,684.9        3,219.4
    Chingeltei  Clean stove       2,498   2,997,600,000   7,872,903.3        2,626.4
    Total                        16,666  19,999,200,000  62,607,588.2        3,130.5

    Left over: 800,000 ₮

    Smoke that residents breathe, in µg/m³, over 96 hours from 2027-01-04 00:00

    District          Residents  Mean now  After  % less  Worst hour now    After
    Songinokhairkhan    148,718     540.4  523.0     3.2         2,001.5  1,963.6
    Bayangol             41,615     545.1  502.5     7.8         1,658.3  1,553.7
    Chingeltei           84,506     473.7  430.3     9.2         1,527.4  1,402.6
    Sukhbaatar           63,467     377.6  360.5     4.5         1,156.1  1,127.8
    Bayanzurkh          180,351     487.7  385.0    21.1         1,820.4  1,390.1
    Khan-Uul             35,273     235.8  229.1     2.9         1,123.7  1,101.9
    Central flats       592,028     218.9  160.2    26.8           637.3    456.4
    Whole valley      1,145,958     342.9  288.2    15.9         1,048.9    880.9

The first table says what to buy, with the best value first. Here, that's clean stoves for 14,168
households in Bayanzurkh and 2,498 in Chingeltei. The 800,000 ₮ that are left can't pay for another.

**Benefit** is the drop in mean smoke, in micrograms per cubic meter (µg/m³), summed over everyone in
the valley. So 2 µg/m³ less for 500 people is a benefit of 1,000, wherever they live. The last column
is the benefit that each million tögrög buys.

The second table shows what residents breathe now and after the plan, on average and in the worst
hour. The valley's mean falls from 342.9 to 288.2 µg/m³. The central flats get no upgrades, yet their
smoke falls by the largest share, because it comes from the districts that do.

To see which homes get the upgrades, add `--by home`.

## The commands
Each command takes a valley's folder, as in `tmp/winter-smoke rank example --by benefit-per-cost`.

| Command | Prints | `--by`, with the default first |
|-|-|-|
| `exposure` | the smoke that residents breathe, and where all of it ended up | `district`, `hour`, `cell` |
| `rank` | each upgrade in each district, if every home that can take it got it | `benefit`, `benefit-per-cost` |
| `plan` | the upgrades to buy for `--budget` tögrög, and the smoke before and after | `district`, `home`, `limit` |

`--csv` prints just the main table. The exit code is 1 for a mistake in the input, 2 for a wrong
option or a file that can't be read as UTF-8, 3 if the output was lost, and 141 if its reader went
away, as with `| head`.

## The input
A valley is a folder of three files. Start from a copy of example/.

**valley.json** describes the grid, the air and the ways of heating a home.

| Field | Holds |
|-|-|
| `grid` | `columns`, `rows`, the width of a cell `cell_m`, and any `walls`: the edges (`north` and so on) where mountains stop the lower air |
| `air` | `top_m`, where the upper air ends; `mixing_m2_s`, the sideways eddy diffusivity; `lid_leak_m_s`, how fast air is swapped through the lid; and `settling_m_s` |
| `hookups` | one word for each thing that a heater may need, such as `power` |
| `supplies` | optional: each line's `hookup`, its `spare_kw`, and any supply that it's `fed_by` (see Limits) |
| `stoves` | each way of heating: its `heat_kw`, `smoke_g_per_hour`, any extra `lighting_smoke_g` for a cold start, the hookups that it `needs`, and what it `draws_kw` on them |
| `firings` | daily timetables, each a list of fires `from` one o'clock `to` another |
| `upgrades` | the stoves that each `replaces`, its new `stove`, its `cost` for one household, and any `stock` |

A time that starts when another of its firing ends continues that fire, with no cold start, so 18 to
24 and 0 to 1 is the same as 18 to 1. A firing that covers all 24 hours is lit once a day, at its
lowest `from`.

**homes.csv** has a row for each group of like households, or for each household. Its columns are
`district`, `column` and `row` (from 1, at the northwest corner), `households`, `residents` (of the
whole row), `stove`, `firing`, `heat_kw` (what one household needs) and `hookups` (separated by
spaces). List apartment blocks too, with a stove that has no smoke, so that their residents count.
A row with fewer residents than households is refused, unless it has 0, as for sheds and shops.
An optional column, `promised`, marks the rows that already have a contract (see Promises).

**weather.csv** has a row for each hour, with no gaps. Its columns are `date`, `hour`, `lid_m`,
`wind_from_deg` (270 is from the west), `wind_m_s`, `upper_wind_from_deg` and `upper_wind_m_s`.
Leave the last two blank if the wind is the same above the lid. The lid has to be below `top_m`, so
for an hour with no inversion, give one just below it.

A wall on the north or south, together with one on the east or west, would stop the lower wind. So
with such walls, the first hour whose `wind_m_s` is above 0 is refused. Leave the valley's ends open,
or give calm air. The upper wind may be anything.

In both CSV files, a cell must stay on one line, even in the header or an extra column. So a note of
two lines is refused, and so is a ditto mark typed as a lone `"`. Quoted commas and doubled quotes
within a line are fine.

### Three things that can mislead you
**Give weeks of weather.** Smoke that outlasts the record doesn't count, so a short one favors early
fires: over one windless day, a morning fire's upgrade can score eight times an evening one's.

**Leave a margin of empty cells around the homes,** since smoke that leaves the grid never returns.
Twenty more columns at each end raise the example's mean from 342.9 to 358.6.

**Even one wall stops the lower wind toward it and away from it, in the whole grid.** Only the part of
the wind that blows along the wall is left. In a north wind of 3 m/s, the example's mean is 59.6 with
no walls, and 523.3 with only a north wall.

## How the smoke moves
Each cell has lower air, which people breathe, and upper air. Both start clean. Wind and eddies move
smoke between cells and out of the valley. A falling lid leaves smoke aloft, and a rising lid thins
the lower air and takes back the smoke that it meets. The floor is flat, so a home on a slope has the
same lid as one by the river. Each layer of a cell is evenly mixed, so plumes spread more than real
ones, and a street's hot spots don't show. Time moves in steps of up to five minutes, which puts the
example's means about 0.5% above those from steps of one second.

## How upgrades are chosen
An upgrade **suits** a home if it replaces the home's stove, needs no hookup that the home lacks, and
gives all the heat that the home needs, even if the old stove didn't. A change **fits** if the money,
the stock and the supplies all allow it. A plan follows these rules, as if one household at a time:

1. It first pays for the upgrades that have been promised (see Promises). Those never change.
2. Whenever a **swap** fits, it makes that before it buys anything more. A swap replaces a household's
   upgrade with one that suits it, costs no more, helps no less, and is better in one of those two.
   The one with the most extra benefit goes first, and then the one that saves the most.
3. Otherwise, of the **steps up** that fit, it buys the one with the most extra benefit per extra
   cost. A step up is a household's first upgrade, or a trade for a dearer one. It has to suit the
   home, and add a benefit of at least 0.001 for one household, however large its row. Swaps and the
   ranking have no such floor.
4. It ends when no swap or step up fits.

A trade or a swap gives back the unit of stock and the kW that the household held, and a swap may give
back money. Changes that didn't fit then compete again at once. A tie goes to the row that's first in
homes.csv, and NOTES.md has the details of ties and rounding.

Without limits, a plan can fall short of the best possible one that keeps the promises by up to the
benefit of one household's upgrade, plus less than 0.001 for each household.

**With limits, a plan may be much further from the best possible.** It goes by benefit per tögrög,
and not per kW, so cheap, hungry heaters can fill a line that would have carried more heat pumps. To
see whether that happened, plan again with a smaller `stock` of the heaters.

### Limits
example-limits/ is the same valley, with a substation that feeds three power lines, and only 60,000
clean stoves:

    tmp/winter-smoke plan example-limits --budget 200000000000 --by limit

    Limit        Unit    Available        Used       Left  Households waiting
    sub          kW     20,000.000  20,000.000      0.000              11,676
    west         kW      6,000.000   5,595.000    405.000                   0
    center       kW      9,000.000   6,905.000  2,095.000                   0
    east         kW      7,500.000   7,500.000      0.000               1,871
    Clean stove  units      60,000      60,000          0              47,534

- A supply, such as `"east": { "hookup": "power", "spare_kw": 7500, "fed_by": "sub" }`, has that much
  spare beyond today's load. In homes.csv, a home lists its supply in place of the hookup, as in
  `east gas`. A hookup with no supplies is unlimited.
- A stove that needs a hookup with supplies says what one household draws, as in
  `"draws_kw": { "power": 5 }`. kW are exact, to three decimals.
- An upgrade's `stock` is the most households that can get it. Without it, there's no limit.

An upgraded household adds its new stove's draw, less its original one's, to its supply and to all
those above it, whatever its firing times. So what's used can be negative. A household is **waiting**
for a limit that has no room for one of its steps up, whatever the money and the other limits. Nobody
counts as waiting for a swap.

In the ranking, each row has all the stock and spare kW to itself. It tries its households once,
highest benefit first, and counts those with no room as unfit.

### Promises
If a row's households have a signed contract for an upgrade, put its name from valley.json in the
column `promised`. Leave the other rows' cells blank. If only some of a row's households have signed,
give them a row of their own.

    district,column,row,households,residents,stove,firing,heat_kw,hookups,promised
    West,1,1,3,12,ger stove,workers,4,power,
    East,2,1,2,9,ger stove,workers,4,power,Electric heater

`plan` gives every household of a marked row that upgrade, and never trades it, so they never count
as waiting. It comes out of the budget, the stock and the supplies first, and the rest goes to the
other rows. It's listed and added up with the other upgrades. `exposure` and `rank` answer as they
would without the promises.

All three commands refuse a promise that isn't an upgrade's name, or that doesn't replace the row's
stove, and a second `promised` column. They also refuse any other header whose letters A to Z spell
`promise`, `promised` or `promises`, in any case, such as `Promised` or `promised?`. One like
`promised_on` is an extra column, and is ignored.

A contract is honored even if it doesn't help, and is listed with its true benefit, which may be zero
or negative. But `plan` prints no plan, says why and exits with 1 if:
- a promised heater is too small for its home, or needs a hookup that the home doesn't have
- the promises together cost more than the budget, overload a supply or use more than is in stock

## Time and memory
These are the totals for a whole `plan`, with 200,000 separate households, 3,200 cells of 500 m and
120 days of weather. Smaller cells and stronger winds need shorter steps, and take longer.

| What's on offer | Time | Memory |
|-|-|-|
| 3 upgrades, with no limits | 15 s | 80 MB |
| 3 upgrades, with 500 supplies and stock that runs out | 17 s | 150 MB |
| 24 upgrades, with no limits | 21 s | 240 MB |
| 24 upgrades that all have a stock, with 500 supplies in one chain | 19 s | 720 MB |
| 24 upgrades, with 500 power lines that all fill up | 23 s | 1,450 MB |

With `--csv`, a plan skips the simulations of before and after, so the first of these takes under 3 s.
Many swaps can double a plan's time and memory. Where they alternate with trades, even a large row
goes one household at a time, at about 1.5 s for a million.

## What's proved, and what's tested
The compiler has shown that each proved rule holds for every input, while a tested one has only been
tried on some. To check both, run `stet prove --thorough` and `stet test --thorough --scripts`.

The proofs start from the values that were read from the files, and stop before the tables are made.
They take each benefit as the program works it out and rounds it: that those figures are right is only
tested. They don't rule out a crash or a long wait.

These are proved of every plan:
- Its upgrades never cost more than the budget.
- They add no more to any supply than it has spare, counting all that it feeds, and use no more of
  an upgrade than is in stock.
- They go to whole households, and to no more of them than a row of homes.csv has.
- Each new heater gives at least the heat that the home needs, the home has every hookup for it, and
  it replaces a stove that it's meant to. Unless it was promised, its benefit is above zero.
- Every promised household gets exactly what it was promised. The rules above cover those upgrades
  too. Promises stop a plan only if, with nothing else bought, they would break one of those rules.

These are proved of the rows that have no promise:
- Every upgrade that suits a home and helps is considered, at its own price.
- Each change is a swap or a step up: a first upgrade, or a dearer one in its place, that adds at
  least 0.001 for the household, to nine digits.
- Nothing is bought while a swap fits. Of all the swaps that fit, the one that's made has the most
  extra benefit, and then the greatest saving.
- Of all the steps up that fit the money, the stock and the supplies, the one that's bought has the
  most extra benefit per extra cost. A tie between rows goes to the first, for swaps too.
- When several households of a row change at once, that order is proved for the first of them.
- In the end no swap fits, and what's left over can't pay for any step up that fits. NOTES.md says
  how rounding decides what's a swap.

These are proved of the smoke:
- A firing that's accepted burns in just the hours that its times cover. It has a cold start just
  when it was out the hour before, or if it's never out, at its lowest `from`.
- What a simulation reports as given off is what the homes' stoves give off in the valley's hours,
  to the microgram. That holds before a plan and after it, unless the simulation is refused.
- No smoke is made or lost. All that was given off is still in the air, on the ground or blown out.
  When the lid moves, each cell keeps all its smoke, in one layer or the other.

These are proved of a valley that's accepted:
- It has at least one hour, its hours have no gaps, and every lid is below `top_m`.
- It never has a lower wind together with walls on two adjacent sides.
- No row has fewer residents than households, unless it has none.
- Every promised upgrade replaces its row's stove.
- Every home is in some cell of the grid, but that it's the right cell is only tested.

These are only tested:
- Smoke is given off in the right cell at the right hour, moves to the right places, and adds up to
  the right exposure. The tests use answers worked out by hand, and a separate plain model on random
  valleys. Neither has been compared with real measurements.
- A benefit, downwind included, is what a second simulation with that stove changed shows.
- A trade's extra benefit is the new upgrade's benefit less that of the one given up, apart from
  rounding.
- Float noise isn't taken for a benefit, so nothing is spent on a change that removes no smoke.
- The rounding keeps values in order and treats equal ones as a tie, and a tie within a row goes to
  the upgrade that's first in valley.json.
- Changing a row's households together gives the same plan as one at a time, and the households
  waiting and the ranking's limits are right. The tests use a plain model on random valleys.
- A plan stays quick with 70,000 swaps, or with two limited hookups in either order.
- A plan without limits or promises is as near the best possible as is said above. The tests compare
  it with an exact search.
- A promise is read as the upgrade of that name, at its usual cost. Promised households never count as
  waiting, and `exposure` and `rank` take no notice of promises.
- Good input is accepted and read rightly, including each home's cell, hookups and supplies.
- Mistakes, such as a home outside the grid or a misspelled `promised`, are refused with their place,
  and a simulation is only refused for too much smoke.
- Every line of homes.csv and weather.csv is counted, or a wrong one is named, and a cell that spans
  lines is refused.
- The ranking and the printed tables are right. Two tests check the printed plan for 200,000
  households against its input, one of them with 500 supplies and 10,000 promises.

The program also checks some rules as it runs. No amount of smoke is ever negative, no count
overflows, and no step moves more smoke than a cell holds. No supply is fed in a loop or by another
hookup's, and no change counts twice on one supply.
