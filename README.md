# Winter Smoke Over Districts

`winter-smoke` simulates stove smoke under a winter inversion, reports what each district breathes,
and spends a budget on the heating upgrades that cut the most exposure for their cost.

Build it with `stet build -o tmp/winter-smoke`, and try it on example/, whose numbers are made up:

    tmp/winter-smoke exposure example
    tmp/winter-smoke rank example --by benefit-per-cost
    tmp/winter-smoke plan example --budget 100000000000
    tmp/winter-smoke plan example --budget 100000000000 --by home --csv

| Command | Prints | `--by`, with the default first |
|-|-|-|
| `exposure` | the smoke that residents breathe, and where all of it ended up | `district`, `hour`, `cell` |
| `rank` | each upgrade in each district, if every home that can take it got it | `benefit`, `benefit-per-cost` |
| `plan` | the upgrades to buy for `--budget` tögrög, and the smoke before and after | `district`, `home`, `limit` |

`--csv` prints just the main table. The exit code is 1 for a mistake in the input, 2 for a wrong
option or a file that can't be read as UTF-8, 3 if the output was lost, and 141 if its reader went
away, as with `| head`.

**Benefit** is the drop in mean µg/m³, summed over everyone in the valley. So 2 µg/m³ less for 500
people is a benefit of 1,000, wherever they live.

## The input
A valley is a folder of three files. Start from a copy of example/.

**valley.json**

| Field | Holds |
|-|-|
| `grid` | `columns`, `rows`, the width of a cell `cell_m`, and any `walls`: the edges (`north` and so on) where mountains stop the lower air |
| `air` | `top_m`, where the upper air ends; `mixing_m2_s`, the sideways eddy diffusivity; `lid_leak_m_s`, how fast air is swapped through the lid; and `settling_m_s` |
| `hookups` | one word for each thing that a heater may need, such as `power` |
| `supplies` | optional: each line's `hookup`, its `spare_kw`, and any supply that it's `fed_by` (see Limits) |
| `stoves` | each way of heating: its `heat_kw`, `smoke_g_per_hour`, any extra `lighting_smoke_g` for a cold start, the hookups that it `needs`, and what it `draws_kw` on them |
| `firings` | daily timetables, each a list of fires `from` one o'clock `to` another |
| `upgrades` | the stoves that each `replaces`, its new `stove`, its `cost` for one household, and any `stock` |

A time that starts when another of its firing ends continues that fire, with no cold start, so 18 to
24 and 0 to 1 is the same as 18 to 1. A firing that covers all 24 hours is lit once a day, at its
lowest `from`.

**homes.csv** has a row for each group of like households, or for each household. Its columns are
`district`, `column` and `row` (from 1, at the northwest corner), `households`, `residents` (of the
whole row), `stove`, `firing`, `heat_kw` (what one household needs) and `hookups` (separated by
spaces). List apartment blocks too, with a stove that has no smoke, so that their residents count.
A row with fewer residents than households is refused, unless it has 0, as for sheds and shops.
An optional column, `promised`, marks the rows that already have a contract (see Promises).

**weather.csv** has a row for each hour, with no gaps. Its columns are `date`, `hour`, `lid_m`,
`wind_from_deg` (270 is from the west), `wind_m_s`, `upper_wind_from_deg` and `upper_wind_m_s`.
Leave the last two blank if the wind is the same above the lid.

A wall on the north or south, together with one on the east or west, would stop the lower wind. So
with such walls, the first hour whose `wind_m_s` is above 0 is refused. Leave the valley's ends open,
or give calm air. The upper wind may be anything.

Give weeks of weather. Smoke that outlasts the record doesn't count, so a short one favors early
fires: over one windless day, a morning fire's upgrade can score eight times an evening one's.

In both CSV files, a cell must stay on one line, even in the header or an extra column. So a note of
two lines is refused, and so is a ditto mark typed as a lone `"`. Quoted commas and doubled quotes
within a line are fine.

## Limits
example-limits/ is the same valley, with a substation that feeds three power lines, and only 60,000
clean stoves:

    tmp/winter-smoke plan example-limits --budget 200000000000 --by limit

    Limit        Unit    Available        Used       Left  Households waiting
    sub          kW     20,000.000  20,000.000      0.000              11,676
    west         kW      6,000.000   5,595.000    405.000                   0
    center       kW      9,000.000   6,905.000  2,095.000                   0
    east         kW      7,500.000   7,500.000      0.000               1,871
    Clean stove  units      60,000      60,000          0              47,534

- A supply, such as `"east": { "hookup": "power", "spare_kw": 7500, "fed_by": "sub" }`, has that much
  spare beyond today's load. In homes.csv, a home lists its supply in place of the hookup, as in
  `east gas`. A hookup with no supplies is unlimited.
- A stove that needs a hookup with supplies says what one household draws, as in
  `"draws_kw": { "power": 5 }`. kW are exact, to three decimals.
- An upgrade's `stock` is the most households that can get it. Without it, there's no limit.

An upgraded household adds its new stove's draw, less its original one's, to its supply and to all
those above it, whatever its firing times. So what's used can be negative. A household is **waiting**
for a limit that has no room for a first or dearer upgrade that suits it and adds a benefit of at
least 0.001, whatever the money and the other limits.

In the ranking, each row has all the stock and spare kW to itself. It tries its households once,
highest benefit first, and counts those with no room as unfit.

**With limits, a plan may be much further from the best possible.** It goes by benefit per tögrög,
and not per kW, so cheap, hungry heaters can fill a line that would have carried more heat pumps. To
see whether that happened, plan again with a smaller `stock` of the heaters.

## Promises
If a row's households have a signed contract for an upgrade, put its name from valley.json in the
column `promised`. Leave the other rows' cells blank. If only some of a row's households have signed,
give them a row of their own.

    district,column,row,households,residents,stove,firing,heat_kw,hookups,promised
    West,1,1,3,12,ger stove,workers,4,power,
    East,2,1,2,9,ger stove,workers,4,power,Electric heater

`plan` gives every household of a marked row that upgrade, and never trades it, so they never count
as waiting. It comes out of the budget, the stock and the supplies first, and the rest goes to the
other rows. It's listed and added up with the other upgrades. `exposure` and `rank` answer as they
would without the promises.

All three commands refuse a promise that isn't an upgrade's name, or that doesn't replace the row's
stove, and a second `promised` column. They also refuse any other header whose letters A to Z spell
`promise`, `promised` or `promises`, in any case, such as `Promised` or `promised?`. One like
`promised_on` is an extra column, and is ignored.

A contract is honored even if it doesn't help, and is listed with its true benefit, which may be zero
or negative. But `plan` prints no plan, says why and exits with 1 if:
- a promised heater is too small for its home, or needs a hookup that the home doesn't have
- the promises together cost more than the budget, overload a supply or use more than is in stock

## How it works
Each cell has lower air, which people breathe, and upper air. Both start clean. Wind and eddies move
smoke between cells and out of the valley. A falling lid leaves smoke aloft, and a rising lid thins
the lower air and takes back the smoke that it meets. Between walls, the lower wind only blows along
the valley. The floor is flat, and each layer of a cell is evenly mixed, so plumes spread more than
real ones, and a street's hot spots don't show. Time moves in steps of up to five minutes, which puts
the example's means about 0.5% above those from steps of one second.

After the promises, the plan keeps buying the change with the most extra benefit per extra cost that
fits the money, the stock and the supplies. That may be a household's first upgrade, or a better one
in its place, which gives back the unit and the kW that it held. Changes that didn't fit then compete
again at once. Without limits, it can fall short of the best possible plan that keeps the promises by
up to the benefit of one household's upgrade, plus less than 0.001 for each household.

A first upgrade or a dearer trade only **helps** if it adds a benefit of at least 0.001 for one
household, however large its row. Nothing less is bought, or waited for. Swaps and the ranking have no
such floor.

A **swap** replaces a household's upgrade with one that suits it, costs no more, helps no less, and is
better in one of those two. Whenever one fits the stock and the supplies, it's made before anything
more is bought: the most extra benefit first, and then the greatest saving. The money, unit and kW
that it frees can be used at once. Promised households never swap, and nobody counts as waiting for
a swap.

A plan for 200,000 separate households, 3,200 cells and 120 days takes about 15 s and 80 MB. Small
cells and strong winds need shorter steps, and take longer. A list of 24 upgrades can add 7 s and
140 MB. With 500 supplies and stock that runs out, add up to 1 s and 80 MB. If they're all in one
chain, that's 3 s, and with 24 upgrades that all have a stock, it's 7 s and 330 MB. With 24 upgrades
and 500 lines that all fill up, it's about 12 s and 1.2 GB. The order of a home's hookups doesn't
matter. Swaps can double a plan's time and memory. Where they alternate with trades, even a large row
goes one household at a time, at about 1.5 s for a million.

## What's proved, and what's tested
The proofs cover every input. They start from the values that were read from the files, and stop
before the tables are made. They take each benefit as the program works it out and rounds it: that
those figures are right is only tested. They don't rule out a crash or a long wait.

Proved of a plan:
- Its upgrades never cost more than the budget.
- They add no more to any supply than it has spare, counting all that it feeds, and use no more of
  an upgrade than is in stock.
- They go to whole households, and to no more of them than a row of homes.csv has.
- Each new heater gives at least the heat that the home needs, the home has every hookup for it, and
  it replaces a stove that it's meant to. Unless it was promised, its benefit is above zero.
- Every promised household gets exactly what it was promised. The rules above cover those upgrades
  too. Promises stop a plan only if, with nothing else bought, they would break one of those rules.

Proved of the rows that have no promise:
- Every upgrade that suits a home and helps is considered, at its own price.
- Each change is a swap or a step up: a first upgrade, or a dearer one in its place, that adds at
  least 0.001 for the household, to nine digits.
- Nothing is bought while a swap fits. Of all the swaps that fit, the one that's made has the most
  extra benefit, and then the greatest saving.
- Of all the steps up that fit the money, the stock and the supplies, the one that's bought has the
  most extra benefit per extra cost. A tie between rows goes to the first, for swaps too.
- When several households of a row change at once, that order is proved for the first of them.
- In the end no swap fits, and what's left over can't pay for any step up that fits. NOTES.md says
  how rounding decides what's a swap.

Proved of the smoke:
- A firing that's accepted burns in just the hours that its times cover. It has a cold start just
  when it was out the hour before, or if it's never out, at its lowest `from`.
- What a simulation reports as given off is what the homes' stoves give off in the valley's hours,
  to the microgram. That holds before a plan and after it, unless the simulation is refused.
- No smoke is made or lost. All that was given off is still in the air, on the ground or blown out.
  When the lid moves, each cell keeps all its smoke, in one layer or the other.

Proved of a valley that's accepted: it has at least one hour, its hours have no gaps, and every lid is
below `top_m`. It never has a lower wind together with walls on two adjacent sides, and no row has
fewer residents than households, unless it has none. Every promised upgrade replaces its row's stove.
Every home is in some cell of the grid, but that it's the right cell is only tested.

Only tested:
- That smoke is given off in the right cell at the right hour, moves to the right places, and adds
  up to the right exposure: against answers worked out by hand, and a separate plain model on random
  valleys. Neither has been compared with real measurements.
- That a benefit, downwind included, is what a second simulation with that stove changed shows.
- That a trade's extra benefit is the new upgrade's benefit less that of the one given up, apart from
  rounding.
- That float noise isn't taken for a benefit, so nothing is spent on a change that removes no smoke.
- That the rounding keeps values in order and treats equal ones as a tie, and that a tie within
  a row goes to the upgrade that's first in valley.json.
- That changing a row's households together gives the same plan as one at a time, and that the
  households waiting and the ranking's limits are right: against a plain model on random valleys.
- That a plan stays quick with 70,000 swaps, or with two limited hookups in either order.
- That a plan without limits or promises is as near the best possible as is said above, against an
  exact search.
- That a promise is read as the upgrade of that name, at its usual cost, that promised households
  never count as waiting, and that `exposure` and `rank` take no notice of promises.
- That good input is accepted and read rightly, including each home's cell, hookups and supplies.
- That mistakes, such as a home outside the grid or a misspelled `promised`, are refused with their
  place, and that a simulation is only refused for too much smoke.
- That every line of homes.csv and weather.csv is counted, or a wrong one is named, and that a cell
  that spans lines is refused.
- The ranking and the printed tables. Two tests check the printed plan for 200,000 households
  against its input, one of them with 500 supplies and 10,000 promises.

Checked as it runs: no amount of smoke is ever negative, no count overflows, and no step moves more
smoke than a cell holds. No supply is fed in a loop or by another hookup's, and no change counts twice
on one supply.
