# Notes

## Rules that must always hold
1. A plan never costs more than the budget, adds more to a supply than it has spare (counting all
   that it feeds), or uses more of an upgrade than is in stock.
2. Upgrades go to whole households that exist, and no household gets two.
3. No upgrade leaves a home without heat: the new heater is big enough for the home, and the home
   has every hookup that it needs.
4. Every plan that's printed gives each promised household exactly what it was promised.
5. Once the promises are paid for and no swap fits, money goes first to where it buys the most
   benefit, of the changes that fit the money, the stock and every supply, as if one household at a
   time. That holds even if passing one over would give more benefit in all. Apart from promises, no
   money goes to a change that adds less than 0.001 for a household.
6. No plan ends while a household without a promise has a change that still fits: a swap, or
   something dearer that adds at least 0.001 and that what's left over can pay for.
7. An upgrade's benefit is the smoke that people stop breathing, counting everyone it would have
   reached, downwind too. A trade's extra benefit is the new upgrade's benefit less that of the one
   given up, apart from rounding.
8. Smoke is never made or lost, whether the lid rises or falls. All that the stoves gave off is in
   the air, on the ground or blown out of the valley.
9. Splitting a fire into times that meet changes no answer, unless it burns all 24 hours.
10. A mistake in the input is refused, and we're told where it is. Nothing is guessed or skipped.
    Every line of homes or weather is counted, or we're told which line is wrong.
11. A valley that's accepted has at least one hour of weather, with no gaps, and every lid is below
    `top_m`. It has no lower wind together with walls on two adjacent sides, and no row with fewer
    residents than households, unless that row has none.

## Other rules

### The input
- Names must match exactly. Spaces around a CSV cell's text (even no-break ones), plain spaces
  around its quotes, blank rows and extra columns are ignored. A needed column that's repeated is
  refused, and so is an unknown field in valley.json.
- A cell counts as spanning lines if its quote is still open at the end of its line, even if it's
  never closed, or if it holds a lone CR. That goes for a row that's otherwise blank too.
- An input file that's a link to somewhere outside its folder is refused.
- Numbers outside generous physical ranges are refused, with the range. A grid has at most 2,000
  cells a side, a cell is at least 50 m wide, and an upgrade costs at least 1 ₮.
- kW with more than three decimals are refused, and not rounded. A stock, like a cost, is written
  without a decimal point.
- A firing's times may run past midnight, but may not overlap.
- A home that lists the same supply twice is on it once, as with a hookup that's listed twice.

### The smoke
- Weather holds for its whole hour, and the lid moves at the start of the hour.
- In a valley with walls, eddies still cross it, and the upper wind passes over them.
- Air that blows in is clean.
- Smoke moves in whole micrograms, rounded down, so a trace may stay behind in a cell.
- A simulation with over 9 million tonnes of smoke is refused, since it can't be counted exactly.
- Benefit counts outdoor smoke where people live, at all hours, and every resident counts the same.

### Upgrades
- "Without heat" covers a heater's size, its hookups and the supplies that valley.json lists, and
  not outages or the price of fuel.
- An upgraded home keeps its firing times.
- A plan never buys something that doesn't help, or takes an upgrade away, just to free room.
- A home whose present stove draws on a hookup that it lists no supply for frees no kW there.
- Promises are fitted to the supplies all together, so the kW that one frees can carry another,
  whatever their order in homes.csv. They may not count on kW that the rest of the plan frees.
- A promise on a row with no households costs nothing and never stops a plan, but it still has to
  name an upgrade that replaces the row's stove.
- In the ranking, an upgrade that frees kW leaves them for the households that are tried after it.

### Rounding and ties
- Benefits, and benefits per cost, are compared to about nine digits. So:
  - Two that are equal on paper tie, unless they happen to round apart. That's rare, but gets
    likelier for sums of very many rows, or where an upgrade adds nearly as much smoke as it saves.
  - A benefit that agrees with 0.001 counts as 0.001.
  - A change has no benefit if the exposure that it saves in some hours agrees with what it adds in
    others.
  - A swap may lose a trace of benefit, but never as much as 0.001 divided by the number of upgrades
    that suit and help the home. Otherwise huge benefits could be swapped away and bought back
    forever.
- In the ranking, a tie goes to the district that's first in homes.csv. Within a district there, or
  within a row in a plan, it goes to the upgrade that's first in valley.json. If a row's households
  still tie, one with no upgrade yet goes first, and then the one whose present upgrade is first.

### The output
- A district's mean and worst hour are averages over its residents, and are blank if it has none.
- The ranking includes upgrades that make things worse, with a negative benefit. Those that no home
  in the district can take come last.
- A plan that buys nothing says whether that's for want of money, of room or of a helpful upgrade.
- A household can be waiting for several limits, and counts once for each of them.
- CSV output starts with a byte-order mark only if it has non-ASCII text, and a name that a
  spreadsheet would run as a formula gets a ' before it. A row with a negative benefit is in quotes,
  but negative kW are bare.
