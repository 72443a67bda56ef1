# Notes

## Open questions
None.

## Rules that must always hold
1. The plan never costs more than the budget.
2. Upgrades go to whole households that exist, and no household gets two.
3. No upgrade leaves a home without heat: the new heater is big enough for the home, and the home
   has every hookup that it needs.
4. Smoke is never made or lost, whether the lid rises or falls. All that the stoves gave off is in
   the air, on the ground or blown out of the valley.
5. An upgrade's benefit is the smoke that people stop breathing, counting everyone it would have
   reached, downwind too.
6. Once the promises are paid for and no swap fits, money goes first to where it buys the most
   benefit, of the changes that fit the money, the stock and every supply, as if one household at a
   time. Apart from promises, none goes to a change that adds less than 0.001 for a household.
7. A mistake in the input is refused, and we're told where it is. Nothing is guessed or skipped.
   Every line of homes or weather is counted, or we're told which line is wrong.
8. A valley has at least one hour of weather, with no gaps, and every lid is below `top_m`.
9. No accepted valley has a lower wind together with walls on two adjacent sides.
10. No accepted row has fewer residents than households, unless it has none.
11. A trade's extra benefit is the new upgrade's benefit less that of the one given up, apart from
    rounding.
12. No plan adds more to any supply than it has spare, counting all that it feeds, or uses more of
    an upgrade than is in stock.
13. What's left over can't buy any household without a promise something dearer that fits and
    adds at least 0.001.
14. Every plan that's printed gives each promised household exactly what it was promised.
15. Allowing for promises changes neither the answers nor the speed of a valley that has none.
16. Splitting a fire into times that meet changes no answer, unless it burns all 24 hours.
17. No plan ends with a swap that still fits.

## Other rules
- The floor is flat, so a home on a slope has the same lid as one by the river.
- "Without heat" covers a heater's size, its hookups and the supplies that valley.json lists, and
  not outages or the price of fuel.
- Benefit counts outdoor smoke where people live, at all hours, and every resident counts the same.
- A plan never passes over the best value that it can afford, even to get more benefit in all.
- Weather holds for its whole hour, and the lid moves at the start of the hour.
- A lid at or above `top_m` is refused. For an hour with no inversion, give a lid just below it.
- A wall on the north or the south stops the lower wind's north-south part in the whole grid, and
  likewise for east and west. Eddies still cross the valley, and the upper wind passes over.
- Air that blows in is clean, and smoke that blows out never comes back or counts as exposure.
- Smoke that's still in the air after the last hour counts for nothing more.
- Smoke moves in whole micrograms, rounded down, so a trace may stay behind in a cell.
- A firing's times may run past midnight, but may not overlap.
- An upgraded home keeps its firing times.
- A home whose stove is already too small only gets an upgrade that meets its whole need.
- In a plan, a tie goes to the row that's first in homes.csv, and then to the upgrade that's first.
- If households of one row tie for the same upgrade, one with no upgrade yet goes first, and then
  the one whose upgrade is first in valley.json.
- A plan never buys something that doesn't help, or takes an upgrade away, just to free room.
- Promises are fitted to the supplies all together, so the kW that one frees can carry another,
  whatever their order in homes.csv. They may not count on kW that the rest of the plan frees.
- A promise on a row with no households costs nothing and never stops a plan, but it still has to
  name an upgrade that replaces the row's stove.
- A home that lists the same supply twice is on it once, as with a hookup that's listed twice.
- A home whose present stove draws on a hookup that it lists no supply for frees no kW there.
- A household can be waiting for several limits, and counts once for each of them.
- kW with more than three decimals are refused, and not rounded. A stock, like a cost, is written
  without a decimal point.
- A plan that buys nothing says whether that's for want of money, of room or of a helpful upgrade.
- In the ranking, an upgrade that frees kW leaves them for the households that are tried after it.
- In the ranking, a tie goes to the district that's first in homes.csv, and then to the upgrade.
- Benefits and benefits per cost are rounded to about nine digits before they're compared, so that
  two that are equal on paper tie, unless they happen to round apart. That's rare, but gets likelier
  for sums of very many rows, or where an upgrade adds nearly as much smoke as it saves.
- A benefit that agrees with 0.001 to nine digits counts as 0.001.
- An upgrade or a trade has no benefit if the exposure that it saves in some hours and adds in
  others agree to nine digits.
- So a swap may lose a trace of benefit, but never as much as 0.001 divided by the number of upgrades
  that suit and help the home. Otherwise huge benefits could be swapped away and bought back forever.
- The ranking includes upgrades that make things worse, with a negative benefit. Those that no home
  in the district can take come last.
- A district's mean and worst hour are averages over its residents, and are blank if it has none.
- Names must match exactly. Spaces around a CSV cell's text (even no-break ones), plain spaces
  around its quotes, blank rows and extra columns are ignored. A needed column that's repeated is
  refused, and so is an unknown field in valley.json.
- A cell counts as spanning lines if its quote is still open at the end of its line, even if it's
  never closed, or if it holds a lone CR. That goes for a row that's otherwise blank too.
- An input file that's a link to somewhere outside its folder is refused.
- Numbers outside generous physical ranges are refused, with the range. A grid has at most 2,000
  cells a side, a cell is at least 50 m wide, and an upgrade costs at least 1 ₮.
- A simulation with over 9 million tonnes of smoke is refused, since it can't be counted exactly.
- CSV output starts with a byte-order mark only if it has non-ASCII text, and a name that a
  spreadsheet would run as a formula gets a ' before it. A row with a negative benefit is in quotes.
