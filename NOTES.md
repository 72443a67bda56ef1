# Notes

## Open questions
- **Does the valley need real terrain?** The brief lists no ground heights, so the floor is flat, and
  mountains are walls along the grid's edges. A home on a slope has the same lid as one by the river.
- **What does "without heat" cover?** Here it's a heater that's too small for the home, or one that
  needs a hookup that the home lacks. The capacity of a shared power line, outages and whether a
  family can pay for the new fuel aren't known to the program.
- **Should benefit count smoke indoors, or favor children or the worst-off districts?** Here it's
  outdoor smoke where people live, at all hours, and each resident counts the same.

## Rules that must always hold
1. The plan never costs more than the budget.
2. Upgrades go to whole households that exist, and no household gets two.
3. No upgrade leaves a home without heat: the new heater is big enough for the home, and the home
   has every hookup that it needs.
4. Smoke is never made or lost, whether the lid rises or falls. All that the stoves gave off is in
   the air, on the ground or blown out of the valley.
5. An upgrade's benefit is the smoke that people stop breathing, counting everyone it would have
   reached, downwind too.
6. Money goes first to where it buys the most benefit, and never to an upgrade that doesn't help.
7. A mistake in the input is refused, and we're told where it is. Nothing is guessed or skipped.
