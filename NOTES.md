# Notes

## Open questions
SPEC.md is a brief, so these were decided without the owner.

- **Is an approved blend a permission or an order?** It's taken as a permission, in any proportions
  and for any two or more of its wines. Blending can't be undone, so the planner only blends when
  it finds no plan that keeps every wine apart.
- **Is racking asked for by wine or by tank?** By tank, since each tank has its own sediment and
  its own declared loss.
- **What counts as space for the harvest?** Whole tanks that are empty and washed on the evening
  before harvest day. The air above another wine doesn't count.
- **What ends a day?** A limit on the liters pumped and on the tanks washed, which the cellar master
  gives.
- **What if a tank starts below its minimum fill?** It has to be put right on the first day, or
  there's no plan.

## Rules that must always hold
1. Every liter ends up in a tank or in a sediment loss that I declared, and no tank overflows.
2. Different wines never mix unless I approved the blend.
3. A tank is washed before its wine changes.
4. Every night, each tank that has wine in it meets its minimum fill.
5. By harvest day, every wine that I listed is off its sediment, and the room that I asked for is
   empty and washed.
6. No day asks for more pumping or washing than the crew can do.
7. I'm never told that the job is impossible when it can be done.

## Other rules
