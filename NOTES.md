# Notes

## Open questions
- How far does rule 14 go in a file with offers? Listing a tank can lead the search to a plan that
  doesn't use it. So a plan that hires nothing may now blend less than the same file without its
  offers, though the ticket on hiring asked for the same orders. But not every set of offers is tried
  for every wine, since that took up to 40 times as long. README.md, under "Blending", says which are.

## Rules that must always hold
1. Every liter ends up in a tank or in a sediment loss that I declared, and no tank overflows.
2. Different wines never mix unless I approved the blend.
3. A tank is washed before its wine changes.
4. Every night, each tank that has wine in it meets its minimum fill.
5. By harvest day, every wine that I listed is off its sediment, and the room that I asked for is
   empty and washed.
6. No day asks for more pumping or washing than the crew can do.
7. I'm never told that the job is impossible when it can be done, with my own tanks or with some of
   my offers.
8. A `#` never silently cuts a wine's name short.
9. The figures printed after "There is a plan with" are ones with which there is a plan. That
   includes the tank that I'm advised to add.
10. No order uses a tank that isn't mine or listed as hired, or uses a hired one outside its dates.
    One that goes back is empty and washed by then.
11. No order names a tank that I've said to leave alone, and on harvest day it holds just what it
    held at the start.
12. A tank that's left alone is never counted as room for the harvest.
13. A name that I forgot to quote never silently approves another blend or leaves another tank alone.
14. A wine isn't blended if a plan is found with just the rest of the blending.
15. I pay nothing if a plan was found that hires nothing, and never more than with just my first six
    offers, or any one alone.

## Other rules
- An approved blend is a permission, in any proportions and for any two or more of its wines.
  Blending can't be undone, so the planner only blends when it finds no plan that keeps every wine
  apart.
- A blend has no least share. So 5 L of Syrah can turn a tank of Merlot into their blend, which may
  then join a blend that Merlot itself isn't approved for.
- An approved blend is better than a late finish. A plan that blends is printed without saying
  whether another day or a faster pump would have kept the wines apart.
- Racking is asked for by tank, since each tank has its own sediment and its own declared loss.
- Room for the harvest is whole tanks that are empty and washed on the evening before harvest day.
  The air above another wine doesn't count.
- A day's work is limited by the liters pumped and the tanks washed, which the cellar master gives.
- A tank that starts below its minimum fill has to be put right on the first day, or there's no plan.
- A minimum fill is rounded up to a whole liter, and sediment counts toward it.
- Nothing is pumped into a tank that's waiting to be racked, not even to top it up. Its clear wine
  may be drawn off in several goes.
- A tank that's drained of sediment is washed before it takes any wine. Any other emptied tank may
  take the same wine again without a wash.
- A racked wine may go back to its own tank, once that's been washed.
- Any wine may be moved to make way for another, even if it needs no work itself, unless its tank is
  left alone.
- A tank in which wines have mixed holds the blend from then on, with no wash. More of the blend's
  wines may be added to it. A blend can be a part of another blend, but not of itself, even by way
  of other blends.
- Spare washes before the harvest go to the remaining empty tanks, largest first. The map marks any
  that there was no time for.
- Names of tanks and wines ignore case, and are printed as they were first written.
- A blend's own name is a wine's name, so `blend "Merlot Syrah" of Merlot Syrah` is refused until its
  parts are quoted.
- `start` can't be a closed day, a loss has to be less than what the tank holds, and each part of a
  blend has to be in a tank or be a blend.
- A hired tank arrives empty and washed, before work on its `from` day. With `until`, it leaves after
  work on that day, and is never room for the harvest. Without, it's like one of my own from then on.
- A hire's dates may be closed days. So a tank that leaves on a Sunday is washed by the Saturday, and
  one that arrives after the last working day is still room for the harvest.
- Nothing is hired if a plan is found without, even one that blends. Otherwise the cheapest set of
  offers with a plan is taken, before less blending or pumping. Ties go to fewer tanks, and then to
  the set with the earliest line that the other lacks.
- A tank is never hired if the plan keeps every rule with that tank and its orders struck out.
- A plan that hires nothing is printed under "No tank needs to be hired.", even if it was only found
  because offers were listed.
- If an offer has a tank's name, the mistake is in the offer's line, whichever comes first. Racking an
  offer is a mistake in the `rack` line. A file still needs a tank of my own.
- A line about the first night only names a tank that starts below its minimum, with the wine and
  liters that my file gives it. If the closest attempt left another tank short, the lines name those
  that start low with the same wine, or failing that, all that start low.
- When there's no plan, the reasons and the advice allow for every offer. Extra days come at the end,
  and move no offer's dates.
- One more tank is only advised where more days or higher limits aren't. It has no minimum fill, is
  here throughout, and may need some of the offers too. Its size is a multiple of 100 L, and no plan
  was found with 100 L less, either with none of the offers or with all of them.
- A tank that's left alone is excused from neither its minimum nor its `rack` line. If it's below the
  one or has the other, the answer is "No plan is possible", with that tank as a reason.
- Every one of my tanks may be left alone. Any room for the harvest then has to be hired.
- The same file always gives the same answer.
