# Notes

## Rules that must always hold
1. Every liter ends up in a tank or in a sediment loss that I declared, and no tank overflows.
2. Different wines never mix unless I approved the blend. Even then, a wine isn't blended if a plan
   is found that keeps every wine apart, or that has just the rest of the blending.
3. A tank is washed before its wine changes.
4. Every night, each tank that has wine in it meets its minimum fill.
5. By harvest day, every wine that I listed is off its sediment, and the room that I asked for is
   empty and washed.
6. No day asks for more pumping or washing than the crew can do.
7. I'm never told that the job is impossible when it can be done, with my own tanks or with some of
   my offers.
8. Forgetting a name's quotes never silently cuts a wine's name short at a `#`, approves another
   blend or leaves another tank alone.
9. The figures printed after "There is a plan with" are ones with which there is a plan. That
   includes the tank that I'm advised to add.
10. No order uses a tank that isn't mine or listed as hired, or uses a hired one outside its dates.
    One that goes back is empty and washed by then.
11. A tank that I've said to leave alone is in no order, is never counted as room for the harvest,
    and on harvest day holds just what it held at the start.
12. Nothing is hired if a plan was found that hires nothing, even if it blends, or was only found
    because offers were listed. I never pay more than with just my first six offers, or any one alone.

## Other rules
- Sediment counts toward a tank's minimum fill.
- Nothing is pumped into a tank that's waiting to be racked, not even to top it up. Its clear wine
  may be drawn off in several goes, and may go back to that tank once it's been washed.
- Any wine may be moved to make way for another, even if it needs no work itself, unless its tank is
  left alone.
- Spare washes before the harvest go to the remaining empty tanks, largest first. The map marks any
  that there was no time for.
- Any two or more of a blend's wines may be mixed. Their tank then holds the blend, with no wash, and
  may take more of its wines. So 5 L of Syrah can turn a tank of Merlot into their blend, which may
  then join a blend that Merlot itself isn't approved for.
- A plan that blends is printed without saying whether another day or a faster pump would have kept
  the wines apart.
- A lower price comes before less blending or pumping. Of two sets of offers with the same price and
  as many tanks, the one with the earliest line that the other lacks is taken.
- A plan that hires nothing may blend less than the same file would without its offers.
- A hired tank that leaves on a closed day is washed by the working day before. One that arrives
  after the last working day, and stays, is still room for the harvest.
- Every one of my tanks may be left alone. Any room for the harvest then has to be hired.
- A line about the first night only names a tank that starts below its minimum, with the wine and
  liters that my file gives it. If the closest attempt left another tank short, the lines name those
  that start low with the same wine, or failing that, all that start low.
- Extra days that are advised come at the end, and move no offer's dates.
- One more tank that's advised has no minimum fill, and is here throughout. No plan was found with
  100 L less, either with none of the offers or with all of them.
- Names of tanks and wines ignore case, and are printed as they were first written.
- A file needs a tank of my own, `start` can't be a closed day, and a loss has to be less than what
  the tank holds.
- Each part of a blend has to be in a tank or be a blend. A blend can't be a part of itself, even by
  way of other blends.
- If an offer has a tank's name, the mistake is in the offer's line, whichever comes first. Racking an
  offer is a mistake in the `rack` line.
- The same file always gives the same answer.
