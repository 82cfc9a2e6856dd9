# Wine Tank Transfers

Plans the pumping and washing that racks a cellar's wines and clears room for the harvest, without
leaving a tank half empty overnight. It prints a work order for each day, the cellar's final map and
an account of every liter, or else what blocked the plan.

    stet build
    tmp/main examples/cooperative.txt

The output begins like this ([all of it](src/golden/cooperative.out)):

    Thursday 2027-09-02: pump 12,250 L, wash 3 tanks
      1.  Pump   A1 -> B3  5,000 L  Merlot           A1 down to 2,400 L, B3 up to 5,000 L
      2.  Pump   A1 -> C3  2,400 L  Merlot           A1 empty, C3 up to 2,400 L
      3.  Rack   B1 -> C3  2,475 L  Merlot           B1 down to 2,475 L, C3 up to 4,875 L

The file `-` is standard input. The exit code is 0 for a plan, 1 if it was blocked, 2 for a mistake
in the file or the command, and 3 if the output was lost.

## The cellar file

| Line | Meaning |
|-|-|
| `start 2027-09-02` | The first working day. |
| `harvest 2027-09-08` | The work has to be done by the evening before. |
| `room 20000 min-tank 8000` | Liters of empty, washed tanks that the harvest needs. With `min-tank`, smaller tanks don't count. |
| `min-fill 95%` | How full a tank with wine in it has to be overnight. |
| `pump 20000` | The most liters that can be pumped in a day. |
| `washes 3` | The most tanks that can be washed in a day. |
| `closed sunday 2027-09-06` | Days of the week and dates with no work. |
| `tank B3 5000` | An empty, washed tank and its size. |
| `tank B2 5000 dirty` | An empty tank that needs a wash. |
| `tank A2 10000 holds 9900 Syrah` | A tank with wine in it. The liters include any sediment. |
| `tank F1 2000 min-fill 20% holds 600 Rosé` | A tank with its own minimum, such as one with a floating lid. |
| `rack A2 loss 250` | Draw this tank's wine off its sediment, which is the declared loss. |
| `leave A3` | Leave this tank alone: no order may name it, not even a wash. |
| `blend "House red" of Merlot Syrah` | These wines may be mixed, in any proportions. A wine is left out if a plan is found with just the rest of the blending. |
| `hire H1 5000 from 2027-09-03 until 2027-09-04 price 400` | A tank that could be hired, and has to go back empty and washed after work on its last day. |
| `hire H2 8000 min-fill 20% from 2027-09-02 price 1500` | One that would stay through the harvest. `min-fill` is optional on either kind. |

The first six are required, once each, and lines may come in any order. Numbers are whole, have no
separators, and go up to a billion. Put quotes around a name with spaces. A comment begins with a
`#` that starts the line or stands alone, so `Lot#5` is a name. Lines end with LF or CR LF.

A comment can't come directly after a wine's name that has no quotes, on a `tank` line or a `blend`
line, since it might be a part of the name. So `Lot # 5` is refused. Write `"Lot # 5"` for the name,
or `"Lot"  # 5` for the comment.

A line is also refused if two or more unquoted words in a row spell a wine's or blend's name after a
blend's `of`, or a tank's or offer's name after `leave`. Write `"Cabernet Sauvignon"` for the one
wine, or `"Cabernet" "Sauvignon"` for the two. The words may run on through a `#`, as in
`leave Cuve # 2`, but don't begin in a comment. The name may be anywhere in the file, and case and
the amount of space between words are ignored. Only whole words count, and only names that the file
has: `leave Cuve # 2, sold` leaves `Cuve` alone.

## Blending

Once a plan blends, the search is run again in full with less: with one wine taken out of one blend,
with one wine left as it is while the other blended wines may go into any of their blends, and with
no blends. That's repeated until none of them gives a plan, so a plan that blends takes longer.

Price comes first, so these searches have just the tanks that are hired. If none is, each is also run
with all the offers, and the one with no blends with each set of them that the file would try, in
case that leads to a plan that still hires nothing. That can take a minute or two.

## Leaving a tank alone

Write one `leave` line for each of your own tanks that mustn't be touched. The other tanks and any
hiring are planned as if it weren't there, and it's never room for the harvest. It keeps its row on
the map, as `Merlot, left alone` or `empty, left alone`, and its wine is in the accounts.

Its minimum fill and any `rack` line still count. If it's below that minimum or has to be racked, no
plan is possible, and the tank is given as a reason. To let it stand part full, give it its own
minimum, as in `tank A3 5000 min-fill 0% holds 2000 Merlot`.

## Hiring tanks

A hired tank arrives empty and washed before work on its `from` day. Its dates may be closed days,
but have to be from `start` to the day before `harvest`. The price is for the whole hire.

If a plan is found without hiring, the output begins with "No tank needs to be hired." Otherwise it
begins with the cheapest set of offers for which a plan is found:

    Hire H1, 5,000 L, from 2027-09-03 until 2027-09-04, for 400.
    The hire comes to 400.

Ties go to fewer tanks, and then to earlier lines. The map shows the hired tanks that stay.

With more than six offers, the set needn't be the cheapest, and a tie may go either way. No plan was
found with one of its tanks left out. If the file gets a plan with only its first six offers, or with
any one offer alone, it gets a plan that costs no more. A cheaper pair or larger set with a later
offer in it may be missed, so list the likeliest offers first. If anything is hired, the total is
followed by:

    With more than six offers, a cheaper set may exist.

## When there's no plan

"No plan is possible" is followed by reasons that rule out every plan, such as a wine that no
combination of tanks fits. "No plan was found" means that the search gave up. It says what its
closest attempt left undone, and whether it found a plan with more days or higher daily limits.
Failing that, either answer ends with the size of one more tank that gives a plan, if one was found.
The reasons and the advice allow for every offer, so following the advice may mean hiring too.

The search prefers less pumping and less blending, but doesn't promise the least. A cellar of 300
tanks takes a few seconds, and one of 1,000 about half a minute. A blocked one takes many searches:
up to a minute for 60 tanks and six offers on four cores, and over a minute for 300 tanks.

## How far it's been checked

**Checked on every run.** The search only proposes a plan. An audit works through it, and through
the plan behind any advice that "there is a plan with" more days, higher limits or one more tank. If
the audit refused one, the program would stop with an error and print no orders.

**Proved.** The audit never accepts a plan that breaks one of these rules, and never refuses a plan
that keeps them all. `keeps_rules` in src/audit.stet states them.
- No pump overflows a tank or draws its sediment, and only sediment is drained.
- Wine only goes into a washed tank, an empty one that last held the same wine, one that holds the
  same wine off its sediment, or an approved blend.
- A tank that's drained of sediment is washed before it takes any wine.
- Every night, each tank with wine in it meets its minimum.
- No day goes over the limits on pumping and washing, and there are no more days than working days.
- No order uses a hired tank outside its dates, and one that goes back is empty and washed by then.
- At the end, every tank with a `rack` line has been racked. The harvest has its room in tanks that
  are empty, washed, large enough and still here.
- A tank that's left alone also meets its minimum, and isn't waiting to be racked.

These are proved too:
- A tank that's left alone is in no step of a plan, ends with what it held at the start, and isn't
  needed for the harvest's room.
- Each wine ends with what it began with, less its declared sediment, plus or minus exactly what the
  orders to blend moved. Only an approved blend can gain liters that way, and only one of its wines
  can give them up.
- When a cellar file gives exit code 0, all that's printed is the report of a plan that passed the
  audit. It uses only your own tanks and some of your offers.
- The answer is only "No plan is possible" if no sequence of steps, in whole liters, keeps the rules
  with any set of the offers.
- More days, higher limits or one more tank are only advised if a plan with them passed the audit.
  That plan may need some of the offers too.
- A percentage becomes the fewest whole liters that meet it. The working days are exactly the open
  days from the start until the harvest, each once and in order.

The proofs are about the cellar once it's been read, and the answer before it's put into words. They
assume that no two tanks or offers share a name. They trust the few lines that give a tank's wine,
level and sediment, and those that add the advised days or limits to a cellar. They don't say that
the program finds a plan, that it finishes, or that it never stops with an error.

**Only tested:**
- Reading the file: that each minimum, `rack` and `leave` line reaches the right tank, that the
  dates, limits, blends and offers are the ones you wrote, and that a repeated name, or one that
  lacks its quotes, is refused.
- The printed text. A script follows the orders by its own rules, and checks each name, level, date
  and daily total, the map and the accounts. It's given two large cellars, and 300 small ones with
  nested blends and tanks that have their own minimums, of which about half have a plan. It also
  checks the lines that say what to hire, on 150 small cellars with offers and one of 60 tanks.
- That tanks which are left alone change nothing else, and are printed on the map and in the
  accounts. On 300 small cellars, a script follows each plan, and compares the hiring, the orders or
  the reasons with those of the file without them.
- That the set of offers is the cheapest, or with more than six that it has no tank to spare. On tiny
  cellars, it's compared with an exhaustive model. On larger ones, the search can miss the plan for a
  cheaper set.
- That the bill is no more than with the first six offers or any one alone, and that no tank is hired
  whose orders could be struck out. These are tried on hundreds of small cellars, many with a plan
  that the search misses.
- That the advised tank is printed with the right size, a multiple of 100 L, and that 100 L less
  gives no plan. A script adds both tanks to the file, and runs it again. In a large, tight cellar
  the search is uneven, so a smaller tank may still do.
- That an impossible job is recognized as one, which it isn't always, and what's printed when
  there's no plan: the reasons, their figures and the closest attempt.
- That the advice is printed with the right figures. On tiny cellars, they're read back from the
  sentence, and an exhaustive model has to have a plan with them.
- That no plan is found with just the rest of a plan's blending. 300 crowded cellars are planned again
  in each of the three ways under "Blending".
- That the search finds a plan when there is one, and that it doesn't blend needlessly. These are
  compared with an exhaustive model, on tiny cellars. The search does miss a few plans, even there,
  and may then blend a wine that it didn't have to. It's also given larger cellars in which a few
  large tanks have to be emptied, because there's no time to wash many small ones. It can still miss
  a plan that has almost no washing or pumping to spare.
