# Wine Tank Transfers

This command plans the work in a crowded wine cellar before the harvest. You list the tanks, the
wines, which of them have to be racked (drawn off their sediment), and the room that the harvest
needs. It works out what to pump and wash each day, so that no tank is left half empty overnight.

## A first plan

In this cellar, the Merlot has to be racked, and the Syrah is in a tank that's too large for it. The
file is examples/small.txt:

    start    2027-09-02
    harvest  2027-09-04
    room     8000
    min-fill 95%
    pump     6000
    washes   2

    tank A 5000 holds 5000 Merlot
    tank B 8000 holds 3000 Syrah
    tank C 3000
    tank D 5000 dirty
    rack A loss 100

Build the program, and give it the file:

    stet build
    tmp/main examples/small.txt

It prints the orders for each day, the cellar's final map, and an account of every liter:

    Thursday 2027-09-02: pump 3,000 L, wash 2 tanks
      1.  Pump  B -> C  3,000 L  Syrah  B empty, C up to 3,000 L
      2.  Wash  D
      3.  Wash  B

    Friday 2027-09-03: pump 4,900 L, wash 1 tank
      1.  Rack   A -> D  4,900 L  Merlot           A down to its sediment, D up to 4,900 L
      2.  Drain  A         100 L  Merlot sediment
      3.  Wash   A

    The cellar on harvest day, Saturday 2027-09-04
      Tank     Size    Level                Fill  Contents
      A     5,000 L           [          ]        empty, ready for the harvest
      B     8,000 L           [          ]        empty, ready for the harvest
      C     3,000 L  3,000 L  [##########]  100%  Syrah
      D     5,000 L  4,900 L  [######### ]   98%  Merlot
      Room for the harvest: 13,000 L, with 8,000 L needed

    Where every liter went
      Wine    At the start  Sediment  Blending  At the end
      Merlot       5,000 L    -100 L               4,900 L
      Syrah        3,000 L                         3,000 L
      Total        8,000 L    -100 L               7,900 L

There's a larger cellar in examples/cooperative.txt. To read standard input, give `-` as the file.
The exit code is 0 for a plan, 1 if it was blocked, 2 for a mistake in the file or the command, and 3
if the output was lost.

## The cellar file

| Line | Meaning |
|-|-|
| `start 2027-09-02` | The first working day. |
| `harvest 2027-09-08` | The work has to be done by the evening before. |
| `room 20000 min-tank 8000` | Liters that the harvest needs, in whole tanks that are empty and washed. With `min-tank`, smaller tanks don't count. |
| `min-fill 95%` | How full a tank with wine in it has to be every night, including the first. |
| `pump 20000` | The most liters that can be pumped in a day. |
| `washes 3` | The most tanks that can be washed in a day. |
| `closed sunday 2027-09-06` | Days of the week and dates with no work. |
| `tank B3 5000` | An empty, washed tank and its size. |
| `tank B2 5000 dirty` | An empty tank that needs a wash. |
| `tank A2 10000 holds 9900 Syrah` | A tank with wine in it. The liters include any sediment. |
| `tank F1 2000 min-fill 20% holds 600 Rosé` | A tank with its own minimum, such as one with a floating lid. |
| `rack A2 loss 250` | Draw this tank's wine off its sediment, which is the declared loss. |
| `leave A3` | Leave this tank alone: no order may name it, not even a wash. |
| `blend "House red" of Merlot Syrah` | These wines may be mixed, in any proportions. |
| `hire H1 5000 from 2027-09-03 until 2027-09-04 price 400` | A tank that could be hired, and has to go back empty and washed after work on its last day. |
| `hire H2 8000 min-fill 20% from 2027-09-02 price 1500` | One that would stay through the harvest. `min-fill` is optional on either kind. |

The first six are required, once each, and lines may come in any order. Numbers are whole and have no
separators. A comment begins with a `#` that starts the line or stands alone, so `Lot#5` is a name.
Lines end with LF or CR LF.

Put quotes around a name with spaces. A line is refused if they may have been forgotten:
- On a `tank` or `blend` line, a comment can't come directly after a wine's name that has no quotes.
  In place of `Lot # 5`, write `"Lot # 5"` for the name, or `"Lot"  # 5` for the comment.
- After a blend's `of`, two or more unquoted words in a row can't spell the name of any wine or blend
  in the file, even the blend's own. Write `"Cabernet Sauvignon"` for one wine, or
  `"Cabernet" "Sauvignon"` for two. The same goes for a tank's or offer's name after `leave`. The
  words may run on through a `#`, as in `leave Cuve # 2`, but don't begin in a comment. This check
  ignores case, and the amount of space between words.

## Blending

A `blend` line is only a permission. Blending can't be undone, so the program first looks for a plan
that keeps every wine apart. If its plan does blend, it searches again with less: with one wine out
of one blend, with one wine left as it is while the other blended wines may change blends, and with
no blends. It stops when none of those gives a plan.

Price comes first, so those searches have just the tanks that are hired. If none is, the offers are
tried too, in case they lead to a plan that blends less and still hires nothing.

## Leaving a tank alone

Write one `leave` line for each of your own tanks that mustn't be touched. The other tanks and any
hiring are planned as if it weren't there, and it's never room for the harvest. It keeps its row on
the map, as `Merlot, left alone` or `empty, left alone`, and its wine is in the accounts.

Its minimum fill and any `rack` line still count. If it's below that minimum or has to be racked, no
plan is possible, and the tank is given as a reason. To let it stand part full, give it its own
minimum, as in `tank A3 5000 min-fill 0% holds 2000 Merlot`.

## Hiring tanks

Each `hire` line is an offer. A hired tank arrives empty and washed before work on its `from` day.
Its dates may be closed days, but have to be from `start` to the day before `harvest`. A tank that
goes back is never room for the harvest, and one that stays is like one of your own. The price is
for the whole hire.

If a plan is found that hires nothing, the output begins with "No tank needs to be hired." Otherwise
it begins with the cheapest set of offers for which a plan is found:

    Hire H1, 5,000 L, from 2027-09-03 until 2027-09-04, for 400.
    The hire comes to 400.

Ties go to fewer tanks, and then to earlier lines. A tank is never hired if the plan keeps every
rule with that tank and its orders struck out. The map shows the hired tanks that stay.

## When there's no plan

"No plan is possible" is followed by reasons that rule out every plan, such as a wine that no
combination of tanks fits. "No plan was found" means that the search gave up. It says what its
closest attempt left undone, and whether it found a plan with more days or higher daily limits.

Failing that, either answer ends with the size of one more tank that gives a plan, if one was found.
The size is a multiple of 100 L. The reasons and the advice allow for every offer, so following the
advice may mean hiring too.

## Limits

**The file**
- Numbers go up to a billion.
- A no-break or doubled space inside a quoted name makes it another name.
- The check for forgotten quotes only knows whole words, and names that the file has. So
  `leave Cuve # 2, sold` leaves `Cuve` alone.
- A `closed` date outside the working period is ignored, so check its year.

**The plan**
- The search can miss a plan, above all one with almost no washing or pumping to spare. It prefers
  less pumping and less blending, but doesn't promise the least.
- If the search misses a plan, it may blend without warning, or hire a dearer set of tanks.
- When the offers are tried for less blending, they're tried all together. Smaller sets of them are
  only tried with no blends at all.
- With more than six offers, a cheaper set may be missed, and the output says so if anything is
  hired. A tie may go either way. The bill is no more than with just the first six offers, or any one
  alone, and no plan was found with one of the hired tanks left out. List the likeliest offers first.

**The advice**
- An impossible job isn't always recognized as one, and then gets "No plan was found".
- Advice on days or daily limits may ask for more than is needed. In a large, tight cellar, a smaller
  tank than the advised one may also do.

**The time**
- A plan for 300 tanks takes a few seconds, and one for 1,000 about half a minute. Blends or many
  offers can make that a minute or two.
- A blocked cellar prints nothing until the extra tank is sized. On four cores, that takes up to a
  minute for 60 tanks with six offers, and over a minute for 300 tanks. A review measured 15 minutes
  for 1,000 tanks.

## What's proved, and what's only tested

**Checked on every run.** The search only proposes a plan. An audit works through it, and through
the plan behind any advice that "there is a plan with" more days, higher limits or one more tank. If
the audit refused one, the program would stop with an error and print no orders.

**Proved.** The audit never accepts a plan that breaks one of these rules, and never refuses a plan
that keeps them all. `keeps_rules` in src/audit.stet states them.
- No pump overflows a tank or draws its sediment, and only sediment is drained.
- Wine only goes into a washed tank, an empty one that last held the same wine, one that holds the
  same wine off its sediment, or an approved blend.
- A tank that's drained of sediment is washed before it takes any wine.
- Every night, each tank with wine in it meets its minimum.
- No day goes over the limits on pumping and washing, and there are no more days than working days.
- No order uses a hired tank outside its dates, and one that goes back is empty and washed by then.
- At the end, every tank with a `rack` line has been racked. The harvest has its room in tanks that
  are empty, washed, large enough and still here.
- A tank that's left alone also meets its minimum, and isn't waiting to be racked.

These are proved too:
- A tank that's left alone is in no step of a plan, ends with what it held at the start, and isn't
  needed for the harvest's room.
- Each wine ends with what it began with, less its declared sediment, plus or minus exactly what the
  orders to blend moved. Only an approved blend can gain liters that way, and only one of its wines
  can give them up.
- When a cellar file gives exit code 0, all that's printed is the report of a plan that passed the
  audit. It uses only your own tanks and some of your offers.
- The answer is only "No plan is possible" if no sequence of steps, in whole liters, keeps the rules
  with any set of the offers.
- More days, higher limits or one more tank are only advised if a plan with them passed the audit.
  That plan may need some of the offers too.
- A percentage becomes the fewest whole liters that meet it. The working days are exactly the open
  days from the start until the harvest, each once and in order.

The proofs are about the cellar once it's been read, and the answer before it's put into words. They
assume that no two tanks or offers share a name. They trust the few lines that give a tank's wine,
level and sediment, and those that add the advised days or limits to a cellar. They don't say that
the program finds a plan, that it finishes, or that it never stops with an error.

**Only tested.** The rest has tests, and no proof.
- Reading the file is tested on examples and drawn lines. That covers each line reaching the right
  tank with the figures that you wrote, and the refusal of repeated names and forgotten quotes.
- The printed orders, hires, map and accounts are checked by a script that follows them by its own
  rules, on hundreds of small cellars and a few large ones.
- An exhaustive solver checks, on tiny cellars, that plans are found, that the cheapest offers are
  taken, and that wines aren't blended needlessly. The search misses a few plans even there.
- Cellars are planned again with less blending, with fewer offers, and without the tanks that are
  left alone, to check what this page says of each. Other tests strike out each hired tank's orders.
- On small cellars, the printed advice is read back and followed. It has to give a plan, and a tank
  of 100 L less mustn't. The printed reasons and the closest attempt are mostly tested on examples.

To run the proofs and the tests, use `stet prove` and `stet test --scripts`. NOTES.md has the rules
that this page leaves out, and AGENTS.md is a guide to the code.
