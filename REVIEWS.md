# Reviews
Each describes the program as it was then. The bugs that these two found have since been mended.

## 2027-01-08
One bug was found. No printed plan broke a rule, and nothing panicked.

### What was tried
- 200,000 small, tight cellars that were built from a known plan. None was called impossible, and
  the search missed 17. test/crew.py followed every plan, here and in the next two.
- 2,500 small cellars with offers, run again with each smaller set of offers or with their advice.
- 1,000 crowded cellars of 12 to 30 tanks. Where no plan was found, following the advice gave one.
- Cellars of 60 to 1,000 tanks, up to 20 offers, a billion liters, and a harvest in the year 9999.
- `leave` with hiring, blends and minimums, and hires on closed days and on the last day.
- Names with `#`, accents and odd spaces, CR LF, a link, a folder, a file that's doubled or cut
  short, and the program's own output as its input.

### Bug: a tank is hired, though a plan was found that hires nothing
    start 2027-09-01
    harvest 2027-09-03
    min-fill 95%
    room 17000
    pump 6000
    washes 4
    tank T0 4000 min-fill 20% dirty
    tank T1 3000 min-fill 85% holds 2600 Merlot
    rack T1 loss 0
    tank T2 6000 holds 4400 Syrah
    tank T3 10000 min-fill 30% holds 3400 Syrah
    rack T3 loss 0
    tank T4 1000 holds 1000 Merlot
    rack T4 loss 50
    tank T5 5000 min-fill 85% dirty
    tank T6 10000 holds 10000 Syrah
    hire H0 5000 min-fill 0% from 2027-09-02 until 2027-09-02 price 400
    hire H1 100 min-fill 0% from 2027-09-02 until 2027-09-02 price 500

**The right answer** is "No tank needs to be hired." NOTES.md says that nothing is hired if a plan is
found without, "even if it was only found because offers were listed". On this file, the search with
both offers finds such a plan, as a trace in a scratch copy showed.

**The program** prints "Hire H0, 5,000 L, from 2027-09-02 until 2027-09-02, for 400." Its only orders
for H0 pump 150 L out of T0, pump them back into T0, and wash H0. With those three struck out,
test/crew.py accepts the rest for the file with no offers.

It's rare: this file came from trying many offers on one of the 17 cellars above.

### For the owner to decide
Each of these was seen, and is allowed by README.md, NOTES.md or a ticket, but could hurt.
1. **A missed plan can become a blend, with no warning.** In the file above, replace the offers with
   `blend Red of Merlot Syrah`. The crew is told to blend 2,600 L of Merlot into Syrah, though the
   wines can be kept apart. Given such a line, 8 of the 17 missed cellars were blended.
2. **A `#` can cut a tank's name short.** With tanks `Cuve` and `"Cuve # 2"`, the line
   `leave Cuve # 2` leaves `Cuve` alone, and the orders pump out `Cuve # 2`. Only wines' names are
   guarded against this.
3. **A seventh offer can triple the bill.** A cellar of 60 tanks hired two tanks for 1,700 out of six
   offers. With one more offer listed, it hired four for 5,200. The output doesn't say that a cheaper
   set may exist. With 20 small offers it found no plan, though six of those 20 gave one.
4. **A large, blocked cellar is silent for a long time.** With too much `room`, the reason is a
   subtraction, but isn't printed until the extra tank's size is found. That took 27 s for 150
   tanks, 64 s for 300 and 15 minutes for 1,000, on a busy machine. The last is test/large.py's
   `Cellar(1000, 142, 0)` with `room 1091000`.
5. **A part-full tank that's left alone blocks all the work,** even if its wine is sold and waiting
   for the truck. This is the open question in NOTES.md.

## 2027-01-08, second review
One new bug was found. No printed plan broke a rule, and nothing panicked. The code hasn't changed
since the review above, so its bug is still open.

### What was tried
- 11,700 random cellars of 5 to 30 tanks, many with overlapping blends or with offers. test/crew.py
  followed every plan, and none left a tank dirty when a wash was spare. 11 cellars with offers passed
  a limit of 20 s, and weren't checked.
- About 530 plans that blend, run again with each wine taken out of its blend.
- 325 plans that hire, in cellars with blends, run again with each cheaper set. None gave a plan.
- 393 pieces of advice on days and limits, written back into the file. Each gave a plan.
- Up to 300 barrels of one wine to rack, top up, fill from one tank or gather into one, and 300 wines
  to rack through one spare tank. Each got a plan within 3 s.
- Names that look alike or are keywords, odd numbers, other encodings, and closed input and output.

### Bug: a wine is blended, though the program has a plan with just the rest of the blending
    start 2027-09-01
    harvest 2027-09-03
    room 10800
    min-fill 95%
    pump 6000
    washes 1
    tank T0 8000 dirty
    tank T1 2000 holds 2000 W7
    tank T2 8000 min-fill 20% dirty
    tank T3 2000 min-fill 0% holds 1970 W5
    rack T3 loss 30
    tank T4 3000 holds 2990 W6
    tank T5 3000 min-fill 20% holds 3000 W2
    rack T5 loss 60
    tank T6 8000 holds 8000 W2
    tank T7 2000 holds 2000 W9
    rack T7 loss 40
    tank T9 2500
    tank T10 5000 dirty
    tank T11 3000 min-fill 0% holds 3000 W8
    tank T12 2000 holds 660 W7
    rack T12 loss 10
    tank T13 5000 holds 5000 W8
    tank T14 2000 holds 1930 W4
    tank T15 1000 min-fill 50%
    tank T16 500 dirty
    tank T17 2000 holds 2000 W7
    rack T17 loss 40
    tank T19 5000 min-fill 50%
    tank T20 1000 holds 1000 W5
    rack T20 loss 20
    tank T23 8000 holds 8000 W0
    tank T25 10000 dirty
    blend B0 of W5 W4 W6
    blend B1 of W9 W0 W7
    blend B2 of W4 W9 W0 W5

**The right answer** leaves W4 as it is. README.md says "A wine is left out if a plan is found with
just the rest of the blending." Delete the line `blend B0 …`, and the program prints such a plan. It
makes B1 and B2 of the same wines, in the same two days, and never touches T14.

**The program** orders `Blend  T20 -> T14  70 L  W5 into W4, making B0`. That turns all 1,930 L of W4
into a blend, which can't be undone, and there's no warning. Unlike in item 1 above, the plan is one
that the program does find, when it's given just the rest of the blending.

It's rare: 2 of the 530 plans had it. In the other, 10 L of a fourth wine went into a blend.

### For the owner to decide
Each of these was seen, and is allowed by README.md or NOTES.md, but could hurt.
1. **The advice can ask for far more than is needed,** and doesn't say that less may do. One cellar
   was told "6 working days, in place of 2", and got a plan with 3. Of 150 that were advised more
   pumping and more washes, 64 got a plan with the pumping alone.
2. **A name without quotes can approve the wrong blend.** With wines `Cabernet`, `Sauvignon` and
   `"Cabernet Sauvignon"`, the line `blend Red of Merlot Cabernet Sauvignon` gets the first two mixed.
3. **Names that look the same can be two wines.** `"Pinot noir"` with a pasted no-break space isn't
   the one with a plain space. The answer was "No plan is possible", though the two fill one tank.
4. **A `closed` date in the wrong year is silently ignored,** so work can be ordered on the day meant.
5. **A `blend` line can make a small, blocked cellar slow.** One of ten tanks took 2 s without the
   line and 36 s with it, and printed nothing until it had the extra tank's size.
