# Reviews

## 2027-01-08
One bug was found. No printed plan broke a rule, and nothing panicked.

### What was tried
- 200,000 small, tight cellars that were built from a known plan. None was called impossible, and
  the search missed 17. test/crew.py followed every plan, here and in the next two.
- 2,500 small cellars with offers, run again with each smaller set of offers or with their advice.
- 1,000 crowded cellars of 12 to 30 tanks. Where no plan was found, following the advice gave one.
- Cellars of 60 to 1,000 tanks, up to 20 offers, a billion liters, and a harvest in the year 9999.
- `leave` with hiring, blends and minimums, and hires on closed days and on the last day.
- Names with `#`, accents and odd spaces, CR LF, a link, a folder, a file that's doubled or cut
  short, and the program's own output as its input.

### Bug: a tank is hired, though a plan was found that hires nothing
    start 2027-09-01
    harvest 2027-09-03
    min-fill 95%
    room 17000
    pump 6000
    washes 4
    tank T0 4000 min-fill 20% dirty
    tank T1 3000 min-fill 85% holds 2600 Merlot
    rack T1 loss 0
    tank T2 6000 holds 4400 Syrah
    tank T3 10000 min-fill 30% holds 3400 Syrah
    rack T3 loss 0
    tank T4 1000 holds 1000 Merlot
    rack T4 loss 50
    tank T5 5000 min-fill 85% dirty
    tank T6 10000 holds 10000 Syrah
    hire H0 5000 min-fill 0% from 2027-09-02 until 2027-09-02 price 400
    hire H1 100 min-fill 0% from 2027-09-02 until 2027-09-02 price 500

**The right answer** is "No tank needs to be hired." NOTES.md says that nothing is hired if a plan is
found without, "even if it was only found because offers were listed". On this file, the search with
both offers finds such a plan, as a trace in a scratch copy showed.

**The program** prints "Hire H0, 5,000 L, from 2027-09-02 until 2027-09-02, for 400." Its only orders
for H0 pump 150 L out of T0, pump them back into T0, and wash H0. With those three struck out,
test/crew.py accepts the rest for the file with no offers.

It's rare: this file came from trying many offers on one of the 17 cellars above.

### For the owner to decide
Each of these was seen, and is allowed by README.md, NOTES.md or a ticket, but could hurt.
1. **A missed plan can become a blend, with no warning.** In the file above, replace the offers with
   `blend Red of Merlot Syrah`. The crew is told to blend 2,600 L of Merlot into Syrah, though the
   wines can be kept apart. Given such a line, 8 of the 17 missed cellars were blended.
2. **A `#` can cut a tank's name short.** With tanks `Cuve` and `"Cuve # 2"`, the line
   `leave Cuve # 2` leaves `Cuve` alone, and the orders pump out `Cuve # 2`. Only wines' names are
   guarded against this.
3. **A seventh offer can triple the bill.** A cellar of 60 tanks hired two tanks for 1,700 out of six
   offers. With one more offer listed, it hired four for 5,200. The output doesn't say that a cheaper
   set may exist. With 20 small offers it found no plan, though six of those 20 gave one.
4. **A large, blocked cellar is silent for a long time.** With too much `room`, the reason is a
   subtraction, but isn't printed until the extra tank's size is found. That took 27 s for 150
   tanks, 64 s for 300 and 15 minutes for 1,000, on a busy machine. The last is test/large.py's
   `Cellar(1000, 142, 0)` with `room 1091000`.
5. **A part-full tank that's left alone blocks all the work,** even if its wine is sold and waiting
   for the truck. This is the open question in NOTES.md.
