#!/usr/bin/env python3
# Gives the built program, $PROGRAM, a cellar whose plan with less blending takes a long search.
import crew

CELLAR = """\
start 2027-09-01
harvest 2027-09-03
room 10800
min-fill 95%
pump 6000
washes 1
tank T0 8000 dirty
tank T1 2000 holds 2000 W7
tank T2 8000 min-fill 20% dirty
tank T3 2000 min-fill 0% holds 1970 W5
rack T3 loss 30
tank T4 3000 holds 2990 W6
tank T5 3000 min-fill 20% holds 3000 W2
rack T5 loss 60
tank T6 8000 holds 8000 W2
tank T7 2000 holds 2000 W9
rack T7 loss 40
tank T9 2500
tank T10 5000 dirty
tank T11 3000 min-fill 0% holds 3000 W8
tank T12 2000 holds 660 W7
rack T12 loss 10
tank T13 5000 holds 5000 W8
tank T14 2000 holds 1930 W4
tank T15 1000 min-fill 50%
tank T16 500 dirty
tank T17 2000 holds 2000 W7
rack T17 loss 40
tank T19 5000 min-fill 50%
tank T20 1000 holds 1000 W5
rack T20 loss 20
tank T23 8000 holds 8000 W0
tank T25 10000 dirty
blend B0 of W5 W4 W6
blend B1 of W9 W0 W7
blend B2 of W4 W9 W0 W5
"""

result = crew.run(CELLAR)
crew.expect((result.returncode, result.stderr), (0, ""))
workers = crew.Crew(CELLAR)
workers.follow(result.stdout)
blended = {wine for wine, liters in workers.blended.items() if liters < 0}
assert blended <= {"W0", "W5", "W7", "W9"}, f"it blends {sorted(blended)}"
