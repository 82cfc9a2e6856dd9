#!/usr/bin/env python3
# Gives the built program, $PROGRAM, small cellars with offers. crew.py follows the orders, and the
# program is run again on the files that its choice or its advice says something about.
import itertools
import re

import crew
import harness

CASES = ["nothing hired", "one hired", "several hired", "a night in a tank that goes back",
         "a tank that stays", "one more tank", "no advice"]

# The search misses this cellar's plan, until an offer happens to lead it there.
NEEDS_NO_HIRE = """\
start 2027-09-01
harvest 2027-09-03
min-fill 95%
room 17000
pump 6000
washes 4
tank T0 4000 min-fill 20% dirty
tank T1 3000 min-fill 85% holds 2600 Merlot
rack T1 loss 0
tank T2 6000 holds 4400 Syrah
tank T3 10000 min-fill 30% holds 3400 Syrah
rack T3 loss 0
tank T4 1000 holds 1000 Merlot
rack T4 loss 50
tank T5 5000 min-fill 85% dirty
tank T6 10000 holds 10000 Syrah
""".splitlines()
IDLE_OFFERS = ["hire H0 5000 min-fill 0% from 2027-09-02 until 2027-09-02 price 400",
               "hire H1 100 min-fill 0% from 2027-09-02 until 2027-09-02 price 500"]


def cellar(rng):
    lines = ["start 2027-09-02", "harvest 2027-09-07", "closed sunday", "min-fill 95%",
             f"room {rng.choice([0, 0, 1500])}", f"pump {rng.choice([3000, 6000, 12000])}",
             f"washes {rng.randint(1, 3)}"]
    for number in range(rng.randint(1, 3)):
        size = rng.choice([1000, 2000, 3000])
        level = rng.choice([size, size, size, rng.randrange(100, size)])
        lines.append(f"tank T{number} {size} holds {level} {rng.choice(['Merlot', 'Syrah'])}")
        if rng.random() < 0.6:
            lines.append(f"rack T{number} loss {level // 50}")
    if rng.random() < 0.4:
        lines.append(f"tank E {rng.choice([1000, 3000])}")
    return lines


def offer(rng, number):
    first = rng.choice([2, rng.randint(2, 6)])
    until = rng.choice(["", *[f"until 2027-09-0{rng.randint(first, 6)}"] * 2])
    return (f"hire H{number} {rng.choice([1000, 1500, 2000, 3000])} "
            f"{rng.choice(['', '', 'min-fill 20%'])} from 2027-09-0{first} {until} "
            f"price {rng.choice([0, 500, 500, 1000])}")


def has_plan(lines):
    return harness.run(lines).returncode == 0


def rank(offers):
    return sum(int(line.split()[-1]) for line in offers), len(offers), offers


def check_plan(own, offers, output):
    workers = harness.follow(own + offers, output)
    if not workers.hired:
        crew.expect(output, "No tank needs to be hired.\n\n" + harness.run(own).stdout)
        return {"nothing hired"}

    taken = tuple(line for line in offers if line.split()[1] in workers.hired)
    for count in range(len(offers) + 1):
        for others in itertools.combinations(offers, count):
            assert rank(others) >= rank(taken) or not has_plan(own + list(others)), others
    stays = {"a tank that stays" for line in taken if "until" not in line}
    return workers.seen | stays | {"one hired" if len(taken) == 1 else "several hired"}


def check_advice(lines, output):
    def with_tank(size):
        return lines + [f"tank X {size} min-fill 0%"] if size else lines

    advice = output.splitlines()[-1]
    if found := re.fullmatch(r"There is a plan with one more tank of ([\d,]+) L .*", advice):
        size = int(found[1].replace(",", ""))
        assert size % 100 == 0 and has_plan(with_tank(size)) and not has_plan(with_tank(size - 100))
        return {"one more tank"}
    if advice.startswith("There is a plan"):
        return set()
    assert not any(has_plan(with_tank(size)) for size in [1000, 3000, 20000])
    return {"no advice"}


# Returns the kinds of case that came up.
def check(rng):
    own = cellar(rng)
    offers = [offer(rng, number) for number in range(rng.randint(2, 4))]
    with harness.running(own + offers) as result:
        if result.returncode:
            return check_advice(own + offers, result.stdout)
        return check_plan(own, offers, result.stdout)


# Each offer gives 100 L of room. The crew expects a warning if any of more than six is hired.
def check_warning(offer_count, room):
    lines = ["start 2027-09-02", "harvest 2027-09-03", "min-fill 95%", "pump 1", "washes 1",
             f"room {room}", "tank A 100"]
    lines += [f"hire H{number} 100 from 2027-09-02 price 0" for number in range(offer_count)]
    harness.follow(lines, harness.run(lines).stdout)


def check_nothing_hired(more_lines):
    lines = NEEDS_NO_HIRE + more_lines
    output = harness.run(lines).stdout
    crew.expect(output.splitlines()[0], "No tank needs to be hired.")
    assert ", making " not in output, "the wines can be kept apart"
    harness.follow(lines, output)


for offer_count, room in itertools.product([6, 7], [100, 200]):
    check_warning(offer_count, room)
check_nothing_hired(IDLE_OFFERS)
check_nothing_hired(IDLE_OFFERS[:1])
check_nothing_hired(IDLE_OFFERS + ["blend Red of Merlot Syrah"])
harness.check_many(check, 150, CASES, at_least=3)
