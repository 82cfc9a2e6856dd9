#!/usr/bin/env python3
# Gives the built program, $PROGRAM, small cellars with tanks that are left alone. crew.py follows
# the orders, which have to be those of the same file without those tanks.
import crew
import harness

CASES = ["orders", "a hire", "blocked", "a tank that needs work"]


# Returns the tank's lines, and the reasons why it couldn't be left alone.
def tank(rng, name):
    size = rng.choice([1000, 2000, 3000])
    if rng.random() < 0.35:
        return [f"tank {name} {size} {rng.choice(['', 'dirty'])}"], []
    level = rng.choice([size, size, size, size * 95 // 100, size * 95 // 100 - 1])
    lines, needs = [f"tank {name} {size} holds {level} {rng.choice(['Merlot', 'Syrah'])}"], []
    if rng.random() < 0.2:
        lines.append(f"rack {name} loss {level // 50}")
        needs.append("has to be racked")
    if level * 100 < size * 95:
        needs.append("is below its minimum fill")
    return lines, [f"  - {name} {need}, but it's to be left alone." for need in needs]


def work(output):
    return output.partition("The cellar on harvest day")[0]


def reasons(output):
    return [line for line in output.splitlines() if line.startswith("  - ")]


def compare(lines, needs, result, without):
    if needs:
        others = reasons(without.stdout) if without.stdout.startswith("No plan is possible") else []
        crew.expect((result.returncode, result.stdout.splitlines()),
                    (1, ["No plan is possible.", *needs, *others]))
        return "a tank that needs work"

    crew.expect((result.returncode, work(result.stdout)), (without.returncode, work(without.stdout)))
    if result.returncode:
        return "blocked"
    workers = harness.follow(lines, result.stdout)
    return "a hire" if workers.hired else "orders" if " -> " in result.stdout else "no pumping"


# Returns the kind of case that came up.
def check(rng):
    lines = ["start 2027-09-02", "harvest 2027-09-05", "min-fill 95%",
             f"room {rng.choice([0, 1000, 3000])}", f"pump {rng.choice([3000, 12000])}",
             f"washes {rng.randint(1, 3)}"]
    for number in range(rng.randint(0, 2)):
        lines.append(f"hire H{number} {rng.choice([1000, 3000])} from 2027-09-02 "
                     f"{rng.choice(['', 'until 2027-09-03'])} price {rng.randrange(3)}")

    count = rng.randint(3, 6)
    left = rng.sample(range(count), rng.randint(1, 2))
    others, needs = list(lines), []
    for number in range(count):
        its_lines, its_needs = tank(rng, f"T{number}")
        lines += its_lines
        if number in left:
            lines.insert(rng.randint(0, len(lines)), f"leave T{number}")
            needs += its_needs
        else:
            others += its_lines

    with harness.running(lines) as result:
        return {compare(lines, needs, result, harness.run(others))}


harness.check_many(check, 300, CASES, at_least=10)
