#!/usr/bin/env python3
# Plans many small cellars with the built program, $PROGRAM, and has crew.py follow the orders. They
# have blends that overlap and nest, tanks with their own minimums, and closed days.
import harness

WINES = ["Merlot", "Syrah", "Rosé", '"Chenin blanc"']
BLENDS = {
    "Rouge": "Merlot Syrah",
    "Clairet": "Syrah Rosé",
    '"House wine"': "Rouge Rosé",
    "Table": "Rouge Clairet",
}
CASES = ["a new blend", "a wine added to its blend", "a blend added to its wine",
         "a blend of a blend", "racking into a blend", "a tank that needs its own minimum"]


def cellar(rng):
    lines = ["start 2027-09-03", "harvest 2027-09-10", "closed sunday 2027-09-04", "min-fill 90%",
             f"room {rng.randrange(3000)} min-tank {rng.choice([1, 1000])}",
             f"pump {rng.randrange(3000, 9000)}", f"washes {rng.randint(1, 3)}"]
    lines += [f"blend {name} of {parts}" for name, parts in BLENDS.items()]
    held = WINES + rng.choices(WINES[:3] + list(BLENDS), k=rng.randint(1, 3)) + [None]
    for number, wine in enumerate(held):
        name = rng.choice([f"T{number}", f'"Cuve {number}"'])
        size = rng.choice([1000, rng.randrange(800, 2500)])
        line = f"tank {name} {size}"
        if rng.random() < 0.4:
            line += f" min-fill {rng.choice([0, 20, 55, 97])}%"
        if wine is None:
            lines.append(line + rng.choice(["", " dirty"]))
            continue
        level = rng.choice([size, size - rng.randrange(50), rng.randrange(100, size)])
        lines.append(f"{line} holds {level} {wine}")
        if rng.random() < 0.3:
            lines.append(f"rack {name} loss {rng.choice([0, level // 30])}")
    rng.shuffle(lines)
    return lines


# Returns the kinds of case that the plan has.
def check(rng):
    lines = cellar(rng)
    with harness.running(lines) as result:
        if result.returncode:
            return set()
        workers = harness.follow(lines, result.stdout)
    if any(0 < tank.level * 100 < tank.size * 90 for tank in workers.tanks.values()):
        return workers.seen | {"a tank that needs its own minimum"}
    return workers.seen


harness.check_many(check, 300, CASES, at_least=10)
