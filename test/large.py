#!/usr/bin/env python3
# Plans large, crowded cellars with the built program, $PROGRAM. Then it follows the printed orders
# as the crew would, with its own idea of the rules, and compares the result with the printed map.
import datetime
import os
import random
import re
import resource
import subprocess

SIZES = [500, 1000, 2000, 2500, 5000, 5000, 8000, 10000, 10000, 15000, 20000]
START, HARVEST = datetime.date(2027, 8, 2), datetime.date(2027, 8, 30)
MIN_FILL = 95


class Cellar:
    def __init__(self, tank_count, wine_count, underfilled_share):
        rng = random.Random(tank_count)
        self.size, self.level, self.wine, self.sediment = {}, {}, {}, {}
        for number in range(tank_count):
            tank = f"T{number}"
            size = self.size[tank] = int(rng.choice(SIZES) * rng.uniform(0.85, 1.15))
            if number % 8 == 0:
                self.level[tank], self.wine[tank] = 0, rng.choice([None, "unknown"])
                continue
            is_underfilled = rng.random() < underfilled_share
            fill = rng.uniform(0.3, 0.85) if is_underfilled else rng.uniform(0.96, 1)
            self.level[tank], self.wine[tank] = int(size * fill), f"W{number % wine_count}"
            if rng.random() < 0.35:
                self.sediment[tank] = self.level[tank] // 50
        self.room = (sum(self.size.values()) - sum(self.level.values())) * 8 // 10
        self.pump = int(sum(self.size.values()) * (0.04 + underfilled_share))
        self.washes = tank_count // 5

    def text(self):
        lines = [f"start {START}", f"harvest {HARVEST}", "closed sunday", f"min-fill {MIN_FILL}%",
                 f"room {self.room} min-tank 2000", f"pump {self.pump}", f"washes {self.washes}"]
        for tank, size in self.size.items():
            empty = "dirty" if self.wine[tank] else ""
            state = f"holds {self.level[tank]} {self.wine[tank]}" if self.level[tank] else empty
            lines.append(f"tank {tank} {size} {state}")
        return "\n".join(lines + [f"rack {tank} loss {loss}" for tank, loss in self.sediment.items()])

    def work(self, orders):
        pumped = washes = 0
        for order in orders:
            action, tank, *rest = order.split()[1:]
            if action == "Wash":
                assert self.level[tank] == 0, order
                self.wine[tank] = None
                washes += 1
            elif action == "Drain":
                assert self.level[tank] == self.sediment.pop(tank) == int(rest[0]), order
                self.level[tank], self.wine[tank] = 0, "unknown"
            else:
                target, liters, wine = rest[1], int(rest[2]), rest[4]
                assert self.wine[tank] == wine and self.wine[target] in (None, wine), order
                assert target not in self.sediment, order
                self.level[tank] -= liters
                self.level[target] += liters
                self.wine[target] = wine
                assert self.level[tank] >= self.sediment.get(tank, 0), order
                assert self.level[target] <= self.size[target], order
                pumped += liters
        assert pumped <= self.pump and washes <= self.washes
        for tank, level in self.level.items():
            assert level == 0 or level * 100 >= self.size[tank] * MIN_FILL, tank


def check(cellar):
    run = subprocess.run([os.environ["PROGRAM"], "-"], input=cellar.text(), text=True,
                         capture_output=True)
    assert run.returncode == 0, run.stdout + run.stderr
    *days, final_map, _accounts = run.stdout.replace(",", "").split("\n\n")

    dates = [datetime.date.fromisoformat(re.search(r"[\d-]{10}", day)[0]) for day in days]
    assert dates[0] == START and dates[-1] < HARVEST and dates == sorted(set(dates))
    assert all(date.isoweekday() != 7 for date in dates)
    for day in days:
        cellar.work(day.splitlines()[1:])

    assert not cellar.sediment
    washed = [size for tank, size in cellar.size.items() if cellar.wine[tank] is None]
    assert sum(size for size in washed if size >= 2000) >= cellar.room
    mapped = re.findall(r"(T\d+) +\d+ L +(\d+) L .*% +(\w+)", final_map)
    assert mapped == [(tank, str(level), cellar.wine[tank])
                      for tank, level in cellar.level.items() if level]


check(Cellar(tank_count=300, wine_count=43, underfilled_share=0.06))
check(Cellar(tank_count=250, wine_count=1, underfilled_share=0.5))

# Listing every move of a wine with this many tanks once took gigabytes.
assert resource.getrusage(resource.RUSAGE_CHILDREN).ru_maxrss < 1_000_000
