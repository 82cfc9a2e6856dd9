#!/usr/bin/env python3
# Plans large, crowded cellars with the built program, $PROGRAM, and has crew.py follow the orders.
import datetime
import random
import resource

import crew

SIZES = [500, 1000, 2000, 2500, 5000, 5000, 8000, 10000, 10000, 15000, 20000]
START, HARVEST = datetime.date(2027, 8, 2), datetime.date(2027, 8, 30)
MIN_FILL = 95


class Cellar:
    def __init__(self, tank_count, wine_count, underfilled_share):
        rng = random.Random(tank_count)
        self.size, self.level, self.wine, self.sediment = {}, {}, {}, {}
        for number in range(tank_count):
            tank = f"T{number}"
            size = self.size[tank] = int(rng.choice(SIZES) * rng.uniform(0.85, 1.15))
            if number % 8 == 0:
                self.level[tank], self.wine[tank] = 0, rng.choice([None, "unknown"])
                continue
            is_underfilled = rng.random() < underfilled_share
            fill = rng.uniform(0.3, 0.85) if is_underfilled else rng.uniform(0.96, 1)
            self.level[tank], self.wine[tank] = int(size * fill), f"W{number % wine_count}"
            if rng.random() < 0.35:
                self.sediment[tank] = self.level[tank] // 50
        self.room = (sum(self.size.values()) - sum(self.level.values())) * 8 // 10
        self.pump = int(sum(self.size.values()) * (0.04 + underfilled_share))
        self.washes = tank_count // 5

    def text(self):
        lines = [f"start {START}", f"harvest {HARVEST}", "closed sunday", f"min-fill {MIN_FILL}%",
                 f"room {self.room} min-tank 2000", f"pump {self.pump}", f"washes {self.washes}"]
        for tank, size in self.size.items():
            empty = "dirty" if self.wine[tank] else ""
            state = f"holds {self.level[tank]} {self.wine[tank]}" if self.level[tank] else empty
            lines.append(f"tank {tank} {size} {state}")
        return "\n".join(lines + [f"rack {tank} loss {loss}" for tank, loss in self.sediment.items()])


def check(cellar):
    run = crew.run(cellar.text())
    assert run.returncode == 0, run.stdout + run.stderr
    assert run.stdout.startswith(f"Monday {START}")
    crew.Crew(cellar.text()).follow(run.stdout)


# The cellar has no empty tank, and only the first week's offer is large enough for every wine.
def check_hiring():
    cellar = Cellar(tank_count=69, wine_count=69, underfilled_share=0)
    cellar.size = {tank: size for tank, size in cellar.size.items() if cellar.level[tank]}
    cellar.sediment = {tank: loss // 4 for tank, loss in cellar.sediment.items()}  # They fit back.
    cellar.room, cellar.pump = 0, 100000
    offers = ["hire Large 23000 from 2027-08-02 until 2027-08-08 price 1000"]
    offers += [f"hire H{day} 6000 from 2027-08-{day} until 2027-08-{day + 2} price {10 * day}"
               for day in range(10, 25, 3)]
    text = "\n".join([cellar.text(), *offers])
    run = crew.run(text)
    assert run.returncode == 0, run.stdout + run.stderr
    workers = crew.Crew(text)
    workers.follow(run.stdout)
    crew.expect((len(workers.tanks), workers.hired), (60, ["Large"]))


# Each of its working tanks comes after a hundred that are left alone.
def check_leaving():
    lines = []
    for line in Cellar(tank_count=100, wine_count=15, underfilled_share=0).text().splitlines():
        if line.startswith("tank"):
            _tank, name, rest = line.split(" ", 2)
            for number in range(100):
                lines += [f"leave {name}-{number}", f"tank {name}-{number} {rest}"]
        lines.append(line)
    text = "\n".join(lines)
    run = crew.run(text)
    assert run.returncode == 0, run.stdout + run.stderr
    crew.Crew(text).follow(run.stdout)


check_hiring()
check_leaving()
check(Cellar(tank_count=300, wine_count=43, underfilled_share=0.06))
check(Cellar(tank_count=250, wine_count=1, underfilled_share=0.5))

# Listing every move of a wine with this many tanks once took gigabytes.
assert resource.getrusage(resource.RUSAGE_CHILDREN).ru_maxrss < 1_000_000
