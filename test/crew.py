# Follows a printed plan as the crew would, and checks every figure and name in it. It knows only the
# text of the cellar file, and the rules in SPEC.md, README.md and NOTES.md.
import collections
import dataclasses
import datetime
import os
import re
import shlex
import subprocess

UNKNOWN = object()  # What a tank last held, if it has to be washed before it takes any wine.


def run(text):
    return subprocess.run([os.environ["PROGRAM"], "-"], input=text, encoding="utf-8",
                          capture_output=True)


def liters(amount):
    return f"{amount:,} L"


def change(amount):
    return f"{amount:+,} L" if amount else ""


# Two spaces end a cell, except inside the map's gauge.
def cells(line):
    return re.split(r"  +(?! *\])", line.strip())


def expect(printed, wanted):
    assert printed == wanted, f"printed {printed}, but it should be {wanted}"


@dataclasses.dataclass
class Tank:
    name: str
    size: int
    min_fill: int
    level: int = 0
    wine: object = None  # In an empty tank, it's what was last there, or None after a wash.
    sediment: object = None  # It's None unless the tank is waiting to be racked.
    first_day: datetime.date = datetime.date.min
    last_day: object = None  # It's None unless the tank is hired, and goes back.
    is_left_alone: bool = False


class Crew:
    def __init__(self, text):
        lines = collections.defaultdict(list)
        for keyword, *words in map(shlex.split, text.splitlines()):
            lines[keyword].append(words)
        setting = {keyword: found[0][0] for keyword, found in lines.items()}
        self.start = datetime.date.fromisoformat(setting["start"])
        self.harvest = datetime.date.fromisoformat(setting["harvest"])
        self.closed = {word for words in lines["closed"] for word in words}
        self.pump_limit, self.wash_limit = int(setting["pump"]), int(setting["washes"])
        self.room_needed = int(setting["room"])
        self.min_tank = int(lines["room"][0][2]) if "min-tank" in lines["room"][0] else 0
        self.blends = {name: {name, *parts} for name, _of, *parts in lines["blend"]}

        self.tanks = {}
        for name, size, *rest in lines["tank"]:
            percent = rest[1] if "min-fill" in rest else setting["min-fill"]
            tank = self.tanks[name] = Tank(name, int(size), int(percent.rstrip("%")))
            if "holds" in rest:
                tank.level, tank.wine = int(rest[-2]), rest[-1]
            elif "dirty" in rest:
                tank.wine = UNKNOWN
        for [name] in lines["leave"]:
            self.tanks[name].is_left_alone = True

        self.offers = {}  # Each has its price.
        for name, size, *rest in lines["hire"]:
            terms = dict(zip(rest[::2], rest[1::2]))
            percent = int(terms.get("min-fill", setting["min-fill"]).rstrip("%"))
            tank = Tank(name, int(size), percent, first_day=datetime.date.fromisoformat(terms["from"]))
            if "until" in terms:
                tank.last_day = datetime.date.fromisoformat(terms["until"])
            self.offers[name] = tank, int(terms["price"])
        self.hired, self.bill = [], 0

        self.at_start = self.wine_totals()
        self.declared, self.blended = collections.Counter(), collections.Counter()
        for name, _loss, amount in lines["rack"]:
            self.tanks[name].sediment = int(amount)
            self.declared[self.tanks[name].wine] += int(amount)
        self.seen = set()  # The kinds of case that came up, so a script can tell what it has tried.

    def wine_totals(self):
        totals = collections.Counter()
        for tank in self.tanks.values():
            if tank.level:
                totals[tank.wine] += tank.level
        return totals

    def follow(self, output):
        *days, final_map, accounts = [section.splitlines() for section in output.split("\n\n")]
        if self.offers:
            self.hire(days.pop(0))
        if days == [["There's no work to do."]]:
            days = []
        dates = [datetime.date.fromisoformat(re.search(r"[\d-]{10}", day[0])[0]) for day in days]
        assert dates == sorted(set(dates)), dates
        if self.start not in dates:
            self.check_night()
        for date, day in zip(dates, days):
            self.work(date, *day)
        self.send_back(self.harvest)
        self.check_map(*final_map)
        self.check_accounts(*accounts)

    def hire(self, lines):
        wanted = []
        for name, (tank, price) in self.offers.items():
            if not any(line.startswith(f"Hire {name}, ") for line in lines):
                continue
            end = f"until {tank.last_day}" if tank.last_day else "through the harvest"
            wanted.append(f"Hire {name}, {liters(tank.size)}, from {tank.first_day} {end}, "
                          f"for {price:,}.")
            self.tanks[name] = tank
            self.hired.append(name)
            self.bill += price
        total = f"The hire comes to {self.bill:,}." if wanted else "No tank needs to be hired."
        warning = ["With more than six offers, a cheaper set may exist."]
        expect(lines, wanted + [total] + (warning if wanted and len(self.offers) > 6 else []))

    def send_back(self, date):
        for tank in list(self.tanks.values()):
            if tank.last_day and tank.last_day < date:
                assert tank.level == 0 and tank.wine is None, f"{tank} can't go back"
                del self.tanks[tank.name]

    def work(self, date, heading, *orders):
        self.send_back(date)
        here = {name: tank for name, tank in self.tanks.items()
                if tank.first_day <= date and not tank.is_left_alone}
        assert self.start <= date < self.harvest, heading
        assert not self.closed & {str(date), f"{date:%A}".lower()}, heading
        pumped = washes = 0
        for number, order in enumerate(map(cells, orders), 1):
            if order[1] == "Wash":
                wanted = self.wash(here[order[2]])
                washes += 1
            elif order[1] == "Drain":
                wanted = self.drain(here[order[2]])
            else:
                source, target = (here[name] for name in order[2].split(" -> "))
                amount = int(re.sub(r"\D", "", order[3]))
                wanted = self.pump(source, target, amount, order[4].partition(", making ")[2])
                pumped += amount
            expect(order, [f"{number}.", *wanted])

        noun = "tank" if washes == 1 else "tanks"
        expect(heading, f"{date:%A} {date}: pump {liters(pumped)}, wash {washes} {noun}")
        assert pumped <= self.pump_limit and washes <= self.wash_limit, heading
        self.check_night()

    # This and the next two carry out an order, and return what it should have said.
    def wash(self, tank):
        assert tank.level == 0 and tank.sediment is None and tank.wine is not None, tank
        tank.wine = None
        return ["Wash", tank.name]

    def drain(self, tank):
        assert tank.level == tank.sediment, tank
        wanted = ["Drain", tank.name, liters(tank.sediment), f"{tank.wine} sediment"]
        tank.level, tank.wine, tank.sediment = 0, UNKNOWN, None
        return wanted

    def pump(self, source, target, amount, mix):
        assert source is not target and target.sediment is None, target
        assert 0 < amount <= source.level - (source.sediment or 0), source
        assert target.level + amount <= target.size, target
        if target.wine in (None, source.wine):
            action, description = "Pump" if source.sediment is None else "Rack", source.wine
            target.wine = source.wine
        else:
            action, description = "Blend", f"{source.wine} into {target.wine}, making {mix}"
            self.blend(source, target, amount, mix)

        source.level -= amount
        target.level += amount
        if source.level == source.sediment:
            left = "down to its sediment"
        else:
            left = f"down to {liters(source.level)}" if source.level else "empty"
        return [action, f"{source.name} -> {target.name}", liters(amount), description,
                f"{source.name} {left}, {target.name} up to {liters(target.level)}"]

    def blend(self, source, target, amount, mix):
        assert target.level > 0, f"{target} isn't washed"
        assert {source.wine, target.wine} <= self.blends.get(mix, set()), (source, target, mix)
        self.seen.add({target.wine: "a wine added to its blend",
                       source.wine: "a blend added to its wine"}.get(mix, "a new blend"))
        if ({source.wine, target.wine} - {mix}) & self.blends.keys():
            self.seen.add("a blend of a blend")
        if source.sediment is not None:
            self.seen.add("racking into a blend")

        self.blended[source.wine] -= amount
        self.blended[target.wine] -= target.level
        self.blended[mix] += amount + target.level
        target.wine = mix

    def check_night(self):
        for tank in self.tanks.values():
            assert tank.level == 0 or tank.level * 100 >= tank.size * tank.min_fill, tank
            if tank.level and tank.last_day:
                self.seen.add("a night in a tank that goes back")

    def is_ready(self, tank):
        return tank.wine is None and tank.size >= self.min_tank and not tank.is_left_alone

    def check_map(self, title, header, *rows):
        assert all(tank.sediment is None for tank in self.tanks.values()), "a tank isn't racked"
        room = sum(tank.size for tank in self.tanks.values() if self.is_ready(tank))
        assert room >= self.room_needed, room

        expect(title, f"The cellar on harvest day, {self.harvest:%A} {self.harvest}")
        expect(cells(header), ["Tank", "Size", "Level", "Fill", "Contents"])
        expect(len(rows[:-1]), len(self.tanks))
        for row, tank in zip(rows, self.tanks.values()):
            expect(cells(row), self.map_row(tank))
        expect(rows[-1],
               f"  Room for the harvest: {liters(room)}, with {liters(self.room_needed)} needed")

    def map_row(self, tank):
        percent = tank.level * 100 // tank.size
        gauge = f"[{'#' * (percent // 10):10}]"
        if tank.level:
            state = [liters(tank.level), gauge, f"{percent}%", tank.wine]
        elif self.is_ready(tank):
            state = [gauge, "empty, ready for the harvest"]
        else:
            state = [gauge, "empty, washed" if tank.wine is None else "empty, not washed"]
        if tank.is_left_alone:
            state[-1] = f"{tank.wine if tank.level else 'empty'}, left alone"
        return [tank.name, liters(tank.size), *state]

    def check_accounts(self, title, header, *rows):
        expect(title, "Where every liter went")
        headings = ["At the start", "Sediment", "Blending", "At the end"]
        expect(cells(header), ["Wine", *headings])

        # A cell may be blank, so each is found by the right edge of its heading.
        def columns(row):
            name = cells(row)[0]
            edges = [2 + len(name)] + [header.index(each) + len(each) for each in headings]
            return [name] + [row[left:right].strip() for left, right in zip(edges, edges[1:])]

        books = [self.at_start, self.declared, self.blended, self.wine_totals()]

        def account(name, wines):
            start, lost, blended, end = (sum(book[wine] for wine in wines) for book in books)
            assert start - lost + blended == end, name
            return [name, liters(start), change(-lost), change(blended), liters(end)]

        wines = {wine for book in books for wine in book if book[wine]}
        expect(sorted(map(columns, rows[:-1])), sorted(account(wine, [wine]) for wine in wines))
        expect(columns(rows[-1]), account("Total", wines))
