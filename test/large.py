#!/usr/bin/env python3
"""Times the built program on far more than a jingle house would have.

An argument says in how many towns one tune is promised, up to 1,000.
"""
import datetime
import random
import sys
import time
from pathlib import Path

sys.dont_write_bytecode = True
from terminal import Terminal

HIT_TOWNS = int(sys.argv[1]) if sys.argv[1:] else 200
TOWNS = [f"Town {n}" for n in range(1000)]
DOWN, RIGHT, LEFT, HOME, END, ESCAPE = "\x1b[B", "\x1b[C", "\x1b[D", "\x1b[H", "\x1b[F", "\x1b[27u"
ACCEPTED = "The losses are accepted."

TERMS_HEADER = "id,client,tune,industry,regions,start,end,exclusive"
HEADERS = {
    "tunes": "tune,derived_from",
    "regions": "region,inside",
    "industries": "industry",
    "contracts": TERMS_HEADER,
    "requests": TERMS_HEADER,
    "register": "id,decision,decided_on,client,tune,industry,regions,start,end,exclusive,"
                "asked_regions,asked_start,asked_end,asked_exclusive",
}


class House:
    """A new folder with 10 industries, a world of 10 areas with 100 towns in each, and the given files."""

    def __init__(self, name, **files):
        self.folder = Path(name)
        self.folder.mkdir()
        areas = [f"Area {n},World" for n in range(10)]
        towns = [f"{town},Area {n // 100}" for n, town in enumerate(TOWNS)]
        self.write(industries=[f"Trade {n}" for n in range(10)], regions=["World,", *areas, *towns], **files)

    def write(self, **files):
        for name, rows in files.items():
            (self.folder / f"{name}.csv").write_text("\n".join([HEADERS[name], *rows]) + "\n")

    def read(self, name):
        return (self.folder / name).read_text()

    def open(self, label, expected):
        self.screen = Terminal(self.folder)
        self.step(label, "", expected)

    def step(self, label, keys, expected):
        started = time.monotonic()
        self.screen.press(keys, expected)
        print(f"{label}: {time.monotonic() - started:.2f} s")

    def quit(self):
        self.screen.quit()


def day(number):
    return datetime.date(2027, 1, 1) + datetime.timedelta(number)


def year_from(number):
    return f"{day(number)},{day(number + 364)}"


def lone_tunes():
    return [f"Tune {n}," for n in range(1000)]


def many_contracts():
    """Returns 20,000. Tune 0 is a hit, which is promised to a different client in each of many towns."""
    starts = random.Random(1)
    contracts = []
    for n in range(20_000):
        tune, trade = (0, 0) if n < HIT_TOWNS else (5 + 5 * (n // 1000) + n % 5, n % 10)
        contracts.append(f"C{n},Client {n},Tune {tune},Trade {trade},{TOWNS[n % 1000]},{year_from(starts.randrange(3000))},yes")
    return contracts


def decided_house(name, decision, tune_and_trade, waiting, **files):
    """Returns a house with one waiting request, and 2,000 that are in its register with this decision."""
    requests, register = [waiting], []
    for n in range(2000):
        who = f"Asker {n},{tune_and_trade(n)}"
        asked = f"Area {n % 10}; {TOWNS[n % 10 * 100]},{year_from(n)},yes"
        requests.append(f"R{n},{who},{asked}")
        register.append(f"R{n},{decision},{day(0)},{who},{asked if decision == 'granted' else ',,,'},{asked}")
    return House(name, requests=requests, register=register, **files)


def busy_house():
    """200 families of 5 tunes, 20,000 contracts and 2,000 requests. The first wants the hit everywhere, forever."""
    return House(
        "busy",
        tunes=[f"Tune {n},{f'Tune {n - 1}' if n % 5 else ''}" for n in range(1000)],
        contracts=many_contracts(),
        requests=[f"R0,Giant,Tune 4,Trade 0,World,{day(0)},forever,yes"] + [
            f"R{n},Asker {n},Tune {n % 1000},Trade {n % 7},Area {n % 10},{year_from(n)},yes" for n in range(1, 2000)])


def time_the_queue(house):
    house.open("open", f"Blocked by {HIT_TOWNS:,} licences")
    house.step("hold the largest request", "h", "R0 is held.")
    house.step("trim it", "t ", "no region is ticked")
    house.step("cancel", ESCAPE, "R0 for Giant")
    house.step("grant its first offer", "1y", "R0 is trimmed.")
    house.step("move down 50 rows", DOWN * 50, "R51 for Asker 51")
    house.step("go to the last grant", RIGHT + RIGHT + END, "R0 with Giant")
    house.step("reload", "r", "Loaded the files again.")
    house.write(contracts=reversed(many_contracts()))
    house.step("reload after sorting the contracts", "r" + HOME, "C19999 with Client 19999")


def time_losses(house):
    """Every contract loses four tunes, and then they all give way to one with 20,000 rows."""
    house.write(tunes=lone_tunes())
    house.step("reload after every family is broken up", "r", "C19999 (Client 19999) loses Tune")
    house.step("go to the last loss", END, "R0 (Giant) loses Tune 3")
    house.step("accept the losses", "y", ACCEPTED)

    rows = [f"C,Client,Tune {n // 20},Trade {n % 10},{TOWNS[n % 1000]},2000-01-01,2000-12-31,yes" for n in range(20_000)]
    house.write(contracts=rows)
    house.step("reload after every contract is replaced", "r", "C19999 (Client 19999) is gone")
    house.step("accept that", "y", ACCEPTED)
    house.write(contracts=rows[1:])
    house.step("reload after one of its 20,000 rows is deleted", "r", "C (Client) loses Town 0")
    house.step("accept that", "y", ACCEPTED)


def time_exceptions(house):
    """Every row gains exceptions, and a request that excepts half of the towns meets a hit's contracts."""
    def contracts(regions):
        hits = [f"H{n},Client {n},Tune 999,Trade 0,{TOWNS[n]},{year_from(n)},yes" for n in range(HIT_TOWNS)]
        return hits + [f"E{n},Client {n},Tune {500 + n // 100},Trade {n % 10},{regions(n % 10)},2000-01-01,2000-12-31,no"
                       for n in range(20_000)]

    house.write(contracts=contracts(lambda area: f"Area {area}"))
    house.step("reload after that contract is replaced", "r", "C (Client) is gone")
    house.step("accept that", "y", ACCEPTED)
    house.write(
        contracts=contracts(lambda area: f"Area {area} (except {'; '.join(TOWNS[area * 100:][:5])})"),
        requests=[f"RX,Picky,Tune 999,Trade 0,World (except {'; '.join(TOWNS[::2])}),{day(0)},forever,yes"])
    house.step("reload after every contract gains five exceptions", "r", "E0 (Client 0) loses Town 0; Town 1")
    house.step("accept that", "y", ACCEPTED)
    house.step("show a request with 500 exceptions", LEFT + LEFT, "RX for Picky")
    house.step("trim it", "t" + DOWN + " ", "Regions: World (except Area 0; Town 100;")
    house.step("cancel", ESCAPE, "RX for Picky")
    house.step("grant its first offer", "1y", "RX is trimmed.")


def time_contracts():
    """Each part goes on from the files that the one before it left."""
    house = busy_house()
    time_the_queue(house)
    time_losses(house)
    time_exceptions(house)
    house.quit()


def time_holds():
    """2,000 requests are on hold. Each of a tune's next 2,000 contracts leaves too short a gap."""
    house = decided_house(
        "holds", "held", lambda n: f"Tune {n % 990},Trade {n % 7}",
        waiting=f"RL,Patient,Tune 999,Trade 0,World,{day(0)},{day(29)},yes",
        tunes=lone_tunes(),
        contracts=many_contracts()[2000:] + [
            f"G{n},Client {n},Tune 999,Trade 0,{TOWNS[n % 1000]},{day(30 * n)},{day(30 * n)},yes" for n in range(2000)])
    house.open("open, and write 2,000 summaries", f"In full later: {day(30 * 1999 + 1)} to {day(30 * 2000)}")
    house.step("hold one more", "h", "RL is held.")
    house.quit()
    assert house.read("register.csv").count("; Town") == 2000


def time_grants():
    """2,000 requests have sole use, each of its own tune, and then every tune leaves its family."""
    house = decided_house(
        "grants", "granted", lambda n: f"Tune {n},Trade 0",
        waiting=f"RL,Patient,Tune 0,Trade 1,World,{day(0)},{day(29)},yes",
        tunes=[f"Original {n},\nTune {n},Original {n}" for n in range(2000)],
        contracts=[])
    house.open("open, and write 2,000 grants' summaries", "RL for Patient")
    house.step("reload, and check them", "r", "Loaded the files again.")
    house.step("hold one", "h", "RL is held.")
    house.write(tunes=[f"Original {n},\nTune {n}," for n in range(2000)])
    house.step("reload after every tune leaves its family", "r", "R0 (Asker 0) loses Original 0")
    house.step("accept that, and write them all again", "y", ACCEPTED)
    house.quit()
    assert "the Tune 1999 family" in house.read("offers/R1999.txt")


time_contracts()
time_holds()
time_grants()
