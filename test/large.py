#!/usr/bin/env python3
"""Times the built program on far more than a jingle house would have.

An argument says in how many towns one tune is promised, up to 1,000.
"""
import datetime
import random
import shutil
import sys
import time
from pathlib import Path

sys.dont_write_bytecode = True
from terminal import Terminal

hit_towns = int(sys.argv[1]) if sys.argv[1:] else 200
random.seed(1)
house = Path("house")
house.mkdir()


def write(name, header, rows):
    (house / name).write_text("\n".join([header, *rows]) + "\n")


def day(number):
    return datetime.date(2027, 1, 1) + datetime.timedelta(number)


# 200 families of 5 tunes, and a world of 10 areas with 100 towns in each.
towns = [f"Town {n}" for n in range(1000)]
write("tunes.csv", "tune,derived_from", [f"Tune {n},{f'Tune {n - 1}' if n % 5 else ''}" for n in range(1000)])
write("industries.csv", "industry", [f"Trade {n}" for n in range(10)])
write("regions.csv", "region,inside", ["World,"] + [f"Area {n},World" for n in range(10)]
      + [f"{town},Area {n // 100}" for n, town in enumerate(towns)])

# 20,000 contracts. Tune 0 is a hit, which is promised to a different client in each of many towns.
header = "id,client,tune,industry,regions,start,end,exclusive"
contracts = []
for n in range(20_000):
    start = random.randrange(3000)
    tune, trade = (0, 0) if n < hit_towns else (5 + 5 * (n // 1000) + n % 5, n % 10)
    contracts.append(f"C{n},Client {n},Tune {tune},Trade {trade},{towns[n % 1000]},{day(start)},{day(start + 364)},yes")
write("contracts.csv", header, contracts)

# 2,000 requests. The first wants the hit everywhere, forever.
write("requests.csv", header, [f"R0,Giant,Tune 4,Trade 0,World,{day(0)},forever,yes"] + [
    f"R{n},Asker {n},Tune {n % 1000},Trade {n % 7},Area {n % 10},{day(n)},{day(n + 364)},yes" for n in range(1, 2000)])


def step(label, keys, expected):
    started = time.monotonic()
    screen.press(keys, expected)
    print(f"{label}: {time.monotonic() - started:.2f} s")


screen = Terminal("house")
for label, keys, expected in [
    ("open", "", f"Blocked by {hit_towns:,} licences"),
    ("hold the largest request", "h", "R0 is held."),
    ("trim it", "t ", "no region is ticked"),
    ("cancel", "\x1b[27u", "R0 for Giant"),
    ("grant its first offer", "1y", "R0 is trimmed."),
    ("move down 50 rows", "\x1b[B" * 50, "R51 for Asker 51"),
    ("go to the last grant", "\x1b[C\x1b[C\x1b[F", "R0 with Giant"),
    ("reload", "r", "Loaded the files again."),
]:
    step(label, keys, expected)

write("contracts.csv", header, reversed(contracts))
step("reload after sorting the contracts", "r\x1b[H", "C19999 with Client 19999")

# Every contract loses four tunes.
write("tunes.csv", "tune,derived_from", [f"Tune {n}," for n in range(1000)])
step("reload after every family is broken up", "r", "C19999 (Client 19999) loses Tune")
step("go to the last loss", "\x1b[F", "R0 (Giant) loses Tune 3")
step("accept the losses", "y", "The losses are accepted.")

# One contract may have any number of rows.
rows = [f"C,Client,Tune {n // 20},Trade {n % 10},{towns[n % 1000]},2000-01-01,2000-12-31,yes" for n in range(20_000)]
write("contracts.csv", header, rows)
step("reload after every contract is replaced", "r", "C19999 (Client 19999) is gone")
step("accept that", "y", "The losses are accepted.")
write("contracts.csv", header, rows[1:])
step("reload after one of its 20,000 rows is deleted", "r", "C (Client) loses Town 0")
step("accept that", "y", "The losses are accepted.")

# Every row gains exceptions, and a request that excepts half of the towns meets the hit's contracts.
def row_with(n, regions):
    return f"E{n},Client {n},Tune {500 + n // 100},Trade {n % 10},{regions},2000-01-01,2000-12-31,no"


hits = [f"H{n},Client {n},Tune 999,Trade 0,{towns[n]},{day(n)},{day(n + 364)},yes" for n in range(hit_towns)]
write("contracts.csv", header, hits + [row_with(n, f"Area {n % 10}") for n in range(20_000)])
step("reload after that contract is replaced", "r", "C (Client) is gone")
step("accept that", "y", "The losses are accepted.")
write("contracts.csv", header, hits + [
    row_with(n, f"Area {n % 10} (except {'; '.join(towns[n % 10 * 100:][:5])})") for n in range(20_000)])
write("requests.csv", header, [f"RX,Picky,Tune 999,Trade 0,World (except {'; '.join(towns[::2])}),{day(0)},forever,yes"])
step("reload after every contract gains five exceptions", "r", "E0 (Client 0) loses Town 0; Town 1")
step("accept that", "y", "The losses are accepted.")
step("show a request with 500 exceptions", "\x1b[D\x1b[D", "RX for Picky")
step("trim it", "t\x1b[B ", "Regions: World (except Area 0; Town 100;")
step("cancel", "\x1b[27u", "RX for Picky")
step("grant its first offer", "1y", "RX is trimmed.")
screen.quit()

# In a new house, 2,000 requests are on hold. Each of a tune's next 2,000 contracts leaves too short a gap.
house = Path("queue")
shutil.copytree("house", house, ignore=shutil.ignore_patterns("offers", "register.csv", "accepted.json"))
write("contracts.csv", header, contracts[2000:] + [
    f"G{n},Client {n},Tune 999,Trade 0,{towns[n % 1000]},{day(30 * n)},{day(30 * n)},yes" for n in range(2000)])
held = [(f"R{n}", f"Asker {n},Tune {n % 990},Trade {n % 7}", f"Area {n % 10}; {towns[n % 10 * 100]},{day(n)},{day(n + 364)},yes")
        for n in range(2000)]
write("requests.csv", header, [f"RL,Patient,Tune 999,Trade 0,World,{day(0)},{day(29)},yes"] + [",".join(row) for row in held])
write("register.csv", "id,decision,decided_on,client,tune,industry,regions,start,end,exclusive,"
      "asked_regions,asked_start,asked_end,asked_exclusive", [f"{id},held,{day(0)},{who},,,,,{what}" for id, who, what in held])

screen = Terminal(house)
step("open, and write 2,000 summaries", "", f"In full later: {day(30 * 1999 + 1)} to {day(30 * 2000)}")
step("hold one more", "h", "RL is held.")
screen.quit()
assert (house / "register.csv").read_text().count("; Town") == 2000

# Those 2,000 are granted sole use instead, each of its own tune, and then every tune leaves its family.
house = Path("grants")
shutil.copytree("queue", house, ignore=shutil.ignore_patterns("offers", "accepted.json"))
write("tunes.csv", "tune,derived_from", [f"Original {n},\nTune {n},Original {n}" for n in range(2000)])
write("contracts.csv", header, [])
granted = [(id, f"Asker {n},Tune {n},Trade 0", what) for n, (id, _, what) in enumerate(held)]
write("requests.csv", header, [f"RL,Patient,Tune 0,Trade 1,World,{day(0)},{day(29)},yes"] + [",".join(row) for row in granted])
write("register.csv", "id,decision,decided_on,client,tune,industry,regions,start,end,exclusive,"
      "asked_regions,asked_start,asked_end,asked_exclusive", [f"{id},granted,{day(0)},{who},{what},{what}" for id, who, what in granted])

screen = Terminal(house)
step("open, and write 2,000 grants' summaries", "", "RL for Patient")
step("reload, and check them", "r", "Loaded the files again.")
step("hold one", "h", "RL is held.")
write("tunes.csv", "tune,derived_from", [f"Original {n},\nTune {n}," for n in range(2000)])
step("reload after every tune leaves its family", "r", "R0 (Asker 0) loses Original 0")
step("accept that, and write them all again", "y", "The losses are accepted.")
screen.quit()
assert "the Tune 1999 family" in (house / "offers/R1999.txt").read_text()
