#!/usr/bin/env python3
"""Works through the sample's queue in the built program."""
import shutil
import sys
from pathlib import Path

sys.dont_write_bytecode = True
from terminal import Terminal

SAMPLE = Path(__file__).parent.parent / "sample"
DOWN = "\x1b[B"

# This is the example in README.md.
shutil.copytree(SAMPLE, "example")
screen = Terminal("example")
screen.press("", "Lindenkasse was promised sole use of Morning Bell (C-12)")
screen.press("1y", "R-101 is trimmed.")
screen.quit()
granted = "Granted    Europe (except France; Germany), 2027-03-01 to 2028-02-29, exclusive"
assert granted in Path("example/offers/R-101.txt").read_text()

shutil.copytree(SAMPLE, "house")
screen = Terminal("house")
screen.press("", "Blocked by 2 licences")
screen.press(DOWN, "Free. It breaks no promise.")
screen.press("gy", "R-102 is granted.")
screen.quit()
assert "Granted    Canada" in Path("house/offers/R-102.txt").read_text()

# The grant is still there after a restart.
screen = Terminal("house")
screen.press("", "Blocked by 2 licences")
screen.press(DOWN, "Maple Auto was promised sole use")
screen.quit()

# A slip in the tree is asked about at each start, until it's accepted.
tunes = Path("house/tunes.csv")
tunes.write_text(tunes.read_text().replace("Synth,Open Road", "Synth,"))
screen = Terminal("house")
screen.press("", "R-102 (Maple Auto) loses Open Road; Open Road Acoustic")
screen.quit()

screen = Terminal("house")
screen.press("", "C-13 (Lone Star Motors) loses Open Road Synth")
screen.press("y", "The losses are accepted.")
screen.quit()
assert "the Open Road Synth family" in Path("house/offers/R-102.txt").read_text()
