#!/usr/bin/env python3
"""Works through the sample's queue in the built program."""
import shutil
import sys
from pathlib import Path

sys.dont_write_bytecode = True
from terminal import Terminal

shutil.copytree(Path(__file__).parent.parent / "sample", "house")
DOWN = "\x1b[B"

screen = Terminal("house")
screen.press("", "Blocked by 2 licences")
screen.press(DOWN, "Free. It breaks no promise.")
screen.press("gy", "R-102 is granted.")
screen.quit()
assert "Granted    Canada" in Path("house/offers/R-102.txt").read_text()

# The grant is still there after a restart.
screen = Terminal("house")
screen.press("", "Blocked by 2 licences")
screen.press(DOWN, "Maple Auto was promised sole use")
screen.quit()

# A slip in the tree is asked about at each start, until it's accepted.
tunes = Path("house/tunes.csv")
tunes.write_text(tunes.read_text().replace("Synth,Open Road", "Synth,"))
screen = Terminal("house")
screen.press("", "R-102 (Maple Auto) loses Open Road; Open Road Acoustic")
screen.quit()

screen = Terminal("house")
screen.press("", "C-13 (Lone Star Motors) loses Open Road Synth")
screen.press("y", "The losses are accepted.")
screen.quit()
assert "the Open Road Synth family" in Path("house/offers/R-102.txt").read_text()
