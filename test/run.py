#!/usr/bin/env python3
"""Works through the sample's queue in the built program."""
import shutil
import sys
from pathlib import Path

sys.dont_write_bytecode = True
from terminal import Terminal

shutil.copytree(Path(__file__).parent.parent / "sample", "house")
DOWN = "\x1b[B"

screen = Terminal("house")
screen.press("", "Blocked by 2 licences")
screen.press(DOWN, "Free. It breaks no promise.")
screen.press("gy", "R-102 is granted.")
screen.quit()
assert "Granted    Canada" in Path("house/offers/R-102.txt").read_text()

# The grant is still there after a restart.
screen = Terminal("house")
screen.press("", "Blocked by 2 licences")
screen.press(DOWN, "Maple Auto was promised sole use")
screen.quit()
