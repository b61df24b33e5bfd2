#!/usr/bin/env python3
"""Runs the built program, $PROGRAM, on patios that it can't finish. It has to show the unfinished
plan in good time, however many squares a slab covers. The gate doesn't run this, so after a
change to the search, run: stet build -o tmp/patio && PROGRAM=tmp/patio slow/patience.py"""
import os
import random
import sys

sys.path.append(os.path.join(os.path.dirname(__file__), "..", "test"))
from helpers.patios import Patio, grid, pack
from helpers.running import run

PATIENCE = 30  # seconds, which is three times what README.md says is usual


def bare_squares(seam, stock, width, height, narrowest=None, fixed=()):
    print(seam, stock, width, height, narrowest, fixed, flush=True)
    report = run(Patio(seam, narrowest, stock, grid(width, height), fixed), seconds=PATIENCE).report
    assert report.startswith("UNFINISHED"), report
    return int(report.split()[1].replace(",", ""))


# This is a centimeter too wide for its slabs, and little more than that strip is left bare.
assert bare_squares(180, pack(40, unit=30), 601, 480) < 601 * 480 / 100

# Each way to fail, on grids of many sizes. The width is never a whole number of slabs.
rng = random.Random(1)
for seam_in_units, count in [(6, 40), (6, 5), (2, 40), (0.5, 40)]:
    for unit in [rng.randint(20, 30), rng.randint(4, 19)]:
        width, height = 20 * unit + rng.randrange(1, unit), 16 * unit + rng.randrange(unit)
        bare_squares(int(seam_in_units * unit), pack(count, unit), width, height)

# With cuts: too little stock, no stock to waste, seams too short, and slabs too small to cut.
for seam, count, narrowest in [(72, 5, 4), (72, 25, 4), (24, 30, 4), (6, 30, 4), (72, 30, 99)]:
    bare_squares(seam, pack(count, unit=12), 246, 190, narrowest)

# With fixed slabs that are out of step with the edge, and with each other.
bare_squares(72, pack(30, unit=12), 240, 192, fixed=[(103, 0, 36, 24)])
bare_squares(72, pack(30, unit=12), 246, 190, narrowest=4, fixed=[(105, 0, 36, 24), (190, 0, 24, 24)])
