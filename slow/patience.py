#!/usr/bin/env python3
"""Runs the built program, $PROGRAM, on patios that it can't finish. It has to show the unfinished
plan in good time, however many squares a slab covers. The gate doesn't run this, so after a
change to the search, run: stet build -o tmp/patio && PROGRAM=tmp/patio slow/patience.py"""
import os
import random
import subprocess

PATIENCE = 30  # seconds, which is three times what README.md says is usual


def bare_squares(seam, stock, width, height, more_lines=""):
    print(seam, stock, width, height, more_lines, flush=True)
    pallets = [f"slab {size} {count}" for size, count in stock.items()]
    patio = "\n".join([f"seam {seam}", more_lines, *pallets, "outline", *["#" * width] * height])
    command = [os.environ["PROGRAM"], "/dev/stdin", "/dev/null"]
    run = subprocess.run(command, input=patio, capture_output=True, text=True, timeout=PATIENCE)
    assert (run.returncode, run.stderr) == (1, "") and run.stdout.startswith("UNFINISHED"), run
    return int(run.stdout.split()[1].replace(",", ""))


def pack(unit, count):
    return {f"{long * unit}x{short * unit}": count for long, short in [(1, 1), (2, 1), (2, 2), (3, 2)]}


# This is a centimeter too wide for its slabs, and little more than that strip is left bare.
assert bare_squares(180, pack(30, 40), 601, 480) < 601 * 480 / 100

# Each way to fail, on grids of many sizes. The width is never a whole number of slabs.
rng = random.Random(1)
for seam_in_units, count in [(6, 40), (6, 5), (2, 40), (0.5, 40)]:
    for unit in [rng.randint(20, 30), rng.randint(4, 19)]:
        width, height = 20 * unit + rng.randrange(1, unit), 16 * unit + rng.randrange(unit)
        bare_squares(int(seam_in_units * unit), pack(unit, count), width, height)

# With cuts: too little stock, no stock to waste, seams too short, and slabs too small to cut.
for seam, count, narrowest in [(72, 5, 4), (72, 25, 4), (24, 30, 4), (6, 30, 4), (72, 30, 99)]:
    bare_squares(seam, pack(12, count), 246, 190, f"cut {narrowest}")

# With fixed slabs that are out of step with the edge, and with each other.
bare_squares(72, pack(12, 30), 240, 192, "lay 36x24 at 104,1")
bare_squares(72, pack(12, 30), 246, 190, "cut 4\nlay 36x24 at 106,1\nlay 24x24 at 191,1")
