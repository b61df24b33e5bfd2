#!/usr/bin/env python3
"""Judges the picture and the report of patios that have a `cut` line."""
import random

from helpers.cut_plans import check
from helpers.patios import Patio, doorstep, grid, pack, with_pit
from helpers.reading import read_picture, with_class

for name, rows in [("a pit, in inches", with_pit), ("an inch too wide", grid(241, 192))]:
    for seed in (1, 2, 3):
        report = check(name, Patio(72, 4, pack(30, unit=12), rows, seed=seed), seconds=10).report
        assert report.startswith("Complete") and "Relaying" in report and report.count("\nSlab ") <= 40

circle = grid(150, 150, lambda x, y: "#" if (x - 74.5) ** 2 + (y - 74.5) ** 2 <= 75**2 else ".")
posts = grid(246, 187, lambda x, y: "T" if (x // 5, y // 5) in [(13, 11), (34, 26)] else "#")
assert check("a circle", Patio(72, 1, pack(30, unit=12), circle)).report.startswith("Complete")
assert check("two posts", Patio(72, 3, pack(32, unit=12), posts)).report.startswith("Complete")
assert "More slabs" in check("too little stock", Patio(72, 4, pack(15, unit=12), with_pit)).report

for seed in (1, 2, 3):
    report = check("a doorstep", Patio(72, 4, pack(30, unit=12), with_pit, [doorstep], seed), seconds=10).report
    assert report.startswith("Complete") and "Relaying" in report and report.count("\nSlab ") <= 40

two_doors = Patio(72, 4, pack(30, unit=12), with_pit, [doorstep, (195, 0, 24, 24)])
assert check("two doorsteps out of step", two_doors).report.startswith("UNFINISHED")

# Pieces that are far too small for their labels, on every side and in a crowd.
stairs = grid(60, 60, lambda x, y: "#" if x // 3 == y // 3 else ".")
tabs = grid(102, 102, lambda x, y: "#" if (x < 2 or x > 99) and (y < 2 or y > 99) or min(x, y, 101 - x, 101 - y) > 1 else ".")
for name, stock, rows, tag_count in [
    ("tiny steps", {"30x30": 20}, stairs, 20),
    ("tiny steps, and some to buy", {"30x30": 12}, stairs, 20),
    ("tiny corners", {"98x98": 5}, tabs, 4),
]:
    picture = read_picture(check(name, Patio(99, 2, stock, rows)).svg)
    assert len(with_class(picture, "tag")) == tag_count

rng = random.Random(1)
for i in range(30):
    rows = ["#"] + grid(rng.randint(4, 9), rng.randint(3, 7), lambda x, y: rng.choice("#" * 20 + "T."))
    stock = {size: rng.randint(0, 6) for size in ["2x1", "2x2", "3x2", "4x3"]}
    check(f"small patio {i}", Patio(rng.randint(4, 8), rng.randint(1, 2), stock, rows))
