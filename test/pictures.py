#!/usr/bin/env python3
"""Judges the picture and the report of patios that have no `cut` line."""
import random

from helpers.patios import Patio, grid, pack
from helpers.reading import size_of
from helpers.whole_plans import check

orchard = grid(38, 28, lambda x, y: "T" if x % 9 in (4, 5) and y % 9 in (4, 5) else "#")
ring = grid(24, 24, lambda x, y: "#" if 16 < (x - 11.5) ** 2 + (y - 11.5) ** 2 <= 144 else ".")
horseshoe = grid(24, 20, lambda x, y: "." if 8 <= x < 16 and y < 12 else "#")
beds = [  # pits that aren't rectangles, at the edge and inside, on rows of unequal length
    "TTT#########T",
    "T###########TT",
    "####TT########",
    "###TTTT###T#T#",
    "####T#####TTT#",
    " .############",
    "#########",
    "#######TT",
]
ten_sizes = dict.fromkeys(["1x1", "2x1", "3x1", "2x2", "4x1", "3x2", "4x2", "3x3", "4x3", "4x4"], 12)

check("flower beds", Patio(5, None, pack([20, 20, 10, 10]), beds), 0)
check("more sizes than colors", Patio(8, None, ten_sizes, grid(24, 16)), 0)
check("an orchard", Patio(5, None, pack([73, 109, 87, 73]), orchard), 0)
check("a ring", Patio(5, None, pack([30, 45, 36, 30]), ring), 0)
check("no single squares", Patio(6, None, pack([0, 36, 36, 36]), horseshoe), 0)
check("exact stock", Patio(5, None, pack([22, 34, 26, 21]), grid(20, 16)), 0)
check("a fine grid", Patio(30, None, pack([23, 35, 27, 22], unit=6), grid(120, 96)), 0)
check("centimeters", Patio(180, None, pack([0, 60, 60, 60], unit=30), grid(600, 480)), 0)
check("too little stock", Patio(6, None, pack([20, 30, 20, 20]), ring), 1)
suggested = check("several sizes lacking", Patio(6, None, pack([10, 12, 10, 8]), grid(20, 16)), 1)
assert len({size_of(slab) for slab in suggested}) >= 3
check("seams too short", Patio(2, None, pack([30, 40, 30, 30]), grid(20, 16)), 1)
check("a town square", Patio(6, None, pack([1600, 2400, 1900, 1600]), grid(150, 150)), 0)

fixed = [(8, 0, 3, 2), (3, 7, 2, 3), (18, 14, 2, 2)]
check("fixed slabs", Patio(6, None, pack([30, 40, 30, 30]), grid(20, 16), fixed), 0)
assert check("fixed slabs, and some to buy", Patio(6, None, pack([10, 12, 1, 8]), grid(20, 16), fixed), 1)
check("fixed slabs, and seams too short", Patio(2, None, pack([30, 40, 30, 30]), grid(20, 16), fixed), 1)

check("a bare strip of one inch", Patio(72, None, pack(30, unit=12), grid(241, 192)), 1)
check("out of step", Patio(72, None, {"12x12": 3}, ["#" * 18 + "T" + "#" * 18] * 12), 1)
check("small slabs that aren't shown", Patio(72, None, {"1x1": 0, "12x12": 2}, grid(24, 12)), 0, is_relaid=False)
assert check("small slabs that are only suggested", Patio(72, None, {"12x3": 0, "12x12": 2}, grid(27, 12)), 1)
check("no slab is shown", Patio(72, None, {"12x12": 2}, grid(11, 11)), 1)

# Slabs of any size, beside a bare strip, with a pit of one square and one of any shape.
rng = random.Random(1)
for side in [2, 3, 40, 41, 80, 81, 301] + [rng.randint(4, 150) for _ in range(8)]:
    strip, pit_width, pit_height = rng.choice([1, side - 1]), rng.randint(1, side), rng.randint(1, side)
    rows = ["T"] + grid(2 * side + strip, side) + ["." + "T" * pit_width] * pit_height
    check(f"slabs of {side} squares", Patio(side, None, {f"{side}x{side}": 2}, rows), 1)
