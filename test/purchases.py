#!/usr/bin/env python3
"""What the homeowner is told to buy, on patios that are too large for the tests in src/."""
import random

from helpers.patios import Patio, grid, on_five_seeds, pack
from helpers.running import expect, run

pavers = dict.fromkeys(["1x1", "2x1", "2x2"], 1000)
sixes = dict.fromkeys(["6x6", "12x6", "12x12"], 400)
terrace = grid(246, 187)

expect("one large slab among small ones", "Complete", on_five_seeds(
    Patio(12, None, pavers | {"9x6": 1}, grid(60, 45), [(10, 0, 9, 6)]),
    Patio(12, None, pavers | {"9x6": 1}, grid(60, 45)),
    Patio(48, 2, sixes | {"36x24": 1}, terrace),
    Patio(48, 2, sixes | {"36x24": 0}, terrace),
    Patio(48, 2, {"6x6": 5000, "9x6": 5000, "36x24": 1}, terrace, [(105, 0, 36, 24)]),
))

# An easy patio stays easy, whatever large slabs are listed beside its small ones.
rng = random.Random(1)
easy, with_large = [], []
for i in range(12):
    unit, narrowest = [(1, None), (6, 2)][i % 2]
    seam, sizes = rng.randint(7, 12), rng.choice([[(1, 1), (2, 1), (2, 2)], [(2, 1), (2, 2), (3, 2)]])
    stock = {f"{long * unit}x{short * unit}": 1000 for long, short in sizes}
    rows = grid(2 * rng.randint(20 * unit, 30 * unit), rng.randint(32 * unit, 45 * unit))
    easy.append(Patio(seam * unit, narrowest, stock, rows, seed=i))

    large = [(rng.randint(6, seam) * unit, rng.randint(3, 6) * unit, rng.randint(0, 3)) for _ in range(1 + i % 3)]
    long, short, count = large[-1]
    fixed = [(10 * unit, 0, long, short)] if count and rng.random() < 0.5 else []
    with_large.append(easy[-1]._replace(stock=stock | {f"{a}x{b}": n for a, b, n in large}, fixed=fixed))
expect("easy patios", "Complete", easy)
expect("the same, with a few large slabs", "Complete", with_large)

stock = {"12x12": 213, "24x12": 152, "24x24": 163, "72x36": 2}
awkward = [Patio(72, 4, stock, grid(202, 181), [(36, 0, 24, 24)], seed) for seed in (1, 12)]
expect("large slabs that an awkward edge needs", "Complete", awkward)

shopping_list = "More slabs would finish this plan"
expect("one odd slab, and too few of the rest", shopping_list, on_five_seeds(
    Patio(72, 4, pack(20, unit=12) | {"17x17": 1}, terrace),
    Patio(72, 4, pack(20, unit=12) | {"30x20": 1}, terrace),
    Patio(72, None, pack(20, unit=12) | {"23x11": 1}, grid(240, 192)),
))

# A patio that gets a shopping list still gets one, whatever odd slabs are listed too.
rng = random.Random(2)
short, with_odd = [], []
for i in range(12):
    narrowest, step = [(None, 12), (4, 1)][i % 2]
    rows = grid(rng.randrange(144, 217, step), rng.randrange(120, 169, step))
    short.append(Patio(72, narrowest, pack(rng.randint(1, 6), unit=12), rows, seed=i))
    odd = {f"{rng.randint(15, 31)}x{rng.choice([7, 10, 11, 14, 15])}": rng.randint(0, 3) for _ in range(1 + i % 3)}
    with_odd.append(short[-1]._replace(stock=short[-1].stock | odd))
expect("too few slabs", shopping_list, short)
expect("the same, with a few odd slabs", shopping_list, with_odd)

recessed = ["." * 96 + "#" * 36] * 7 + grid(240, 192)
doorstep = Patio(72, None, pack(10, unit=12) | {"36x19": 1}, recessed, [(96, 0, 36, 19)])
expect("an odd doorstep, and too few of the rest", shopping_list, on_five_seeds(doorstep))

expect("a spare that makes the last piece", "Complete", [Patio(72, 4, pack(10, unit=12) | {"24x8": 4}, grid(144, 127))])
print("spares that make the strips along an edge", flush=True)
strips = run(Patio(72, 4, pack(14, unit=12) | {"24x11": 10}, grid(249, 103))).report
assert ["24x11", "10", "0", "10"] not in map(str.split, strips.splitlines()), strips
