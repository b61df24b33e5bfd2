#!/usr/bin/env python3
"""Buys what the built program, $PROGRAM, suggests for small and awkward patios, and expects them to
be finished then, with the first plan's whole slabs fixed and without. The gate doesn't run this, so
after a change to the search, run: stet build -o tmp/patio && PROGRAM=tmp/patio slow/buying.py"""
import os
import random
import sys
from concurrent.futures import ThreadPoolExecutor

sys.path.append(os.path.join(os.path.dirname(__file__), "..", "test"))
from helpers.patios import Patio, grid
from helpers.reading import marked
from helpers.running import expect, run
from helpers.shopping import with_suggested_bought, with_whole_slabs_fixed


def short_of_slabs(seed):
    """An L with narrow arms, where most slabs are cut and so the waste is hard to foresee."""
    rng = random.Random(seed)
    width, height, arm, foot = rng.randint(60, 90), rng.randint(60, 90), rng.randint(15, 35), rng.randint(15, 35)
    rows = grid(width, height, lambda x, y: "#" if x < arm or y < foot else ".")
    sizes = rng.choice([[(12, 12), (18, 12), (18, 18)], [(12, 12), (24, 12), (24, 24)]])
    share = len(marked(rows, "#")) * rng.uniform(1.0, 1.15) / len(sizes)
    stock = {f"{long}x{short}": round(share / (long * short)) for long, short in sizes}
    return Patio(rng.choice([36, 48]), rng.randint(2, 4), stock, rows, seed=seed)


def after_buying(patio):
    output = run(patio)
    bought = with_suggested_bought(patio, output)
    return [bought, with_whole_slabs_fixed(bought, output)] if bought != patio else []


with ThreadPoolExecutor(4) as pool:
    again = sum(pool.map(after_buying, map(short_of_slabs, range(40))), [])
assert len(again) >= 40, "too few patios got a shopping list"
expect("after buying", "Complete", again)
