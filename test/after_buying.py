#!/usr/bin/env python3
"""The homeowner has bought just what a plan suggested, and runs the program again."""
from helpers.cut_plans import check
from helpers.patios import Patio, doorstep, grid, on_five_seeds, pack, with_pit
from helpers.running import expect
from helpers.shopping import with_suggested_bought, with_whole_slabs_fixed

ell = ["." * 59 + "#" * 19] * 58 + grid(78, 26)
expect("one more slab", "Complete", on_five_seeds(Patio(36, 2, {"12x12": 9, "18x12": 8, "18x18": 2}, ell)))

pits = [(62, 75, 36, 52), (46, 68, 82, 104), (71, 75, 140, 155)]
rows = grid(75, 175, lambda x, y: "T" if any(a <= x < b and c <= y < d for a, b, c, d in pits) else "#")
bedded = [
    (23, 11, 24, 24), (47, 11, 12, 12), (11, 35, 24, 12), (35, 35, 12, 24), (23, 47, 12, 12),
    (47, 104, 12, 12), (47, 116, 12, 24), (11, 119, 24, 12), (23, 131, 24, 24),
]
stock = pack(7, unit=12) | {"12x12": 11, "24x12": 10}
expect("the first plan's whole slabs are fixed", "Complete", [Patio(72, 4, stock, rows, bedded)])

# She beds down the whole slabs of an unfinished plan, buys what it suggests, and runs it again.
short = Patio(72, 4, pack(22, unit=12), with_pit, [doorstep])
first = check("before buying", short)
assert "More slabs" in first.report
again = with_whole_slabs_fixed(with_suggested_bought(short, first), first)
assert check("after buying", again).report.startswith("Complete")
