"""Patios for the scripts."""
from collections import namedtuple

# `narrowest` is None if there's no `cut` line. A fixed slab is its x, y, width and height.
Patio = namedtuple("Patio", "seam narrowest stock rows fixed seed", defaults=[(), 1])


def grid(width, height, mark=lambda x, y: "#"):
    return ["".join(mark(x, y) for x in range(width)) for y in range(height)]


def pack(counts, unit=1):
    """A stock of 1x1, 2x1, 2x2 and 3x2 units. `counts` has a count for each, or is one for all."""
    sizes = [f"{long * unit}x{short * unit}" for long, short in [(1, 1), (2, 1), (2, 2), (3, 2)]]
    return dict.fromkeys(sizes, counts) if isinstance(counts, int) else dict(zip(sizes, counts, strict=True))


def on_five_seeds(*patios):
    return [patio._replace(seed=seed) for patio in patios for seed in range(1, 6)]


def file_text(patio):
    lines = [f"seam {patio.seam}", *([f"cut {patio.narrowest}"] if patio.narrowest else [])]
    lines += [f"slab {size} {count}" for size, count in patio.stock.items()]
    lines += [f"lay {width}x{height} at {x + 1},{y + 1}" for x, y, width, height in patio.fixed]
    return "\n".join([*lines, "outline", *patio.rows])


# A patio in inches with a tree pit, and the slab at its door.
with_pit = grid(246, 187, lambda x, y: "T" if 65 <= x < 95 and 58 <= y < 88 else "#")
doorstep = (105, 0, 36, 24)
