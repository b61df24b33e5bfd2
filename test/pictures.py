#!/usr/bin/env python3
"""Runs the built program, $PROGRAM, and judges what the homeowner gets: it reads the slabs back
out of the SVG, and holds them and the printed spare list to the rules."""
import os
import re
import subprocess
import xml.etree.ElementTree as ElementTree
from collections import Counter

SCALE = 40  # pixels to a square
SVG = "{http://www.w3.org/2000/svg}"


def squares(x, y, width, height):
    return [(x + i, y + j) for i in range(width) for j in range(height)]


def size_of(slab):
    return f"{max(slab[2:])}x{min(slab[2:])}"


def rectangles(picture, css_class):
    """Each one's x, y, width and height in squares, without the gap that's drawn around it."""
    return [
        tuple(round(int(rect.get(name)) / SCALE) for name in ("x", "y", "width", "height"))
        for rect in picture.iter(SVG + "rect")
        if rect.get("class") == css_class
    ]


def labels(picture, css_class):
    return [text.text for text in picture.iter(SVG + "text") if text.get("class") == css_class]


def check_joints(slabs, limit):
    corners = Counter(
        corner for x, y, w, h in slabs for corner in [(x, y), (x + w, y), (x, y + h), (x + w, y + h)]
    )
    assert max(corners.values()) < 4, "four slabs share a corner"

    owners = {square: slab for slab in slabs for square in squares(*slab)}
    for dx, dy in [(1, 0), (0, 1)]:
        joints = {(x, y) for (x, y), slab in owners.items() if owners.get((x - dy, y - dx), slab) != slab}
        for x, y in joints:
            assert not all((x + i * dx, y + i * dy) in joints for i in range(limit + 1)), "a long seam"


def check_shopping_list(lines, picture, missing, spares):
    """The line that she'd take to the yard names just the outlined slabs."""
    assert labels(picture, "wanted") == [size_of(slab) for slab in missing]
    wanted = Counter(size_of(slab) for slab in missing)
    assert all(spares[size] == 0 for size in wanted), "she's told to buy a size that she has spare"
    items = ", ".join(f"{wanted[size]} of {size}" for size in spares if wanted[size])
    expected = [f"More slabs would finish this plan: {items}."] if missing else []
    assert [line for line in lines if line.startswith("More")] == expected
    assert [note for note in labels(picture, None) if note.startswith("More")] == expected


def count_twins(slabs):
    owners = {square: slab for slab in slabs for square in squares(*slab)}
    pairs = {
        frozenset([slab, owners[neighbor]])
        for (x, y), slab in owners.items()
        for neighbor in [(x + 1, y), (x, y + 1)]
        if owners.get(neighbor, slab) != slab and size_of(owners[neighbor]) == size_of(slab)
    }
    return len(pairs)


def check_relaying(line, slabs):
    """The saved plan is the relaid one, and has as few touching pairs as the line says."""
    figures = re.fullmatch(r"Relaying cut touching pairs of one size from ([\d,]+) to ([\d,]+)\.", line)
    before, after = (int(figure.replace(",", "")) for figure in figures.groups())
    assert after == count_twins(slabs)
    assert after <= before * 2 / 3, "the clusters weren't broken up"


def check(name, seam, stock, rows, exit_code):
    print(name, flush=True)
    with open("patio.txt", "w") as file:
        pallets = [f"slab {size} {count}" for size, count in stock.items()]
        file.write("\n".join([f"seam {seam}", *pallets, "outline", *rows]))

    run = subprocess.run([os.environ["PROGRAM"], "patio.txt", "plan.svg"], capture_output=True, text=True)
    assert (run.returncode, run.stderr) == (exit_code, ""), run
    picture = ElementTree.parse("plan.svg")
    slabs, bare, missing = (rectangles(picture, each) for each in ("slab", "bare", "missing"))

    paving = Counter((x, y) for y, row in enumerate(rows) for x, mark in enumerate(row) if mark == "#")
    assert Counter(square for each in slabs + bare for square in squares(*each)) == paving
    assert bool(bare) == bool(exit_code) == run.stdout.startswith("UNFINISHED")
    assert labels(picture, "number") == [str(i + 1) for i in range(len(slabs))]
    assert labels(picture, "size") == [size_of(slab) for slab in slabs]
    assert slabs == sorted(slabs, key=lambda slab: (slab[1], slab[0]))
    check_joints(slabs + missing, seam)
    if missing:
        assert Counter(square for each in slabs + missing for square in squares(*each)) == paving

    laid = Counter(size_of(slab) for slab in slabs)
    assert laid <= Counter(stock), "more slabs than are in stock"
    table = [line.split() for line in run.stdout.split("\n\n")[1].splitlines()[1:]]
    assert table == [[size, str(n), str(laid[size]), str(n - laid[size])] for size, n in stock.items()]
    spares = {size: n - laid[size] for size, n in stock.items()}
    check_shopping_list(run.stdout.splitlines(), picture, missing, spares)
    if not bare:
        check_relaying(run.stdout.splitlines()[1], slabs)
    return missing


def pack(*counts):
    return dict(zip(["1x1", "2x1", "2x2", "3x2"], counts))


def grid(width, height, mark=lambda x, y: "#"):
    return ["".join(mark(x, y) for x in range(width)) for y in range(height)]


orchard = grid(38, 28, lambda x, y: "T" if x % 9 in (4, 5) and y % 9 in (4, 5) else "#")
ring = grid(24, 24, lambda x, y: "#" if 16 < (x - 11.5) ** 2 + (y - 11.5) ** 2 <= 144 else ".")
horseshoe = grid(24, 20, lambda x, y: "." if 8 <= x < 16 and y < 12 else "#")

check("an orchard", 5, pack(73, 109, 87, 73), orchard, 0)
check("a ring", 5, pack(30, 45, 36, 30), ring, 0)
check("no single squares", 6, pack(0, 36, 36, 36), horseshoe, 0)
check("exact stock", 5, pack(22, 34, 26, 21), grid(20, 16), 0)
check("a fine grid", 30, {"6x6": 23, "12x6": 35, "12x12": 27, "18x12": 22}, grid(120, 96), 0)
check("too little stock", 6, pack(20, 30, 20, 20), ring, 1)
missing = check("several sizes lacking", 6, pack(10, 12, 10, 8), grid(20, 16), 1)
assert len({size_of(slab) for slab in missing}) >= 3
check("seams too short", 2, pack(30, 40, 30, 30), grid(20, 16), 1)
check("a town square", 6, pack(1600, 2400, 1900, 1600), grid(150, 150), 0)
