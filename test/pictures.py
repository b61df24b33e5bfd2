#!/usr/bin/env python3
"""Runs the built program, $PROGRAM, and judges what the homeowner gets: it reads the slabs back
out of the SVG, and holds them and the printed spare list to the rules."""
import os
import re
import subprocess
import xml.etree.ElementTree as ElementTree
from collections import Counter

SCALE = 40  # pixels to a square
SVG = "{http://www.w3.org/2000/svg}"


def squares(x, y, width, height):
    return [(x + i, y + j) for i in range(width) for j in range(height)]


def size_of(slab):
    return f"{max(slab[2:])}x{min(slab[2:])}"


def rectangles(picture, css_class):
    """Each one's x, y, width and height in squares, without the gap that's drawn around it."""
    return [
        tuple(round(int(rect.get(name)) / SCALE) for name in ("x", "y", "width", "height"))
        for rect in picture.iter(SVG + "rect")
        if rect.get("class") == css_class
    ]


def labels(picture, css_class):
    return [text.text for text in picture.iter(SVG + "text") if text.get("class") == css_class]


def pixels(element, *names):
    return tuple(int(element.get(name)) for name in names)


def offset(group):
    return tuple(map(int, re.fullmatch(r"translate\((\d+) (\d+)\)", group.get("transform")).groups()))


def marked(rows, mark):
    return Counter((x, y) for y, row in enumerate(rows) for x, each in enumerate(row) if each == mark)


def labeled_squares(picture, css_class):
    texts = [text for text in picture.iter(SVG + "text") if text.get("class") == css_class]
    return [tuple(n // SCALE for n in pixels(text, "x", "y")) for text in texts]


def check_places(picture, rows, slabs, missing):
    """The pits are where the file has them, each label is on its slab, and nothing is cut off."""
    pits = [
        tuple(n / SCALE for n in offset(pit) + pixels(pit.find(SVG + "rect"), "width", "height"))
        for pit in picture.iter(SVG + "g")
        if pit.get("class") == "pit"
    ]
    assert all(n.is_integer() for pit in pits for n in pit)
    assert Counter(square for pit in pits for square in squares(*map(int, pit))) == marked(rows, "T")

    for css_class, owners in [("number", slabs), ("size", slabs), ("wanted", missing)]:
        places = labeled_squares(picture, css_class)
        assert all(place in squares(*slab) for place, slab in zip(places, owners, strict=True))

    columns = max(map(len, rows))
    rulers = list(zip(labels(picture, "ruler"), labeled_squares(picture, "ruler")))
    assert rulers == [(str(x + 1), (x, -1)) for x in range(columns)] + [
        (str(y + 1), (-1, y)) for y in range(len(rows))
    ]

    heading, patio, key = picture.findall(SVG + "g")
    width, height = pixels(picture.getroot(), "width", "height")
    assert offset(heading)[1] + int(heading[-1].get("y")) < offset(patio)[1]
    assert offset(patio)[0] + columns * SCALE <= width
    assert offset(patio)[1] + len(rows) * SCALE <= offset(key)[1]
    assert offset(key)[1] + int(key[-1].get("y")) <= height


def check_visible(picture, is_complete):
    """The lawn is under everything else, and what's unfinished is marked in red."""
    heading, patio, _ = picture.findall(SVG + "g")
    shapes = [shape.get("class") or shape.get("fill") for shape in patio if shape.tag != SVG + "text"]
    assert shapes[0] == "url(#lawn)" and shapes.count("url(#lawn)") == 1
    assert all(shapes[i + 1] == "slab" for i, shape in enumerate(shapes) if shape == "mortar")
    assert "missing" not in shapes or "bare" not in shapes[shapes.index("missing") :]

    style = picture.find(SVG + "style").text
    assert ".bare { fill: url(#hatch);" in style and ".unfinished { fill: #b3160f }" in style
    assert ".missing { fill: none; stroke: #b3160f;" in style
    hatch = picture.find(f".//{SVG}pattern[@id='hatch']")
    assert [stripe.get("fill") for stripe in hatch] == ["#fff", "#ec8f88"]
    assert ("unfinished" in heading[0].get("class").split()) != is_complete


def check_key(picture, stock, laid, is_complete):
    """The key has every size, and each slab has the color that the key gives its size."""
    key = picture.findall(SVG + "g")[-1]
    lines = [f"{size}: lay {laid[size]} of {n}, leaving {n - laid[size]} spare" for size, n in stock.items()]
    assert labels(key, None) == lines + ([] if is_complete else ["unfinished"])
    for swatch, text in zip(key.iter(SVG + "rect"), key.iter(SVG + "text"), strict=True):
        top, height = pixels(swatch, "y", "height")
        assert top < int(text.get("y")) < top + height

    fills = [swatch.get("fill") for swatch in key.iter(SVG + "rect")]
    assert fills[len(stock) :] == ([] if is_complete else ["url(#hatch)"])
    colors = dict(zip(stock, fills))
    assert len(set(colors.values())) == min(len(stock), 8)
    painted = [rect.get("fill") for rect in picture.iter(SVG + "rect") if rect.get("class") == "slab"]
    assert painted == [colors[size] for size in labels(picture, "size")]


def check_heading(picture, summary, seam, slabs, bare):
    """The picture is headed by what was printed, and its figures are those of the drawing."""
    headline, *advice = [line for line in summary.splitlines() if not line.startswith("Relaying")]
    area = len(bare) + sum(width * height for _, _, width, height in slabs)
    if bare:
        assert headline == f"UNFINISHED: {len(bare):,} of {area:,} squares left bare"
    else:
        assert headline == f"Complete: {area:,} squares paved with {len(slabs):,} slabs"
    assert bool(advice) == bool(bare)
    promise = f"No four-corner joints, and no seam longer than {seam} squares."
    assert [text.text for text in picture.find(SVG + "g")] == [headline, promise, *advice]


def check_joints(slabs, limit):
    corners = Counter(
        corner for x, y, w, h in slabs for corner in [(x, y), (x + w, y), (x, y + h), (x + w, y + h)]
    )
    assert max(corners.values()) < 4, "four slabs share a corner"

    owners = {square: slab for slab in slabs for square in squares(*slab)}
    for dx, dy in [(1, 0), (0, 1)]:
        joints = {(x, y) for (x, y), slab in owners.items() if owners.get((x - dy, y - dx), slab) != slab}
        for x, y in joints:
            assert not all((x + i * dx, y + i * dy) in joints for i in range(limit + 1)), "a long seam"


def check_shopping_list(lines, picture, missing, spares):
    """The line that she'd take to the yard names just the outlined slabs."""
    assert labels(picture, "wanted") == [size_of(slab) for slab in missing]
    wanted = Counter(size_of(slab) for slab in missing)
    assert all(spares[size] == 0 for size in wanted), "she's told to buy a size that she has spare"
    items = ", ".join(f"{wanted[size]} of {size}" for size in spares if wanted[size])
    expected = [f"More slabs would finish this plan: {items}."] if missing else []
    assert [line for line in lines if line.startswith("More")] == expected
    assert [note for note in labels(picture, None) if note.startswith("More")] == expected


def count_twins(slabs):
    owners = {square: slab for slab in slabs for square in squares(*slab)}
    pairs = {
        frozenset([slab, owners[neighbor]])
        for (x, y), slab in owners.items()
        for neighbor in [(x + 1, y), (x, y + 1)]
        if owners.get(neighbor, slab) != slab and size_of(owners[neighbor]) == size_of(slab)
    }
    return len(pairs)


def check_relaying(line, slabs):
    """The saved plan is the relaid one, and has as few touching pairs as the line says."""
    figures = re.fullmatch(r"Relaying cut touching pairs of one size from ([\d,]+) to ([\d,]+)\.", line)
    before, after = (int(figure.replace(",", "")) for figure in figures.groups())
    assert after == count_twins(slabs)
    assert after <= before * 2 / 3, "the clusters weren't broken up"


def check(name, seam, stock, rows, exit_code):
    print(name, flush=True)
    with open("patio.txt", "w") as file:
        pallets = [f"slab {size} {count}" for size, count in stock.items()]
        file.write("\n".join([f"seam {seam}", *pallets, "outline", *rows]))

    run = subprocess.run([os.environ["PROGRAM"], "patio.txt", "plan.svg"], capture_output=True, text=True)
    assert (run.returncode, run.stderr) == (exit_code, ""), run
    picture = ElementTree.parse("plan.svg")
    slabs, bare, missing = (rectangles(picture, each) for each in ("slab", "bare", "missing"))

    paving = marked(rows, "#")
    assert Counter(square for each in slabs + bare for square in squares(*each)) == paving
    assert bool(bare) == bool(exit_code) == run.stdout.startswith("UNFINISHED")
    assert labels(picture, "number") == [str(i + 1) for i in range(len(slabs))]
    assert labels(picture, "size") == [size_of(slab) for slab in slabs]
    assert slabs == sorted(slabs, key=lambda slab: (slab[1], slab[0]))
    check_joints(slabs + missing, seam)
    if missing:
        assert Counter(square for each in slabs + missing for square in squares(*each)) == paving

    laid = Counter(size_of(slab) for slab in slabs)
    assert laid <= Counter(stock), "more slabs than are in stock"
    table = [line.split() for line in run.stdout.split("\n\n")[1].splitlines()[1:]]
    assert table == [[size, str(n), str(laid[size]), str(n - laid[size])] for size, n in stock.items()]
    spares = {size: n - laid[size] for size, n in stock.items()}
    check_shopping_list(run.stdout.splitlines(), picture, missing, spares)
    check_heading(picture, run.stdout.split("\n\n")[0], seam, slabs, bare)
    check_places(picture, rows, slabs, missing)
    check_visible(picture, not bare)
    check_key(picture, stock, laid, not bare)
    if not bare:
        check_relaying(run.stdout.splitlines()[1], slabs)
    return missing


def pack(*counts):
    return dict(zip(["1x1", "2x1", "2x2", "3x2"], counts))


def grid(width, height, mark=lambda x, y: "#"):
    return ["".join(mark(x, y) for x in range(width)) for y in range(height)]


orchard = grid(38, 28, lambda x, y: "T" if x % 9 in (4, 5) and y % 9 in (4, 5) else "#")
ring = grid(24, 24, lambda x, y: "#" if 16 < (x - 11.5) ** 2 + (y - 11.5) ** 2 <= 144 else ".")
horseshoe = grid(24, 20, lambda x, y: "." if 8 <= x < 16 and y < 12 else "#")
beds = [  # pits that aren't rectangles, at the edge and inside, on rows of unequal length
    "TTT#########T",
    "T###########TT",
    "####TT########",
    "###TTTT###T#T#",
    "####T#####TTT#",
    " .############",
    "#########",
    "#######TT",
]
ten_sizes = dict.fromkeys(["1x1", "2x1", "3x1", "2x2", "4x1", "3x2", "4x2", "3x3", "4x3", "4x4"], 12)

check("flower beds", 5, pack(20, 20, 10, 10), beds, 0)
check("more sizes than colors", 8, ten_sizes, grid(24, 16), 0)
check("an orchard", 5, pack(73, 109, 87, 73), orchard, 0)
check("a ring", 5, pack(30, 45, 36, 30), ring, 0)
check("no single squares", 6, pack(0, 36, 36, 36), horseshoe, 0)
check("exact stock", 5, pack(22, 34, 26, 21), grid(20, 16), 0)
check("a fine grid", 30, {"6x6": 23, "12x6": 35, "12x12": 27, "18x12": 22}, grid(120, 96), 0)
check("centimeters", 180, {"30x30": 0, "60x30": 60, "60x60": 60, "90x60": 60}, grid(600, 480), 0)
check("too little stock", 6, pack(20, 30, 20, 20), ring, 1)
missing = check("several sizes lacking", 6, pack(10, 12, 10, 8), grid(20, 16), 1)
assert len({size_of(slab) for slab in missing}) >= 3
check("seams too short", 2, pack(30, 40, 30, 30), grid(20, 16), 1)
check("a town square", 6, pack(1600, 2400, 1900, 1600), grid(150, 150), 0)
