#!/usr/bin/env python3
"""Runs the built program, $PROGRAM, and judges what the homeowner gets: it reads the slabs back
out of the SVG, and holds them and the printed spare list to the rules."""
import random
import re
from collections import Counter

from helpers.judging import check_joints, check_pits, check_rim, check_rulers, check_scale, count_twins
from helpers.patios import Patio, grid, pack
from helpers.reading import SVG, label_places, labels, marked, offset, pixels
from helpers.reading import read_bare, read_picture, read_scale, rectangles, size_of, squares
from helpers.running import run


def check_places(picture, scale, rows, slabs, missing):
    """Each label is on its slab, and nothing is cut off."""
    for css_class, owners in [("number", slabs), ("size", slabs), ("wanted", missing)]:
        places = [(x // scale, y // scale) for x, y in label_places(picture, css_class)]
        assert all(place in squares(*slab) for place, slab in zip(places, owners, strict=True))

    columns = max(map(len, rows))
    heading, patio, key = picture.findall(SVG + "g")
    width, height = pixels(picture.getroot(), "width", "height")
    assert offset(heading)[1] + int(heading[-1].get("y")) < offset(patio)[1]
    assert offset(patio)[0] + columns * scale <= width
    assert offset(patio)[1] + len(rows) * scale <= offset(key)[1]
    assert offset(key)[1] + int(key[-1].get("y")) <= height


def check_visible(picture, is_complete):
    """The lawn is under everything else, and what's unfinished is marked in red."""
    heading, patio, _ = picture.findall(SVG + "g")
    shapes = [shape.get("class") or shape.get("fill") for shape in patio if shape.tag != SVG + "text"]
    assert shapes[0] == "url(#lawn)" and shapes.count("url(#lawn)") == 1
    assert all(shapes[i + 1] == "slab" for i, shape in enumerate(shapes) if shape == "mortar")
    assert "missing" not in shapes or "bare" not in shapes[shapes.index("missing") :]

    style = picture.find(SVG + "style").text
    assert ".bare { fill: url(#hatch);" in style and ".unfinished { fill: #b3160f }" in style
    assert ".missing { fill: none; stroke: #b3160f;" in style
    hatch = picture.find(f".//{SVG}pattern[@id='hatch']")
    assert [stripe.get("fill") for stripe in hatch] == ["#fff", "#ec8f88"]
    assert ("unfinished" in heading[0].get("class").split()) != is_complete


def check_key(picture, stock, laid, is_complete):
    """The key has every size, and each slab has the color that the key gives its size."""
    key = picture.findall(SVG + "g")[-1]
    lines = [f"{size}: lay {laid[size]} of {n}, leaving {n - laid[size]} spare" for size, n in stock.items()]
    assert labels(key, None) == lines + ([] if is_complete else ["unfinished"])
    for swatch, text in zip(key.iter(SVG + "rect"), key.iter(SVG + "text"), strict=True):
        top, height = pixels(swatch, "y", "height")
        assert top < int(text.get("y")) < top + height

    fills = [swatch.get("fill") for swatch in key.iter(SVG + "rect")]
    assert fills[len(stock) :] == ([] if is_complete else ["url(#hatch)"])
    colors = dict(zip(stock, fills))
    assert len(set(colors.values())) == min(len(stock), 8)
    painted = [rect.get("fill") for rect in picture.iter(SVG + "rect") if rect.get("class") == "slab"]
    assert painted == [colors[size] for size in labels(picture, "size")]


def check_heading(picture, summary, seam, slabs, bare):
    """The picture is headed by what was printed, and its figures are those of the drawing."""
    headline, *advice = [line for line in summary.splitlines() if not line.startswith("Relaying")]
    area = len(bare) + sum(width * height for _, _, width, height in slabs)
    if bare:
        assert headline == f"UNFINISHED: {len(bare):,} of {area:,} squares left bare"
    else:
        assert headline == f"Complete: {area:,} squares paved with {len(slabs):,} slabs"
    assert bool(advice) == bool(bare)
    promise = f"No four-corner joints, and no seam longer than {seam} squares."
    assert [text.text for text in picture.find(SVG + "g")] == [headline, promise, *advice]


def check_shopping_list(lines, picture, missing, spares):
    """The line that she'd take to the yard names just the outlined slabs."""
    assert labels(picture, "wanted") == [size_of(slab) for slab in missing]
    wanted = Counter(size_of(slab) for slab in missing)
    assert all(spares[size] == 0 for size in wanted), "she's told to buy a size that she has spare"
    items = ", ".join(f"{wanted[size]} of {size}" for size in spares if wanted[size])
    expected = [f"More slabs would finish this plan: {items}."] if missing else []
    assert [line for line in lines if line.startswith("More")] == expected
    assert [note for note in labels(picture, None) if note.startswith("More")] == expected


def check_relaying(line, slabs):
    """The saved plan is the relaid one, and has as few touching pairs as the line says."""
    figures = re.fullmatch(r"Relaying cut touching pairs of one size from ([\d,]+) to ([\d,]+)\.", line)
    before, after = (int(figure.replace(",", "")) for figure in figures.groups())
    assert after == count_twins([squares(*slab) for slab in slabs], [size_of(slab) for slab in slabs])
    assert after <= before * 2 / 3, "the clusters weren't broken up"


def check(name, patio, exit_code, is_relaid=True):
    """Returns the suggested slabs."""
    print(name, flush=True)
    seam, _, stock, rows, fixed, _ = patio
    output = run(patio)
    assert output.exit_code == exit_code, output.report
    report, picture = output.report, read_picture(output.svg)
    scale = read_scale(picture, rows)
    slabs = rectangles(picture, scale, "slab", gap=2)
    bare = read_bare(picture, scale)
    missing = rectangles(picture, scale, "missing", gap=3)
    assert rectangles(picture, scale, "mortar", gap=0) == slabs
    assert set(fixed) <= set(slabs), "a fixed slab was moved"

    paving = marked(rows, "#")
    assert Counter(square for each in slabs for square in squares(*each)) + Counter(bare) == paving
    assert bool(bare) == bool(exit_code) == report.startswith("UNFINISHED")
    assert labels(picture, "number") == [str(i + 1) for i in range(len(slabs))]
    assert labels(picture, "size") == [size_of(slab) for slab in slabs]
    assert slabs == sorted(slabs, key=lambda slab: (slab[1], slab[0]))
    check_joints([squares(*slab) for slab in slabs + missing], seam)
    if missing:
        assert Counter(square for each in slabs + missing for square in squares(*each)) == paving

    laid = Counter(size_of(slab) for slab in slabs)
    assert laid <= Counter(stock), "more slabs than are in stock"
    table = [line.split() for line in report.split("\n\n")[1].splitlines()[1:]]
    assert table == [[size, str(n), str(laid[size]), str(n - laid[size])] for size, n in stock.items()]
    spares = {size: n - laid[size] for size, n in stock.items()}
    check_shopping_list(report.splitlines(), picture, missing, spares)
    check_heading(picture, report.split("\n\n")[0], seam, slabs, bare)
    check_scale(picture, scale, slabs + missing)
    check_rulers(picture, scale, rows)
    check_rim(picture, scale, bare)
    check_pits(picture, scale, rows)
    check_places(picture, scale, rows, slabs, missing)
    check_visible(picture, not bare)
    check_key(picture, stock, laid, not bare)
    if is_relaid and not bare:
        check_relaying(report.splitlines()[1], slabs)
    return missing


def check_file_size(name, patio):
    """For an unfinished patio that has too many squares to judge one by one."""
    print(name, flush=True)
    output = run(patio)
    assert len(output.svg) < 1_000_000, f"the picture has {len(output.svg):,} bytes"
    picture = read_picture(output.svg)
    blocks = rectangles(picture, read_scale(picture, patio.rows), "bare", gap=0)
    assert output.report.startswith(f"UNFINISHED: {sum(width * height for _, _, width, height in blocks):,} of")


orchard = grid(38, 28, lambda x, y: "T" if x % 9 in (4, 5) and y % 9 in (4, 5) else "#")
ring = grid(24, 24, lambda x, y: "#" if 16 < (x - 11.5) ** 2 + (y - 11.5) ** 2 <= 144 else ".")
horseshoe = grid(24, 20, lambda x, y: "." if 8 <= x < 16 and y < 12 else "#")
beds = [  # pits that aren't rectangles, at the edge and inside, on rows of unequal length
    "TTT#########T",
    "T###########TT",
    "####TT########",
    "###TTTT###T#T#",
    "####T#####TTT#",
    " .############",
    "#########",
    "#######TT",
]
ten_sizes = dict.fromkeys(["1x1", "2x1", "3x1", "2x2", "4x1", "3x2", "4x2", "3x3", "4x3", "4x4"], 12)

check("flower beds", Patio(5, None, pack([20, 20, 10, 10]), beds), 0)
check("more sizes than colors", Patio(8, None, ten_sizes, grid(24, 16)), 0)
check("an orchard", Patio(5, None, pack([73, 109, 87, 73]), orchard), 0)
check("a ring", Patio(5, None, pack([30, 45, 36, 30]), ring), 0)
check("no single squares", Patio(6, None, pack([0, 36, 36, 36]), horseshoe), 0)
check("exact stock", Patio(5, None, pack([22, 34, 26, 21]), grid(20, 16)), 0)
check("a fine grid", Patio(30, None, pack([23, 35, 27, 22], unit=6), grid(120, 96)), 0)
check("centimeters", Patio(180, None, pack([0, 60, 60, 60], unit=30), grid(600, 480)), 0)
check("too little stock", Patio(6, None, pack([20, 30, 20, 20]), ring), 1)
missing = check("several sizes lacking", Patio(6, None, pack([10, 12, 10, 8]), grid(20, 16)), 1)
assert len({size_of(slab) for slab in missing}) >= 3
check("seams too short", Patio(2, None, pack([30, 40, 30, 30]), grid(20, 16)), 1)
check("a town square", Patio(6, None, pack([1600, 2400, 1900, 1600]), grid(150, 150)), 0)

fixed = [(8, 0, 3, 2), (3, 7, 2, 3), (18, 14, 2, 2)]
check("fixed slabs", Patio(6, None, pack([30, 40, 30, 30]), grid(20, 16), fixed), 0)
assert check("fixed slabs, and some to buy", Patio(6, None, pack([10, 12, 1, 8]), grid(20, 16), fixed), 1)
check("fixed slabs, and seams too short", Patio(2, None, pack([30, 40, 30, 30]), grid(20, 16), fixed), 1)

check("a bare strip of one inch", Patio(72, None, pack(30, unit=12), grid(241, 192)), 1)
check("out of step", Patio(72, None, {"12x12": 3}, ["#" * 18 + "T" + "#" * 18] * 12), 1)
check("small slabs that aren't shown", Patio(72, None, {"1x1": 0, "12x12": 2}, grid(24, 12)), 0, is_relaid=False)
assert check("small slabs that are only suggested", Patio(72, None, {"12x3": 0, "12x12": 2}, grid(27, 12)), 1)
check("no slab is shown", Patio(72, None, {"12x12": 2}, grid(11, 11)), 1)

check_file_size("an unfinished plan in millimeters", Patio(1800, 100, pack(3, unit=300), grid(3130, 2470)))

# Slabs of any size, beside a bare strip, with a pit of one square and one of any shape.
rng = random.Random(1)
for side in [2, 3, 40, 41, 80, 81, 301] + [rng.randint(4, 150) for _ in range(8)]:
    strip, pit_width, pit_height = rng.choice([1, side - 1]), rng.randint(1, side), rng.randint(1, side)
    rows = ["T"] + grid(2 * side + strip, side) + ["." + "T" * pit_width] * pit_height
    check(f"slabs of {side} squares", Patio(side, None, {f"{side}x{side}": 2}, rows), 1)
