#!/usr/bin/env python3
"""Runs the built program, $PROGRAM, on patios with a `cut` line. It reads the pieces back out of the
SVG, and holds them, their labels and the printed lists to the rules."""
import random
import re
from collections import Counter, namedtuple
from itertools import combinations, product

from helpers.judging import check_joints, check_pits, check_rim, check_rulers, check_scale, count_twins
from helpers.patios import Patio, grid, pack
from helpers.reading import SVG, beside, in_squares, labels, marked, offset, pixels
from helpers.reading import read_bare, read_picture, read_scale, rectangles, size_of, squares, with_class
from helpers.running import run

Piece = namedtuple("Piece", "squares is_cut element")


def points(path):
    return [tuple(map(float, point.split())) for point in re.split("[MLZ]", path.get("d")) if point]


def read_piece(element, scale, gap):
    """It's drawn up to `gap` pixels inside its squares."""
    if element.tag == SVG + "rect":
        x, y, width, height = pixels(element, "x", "y", "width", "height")
        place = in_squares((x - gap, y - gap, width + 2 * gap, height + 2 * gap), scale)
        return Piece(set(squares(*place)), False, element)

    corners, drawn = [], points(element)
    gap = min(gap, (min(drawn)[0] + 1e-9) % scale)
    for before, (x, y), after in zip(drawn[-1:] + drawn, drawn, drawn[1:] + drawn):
        x += gap if after[1] > before[1] else -gap
        y += gap if after[0] < before[0] else -gap
        corners.append(in_squares((x, y), scale))
    inside, left = set(), min(corners)[0]
    for (x, y), (_, next_y) in zip(corners, corners[1:] + corners):
        inside ^= set(squares(left, min(y, next_y), x - left, abs(next_y - y)))
    return Piece(inside, True, element)


def bounds(piece):
    xs, ys = zip(*piece.squares)
    return min(xs), min(ys), max(xs) - min(xs) + 1, max(ys) - min(ys) + 1


def sides_of(size):
    return tuple(map(int, size.split("x")))


def check_shape(piece, narrowest):
    reached, edge = set(), {min(piece.squares)}
    while edge:
        reached |= edge
        edge = {other for square in edge for other in beside(*square)} & piece.squares - reached
    assert reached == piece.squares, "a piece is in two parts"
    for axis in (0, 1):
        lines = {}
        for square in piece.squares:
            lines.setdefault(square[axis], []).append(square[1 - axis])
        assert all(max(line) - min(line) + 1 == len(line) >= narrowest for line in lines.values())


def check_sawing(piece, size, mark, scale, paving):
    """A slab of this size leaves just this piece, if it's sawn along the edges that are marked."""
    ends = [in_squares(point, scale) for point in points(mark)]
    sawn = set()
    for (x, y), (end_x, end_y) in map(sorted, zip(ends[::2], ends[1::2])):
        sawn |= {frozenset([(at, y - 1), (at, y)]) for at in range(x, end_x)}
        sawn |= {frozenset([(x - 1, at), (x, at)]) for at in range(y, end_y)}

    edges = [(a, b) for a in piece.squares for b in beside(*a) if b not in piece.squares]
    left, top, columns, rows = bounds(piece)
    assert any(
        sawn == {frozenset([a, b]) for a, b in edges if x <= b[0] < x + width and y <= b[1] < y + height}
        and paving & set(squares(x, y, width, height)) == piece.squares
        for width, height in [sides_of(size), sides_of(size)[::-1]]
        for x in range(left, left + columns - width - 1, -1)
        for y in range(top, top + rows - height - 1, -1)
    ), "no slab leaves this piece"


def cutting_list(pieces, sizes, spares):
    lines, waste = [], 0
    for number, (piece, size) in enumerate(zip(pieces, sizes), 1):
        box, (long, short) = bounds(piece), sides_of(size)
        is_notched, cut_to = len(piece.squares) < box[2] * box[3], size_of(box)
        assert piece.is_cut == (is_notched or cut_to != size)
        if piece.is_cut:
            assert is_notched or not spares.get(cut_to), "a slab is cut to a size that's spare"
            lines.append(f"Slab {number}: {size} to {cut_to}" + ", notched" * is_notched)
            waste += long * short - len(piece.squares)
    total = f"Cut {len(lines):,} slab{'s' * (len(lines) > 1)}, wasting {waste:,} square{'s' * (waste > 1)}:"
    return [total, *lines] if lines else []


def check_foot(picture, listed):
    """The key explains the mark, and the cutting list is below it and on the page."""
    key, *rest = picture.findall(SVG + "g")[2:]
    assert ("sawn edge" in labels(key, None)) == bool(with_class(key, "sawn")) == bool(listed)
    assert [labels(group, None) for group in rest] == ([listed] if listed else [])
    width, height = pixels(picture.getroot(), "width", "height")
    for group in rest:
        (left, top), places = offset(group), [pixels(text, "x", "y") for text in group]
        assert top > offset(key)[1] + int(key[-1].get("y")) and len(set(places)) == len(places)
        assert all(left + x + 8 * len(line) <= width and top + y < height for (x, y), line in zip(places, listed))


def ink(text):
    """The left, top, right and bottom of some lettering, in a wide font."""
    letter_width, height = {"number": (10.5, 11), "size": (6.4, 8), "wanted": (8.4, 9), "ruler": (7, 8)}[text.get("class")]
    (x, y), half = pixels(text, "x", "y"), letter_width * len(text.text) / 2
    return x - half, y - height, x + half, y


def overlap(a, b):
    return a[0] < b[2] and b[0] < a[2] and a[1] < b[3] and b[1] < a[3]


def check_labels(picture, scale, pieces, sizes, missing):
    """Each label is wholly on its piece, or on a tag whose line ends there, and nothing hides it."""
    heading, patio, key, *_ = picture.findall(SVG + "g")
    tags = {}
    for tag, leader in zip(with_class(patio, "tag"), with_class(patio, "leader"), strict=True):
        x, y, width, height = pixels(tag, "x", "y", "width", "height")
        tip, end = points(leader)
        assert x < end[0] < x + width and y < end[1] < y + height
        assert 0 <= offset(patio)[0] + x <= pixels(picture.getroot(), "width")[0] - width
        assert offset(heading)[1] + int(heading[-1].get("y")) < offset(patio)[1] + y < offset(key)[1] - height
        tags[x, y, x + width, y + height] = tip
    assert len(tags) == len(with_class(patio, "tag"))
    inks = [ink(text) for text in patio.iter(SVG + "text")]
    assert not any(overlap(*pair) for boxes in (inks, tags) for pair in combinations(boxes, 2))
    assert all(sum(overlap(tag, each) for each in inks) == 1 for tag in tags)
    assert not any(overlap(tag, tip * 2) for tag in tags for tip in tags.values()), "a tag hides a piece"
    for leader, own in zip(with_class(patio, "leader"), tags):
        (x, y), (end_x, end_y) = points(leader)
        line = [(x + (end_x - x) * i / 50, y + (end_y - y) * i / 50) for i in range(50)]
        assert not any(overlap(tag, at * 2) for tag in tags if tag != own for at in line), "a line meets two tags"

    def owner(text):
        left, top, right, bottom = box = ink(text)
        tips = [tip for tag, tip in tags.items() if overlap(tag, box)]
        under = {(x // scale, y // scale) for x, y in tips or product((left, right), (top, bottom))}
        return next(i for i, piece in enumerate(pieces + missing) if under <= piece.squares)

    numbers = sorted((int(text.text), owner(text)) for text in with_class(patio, "number"))
    assert numbers == [(i + 1, i) for i in range(len(pieces))]
    assert sorted(owner(text) - len(pieces) for text in with_class(patio, "wanted")) == list(range(len(missing)))
    assert all(text.text == sizes[owner(text)] for text in with_class(patio, "size"))


def check(name, patio, seconds=None):
    """Returns the program's output."""
    print(name, flush=True)
    seam, narrowest, stock, rows, fixed, _ = patio
    output = run(patio, seconds)
    report, picture = output.report, read_picture(output.svg)
    _, ground, key, *_ = picture.findall(SVG + "g")
    scale, paving = read_scale(picture, rows), marked(rows, "#")
    pieces = [read_piece(element, scale, 0) for element in with_class(ground, "mortar")]
    missing = [read_piece(element, scale, 3) for element in with_class(ground, "missing")]
    bare = read_bare(picture, scale)
    by_color = dict(zip((swatch.get("fill") for swatch in key.iter(SVG + "rect")), stock))
    sizes = [by_color[element.get("fill")] for element in with_class(ground, "slab")]

    bare_squares = Counter(bare)
    assert Counter(square for piece in pieces for square in piece.squares) + bare_squares == paving
    assert bool(bare) == bool(output.exit_code)
    assert not missing or Counter(square for piece in missing for square in piece.squares) == bare_squares
    assert set(fixed) <= set(rectangles(picture, scale, "mortar", gap=0)), "a fixed slab was moved"
    firsts = [min((y, x) for x, y in piece.squares) for piece in pieces]
    assert firsts == sorted(firsts)
    check_joints([piece.squares for piece in pieces + missing], seam)
    for piece in pieces + missing:
        check_shape(piece, narrowest if piece.is_cut else 1)
    cut = [(piece, size) for piece, size in zip(pieces, sizes) if piece.is_cut]
    for (piece, size), mark in zip(cut, with_class(ground, "sawn"), strict=True):
        check_sawing(piece, size, mark, scale, paving.keys())

    summary, table, *rest = [part.splitlines() for part in report.split("\n\n")]
    laid, wanted = Counter(sizes), Counter(labels(picture, "wanted"))
    spares = {size: n - laid[size] for size, n in stock.items()}
    assert min(spares.values()) >= 0 and not any(spares[size] for size in wanted)
    assert [line.split() for line in table[1:]] == [[s, str(n), str(laid[s]), str(spares[s])] for s, n in stock.items()]
    items = ", ".join(f"{wanted[size]} of {size}" for size in stock if wanted[size])
    assert (summary[-1] == f"More slabs would finish this plan: {items}.") == bool(missing)
    twins = count_twins([piece.squares for piece in pieces], sizes)
    assert not summary[-1].startswith("Relaying") or summary[-1].endswith(f" to {twins:,}.")
    listed = cutting_list(pieces, sizes, spares)
    assert rest == ([listed] if listed else [])

    check_foot(picture, listed)
    check_labels(picture, scale, pieces, sizes, missing)
    check_scale(picture, scale, [(0, 0, *sides_of(size)) for size in laid + wanted])
    check_rulers(picture, scale, rows)
    check_rim(picture, scale, bare)
    check_pits(picture, scale, rows)
    return output


with_pit = grid(246, 187, lambda x, y: "T" if 65 <= x < 95 and 58 <= y < 88 else "#")
for name, rows in [("a pit, in inches", with_pit), ("an inch too wide", grid(241, 192))]:
    for seed in (1, 2, 3):
        report = check(name, Patio(72, 4, pack(30, unit=12), rows, seed=seed), seconds=10).report
        assert report.startswith("Complete") and "Relaying" in report and report.count("\nSlab ") <= 40

circle = grid(150, 150, lambda x, y: "#" if (x - 74.5) ** 2 + (y - 74.5) ** 2 <= 75**2 else ".")
posts = grid(246, 187, lambda x, y: "T" if (x // 5, y // 5) in [(13, 11), (34, 26)] else "#")
assert check("a circle", Patio(72, 1, pack(30, unit=12), circle)).report.startswith("Complete")
assert check("two posts", Patio(72, 3, pack(32, unit=12), posts)).report.startswith("Complete")
assert "More slabs" in check("too little stock", Patio(72, 4, pack(15, unit=12), with_pit)).report

doorstep = (105, 0, 36, 24)
for seed in (1, 2, 3):
    report = check("a doorstep", Patio(72, 4, pack(30, unit=12), with_pit, [doorstep], seed), seconds=10).report
    assert report.startswith("Complete") and "Relaying" in report and report.count("\nSlab ") <= 40

two_doors = Patio(72, 4, pack(30, unit=12), with_pit, [doorstep, (195, 0, 24, 24)])
assert check("two doorsteps out of step", two_doors).report.startswith("UNFINISHED")

# She beds down the whole slabs of an unfinished plan, buys what it suggests, and runs it again.
stock = pack(22, unit=12)
first = check("before buying", Patio(72, 4, stock, with_pit, [doorstep]))
assert "More slabs" in first.report
picture = read_picture(first.svg)
for size in labels(picture, "wanted"):
    stock[size] += 1
bedded = rectangles(picture, read_scale(picture, with_pit), "mortar", gap=0)
assert check("after buying", Patio(72, 4, stock, with_pit, bedded)).report.startswith("Complete")

# Pieces that are far too small for their labels, on every side and in a crowd.
stairs = grid(60, 60, lambda x, y: "#" if x // 3 == y // 3 else ".")
tabs = grid(102, 102, lambda x, y: "#" if (x < 2 or x > 99) and (y < 2 or y > 99) or min(x, y, 101 - x, 101 - y) > 1 else ".")
for name, stock, rows, tag_count in [
    ("tiny steps", {"30x30": 20}, stairs, 20),
    ("tiny steps, and some to buy", {"30x30": 12}, stairs, 20),
    ("tiny corners", {"98x98": 5}, tabs, 4),
]:
    picture = read_picture(check(name, Patio(99, 2, stock, rows)).svg)
    assert len(with_class(picture, "tag")) == tag_count

rng = random.Random(1)
for i in range(30):
    rows = ["#"] + grid(rng.randint(4, 9), rng.randint(3, 7), lambda x, y: rng.choice("#" * 20 + "T."))
    stock = {size: rng.randint(0, 6) for size in ["2x1", "2x2", "3x2", "4x3"]}
    check(f"small patio {i}", Patio(rng.randint(4, 8), rng.randint(1, 2), stock, rows))
