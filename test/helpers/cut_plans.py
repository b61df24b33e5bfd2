"""Judges a plan that may have cuts. It reads the pieces back out of the SVG, and holds them, their
labels and the printed lists to the rules."""
import re
from collections import Counter, namedtuple
from itertools import combinations, product

from .judging import check_joints, check_pits, check_rim, check_rulers, check_scale, count_twins
from .reading import SVG, beside, in_squares, labels, marked, offset, pixels
from .reading import read_bare, read_picture, read_scale, rectangles, size_of, squares, with_class
from .running import run

Piece = namedtuple("Piece", "squares is_cut element")


def points(path):
    return [tuple(map(float, point.split())) for point in re.split("[MLZ]", path.get("d")) if point]


def read_piece(element, scale, gap):
    """It's drawn up to `gap` pixels inside its squares."""
    if element.tag == SVG + "rect":
        x, y, width, height = pixels(element, "x", "y", "width", "height")
        place = in_squares((x - gap, y - gap, width + 2 * gap, height + 2 * gap), scale)
        return Piece(set(squares(*place)), False, element)

    corners, drawn = [], points(element)
    gap = min(gap, (min(drawn)[0] + 1e-9) % scale)
    for before, (x, y), after in zip(drawn[-1:] + drawn, drawn, drawn[1:] + drawn):
        x += gap if after[1] > before[1] else -gap
        y += gap if after[0] < before[0] else -gap
        corners.append(in_squares((x, y), scale))
    inside, left = set(), min(corners)[0]
    for (x, y), (_, next_y) in zip(corners, corners[1:] + corners):
        inside ^= set(squares(left, min(y, next_y), x - left, abs(next_y - y)))
    return Piece(inside, True, element)


def bounds(piece):
    xs, ys = zip(*piece.squares)
    return min(xs), min(ys), max(xs) - min(xs) + 1, max(ys) - min(ys) + 1


def sides_of(size):
    return tuple(map(int, size.split("x")))


def check_shape(piece, narrowest):
    reached, edge = set(), {min(piece.squares)}
    while edge:
        reached |= edge
        edge = {other for square in edge for other in beside(*square)} & piece.squares - reached
    assert reached == piece.squares, "a piece is in two parts"
    for axis in (0, 1):
        lines = {}
        for square in piece.squares:
            lines.setdefault(square[axis], []).append(square[1 - axis])
        assert all(max(line) - min(line) + 1 == len(line) >= narrowest for line in lines.values())


def check_sawing(piece, size, mark, scale, paving):
    """A slab of this size leaves just this piece, if it's sawn along the edges that are marked."""
    ends = [in_squares(point, scale) for point in points(mark)]
    sawn = set()
    for (x, y), (end_x, end_y) in map(sorted, zip(ends[::2], ends[1::2])):
        sawn |= {frozenset([(at, y - 1), (at, y)]) for at in range(x, end_x)}
        sawn |= {frozenset([(x - 1, at), (x, at)]) for at in range(y, end_y)}

    edges = [(a, b) for a in piece.squares for b in beside(*a) if b not in piece.squares]
    left, top, columns, rows = bounds(piece)
    assert any(
        sawn == {frozenset([a, b]) for a, b in edges if x <= b[0] < x + width and y <= b[1] < y + height}
        and paving & set(squares(x, y, width, height)) == piece.squares
        for width, height in [sides_of(size), sides_of(size)[::-1]]
        for x in range(left, left + columns - width - 1, -1)
        for y in range(top, top + rows - height - 1, -1)
    ), "no slab leaves this piece"


def cutting_list(pieces, sizes, spares):
    lines, waste = [], 0
    for number, (piece, size) in enumerate(zip(pieces, sizes), 1):
        box, (long, short) = bounds(piece), sides_of(size)
        is_notched, cut_to = len(piece.squares) < box[2] * box[3], size_of(box)
        assert piece.is_cut == (is_notched or cut_to != size)
        if piece.is_cut:
            assert is_notched or not spares.get(cut_to), "a slab is cut to a size that's spare"
            lines.append(f"Slab {number}: {size} to {cut_to}" + ", notched" * is_notched)
            waste += long * short - len(piece.squares)
    total = f"Cut {len(lines):,} slab{'s' * (len(lines) > 1)}, wasting {waste:,} square{'s' * (waste > 1)}:"
    return [total, *lines] if lines else []


def check_foot(picture, listed):
    """The key explains the mark, and the cutting list is below it and on the page."""
    key, *rest = picture.findall(SVG + "g")[2:]
    assert ("sawn edge" in labels(key, None)) == bool(with_class(key, "sawn")) == bool(listed)
    assert [labels(group, None) for group in rest] == ([listed] if listed else [])
    width, height = pixels(picture.getroot(), "width", "height")
    for group in rest:
        (left, top), places = offset(group), [pixels(text, "x", "y") for text in group]
        assert top > offset(key)[1] + int(key[-1].get("y")) and len(set(places)) == len(places)
        assert all(left + x + 8 * len(line) <= width and top + y < height for (x, y), line in zip(places, listed))


def ink(text):
    """The left, top, right and bottom of some lettering, in a wide font."""
    letter_width, height = {"number": (10.5, 11), "size": (6.4, 8), "wanted": (8.4, 9), "ruler": (7, 8)}[text.get("class")]
    (x, y), half = pixels(text, "x", "y"), letter_width * len(text.text) / 2
    return x - half, y - height, x + half, y


def overlap(a, b):
    return a[0] < b[2] and b[0] < a[2] and a[1] < b[3] and b[1] < a[3]


def check_labels(picture, scale, pieces, sizes, suggested):
    """Each label is wholly on its piece, or on a tag whose line ends there, and nothing hides it."""
    heading, patio, key, *_ = picture.findall(SVG + "g")
    tags = {}
    for tag, leader in zip(with_class(patio, "tag"), with_class(patio, "leader"), strict=True):
        x, y, width, height = pixels(tag, "x", "y", "width", "height")
        tip, end = points(leader)
        assert x < end[0] < x + width and y < end[1] < y + height
        assert 0 <= offset(patio)[0] + x <= pixels(picture.getroot(), "width")[0] - width
        assert offset(heading)[1] + int(heading[-1].get("y")) < offset(patio)[1] + y < offset(key)[1] - height
        tags[x, y, x + width, y + height] = tip
    assert len(tags) == len(with_class(patio, "tag"))
    inks = [ink(text) for text in patio.iter(SVG + "text")]
    assert not any(overlap(*pair) for boxes in (inks, tags) for pair in combinations(boxes, 2))
    assert all(sum(overlap(tag, each) for each in inks) == 1 for tag in tags)
    assert not any(overlap(tag, tip * 2) for tag in tags for tip in tags.values()), "a tag hides a piece"
    for leader, own in zip(with_class(patio, "leader"), tags):
        (x, y), (end_x, end_y) = points(leader)
        line = [(x + (end_x - x) * i / 50, y + (end_y - y) * i / 50) for i in range(50)]
        assert not any(overlap(tag, at * 2) for tag in tags if tag != own for at in line), "a line meets two tags"

    def owner(text):
        left, top, right, bottom = box = ink(text)
        tips = [tip for tag, tip in tags.items() if overlap(tag, box)]
        under = {(x // scale, y // scale) for x, y in tips or product((left, right), (top, bottom))}
        return next(i for i, piece in enumerate(pieces + suggested) if under <= piece.squares)

    numbers = sorted((int(text.text), owner(text)) for text in with_class(patio, "number"))
    assert numbers == [(i + 1, i) for i in range(len(pieces))]
    assert sorted(owner(text) - len(pieces) for text in with_class(patio, "wanted")) == list(range(len(suggested)))
    assert all(text.text == sizes[owner(text)] for text in with_class(patio, "size"))


def check(name, patio, seconds=None):
    """Returns the program's output."""
    print(name, flush=True)
    seam, narrowest, stock, rows, fixed, _ = patio
    output = run(patio, seconds)
    report, picture = output.report, read_picture(output.svg)
    _, ground, key, *_ = picture.findall(SVG + "g")
    scale, paving = read_scale(picture, rows), marked(rows, "#")
    pieces = [read_piece(element, scale, 0) for element in with_class(ground, "mortar")]
    suggested = [read_piece(element, scale, 3) for element in with_class(ground, "missing")]
    bare = read_bare(picture, scale)
    by_color = dict(zip((swatch.get("fill") for swatch in key.iter(SVG + "rect")), stock))
    sizes = [by_color[element.get("fill")] for element in with_class(ground, "slab")]

    bare_squares = Counter(bare)
    assert Counter(square for piece in pieces for square in piece.squares) + bare_squares == paving
    assert bool(bare) == bool(output.exit_code)
    assert not suggested or Counter(square for piece in suggested for square in piece.squares) == bare_squares
    assert set(fixed) <= set(rectangles(picture, scale, "mortar", gap=0)), "a fixed slab was moved"
    firsts = [min((y, x) for x, y in piece.squares) for piece in pieces]
    assert firsts == sorted(firsts)
    check_joints([piece.squares for piece in pieces + suggested], seam)
    for piece in pieces + suggested:
        check_shape(piece, narrowest if piece.is_cut else 1)
    cut = [(piece, size) for piece, size in zip(pieces, sizes) if piece.is_cut]
    for (piece, size), mark in zip(cut, with_class(ground, "sawn"), strict=True):
        check_sawing(piece, size, mark, scale, paving.keys())

    summary, table, *rest = [part.splitlines() for part in report.split("\n\n")]
    laid, suggested_counts = Counter(sizes), Counter(labels(picture, "wanted"))
    spares = {size: n - laid[size] for size, n in stock.items()}
    assert min(spares.values()) >= 0 and not any(spares[size] for size in suggested_counts)
    assert [line.split() for line in table[1:]] == [[s, str(n), str(laid[s]), str(spares[s])] for s, n in stock.items()]
    items = ", ".join(f"{suggested_counts[size]} of {size}" for size in stock if suggested_counts[size])
    assert (summary[-1] == f"More slabs would finish this plan: {items}.") == bool(suggested)
    twins = count_twins([piece.squares for piece in pieces], sizes)
    assert not summary[-1].startswith("Relaying") or summary[-1].endswith(f" to {twins:,}.")
    listed = cutting_list(pieces, sizes, spares)
    assert rest == ([listed] if listed else [])

    check_foot(picture, listed)
    check_labels(picture, scale, pieces, sizes, suggested)
    check_scale(picture, scale, [(0, 0, *sides_of(size)) for size in laid + suggested_counts])
    check_rulers(picture, scale, rows)
    check_rim(picture, scale, bare)
    check_pits(picture, scale, rows)
    return output
