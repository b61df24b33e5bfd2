"""The checks that are the same for whole slabs and for cut pieces."""
import re
from collections import Counter

from .reading import SVG, beside, in_squares, label_places, labels, marked, offset, pixels, squares

DIGIT_WIDTH = 7  # pixels, on a ruler in a wide font


def owners_of(pieces):
    """Each piece is given as its squares."""
    return {square: i for i, piece in enumerate(pieces) for square in piece}


def check_joints(pieces, limit):
    owners = owners_of(pieces)
    for x, y in owners:
        assert len({owners.get(square) for square in squares(x, y, 2, 2)} - {None}) < 4, "four corners"
    for dx, dy in [(1, 0), (0, 1)]:
        joints = {(x, y) for (x, y), i in owners.items() if owners.get((x - dy, y - dx), i) != i}
        for x, y in joints:
            assert not all((x + i * dx, y + i * dy) in joints for i in range(limit + 1)), "a long seam"


def count_twins(pieces, sizes):
    owners = owners_of(pieces)
    pairs = {(i, owners.get(other, i)) for square, i in owners.items() for other in beside(*square)}
    return sum(i < j and sizes[i] == sizes[j] for i, j in pairs)


def check_scale(picture, scale, shown):
    """The patio is scaled to the slabs that are shown, and the lettering and hatching aren't."""
    shortest = min((min(slab[2:]) for slab in shown), default=1)
    assert 40 <= shortest * scale <= 80, f"the shortest side is {shortest * scale} pixels long"
    assert shortest > 2 or scale == 40

    root = picture.getroot()
    assert root.get("viewBox") == f"0 0 {root.get('width')} {root.get('height')}"
    assert all(offset(group) for group in picture.iter(SVG + "g"))
    hatch = picture.find(f".//{SVG}pattern[@id='hatch']")
    assert pixels(hatch, "width", "height") == (8, 8) and hatch.get("patternTransform") == "rotate(45)"


def check_rulers(picture, scale, rows):
    """They count evenly from 1, with each number at the middle of its square, and clear of the next."""
    marks = list(zip(map(int, labels(picture, "ruler")), label_places(picture, "ruler")))
    across = [(number, x) for number, (x, y) in marks if y == -8]
    down = [(number, y - 4) for number, (x, y) in marks if x == -16]
    assert len(across) + len(down) == len(marks)
    for ruler, length in [(across, max(map(len, rows))), (down, len(rows))]:
        step = ruler[1][0] - 1 if len(ruler) > 1 else length
        assert [number for number, _ in ruler] == list(range(1, length + 1, step))
        assert all(abs(at - (number - 0.5) * scale) < 1e-6 for number, at in ruler)
        assert len(ruler) == 1 or step * scale > DIGIT_WIDTH * max(len(str(length)), 2), "numbers touch"
        assert step == 1 if scale == 40 else step * scale <= 80


def check_rim(picture, scale, bare):
    """Where a square is drawn small, a bold red line runs along every edge of the bare ground."""
    rims = picture.findall(f".//{SVG}path[@class='rim']")
    assert len(rims) == int(bool(bare) and scale < 40)
    for rim in rims:
        assert (rim.get("stroke"), rim.get("stroke-width")) == ("#b3160f", "4")
        assert picture.find(f".//{SVG}rect[@fill='url(#hatch)']").get("stroke") == "#b3160f"
        sides = Counter(
            side
            for x, y in bare
            for side in [(x, y, "h"), (x, y + 1, "h"), (x, y, "v"), (x + 1, y, "v")]
        )
        drawn = []
        for stroke in rim.get("d").split("M")[1:]:
            x, y, direction, length = re.fullmatch(r"([\d.]+) ([\d.]+)([hv])([\d.]+)", stroke).groups()
            x, y, length = in_squares([float(x), float(y), float(length)], scale)
            along = squares(x, y, length, 1) if direction == "h" else squares(x, y, 1, length)
            drawn += [(*start, direction) for start in along]
        assert sorted(drawn) == sorted(side for side, count in sides.items() if count == 1)

        # The line mustn't hide a thin pit, and a wide pit mustn't hide the line.
        shapes = list(picture.findall(SVG + "g")[1])
        for i, shape in enumerate(shapes):
            if shape.get("class") == "pit":
                assert (i > shapes.index(rim)) == (min(pixels(shape[0], "width", "height")) < 8)


def check_pits(picture, scale, rows):
    """The pits are where the file has them, and each holds its tree."""
    drawn = Counter()
    for pit in picture.findall(f".//{SVG}g[@class='pit']"):
        soil, *tree = pit
        width, height = pixels(soil, "width", "height")
        drawn.update(squares(*in_squares((*offset(pit), width, height), scale)))
        assert tree
        for circle in tree:
            x, y, radius = pixels(circle, "cx", "cy", "r")
            reach = radius + float(circle.get("stroke-width", 0)) / 2
            assert 0 < radius and reach <= min(x, y, width - x, height - y), "a tree is outside its pit"
    assert drawn == marked(rows, "T")
