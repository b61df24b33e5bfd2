"""Reads shapes and labels back out of a plan's SVG, in squares."""
import re
import xml.etree.ElementTree as ElementTree
from collections import Counter

SVG = "{http://www.w3.org/2000/svg}"


def read_picture(svg):
    return ElementTree.ElementTree(ElementTree.fromstring(svg))


def squares(x, y, width, height):
    return [(x + i, y + j) for i in range(width) for j in range(height)]


def size_of(slab):
    return f"{max(slab[2:])}x{min(slab[2:])}"


def in_squares(lengths, scale):
    assert all(abs(n / scale - round(n / scale)) < 1e-6 for n in lengths), "a shape is off the grid"
    return tuple(round(n / scale) for n in lengths)


def rectangles(picture, scale, css_class, gap):
    """Each one's x, y, width and height in squares. It's drawn `gap` pixels inside those squares."""
    rects = [rect for rect in picture.iter(SVG + "rect") if rect.get("class") == css_class]
    return [
        in_squares((x - gap, y - gap, width + 2 * gap, height + 2 * gap), scale)
        for x, y, width, height in (pixels(rect, "x", "y", "width", "height") for rect in rects)
    ]


def read_bare(picture, scale):
    """The hatched squares. One that's hatched twice is listed twice."""
    return [square for block in rectangles(picture, scale, "bare", gap=0) for square in squares(*block)]


def labels(picture, css_class):
    return [text.text for text in picture.iter(SVG + "text") if text.get("class") == css_class]


def pixels(element, *names):
    return tuple(float(element.get(name)) for name in names)


def offset(group):
    return tuple(map(float, re.fullmatch(r"translate\(([\d.]+) ([\d.]+)\)", group.get("transform")).groups()))


def marked(rows, mark):
    return Counter((x, y) for y, row in enumerate(rows) for x, each in enumerate(row) if each == mark)


def read_scale(picture, rows):
    """The pixels to a square, going by the lawn, which lies under the whole grid."""
    width, height = pixels(picture.find(f".//{SVG}rect[@fill='url(#lawn)']"), "width", "height")
    scale = height / len(rows)
    assert in_squares([width], scale) == (max(map(len, rows)),)
    return scale


def label_places(picture, css_class):
    return [pixels(text, "x", "y") for text in picture.iter(SVG + "text") if text.get("class") == css_class]


def with_class(picture, css_class):
    return [element for element in picture.iter() if element.get("class") == css_class]


def beside(x, y):
    return [(x - 1, y), (x + 1, y), (x, y - 1), (x, y + 1)]
