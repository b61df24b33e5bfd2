"""What the homeowner does with an unfinished plan, before she runs the program again."""
import re

from .reading import read_picture, read_scale, rectangles


def with_suggested_bought(patio, output):
    items = re.findall(r"(\d+) of (\d+x\d+)", output.report)
    return patio._replace(stock=patio.stock | {size: patio.stock[size] + int(count) for count, size in items})


def with_whole_slabs_fixed(patio, output):
    picture = read_picture(output.svg)
    return patio._replace(fixed=rectangles(picture, read_scale(picture, patio.rows), "mortar", gap=0))
