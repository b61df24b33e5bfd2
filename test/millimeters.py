#!/usr/bin/env python3
"""An unfinished plan in millimeters is small enough to open. It has too many squares to judge one by one."""
from helpers.patios import Patio, grid, pack
from helpers.reading import read_picture, read_scale, rectangles
from helpers.running import run

patio = Patio(1800, 100, pack(3, unit=300), grid(3130, 2470))
output = run(patio)
assert len(output.svg) < 1_000_000, f"the picture has {len(output.svg):,} bytes"

picture = read_picture(output.svg)
blocks = rectangles(picture, read_scale(picture, patio.rows), "bare", gap=0)
assert output.report.startswith(f"UNFINISHED: {sum(width * height for _, _, width, height in blocks):,} of")
