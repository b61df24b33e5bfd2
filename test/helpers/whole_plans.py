"""Judges a plan of whole slabs. It reads them back out of the SVG, and holds them and the printed
spare list to the rules."""
import re
from collections import Counter

from .judging import check_joints, check_pits, check_rim, check_rulers, check_scale, count_twins
from .reading import SVG, label_places, labels, marked, offset, pixels
from .reading import read_bare, read_picture, read_scale, rectangles, size_of, squares
from .running import run


def check_places(picture, scale, rows, slabs, suggested):
    """Each label is on its slab, and nothing is cut off."""
    for css_class, owners in [("number", slabs), ("size", slabs), ("wanted", suggested)]:
        places = [(x // scale, y // scale) for x, y in label_places(picture, css_class)]
        assert all(place in squares(*slab) for place, slab in zip(places, owners, strict=True))

    columns = max(map(len, rows))
    heading, patio, key = picture.findall(SVG + "g")
    width, height = pixels(picture.getroot(), "width", "height")
    assert offset(heading)[1] + int(heading[-1].get("y")) < offset(patio)[1]
    assert offset(patio)[0] + columns * scale <= width
    assert offset(patio)[1] + len(rows) * scale <= offset(key)[1]
    assert offset(key)[1] + int(key[-1].get("y")) <= height


def check_visible(picture, is_complete):
    """The lawn is under everything else, and what's unfinished is marked in red."""
    heading, patio, _ = picture.findall(SVG + "g")
    shapes = [shape.get("class") or shape.get("fill") for shape in patio if shape.tag != SVG + "text"]
    assert shapes[0] == "url(#lawn)" and shapes.count("url(#lawn)") == 1
    assert all(shapes[i + 1] == "slab" for i, shape in enumerate(shapes) if shape == "mortar")
    assert "missing" not in shapes or "bare" not in shapes[shapes.index("missing") :]

    style = picture.find(SVG + "style").text
    assert ".bare { fill: url(#hatch);" in style and ".unfinished { fill: #b3160f }" in style
    assert ".missing { fill: none; stroke: #b3160f;" in style
    hatch = picture.find(f".//{SVG}pattern[@id='hatch']")
    assert [stripe.get("fill") for stripe in hatch] == ["#fff", "#ec8f88"]
    assert ("unfinished" in heading[0].get("class").split()) != is_complete


def check_key(picture, stock, laid, is_complete):
    """The key has every size, and each slab has the color that the key gives its size."""
    key = picture.findall(SVG + "g")[-1]
    lines = [f"{size}: lay {laid[size]} of {n}, leaving {n - laid[size]} spare" for size, n in stock.items()]
    assert labels(key, None) == lines + ([] if is_complete else ["unfinished"])
    for swatch, text in zip(key.iter(SVG + "rect"), key.iter(SVG + "text"), strict=True):
        top, height = pixels(swatch, "y", "height")
        assert top < int(text.get("y")) < top + height

    fills = [swatch.get("fill") for swatch in key.iter(SVG + "rect")]
    assert fills[len(stock) :] == ([] if is_complete else ["url(#hatch)"])
    colors = dict(zip(stock, fills))
    assert len(set(colors.values())) == min(len(stock), 8)
    painted = [rect.get("fill") for rect in picture.iter(SVG + "rect") if rect.get("class") == "slab"]
    assert painted == [colors[size] for size in labels(picture, "size")]


def check_heading(picture, summary, seam, slabs, bare):
    """The picture is headed by what was printed, and its figures are those of the drawing."""
    headline, *advice = [line for line in summary.splitlines() if not line.startswith("Relaying")]
    area = len(bare) + sum(width * height for _, _, width, height in slabs)
    if bare:
        assert headline == f"UNFINISHED: {len(bare):,} of {area:,} squares left bare"
    else:
        assert headline == f"Complete: {area:,} squares paved with {len(slabs):,} slabs"
    assert bool(advice) == bool(bare)
    promise = f"No four-corner joints, and no seam longer than {seam} squares."
    assert [text.text for text in picture.find(SVG + "g")] == [headline, promise, *advice]


def check_shopping_list(lines, picture, suggested, spares):
    """The line that she'd take to the yard names just the outlined slabs."""
    assert labels(picture, "wanted") == [size_of(slab) for slab in suggested]
    suggested_counts = Counter(size_of(slab) for slab in suggested)
    assert all(spares[size] == 0 for size in suggested_counts), "she's told to buy a size that she has spare"
    items = ", ".join(f"{suggested_counts[size]} of {size}" for size in spares if suggested_counts[size])
    expected = [f"More slabs would finish this plan: {items}."] if suggested else []
    assert [line for line in lines if line.startswith("More")] == expected
    assert [note for note in labels(picture, None) if note.startswith("More")] == expected


def check_relaying(line, slabs):
    """The saved plan is the relaid one, and has as few touching pairs as the line says."""
    figures = re.fullmatch(r"Relaying cut touching pairs of one size from ([\d,]+) to ([\d,]+)\.", line)
    before, after = (int(figure.replace(",", "")) for figure in figures.groups())
    assert after == count_twins([squares(*slab) for slab in slabs], [size_of(slab) for slab in slabs])
    assert after <= before * 2 / 3, "the clusters weren't broken up"


def check(name, patio, exit_code, is_relaid=True):
    """Returns the suggested slabs."""
    print(name, flush=True)
    seam, _, stock, rows, fixed, _ = patio
    output = run(patio)
    assert output.exit_code == exit_code, output.report
    report, picture = output.report, read_picture(output.svg)
    scale = read_scale(picture, rows)
    slabs = rectangles(picture, scale, "slab", gap=2)
    bare = read_bare(picture, scale)
    suggested = rectangles(picture, scale, "missing", gap=3)
    assert rectangles(picture, scale, "mortar", gap=0) == slabs
    assert set(fixed) <= set(slabs), "a fixed slab was moved"

    paving = marked(rows, "#")
    assert Counter(square for each in slabs for square in squares(*each)) + Counter(bare) == paving
    assert bool(bare) == bool(exit_code) == report.startswith("UNFINISHED")
    assert labels(picture, "number") == [str(i + 1) for i in range(len(slabs))]
    assert labels(picture, "size") == [size_of(slab) for slab in slabs]
    assert slabs == sorted(slabs, key=lambda slab: (slab[1], slab[0]))
    check_joints([squares(*slab) for slab in slabs + suggested], seam)
    if suggested:
        assert Counter(square for each in slabs + suggested for square in squares(*each)) == paving

    laid = Counter(size_of(slab) for slab in slabs)
    assert laid <= Counter(stock), "more slabs than are in stock"
    table = [line.split() for line in report.split("\n\n")[1].splitlines()[1:]]
    assert table == [[size, str(n), str(laid[size]), str(n - laid[size])] for size, n in stock.items()]
    spares = {size: n - laid[size] for size, n in stock.items()}
    check_shopping_list(report.splitlines(), picture, suggested, spares)
    check_heading(picture, report.split("\n\n")[0], seam, slabs, bare)
    check_scale(picture, scale, slabs + suggested)
    check_rulers(picture, scale, rows)
    check_rim(picture, scale, bare)
    check_pits(picture, scale, rows)
    check_places(picture, scale, rows, slabs, suggested)
    check_visible(picture, not bare)
    check_key(picture, stock, laid, not bare)
    if is_relaid and not bare:
        check_relaying(report.splitlines()[1], slabs)
    return suggested
