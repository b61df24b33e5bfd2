import random
import ./gardens { Zoom, garden, random_site, rectangle }
import ./search
import ./site_file

fn drawn(outline: Str) -> Text {
  svg(search.design(site_file.parse("seam 3\nslab 2x1 2\noutline\n{outline}"), 1))
}

test "slabs are drawn in their places, and numbered in reading order" {
  picture = drawn("##.\n..#\n..#")
  expect picture.count(`class="slab"`) == 2
  expect picture.contains(`<rect class="mortar" x="0" y="0" width="80" height="40"/>`)
  expect picture.contains(`<text class="number" x="40" y="20">1</text>`)
  expect picture.contains(`<rect class="mortar" x="80" y="40" width="40" height="80"/>`)
  expect picture.contains(`<text class="number" x="100" y="80">2</text>`)
  expect picture.contains("2x1: lay 2 of 2, leaving 0 spare")
  expect not picture.contains("class='bare'") and not picture.contains("UNFINISHED")
}

test "each tree pit has a tree" { expect drawn("TT#T\nTT#.").count(`class="pit"`) == 2 }

test "an L-shaped pit is drawn as two rectangles, in their places" {
  picture = drawn("#.TT\n#.TT\n..T.")
  expect picture.count(`class="pit"`) == 2
  expect picture.contains(`translate(80 0)">` + "\n" + `<rect width="80" height="80"`)
  expect picture.contains(`translate(80 80)">` + "\n" + `<rect width="40" height="40"`)
}

test "a pit's rectangle goes on down through a wider row" {
  expect drawn("#.TT\n#.TTT").contains(`translate(80 0)">` + "\n" + `<rect width="80" height="80"`)
}

test "the key has a line for each size, in the color of its slabs" {
  site = site_file.parse("seam 1\nslab 2x2 3\nslab 2x1 4\nslab 1x1 0\noutline\n##.##\n##...")
  picture = svg(search.design(site, 1))
  for (i, label) in [
    (0, "1x1: lay 0 of 0, leaving 0 spare"),
    (1, "2x1: lay 1 of 4, leaving 3 spare"),
    (2, "2x2: lay 1 of 3, leaving 2 spare"),
  ] {
    swatch = "fill=\"{stone_colors[i]}\" stroke=\"#5a5346\"/>"
    expect picture.contains("{swatch}\n<text x=\"36\" y=\"{i * 24 + 14}\">{label}</text>")
  }

  expect picture.contains("width=\"76\" height=\"36\" rx=\"3\" fill=\"{stone_colors[1]}\"")
  expect picture.contains("width=\"76\" height=\"76\" rx=\"3\" fill=\"{stone_colors[2]}\"")
}

test "an unfinished plan says so, and hatches the bare squares" {
  picture = drawn(".#")
  expect picture.contains("UNFINISHED: 1 of 1 square left bare")
  expect picture.count("class='bare'") == 1
  expect picture.contains("<rect class='bare' x='40' y='0' width='40' height='40'/>")
}

test "the slabs that would finish a plan are outlined in their places" {
  picture = drawn("######")
  expect picture.contains("More slabs would finish this plan: 1 of 2x1.")
  expect picture.count(`class="missing"`) == 1 and picture.count("class='bare'") == 1
  expect picture.contains("<rect class='bare' x='160' y='0' width='80' height='40'/>")
  expect picture.contains(`<rect class="missing" x="163" y="3" width="74" height="34" rx="3"/>`)
}

test "a patio in inches is drawn small enough to read on one page" {
  site = garden(72, "12x12 30, 24x12 30, 24x24 30, 36x24 30", rectangle(240, 192))
  picture = svg(search.design(site, 1))
  (_, some(rest)) = picture.cut_text(` width="`) else panic("the picture has a width")

  // It's 20 of the smallest slabs across.
  expect rest.cut('"').0.to_int() is some(width) and 20 * 40 <= width - 2 * margin <= 20 * 80
}

fn drawn_at(scale: Int, site: Site) -> Text {
  svg(search.design(Zoom { scale, left: 0, top: 0 }.site(site), 1))
}

test "a picture is hardly larger for being on a finer grid" {
  var rng = random.new(each(1..=8))
  var site = random_site(rng.between(4, 7), rng.between(4, 6), edit rng)
  site.stock = Map.of_pairs([(SlabSize.of(2, 1), rng.between(1, 6)), (SlabSize.of(1, 1), 1)])
  (coarse, fine) = (drawn_at(3, site), drawn_at(30, site))
  expect coarse.contains("UNFINISHED") and fine.size <= coarse.size * 11 / 10
}
