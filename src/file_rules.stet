// What a patio file says, stated on its lines. It's only used in claims.
import ./site { Ground, Length, Site, Slab, SlabSize }

// A line without its comment or the blanks at its end.
spec fn content(line: Str) -> Str { line.cut_text("//").0.trim_end() }

spec fn spells(word: [u8], number: Int) -> Bool { word.parse_digits(10) is some(n) and n == number }

pub spec fn spells_size(word: [u8], size: SlabSize) -> Bool {
  word.cut('x') is (first, some(second))
    and ((spells(first, size.long) and spells(second, size.short))
      or (spells(first, size.short) and spells(second, size.long)))
}

pub spec fn sets_limit(line: [u8], limit: Int) -> Bool {
  words = line.word_list()
  words.size == 2 and words[0] == "seam".bytes and spells(words[1], limit)
}

pub spec fn is_about_cuts(line: [u8]) -> Bool {
  words = line.word_list()
  words.size > 0 and words[0] == "cut".bytes
}

pub spec fn sets_cut(line: [u8], narrowest: Int) -> Bool {
  words = line.word_list()
  words.size == 2 and words[0] == "cut".bytes and spells(words[1], narrowest)
}

pub spec fn is_about_laying(line: [u8]) -> Bool {
  words = line.word_list()
  words.size > 0 and words[0] == "lay".bytes
}

pub spec fn spells_slab(sides: [u8], place: [u8], slab: Slab) -> Bool {
  sides.cut('x') is (width, some(height))
    and spells(width, slab.width)
    and spells(height, slab.height)
    and place.cut(',') is (column, some(row))
    and spells(column, slab.x + 1)
    and spells(row, slab.y + 1)
}

pub spec fn lays(line: [u8], slab: Slab) -> Bool {
  words = line.word_list()
  words.size == 4 and words[2] == "at".bytes and spells_slab(words[1], words[3], slab)
}

// How many slabs of this size the line lists.
pub spec fn listed(line: [u8], size: SlabSize) -> Int {
  words = line.word_list()
  if words.size == 3 and words[0] == "slab".bytes and spells_size(words[1], size) {
    value_of_digits(words[2], 10)
  } else {
    0
  }
}

pub spec fn begins_outline(line: [u8]) -> Bool {
  words = line.word_list()
  words.size == 1 and words[0] == "outline".bytes
}

pub spec fn draws(line: [u8], row: [Ground]) -> Bool {
  row.size == line.size and every x, ground in row {
    (ground is :paving) == (line[x] == '#') and (ground is :tree_pit) == (line[x] == 'T')
  }
}

// Whether the outline has begun, after the first `count` lines.
pub spec fn has_begun(lines: [Str], count: Int) -> Bool {
  any i in 0..lines.size { i < count and begins_outline(content(lines[i]).bytes) }
}

// Of the first `count` lines, those that are rows of the outline.
spec fn row_lines(lines: [Str], count: Int) -> List<List<u8>> {
  if count <= 0 or count > lines.size { return [] }
  line = content(lines[count - 1]).bytes
  row_lines(lines, count - 1)
    + if has_begun(lines, count - 1) and line.size > 0 { [line] } else { [] }
}

pub spec fn has_rows(lines: [Str], count: Int, rows: [List<Ground>]) -> Bool {
  drawn = row_lines(lines, count)
  rows.size == drawn.size and every y, row in rows { draws(drawn[y], row) }
}

pub spec fn is_row(lines: [Str], i: Int) -> Bool {
  0 <= i < lines.size and has_begun(lines, i) and content(lines[i]).size > 0
}

// Only comments come between the rows of the first `count` lines, so no row is moved up to another.
pub spec fn drops_no_row(lines: [Str], count: Int) -> Bool {
  every above in 0..count, below in 0..count, between in above..below {
    if is_row(lines, above) and is_row(lines, below) {
      is_row(lines, between) or lines[between].starts_with("//")
    }
  }
}

// How many slabs of this size the first `count` lines list, before the outline.
pub spec fn total_listed(lines: [Str], count: Int, size: SlabSize) -> Int {
  if count <= 0 or count > lines.size { return 0 }
  total_listed(lines, count - 1, size)
    + if has_begun(lines, count - 1) { 0 } else { listed(content(lines[count - 1]).bytes, size) }
}

pub spec fn has_limit(lines: [Str], limit: Int) -> Bool {
  any line in lines { sets_limit(content(line).bytes, limit) }
}

spec fn is_cut_line(lines: [Str], i: Int) -> Bool {
  0 <= i < lines.size and not has_begun(lines, i) and is_about_cuts(content(lines[i]).bytes)
}

// There's a narrowest cut just when the first `count` lines have a `cut` line, and it's that
// line's.
pub spec fn has_cut(lines: [Str], count: Int, cut: Length?) -> Bool {
  (cut is not none) == (any i in 0..count { is_cut_line(lines, i) }) and every i in 0..count {
    if is_cut_line(lines, i) {
      cut is some(narrowest) and sets_cut(content(lines[i]).bytes, narrowest)
    }
  }
}

// Of the first `count` lines, those that are `lay` lines.
spec fn lay_lines(lines: [Str], count: Int) -> List<List<u8>> {
  if count <= 0 or count > lines.size { return [] }
  line = content(lines[count - 1]).bytes
  lay_lines(lines, count - 1)
    + if not has_begun(lines, count - 1) and is_about_laying(line) { [line] } else { [] }
}

pub spec fn has_fixed(lines: [Str], count: Int, fixed: [Slab]) -> Bool {
  given = lay_lines(lines, count)
  fixed.size == given.size and every i, slab in fixed { lays(given[i], slab) }
}

pub spec fn describes(lines: [Str], site: Site) -> Bool {
  has_limit(lines, site.seam_limit)
    and has_cut(lines, lines.size, site.narrowest_cut)
    and has_fixed(lines, lines.size, site.fixed)
    and has_rows(lines, lines.size, site.rows)
    and drops_no_row(lines, lines.size)
    and every size: SlabSize {
      (site.stock.get(size) else 0) == total_listed(lines, lines.size, size)
    }
}
