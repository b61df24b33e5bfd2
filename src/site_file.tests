import random { Rng }
import ./gardens { random_slab, slab }
import ./model

const sample = """
  // By the back door
  seam 4
  slab 2x1 10
  slab 1x1 3  // chipped

  slab 1x2 5
  outline
  ###
   #T.#
  """

test "reads the limit, the stock and the ground" {
  site = parse(sample)
  expect site.seam_limit == 4
  expect site.rows
    == [[:paving, :paving, :paving], [:outside, :paving, :tree_pit, :outside, :paving]]
  expect (site.width(), site.height(), site.area()) == (5, 2, 5)
  expect site.ground(3, 0) == :outside and site.ground(-1, 0) == :outside
}

test "pallets of one size add up, whichever way round it's written" {
  expect parse(sample).stock == Map.of_pairs([(SlabSize.of(2, 1), 15), (SlabSize.of(1, 1), 3)])
}

test "comments and the blank lines around the outline aren't rows, but a line of dots is" {
  site = parse("seam 4\nslab 1x1 1\noutline\n\n#\n// the path\n..\n T // an oak\n\n  \t\n")
  expect site.rows == [[:paving], [:outside, :outside], [:outside, :tree_pit]]
}

test "a blank line between two rows is refused" {
  blank = each("", "  \t", "   // the lawn", "\n", "\n// the path")
  expect parse("seam 4\nslab 1x1 1\noutline\n#\n{blank}\n#") fails Invalid {
    problem: :blank_row,
    line: 5,
  }
}

test "the largest numbers are read, and one more is refused" {
  site = parse("seam 1000000000\nslab 1x1000000000 1000000000\noutline\n#")
  expect site.seam_limit == 1_000_000_000
  expect site.stock == Map.of_pairs([(SlabSize { long: 1_000_000_000, short: 1 }, 1_000_000_000)])
  expect parse("seam 1000000001") fails Invalid { problem: :bad_seam, line: 1 }
  expect parse("slab 1x1000000001 1") fails Invalid { problem: :bad_size, line: 1 }
  expect parse("slab 1x1 1000000001") fails Invalid { problem: :bad_count, line: 1 }
}

type Side = Int where 1 <= it <= 12
type Pallet { width: Side, height: Side, count: u16 }
type Pallets = List<Pallet> where 1 <= it.size <= 12
type Row = List<Ground> where it.size > 0

// Ways to end a line that mean the same, except that no blank line may come between two rows.
const line_ends: List<Text> = [
  "\n", "\r\n", " \t\n", "\n\n", "\n  \r\n", "// #T\n", " // slab 1x1 7\n", "\n// seam 1\n",
]

fn written(row: [Ground], edit rng: Rng) -> Text {
  var line = ""
  for x, ground in row {
    line.add(match ground {
      :paving => "#"
      :tree_pit => "T"
      :outside => if x + 1 < row.size and rng.below(2) == 0 { " " } else { "." }
    })
  }

  line
}

test "any site reads back as it was written, however the file is laid out" (
  seam_limit: Length,
  narrowest_cut: Length?,
  pallets: Pallets,
  rows: List<Row>,
  seed: u32,
) {
  var rng = random.new(seed), stock = Map<SlabSize, Count>()
  var lines: List<Text> = ["seam {seam_limit}"]
  if narrowest_cut is some(narrowest) { lines.push("cut {narrowest}") }
  for Pallet { width, height, count } in pallets {
    gap = " ".repeat(rng.between(1, 3))
    lines.push("slab{gap}{width}x{height}{gap}{count}")
    size = SlabSize { long: max(width, height), short: min(width, height) }
    stock.get_or_insert(size, 0) += count
  }

  rng.shuffle(edit lines)
  lines.push("outline")
  for row in rows { lines.push(written(row, edit rng)) }
  var text = ""
  for i, line in lines {
    var end = line_ends[rng.below(line_ends.size)]
    is_between_rows = lines.size - rows.size <= i < lines.size - 1
    if is_between_rows and end is "\n\n" | "\n  \r\n" {
      expect parse(text + line + end + lines[i + 1]) fails Invalid { problem: :blank_row, .. }
      end = "\n"
    }

    text.add(line + end)
  }

  if rows.any(row => row.has(:paving)) {
    expect parse(text) == Site { rows: rows.map(row => row), stock, seam_limit, narrowest_cut }
  } else {
    expect parse(text) fails Invalid { problem: :no_paving, line: none }
  }
}

test "a file from Windows reads the same" {
  expect parse("\u{feff}" + sample.replace("\n", "\r\n")) == parse(sample)
}

expect parse("patio") fails Invalid { problem: :unknown_line, line: 1 }
expect parse("seam 0") fails Invalid { problem: :bad_seam, line: 1 }
expect parse("seam") fails Invalid { problem: :bad_seam, line: 1 }
expect parse("seam 3\n\nseam 4") fails Invalid { problem: :second_seam, line: 3 }
expect parse("slab 2x1") fails Invalid { problem: :bad_slab, line: 1 }
expect parse("slab 2x0 4") fails Invalid { problem: :bad_size, line: 1 }
expect parse("slab 99999999999999999999x1 4") fails Invalid { problem: :bad_size, line: 1 }
expect parse("slab 2x1 -4") fails Invalid { problem: :bad_count, line: 1 }
expect parse("slab 2x1 {max_number}\nslab 1x2 1") fails Invalid { problem: :bad_count, line: 2 }
expect parse("outline\n#\t#") fails Invalid { problem: :bad_ground, line: 2 }
expect parse("slab 1x1 1\noutline\n#") fails Invalid { problem: :no_seam, line: none }
expect parse("seam 3\noutline\n#") fails Invalid { problem: :no_slabs, line: none }
expect parse("seam 3\nslab 1x1 1\noutline\nT.") fails Invalid { problem: :no_paving, line: none }

test "a `cut` line has one number, from 1 to a billion" {
  narrowest = each(1, 1_000_000_000)
  expect parse("cut {narrowest}\n{sample}").narrowest_cut == narrowest
  line = each("cut", "cut 0", "cut -1", "cut 1000000001", "cut 4 4", "cut 1.5", "cut four")
  expect parse("seam 3\n{line}") fails Invalid { problem: :bad_cut, line: 2 }
}

expect parse("cut 3\n\ncut 3") fails Invalid { problem: :second_cut, line: 3 }
expect parse("outline\n#\ncut 3") fails Invalid { problem: :bad_ground, line: 3 }

test "a damaged file is read or refused, without a panic" (position: u16, new_byte: u8?) {
  var bytes = copy sample.bytes
  index = Int(position) % bytes.size
  if new_byte is some(byte) { bytes[index] = byte } else { bytes.truncate(index) }
  site = parse(bytes.utf8_lossy()) catch _ { return }
  expect site.area() > 0
}

test "`lay` lines come anywhere before the outline, count from 1, and keep their turn" {
  site = parse("lay 1x2 at 3,1\nseam 4\nslab 2x1 2\n lay  2x1 at 1,2 // step\noutline\n..#\n###")
  expect site.fixed == [slab(2, 0, 1, 2), slab(0, 1, 2, 1)]
}

// The lines start at line 3.
fn with_lines(lines: Str) -> Text {
  "seam 2\nslab 1x1 4\n{lines}\nslab 3x1 2\ncut 1\noutline\n###T\n####\n.###"
}

test "a `lay` line that's badly formed is refused" {
  for line in ["lay", "lay 1x1", "lay 1x1 1,1", "lay 1x1 on 1,1", "lay 1x1 at 1, 1"] {
    expect parse(with_lines(line)) fails Invalid { problem: :bad_lay, line: 3 }
  }

  for sides in ["1", "0x1", "1x", "1x1x1", "1x1000000001"] {
    expect parse(with_lines("lay {sides} at 1,1")) fails Invalid { problem: :bad_size, line: 3 }
  }

  for place in ["1", "0,1", "1,0", "-1,1", "1,", "1,1,1", "1000000001,1"] {
    expect parse(with_lines("lay 1x1 at {place}")) fails Invalid { problem: :bad_place, line: 3 }
  }
}

expect parse("outline\n#\nlay 1x1 at 1,1") fails Invalid { problem: :bad_ground, line: 3 }

fn refusal(lines: Str) -> Invalid? {
  _ = parse(with_lines(lines)) catch invalid { return invalid }
  none
}

test "a `lay` line that can't be followed is refused, with the reason" {
  largest = "lay {max_number}x{max_number} at {max_number},{max_number}"
  for line in [
    "lay 3x1 at 2,1",
    "lay 1x3 at 1,1",
    "lay 3x1 at 3,2",
    "lay 1x1 at 1,4",
    largest[..],
  ] {
    expect refusal(line) == Invalid { problem: :lay_off_paving, line: 3 }
  }

  expect refusal("lay 1x1 at 1,1\n\nlay 1x1 at 1,1") == Invalid { problem: :lay_overlaps, line: 5 }
  expect refusal("lay 2x1 at 1,1") == Invalid { problem: :lay_over_stock, line: 3 }
  expect refusal("lay 2x1 at 1,1\nlay 1x2 at 4,2\nslab 2x1 1")
    == Invalid { problem: :lay_over_stock, line: 4 }
  expect refusal("lay 3x1 at 1,1\nlay 3x1 at 1,2") == Invalid { problem: :lay_makes_seam, line: 4 }
  expect refusal("lay 1x1 at 1,1\nlay 1x1 at 2,2\nlay 1x1 at 1,2\nlay 1x1 at 2,1")
    == Invalid { problem: :lay_makes_cross, line: 6 }
}

test "the line that's blamed is the first that the model can't follow" {
  var rng = random.new(1), blamed = Set<Int?>()
  for _ in 0..1000 {
    var site = parse(with_lines("")), lines = "", first_bad: Int? = none
    for number in 3..rng.between(4, 9) {
      next = random_slab(site, edit rng)
      lines.add("lay {next.width}x{next.height} at {next.x + 1},{next.y + 1}\n")
      if model.can_fix(site, next) {
        site.fixed.push(next)
      } else {
        first_bad = first_bad else number
      }
    }

    expect refusal(lines)?.line == first_bad
    _ = blamed.add(first_bad)
  }

  expect blamed.size >= 5
}
