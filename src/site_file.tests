const sample = """
  // By the back door
  seam 4
  slab 2x1 10
  slab 1x1 3  // chipped

  slab 1x2 5
  outline
  ###
   #T.#
  """

test "reads the limit, the stock and the ground" {
  site = parse(sample)
  expect site.seam_limit == 4
  expect site.rows
    == [[:paving, :paving, :paving], [:outside, :paving, :tree_pit, :outside, :paving]]
  expect (site.width(), site.height(), site.area()) == (5, 2, 5)
  expect site.ground(3, 0) == :outside and site.ground(-1, 0) == :outside
}

test "pallets of one size add up, whichever way round it's written" {
  expect parse(sample).stock == Map.of_pairs([(SlabSize.of(2, 1), 15), (SlabSize.of(1, 1), 3)])
}

test "a file from Windows reads the same" {
  expect parse("\u{feff}" + sample.replace("\n", "\r\n")) == parse(sample)
}

expect parse("patio") fails Invalid { problem: :unknown_line, line: 1 }
expect parse("seam 0") fails Invalid { problem: :bad_seam, line: 1 }
expect parse("seam") fails Invalid { problem: :bad_seam, line: 1 }
expect parse("seam 3\n\nseam 4") fails Invalid { problem: :second_seam, line: 3 }
expect parse("slab 2x1") fails Invalid { problem: :bad_slab, line: 1 }
expect parse("slab 2x0 4") fails Invalid { problem: :bad_size, line: 1 }
expect parse("slab 99999999999999999999x1 4") fails Invalid { problem: :bad_size, line: 1 }
expect parse("slab 2x1 -4") fails Invalid { problem: :bad_count, line: 1 }
expect parse("slab 2x1 {max_number}\nslab 1x2 1") fails Invalid { problem: :bad_count, line: 2 }
expect parse("outline\n#\t#") fails Invalid { problem: :bad_ground, line: 2 }
expect parse("slab 1x1 1\noutline\n#") fails Invalid { problem: :no_seam, line: none }
expect parse("seam 3\noutline\n#") fails Invalid { problem: :no_slabs, line: none }
expect parse("seam 3\nslab 1x1 1\noutline\nT.") fails Invalid { problem: :no_paving, line: none }

test "a damaged file is read or refused, without a panic" (position: u16, new_byte: u8?) {
  var bytes = copy sample.bytes
  index = Int(position) % bytes.size
  if new_byte is some(byte) { bytes[index] = byte } else { bytes.truncate(index) }
  site = parse(bytes.utf8_lossy()) catch _ { return }
  expect site.area() > 0
}
