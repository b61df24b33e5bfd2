fn drawn(rows: Str) -> List<Block> {
  var squares = Set<Square>()
  for y, row in rows.lines() {
    for x, mark in row.bytes {
      if mark == '#' { _ = squares.add(Square { x, y }) }
    }
  }

  of(squares)
}

fn block(x: Int, y: Int, width: Int, height: Int) -> Block { Block { x, y, width, height } }

test "a ring is four blocks" {
  expect drawn("####\n#..#\n#..#\n####\n####")
    == [block(0, 0, 4, 1), block(0, 1, 1, 2), block(3, 1, 1, 2), block(0, 3, 4, 2)]
}

test "blocks aren't joined across a gap, or around the end of a row" {
  expect drawn("##\n..\n##\n..#") == [block(0, 0, 2, 1), block(0, 2, 2, 1), block(2, 3, 1, 1)]
}
