import random
import ./gardens { garden, planted, random_site, rectangle, with_cuts }
import ./model

fn Board.piece_for(self, slab: Slab) -> Piece {
  Grid { scale, left, top } = @grid
  (x, y) = ((slab.x - left) / scale, (slab.y - top) / scale)
  (width, height) = (slab.width / scale, slab.height / scale)
  size = SlabSize.of(width, height)
  kind = @pallets.find_where(pallet => pallet.size == size) else panic("a size was left out")
  Piece { at: (y + 1) * @stride + x + 1, kind: u32(kind), width, height }
}

fn expect_layout_is_offered(seed: u32) {
  var rng = random.new(seed)
  known = planted(rng.between(3, 12), rng.between(3, 12), edit rng)
  var board = Board(known.site), slabs = copy known.slabs
  rng.shuffle(edit slabs)
  for slab in slabs {
    piece = board.piece_for(slab)
    expect board.slab(piece) == slab
    expect board.cells_of(piece).all(cell => board.pieces_to_try(cell).has(piece))
    expect board.fits(piece)
    expect board.shortfall_from(piece) == 0
    board.lay(piece)
  }

  expect board.bare_area == 0
}

// "No layout" rests on this, since a slab that's wrongly refused hides every layout that has it.
test "each slab of a good layout is offered on each of its cells, in whatever order they're laid" (
  seed: u32,
) {
  expect_layout_is_offered(seed)
}

test "each slab of a good layout is offered, where a cell is larger than a square" {
  expect_layout_is_offered(1977561528)
}

test "a slab covers a peg wherever it lies" {
  board = Board(garden(9, "4x3 1, 5x5 1", rectangle(9, 9)))
  expect board.bare_cells().count(cell => board.is_peg(cell)) == 9
  for piece in board.bare_cells().flat_map(cell => board.pieces_to_try(cell)) {
    expect board.cells_of(piece).any(cell => board.is_peg(cell))
  }
}

// With cuts, "No layout" rests on this.
test "the pieces that are offered and fit are just those that the model allows" (seed: u32) {
  var rng = random.new(seed)
  var site = with_cuts(rng.between(1, 2), random_site(6, 5, edit rng))
  site.stock[SlabSize.of(rng.between(6, 12), rng.between(1, 9))] = 1
  var board = Board(site), slabs = List<Slab>()
  for _ in 0..8 {
    cell = rng.choice(board.bare_cells()) else break
    (x, y) = (cell % board.stride - 1, cell / board.stride - 1)
    allowed = site.stock.keys()
      .flat_map(
        size => model.shifts(site, Slab { x, y, width: size.long, height: size.short })
          + model.shifts(site, Slab { x, y, width: size.short, height: size.long })
      )
      .filter(slab => model.can_add(site, slabs, slab))
    offer = board.offer(cell, 1_000_000)
    pieces = offer.pieces.filter(piece => board.fits(piece))
    offered = pieces.map(piece => board.slab(piece))
    expect offer.has_every_piece
    expect Set.of(offered.map(slab => (slab.size(), model.piece(site, slab))))
      == Set.of(allowed.map(slab => (slab.size(), model.piece(site, slab))))

    piece = rng.choice(pieces) else continue
    board.lay(piece)
    slabs.push(board.slab(piece))
    expect board.twins == model.count_cut_twins(site, slabs)
    expect board.bare_area == board.bare_cells().size
  }
}

test "a piece's waste counts against the stock before the rest is laid" {
  var board = Board(with_cuts(1, garden(9, "2x2 3", rectangle(5, 2))))
  pieces = board.offer(board.bare_cells()[0], 1000).pieces
  expect Set.of(
    pieces.map(piece => (piece.width * piece.height, board.final_shortfall_with(piece)))
  ) == Set.of([(4, -2), (2, 0), (1, 1)])
}

test "a layout that more slabs would finish beats one with a hole, even if it has more bare" {
  var borrowing = Board(garden(9, "2x1 0, 3x1 1", "####"))
  var holed = copy borrowing
  cells = holed.bare_cells()
  for at in [cells[0], cells[2]] { borrowing.lay(Piece { at, kind: 0, width: 2, height: 1 }) }
  holed.lay(Piece { at: cells[0], kind: 1, width: 3, height: 1 })
  expect borrowing.faults() < holed.faults()
}
