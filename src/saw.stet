// Finds the pieces that might cover a cell when slabs may overhang, and be cut.
part of board

type Saw {
  site: Site,
  narrowest: Length,
  paving: List<Int>,  // the squares to pave in each cell

  // For each cut piece that has come up, a slab that leaves it, or none if it can't be cut.
  sources: Map<Piece, Slab?> = Map(),
}

pub data Offer { pieces: List<Piece> = [], cells_seen: Int = 0, has_every_piece: Bool = true }

// In one direction from a cell: the bare cells, and how far a slab could go, with its overhang.
data Reach { bare: Int, slab: Int }

// The whole and the cut pieces that would cover this bare cell, and no cell that's covered. A
// large slab can overhang a corner in thousands of ways. If trying them all would mean looking at
// too many cells, only a few are tried.
pub fn Board.offer(edit self, cell: Cell, max_cells_per_shape: Int) -> Offer {
  (x, y) = (cell % @stride, cell / @stride)
  (left, right) = (@reach(cell, -1, x), @reach(cell, 1, @stride - 1 - x))
  (up, down) = (@reach(cell, -@stride, y), @reach(cell, @stride, @row_count() - 1 - y))
  var offer = Offer {}
  for kind in 0..@pallets.size {
    if not @pallets[kind].can_supply() { continue }
    size = @pallets[kind].size
    turns = if size.long == size.short { 1 } else { 2 }
    for (width, height) in [(size.long, size.short), (size.short, size.long)][..turns] {
      var lefts = starts(x, width, left, right, @stride)
      var tops = starts(y, height, up, down, @row_count())
      area = min(width, @stride) * min(height, @row_count())
      if lefts.size * tops.size > max(max_cells_per_shape / area, 1) {
        lefts = flush_starts(lefts, x - left.bare, x + right.bare + 1 - width)
        tops = flush_starts(tops, y - up.bare, y + down.bare + 1 - height)
        offer.has_every_piece = false
      }

      offer.cells_seen += lefts.size * tops.size * area
      for top in tops {
        for start in lefts {
          place = Slab { x: start, y: top, width, height }
          if @piece_under(u32(kind), place) is some(piece) { offer.pieces.push(piece) }
        }
      }
    }
  }

  // Slabs that overhang in different ways can leave the same piece.
  if offer.pieces.any(piece => piece.is_cut) { offer.pieces = Set.of(offer.pieces).keys() }
  offer
}

// A slab stops short of any paving beyond a gap, since its piece's row or column would be broken.
fn Board.reach(self, cell: Cell, along: Int, to_border: Int) -> Reach {
  bare_cells = @room(cell, along)
  for count in bare_cells..min(to_border, @longest_side) {
    if @has_paving(cell + (count + 1) * along) { return Reach { bare: bare_cells, slab: count } }
  }

  Reach { bare: bare_cells, slab: max_number }
}

// Where a side of a slab could start, to cover `at` in a line of `count` cells. Of the starts that
// would overhang both ends of the line, there's only one.
fn starts(at: Int, length: Length, behind: Reach, ahead: Reach, count: Int) -> List<Int> {
  first = at - min(length - 1, behind.slab)
  last = at - max(length - 1 - ahead.slab, 0)
  var found = List<Int>(), start = first
  while start <= last {
    found.push(start)
    start = if start < 0 and start + length >= count { 1 } else { start + 1 }
  }

  found
}

// Keeps the two extremes, and those that put the slab flush with an end of the bare ground.
fn flush_starts(all: [Int], flush_behind: Int, flush_ahead: Int) -> List<Int> {
  all.filter(start => [all[0], all[all.size - 1], flush_behind, flush_ahead].has(start))
}

// The place is in columns and rows of cells. It's none if a slab can't lie there.
fn Board.piece_under(edit self, kind: u32, place: Slab) -> Piece? {
  paving = @paving_by_cell()
  var left = @stride, top = @row_count(), right = 0, bottom = 0, count = 0
  for row in max(place.y, 0)..min(place.y + place.height, @row_count()) {
    for column in max(place.x, 0)..min(place.x + place.width, @stride) {
      cell = row * @stride + column
      if not @has_paving(cell) { continue }
      if not @is_bare(cell) { return none }
      (left, right) = (min(left, column), max(right, column + 1))
      (top, bottom) = (min(top, row), row + 1)
      count += paving[cell]
    }
  }

  slab = @in_squares(place)
  is_cut = count < slab.size().area()
  piece = Piece {
    at: top * @stride + left,
    kind,
    width: right - left,
    height: bottom - top,
    is_cut,
  }

  edit saw = @saw else panic("only a board with a saw makes offers")
  if not is_cut or saw.can_cut(piece, slab) { piece } else { none }
}

fn Saw.can_cut(edit self, piece: Piece, slab: Slab) -> Bool {
  if @sources.get(piece) is some(source) { return source is not none }
  is_sound = cuts.is_sound(@site, slab, @narrowest)
  @sources[piece] = if is_sound { slab } else { none }
  is_sound
}

fn Board.paving_by_cell(self) -> [Int] {
  saw = @saw else panic("only a board with a saw counts squares")
  saw.paving
}

fn Board.source_of(self, piece: Piece) -> Slab {
  saw = @saw else panic("only a board with a saw has cut pieces")
  saw.sources[piece] else panic("a cut piece was offered before it was laid")
}
