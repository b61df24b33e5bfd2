// The search's working copy of the patio, on which slabs are laid and lifted quickly. Its lengths
// and areas are in the cells of its Grid. The Slabs that it returns are in squares, and so are
// its faults.
part saw

import ./cuts
import ./grid { Grid }
import ./site { Length, Site, Slab, SlabSize, max_number }

// A position in the grid, which has a border one cell wide so that neighbors always exist.
pub type Cell = Int

// A kind is an index into `pallets`, and `at` is the slab's top left cell. For a cut piece, `at`
// and the sides are those of the smallest rectangle around it, and it has all the paving in there.
pub data Piece {
  at: Cell,
  kind: u32,
  width: Length,
  height: Length,
  is_cut: Bool = false,
  is_fixed: Bool = false,
}

// The area is that of one slab, or of the whole grid if the slab is larger. A size that's rationed
// is laid while it lasts, but is never borrowed.
pub data Pallet { size: SlabSize, area: Int, count: Int, laid: Int = 0, is_rationed: Bool = false }

fn Pallet.can_supply(self) -> Bool { @laid < @count or not @is_rationed }

// A covered cell holds its piece's `at`, which is never one of these.
const no_paving = -1
const bare = 0

pub type Board {
  stride: Int,
  seam_limit: Int,
  owners: List<Int>,
  pieces_by_cell: List<Piece?>,
  saw: Saw?,
  fixed: List<Slab>,
  longest_side: Length,  // as far as it could lie on the grid
  pub readonly grid: Grid,
  pub readonly pallets: List<Pallet>,  // only the sizes that can be laid on this grid
  pub readonly shortest_side: Length,
  pub readonly area: Int,
  pub readonly usable_area: Int,
  pub readonly bare_area: Int,
  pub readonly shortfall: Int = 0,  // the area of the slabs that are laid but aren't in stock
  pub readonly twins: Int = 0,      // the pairs of slabs of one size that share a joint
  pub readonly cuts: Int = 0,       // the pieces that are cut

  // Whether paving all around the fixed slabs is bound to make a cross or a long seam.
  pub readonly has_forced_fault: Bool = false,
}

// A new board has the site's fixed slabs on it.
pub fn Board.new(site: Site) -> Board { Board.on(site, Grid(site)) }

// If the site's slabs may be cut, any grid will do that keeps to its Anchor, and a cell with any
// paving has to be covered.
pub fn Board.on(site: Site, grid: Grid) -> Board {
  Grid { scale, left, top } = grid
  (width, height) = ((site.width() - left).ceil_div(scale), (site.height() - top).ceil_div(scale))
  stride = width + 2
  var paving = List.filled(stride * (height + 2), 0)
  for y, row in site.rows {
    row_start = ((y - top) / scale + 1) * stride + 1
    for x, ground in row {
      if ground is :paving { paving[row_start + (x - left) / scale] += 1 }
    }
  }

  saw = site.narrowest_cut.map(narrowest => Saw { site, narrowest, paving })
  var owners = paving
  for edit owner in owners {
    owner = if owner > 0 { bare } else { no_paving }
  }

  var pallets = List<Pallet>()
  for size, count in site.stock {
    if not site.can_use(size) { continue }
    in_cells = grid.in_cells(size) else continue
    pallets.push(Pallet { size: in_cells, area: min(in_cells.area(), owners.size), count })
  }

  area = owners.count(owner => owner == bare)
  usable_area = pallets.sum(pallet => min(pallet.count, area) * pallet.area)
  var board = Board {
    grid,
    stride,
    seam_limit: site.seam_limit / scale,
    pieces_by_cell: List.filled(owners.size, none),
    owners,
    saw,
    fixed: site.fixed,
    shortest_side: pallets.map(pallet => pallet.size.short).min() else 1,
    longest_side: min(pallets.map(pallet => pallet.size.long).max() else 1, max(width, height) + 2),
    pallets,
    area,
    usable_area,
    bare_area: area,
  }

  for slab in site.fixed { board.lay_fixed(slab) }
  board
}

// On a lattice, its outer cells may reach beyond the paving, and its size may have no pallet.
fn Board.lay_fixed(edit self, slab: Slab) {
  Grid { scale, left, top } = @grid
  (x, y) = (slab.x - left, slab.y - top)
  at = (y / scale + 1) * @stride + x / scale + 1
  width = (x % scale + slab.width).ceil_div(scale)
  height = (y % scale + slab.height).ceil_div(scale)
  piece = Piece { at, kind: 0, width, height, is_fixed: true }
  if not @keeps_joints(piece) { @has_forced_fault = true }

  size = @grid.in_cells(slab.size())
  if @pallets.find_where(pallet => size == pallet.size) is some(kind) {
    @lay(Piece { ..piece, kind: u32(kind) })
  } else {
    @bare_area -= @paint(piece, at)
  }
}

pub fn Board.ration(edit self, kinds: [Size]) {
  for kind in 0..@pallets.size { @pallets[kind].is_rationed = kinds.has(kind) }
}

pub fn Board.has_rations(self) -> Bool { @pallets.any(pallet => pallet.is_rationed) }

// The longest side of the sizes that aren't rationed. Patches are kept in proportion to it.
pub fn Board.usual_side(self) -> Length {
  sides = @pallets.filter(pallet => not pallet.is_rationed).map(pallet => pallet.size.long)
  min(sides.max() else 1, @longest_side)
}

pub fn Board.may_cut(self) -> Bool { @saw is not none }

pub fn Board.has_hole(self) -> Bool { @bare_area > 0 }

pub fn Board.is_finished(self) -> Bool { not @has_hole() and @shortfall == 0 }

// Ranks a miss by its bare area and then its shortfall, since a borrowed slab can be bought. Both
// are in squares, so that boards on different grids can be compared.
pub fn Board.faults(self) -> (Int, i128) {
  cell_area = @grid.scale * @grid.scale
  bare_squares = if @saw is some(saw) {
    @bare_cells().sum(cell => saw.paving[cell])
  } else {
    @bare_area * cell_area
  }

  (bare_squares, i128(@shortfall) * cell_area)
}

fn Board.row_count(self) -> Int { @owners.size / @stride }

fn Board.has_paving(self, cell: Cell) -> Bool { @owners[cell] != no_paving }

pub fn Board.is_bare(self, cell: Cell) -> Bool { @owners[cell] == bare }

// A fixed slab that has no pallet has no piece either.
pub fn Board.is_fixed(self, cell: Cell) -> Bool {
  @piece_on(cell)?.is_fixed else (@has_paving(cell) and not @is_bare(cell))
}

pub fn Board.bare_cells(self) -> List<Cell> {
  var cells = List<Cell>()
  for cell, owner in @owners {
    if owner == bare { cells.push(cell) }
  }

  cells
}

// The pieces that may be lifted, in reading order of their top left cells.
pub fn Board.pieces(self) -> List<Piece> {
  @pieces_by_cell.filter_map(piece => piece).filter(piece => not piece.is_fixed)
}

// Those of them that reach within `radius` rows and columns of the center.
pub fn Board.pieces_near(self, center: Cell, radius: Int) -> List<Piece> {
  (x, y) = (center % @stride, center / @stride)
  (left, top) = (max(x - radius, 0), max(y - radius, 0))
  var pieces = List<Piece>()
  for row in top..=min(y + radius, @row_count() - 1) {
    for column in left..=min(x + radius, @stride - 1) {
      cell = row * @stride + column
      piece = @piece_on(cell) else continue
      is_first_row = row == top or @owners[cell - @stride] != piece.at
      is_first_column = column == left or @owners[cell - 1] != piece.at
      if not (is_first_row and is_first_column) or piece.is_fixed { continue }

      // A notched piece can have several such corners.
      if not (piece.is_cut and pieces.has(piece)) { pieces.push(piece) }
    }
  }

  pieces
}

pub fn Board.piece_on(self, cell: Cell) -> Piece? {
  owner = @owners[cell]
  if owner == bare or owner == no_paving { none } else { @pieces_by_cell[owner] }
}

pub fn Board.cells_of(self, piece: Piece) -> List<Cell> {
  var cells = List.filled_by(
    piece.width * piece.height,
    i => piece.at + i / piece.width * @stride + i % piece.width,
  )
  if piece.is_cut { cells.retain(cell => @has_paving(cell)) }
  cells
}

pub fn Board.first_cell(self, piece: Piece) -> Cell {
  var cell = piece.at
  while not @has_paving(cell) { cell += 1 }
  cell
}

pub fn Board.neighbors(self, cell: Cell) -> [Cell; 4] {
  [cell - 1, cell + 1, cell - @stride, cell + @stride]
}

pub fn Board.slab(self, piece: Piece) -> Slab {
  if piece.is_cut { return @source_of(piece) }
  (x, y) = (piece.at % @stride, piece.at / @stride)
  @in_squares(Slab { x, y, width: piece.width, height: piece.height })
}

pub fn Board.slabs(self) -> List<Slab> {
  (@fixed + @pieces().map(piece => @slab(piece))).sorted_by(slab => (slab.y, slab.x))
}

fn Board.in_squares(self, place: Slab) -> Slab {
  Grid { scale, left, top } = @grid
  Slab {
    x: left + (place.x - 1) * scale,
    y: top + (place.y - 1) * scale,
    width: place.width * scale,
    height: place.height * scale,
  }
}

pub fn Board.lay(edit self, piece: Piece) {
  @bare_area -= @paint(piece, piece.at)
  @pieces_by_cell[piece.at] = piece
  @shortfall += @shortfall_from(piece)
  @pallets[piece.kind].laid += 1
  @twins += @twins_of(piece)
  @cuts += Int(piece.is_cut)
}

pub fn Board.lift(edit self, piece: Piece) {
  @bare_area += @paint(piece, bare)
  @pieces_by_cell[piece.at] = none
  @pallets[piece.kind].laid -= 1
  @shortfall -= @shortfall_from(piece)
  @twins -= @twins_of(piece)
  @cuts -= Int(piece.is_cut)
}

// Returns their pieces, so that they can be laid again.
pub fn Board.lift_slabs(edit self, slabs: [Slab]) -> List<Piece> {
  if slabs.is_empty() { return [] }
  chosen = Set.of(slabs)
  lifted = @pieces().filter(piece => chosen.has(@slab(piece)))
  for piece in lifted { @lift(piece) }
  lifted
}

// What laying this piece would add to the shortfall.
pub fn Board.shortfall_from(self, piece: Piece) -> Int {
  pallet = @pallets[piece.kind]
  if pallet.laid < pallet.count { 0 } else { pallet.area }
}

// The shortfall can't be less than this once the piece is laid and every bare cell is covered.
pub fn Board.final_shortfall_with(self, piece: Piece) -> Int {
  waste = if piece.is_cut { @pallets[piece.kind].area - @cells_of(piece).size } else { 0 }
  @pallets.sum(pallet => pallet.laid * pallet.area) + waste + @bare_area - @usable_area
}

// How many slabs of the same size share a joint with this piece, whether or not it's laid yet.
pub fn Board.twins_of(self, piece: Piece) -> Int {
  below = piece.at + piece.height * @stride
  @count_kind(piece.kind, piece.at - @stride, piece.width, along: 1, inward: @stride)
    + @count_kind(piece.kind, below, piece.width, along: 1, inward: -@stride)
    + @count_kind(piece.kind, piece.at - 1, piece.height, along: @stride, inward: 1)
    + @count_kind(piece.kind, piece.at + piece.width, piece.height, along: @stride, inward: -1)
}

// Counts the slabs of one kind on a line of cells, where there's paving on its inward side.
fn Board.count_kind(self, kind: u32, first: Cell, length: Int, along: Int, inward: Int) -> Int {
  var count = 0, previous = bare
  for i in 0..length {
    cell = first + i * along
    if @owners[cell] == previous or not @has_paving(cell + inward) { continue }
    previous = @owners[cell]
    if @piece_on(cell)?.kind == kind { count += 1 }
  }

  count
}

// Returns the number of cells that the piece has.
fn Board.paint(edit self, piece: Piece, owner: Int) -> Int {
  if piece.is_cut {
    cells = @cells_of(piece)
    for cell in cells { @owners[cell] = owner }
    return cells.size
  }

  for row in 0..piece.height {
    for column in 0..piece.width { @owners[piece.at + row * @stride + column] = owner }
  }

  piece.width * piece.height
}

// Whether this is a bare cell that's hemmed in on two sides at a right angle. Each shape can cover
// such a cell in only one way.
pub fn Board.is_nook(self, cell: Cell) -> Bool {
  @is_bare(cell)
    and not (@is_bare(cell - 1) and @is_bare(cell + 1))
    and not (@is_bare(cell - @stride) and @is_bare(cell + @stride))
}

// Pegs are spaced so that a slab covers at least one, wherever it lies.
pub fn Board.is_peg(self, cell: Cell) -> Bool {
  cell % @stride % @shortest_side == 0 and cell / @stride % @shortest_side == 0
}

// Every piece that might cover this bare cell, going by the room in the cell's row and column.
pub fn Board.pieces_to_try(self, cell: Cell) -> List<Piece> {
  (left, right) = (@room(cell, -1), @room(cell, 1))
  (up, down) = (@room(cell, -@stride), @room(cell, @stride))
  var pieces = List<Piece>()
  for kind, pallet in @pallets {
    if not pallet.can_supply() { continue }
    size = pallet.size
    turns = if size.long == size.short { 1 } else { 2 }
    for (width, height) in [(size.long, size.short), (size.short, size.long)][..turns] {
      for above in max(height - 1 - down, 0)..=min(height - 1, up) {
        for before in max(width - 1 - right, 0)..=min(width - 1, left) {
          pieces.push(Piece { at: cell - above * @stride - before, kind: u32(kind), width, height })
        }
      }
    }
  }

  pieces
}

// Whether a piece could be laid without a cross or a long seam, whatever the stock. A cut piece is
// only offered where the ground is clear.
pub fn Board.fits(self, piece: Piece) -> Bool {
  (piece.is_cut or @is_clear(piece)) and @keeps_joints(piece)
}

// How many bare cells follow this one in a direction, as far as a slab could reach.
fn Board.room(self, cell: Cell, along: Int) -> Int {
  var count = 0
  while count < @longest_side - 1 and @is_bare(cell + (count + 1) * along) { count += 1 }
  count
}

fn Board.is_clear(self, piece: Piece) -> Bool {
  for row in 0..piece.height {
    for column in 0..piece.width {
      if not @is_bare(piece.at + row * @stride + column) { return false }
    }
  }

  true
}

// A slab's edge against a bare cell counts as a joint already, since another slab has to go there.
// So laying a slab never takes a joint away, and a dead end shows up at once.
fn Board.is_joint(self, first: Cell, second: Cell) -> Bool {
  (a, b) = (@owners[first], @owners[second])
  a != b and a != no_paving and b != no_paving
}

fn Board.keeps_joints(self, piece: Piece) -> Bool {
  (top_left, down) = (piece.at, @stride)
  top_right = top_left + piece.width - 1
  bottom_left = top_left + (piece.height - 1) * down
  bottom_right = bottom_left + piece.width - 1
  not @makes_cross(top_left, -1, -down)
    and not @makes_cross(top_right, 1, -down)
    and not @makes_cross(bottom_left, -1, down)
    and not @makes_cross(bottom_right, 1, down)
    and not @makes_long_seam(top_left, piece.width, along: 1, outward: -down)
    and not @makes_long_seam(bottom_left, piece.width, along: 1, outward: down)
    and not @makes_long_seam(top_left, piece.height, along: down, outward: -1)
    and not @makes_long_seam(top_right, piece.height, along: down, outward: 1)
}

// A new slab brings two joints to each of its corners, so look for the other two.
fn Board.makes_cross(self, corner: Cell, sideways: Int, vertically: Int) -> Bool {
  diagonal = corner + sideways + vertically
  @is_joint(corner + sideways, diagonal)
    and @is_joint(corner + vertically, diagonal)
    and @has_paving(corner)
}

// Follows the line of one side of a new slab, from the joints before it to the joints after it.
fn Board.makes_long_seam(self, first: Cell, length: Int, along: Int, outward: Int) -> Bool {
  var run = @seam_from(first - along, -along, outward)
  for i in 0..length {
    cell = first + i * along
    run = if @has_paving(cell) and @has_paving(cell + outward) { run + 1 } else { 0 }
    if run > @seam_limit { return true }
  }

  run + @seam_from(first + length * along, along, outward) > @seam_limit
}

fn Board.seam_from(self, first: Cell, along: Int, outward: Int) -> Int {
  var length = 0
  while @is_joint(first + length * along, first + length * along + outward) { length += 1 }
  length
}
