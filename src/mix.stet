// Steers the choice of slabs, so that every size is spread over the whole patio and none runs out
// halfway.
import ./board { Board, Pallet }

pub type Mix {
  per_cell: List<F64>,  // for each pallet, the slabs that we aim to lay per cell of patio
}

// Aims for the same number of each size, as far as the stock allows.
pub fn Mix.new(board: Board) -> Mix {
  level = even_level(board.pallets, board.area)

  // A size with none in stock still gets a tiny share, so that it's tried last but is tried.
  quotas = board.pallets.map(pallet => F64(min(pallet.count, level)) + 0.01)
  var total_area = 0.0
  for kind, pallet in board.pallets { total_area += quotas[kind] * F64(pallet.area) }
  Mix { per_cell: quotas.map(quota => quota / total_area) }
}

// The least number of slabs to take from each pallet that would cover the area, or the area itself
// if the stock can't cover it.
fn even_level(pallets: [Pallet], area: Int) -> Int {
  for level in 1..area {
    if pallets.sum(pallet => min(pallet.count, level) * pallet.area) >= area { return level }
  }

  area
}

// How likely this size is to be tried first. It's boosted while the size is behind its share, and
// held back while it's ahead, but only so far, so that the order is always left to chance.
pub fn Mix.weight(self, board: Board, kind: Size) -> F64 {
  due = @per_cell[kind] * F64(board.area - board.bare_area)
  behind = due - F64(board.pallets[kind].laid)
  @per_cell[kind] * (behind / 2.0).clamp(-2.0, 2.0).exp()
}

// An outsize slab has over this many times the area of the mix's average one.
const outsize_ratio = 3

// The sizes that are far larger than the rest, and in short supply. There are none unless the rest
// could do most of the paving.
pub fn outsize_kinds(board: Board) -> List<Size> {
  level = even_level(board.pallets, board.area)
  mix_count = board.pallets.sum(pallet => min(pallet.count, level))
  mix_area = board.pallets.sum(pallet => min(pallet.count, level) * pallet.area)
  var kinds = List<Size>(), other_area = 0
  for kind, pallet in board.pallets {
    if pallet.count < 2 * level and pallet.area * mix_count > outsize_ratio * mix_area {
      kinds.push(kind)
    } else {
      other_area += min(pallet.count, board.area) * pallet.area
    }
  }

  if 2 * other_area > board.bare_area { kinds } else { [] }
}
