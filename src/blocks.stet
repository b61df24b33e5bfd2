// Gathers squares into rectangles, so that a picture needs a shape for each edge and not for each
// square.
import ./site { Square }

pub data Block { x: Int, y: Int, width: Int, height: Int } where width > 0 and height > 0

pub spec fn Block.has(self, square: Square) -> Bool {
  @x <= square.x < @x + @width and @y <= square.y < @y + @height
}

pub spec fn cover(blocks: [Block], square: Square) -> Bool {
  any i in 0..blocks.size { blocks[i].has(square) }
}

// There are few blocks only if the squares are in reading order.
pub fn of(squares: Set<Square>) -> List<Block> {
  claim every square: Square { cover(result, square) == squares.has(square) }

  stacked(runs(squares))
}

// Joins each square to the one before it, if that's on its left.
fn runs(squares: Set<Square>) -> List<Block> {
  claim every square: Square { cover(result, square) == squares.has(square) }

  var found = List<Block>()
  for next in squares {
    invariant every run in found { run.height == 1 }

    if found.last() is some(run) and run.y == next.y and run.x + run.width == next.x {
      found[found.size - 1].width += 1
    } else {
      found.push(Block { x: next.x, y: next.y, width: 1, height: 1 })
    }
  }

  found
}

// Joins each block to one that's just above it, and has the same columns.
fn stacked(blocks: [Block]) -> List<Block> {
  claim every square: Square { cover(result, square) == cover(blocks, square) }

  var stacks = List<Block>(), latest_by_x = Map<Int, Size>()
  for block in blocks {
    if latest_by_x.get(block.x) is some(at) and is_just_above(stacks[at], block) {
      stacks[at].height += block.height
    } else {
      latest_by_x[block.x] = stacks.size
      stacks.push(block)
    }
  }

  stacks
}

fn is_just_above(upper: Block, lower: Block) -> Bool {
  upper.x == lower.x and upper.width == lower.width and upper.y + upper.height == lower.y
}
