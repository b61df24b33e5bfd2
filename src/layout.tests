import ./gardens { garden, rectangle, slab, with_fixed }
import ./model
import ./sweep

test "a fixed slab isn't the one to buy, even if it's the last of its size" {
  (first, last) = (slab(0, 0, 2, 1), slab(2, 0, 2, 1))
  (laid, suggested) =
    split_off_suggested(with_fixed([last], garden(9, "2x1 1", "####")), [first, last])
  expect laid == [last] and suggested == [first]
}

test "twins are counted among the laid slabs alone, before relaying and after" {
  site = garden(12, "2x2 8, 4x2 8, 4x4 8", rectangle(20, 16))
  var board = Board(site), backtracker = Backtracker(board, each(1..=3))
  sweep.fill(edit board, edit backtracker, 100_000_000)
  before = Layout(site, board)
  found = finish_off(site, edit board, edit backtracker, :impossible)
  expect not before.suggested.is_empty()
  expect found.twins_before == model.count_twins(before.laid)
  expect found.twins_after == model.count_twins(found.layout.laid)
}
