import ./gardens { garden, rectangle }

test "many sizes get less effort, and a few sizes don't get more" {
  eight = "1x1 1, 2x1 1, 3x1 1, 4x1 1, 2x2 1, 3x2 1, 4x2 1, 3x3 1"
  expect allowance(Board(garden(9, eight, rectangle(4, 4))), 1000) == 500
  expect allowance(Board(garden(9, "1x1 1", rectangle(4, 4))), 1000) == 1000
}
