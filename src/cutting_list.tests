import ./gardens { garden, with_cuts }
import ./site { max_number }

fn listed_for(stock: Str, outline: Str, slabs: [Slab]) -> List<Text> {
  lines(plan.check(with_cuts(1, garden(9, stock, outline)), slabs))
}

test "the first line has singulars" {
  expect listed_for("2x2 1", "##\n#T", [Slab { x: 0, y: 0, width: 2, height: 2 }])
    == ["Cut 1 slab, wasting 1 square:", "Slab 1: 2x2 to 2x2, notched"]
}

test "only the first line has commas" {
  slabs = List.filled_by(1001, x => Slab { x, y: 0, width: 1, height: 2000 })
  found = listed_for("2000x1 1001", "#".repeat(1001), slabs)
  expect found[0] == "Cut 1,001 slabs, wasting 2,000,999 squares:"
  expect found.last() == "Slab 1001: 2000x1 to 1x1"
}

test "the waste of the largest slabs doesn't overflow" {
  stairs = List.filled_by(10, y => "{".".repeat(9 - y)}#").join("\n")
  slabs = List.filled_by(10, y => Slab { x: 9 - y, y, width: max_number, height: max_number })
  expect listed_for("{max_number}x{max_number} 10", stairs, slabs)[0]
    == "Cut 10 slabs, wasting 9,999,999,999,999,999,990 squares:"
}
