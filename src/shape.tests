import ./gardens { garden }
import ./scale { full_size }

fn notched() -> Shape {
  Shape(garden(9, "3x3 1", "#TT\n###\n###"), Slab { x: 0, y: 0, width: 3, height: 4 }, full_size)
}

test "an outline follows a notch, on the edge or inside it" {
  expect notched().outline(0.0) == "M40 0L40 40L120 40L120 120L0 120L0 0Z"
  expect notched().outline(2.0) == "M38 2L38 42L118 42L118 118L2 118L2 2Z"
}

test "the sawn edges are the notch and the side that overhung" {
  expect notched().sawn_edges() == "M40 0L40 40M40 40L120 40M120 120L0 120"
}

test "a label gets the largest room that it fits" {
  expect notched().room_for(30, 30) == full_size.frame(0, 1, 3, 2)
  expect notched().room_for(30, 90) == full_size.frame(0, 0, 1, 3)
  expect notched().room_for(90, 90) is none
}
