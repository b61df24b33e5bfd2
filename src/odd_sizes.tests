import ./gardens { garden, rectangle, slab, with_cuts, with_fixed }

fn patio(slabs: Str) -> Site { garden(72, slabs, rectangle(72, 48)) }

const usual = "12x12 5, 24x12 5, 24x24 5, 36x24 5"

test "sizes that are all in step aren't set aside" { expect set_aside(patio(usual)) is none }

test "odd sizes are set aside, whether they're few, many or out of stock" {
  odd = each("17x17 1", "17x17 0", "17x17 99", "30x20 1, 23x11 1")
  expect set_aside(patio("{usual}, {odd}")) == patio(usual)
}

test "if there's much of two odd sizes, the scarcer goes first" {
  expect set_aside(patio("{usual}, 30x20 9, 17x17 9")) == patio("{usual}, 30x20 9")
}

test "an odd slab that's fixed stays in the stock" {
  fixed = [slab(0, 0, 17, 17)]
  expect set_aside(with_cuts(4, with_fixed(fixed, patio("{usual}, 17x17 3"))))
    == with_cuts(4, with_fixed(fixed, patio("{usual}, 17x17 1")))
  expect set_aside(with_cuts(4, with_fixed(fixed, patio("{usual}, 17x17 1")))) is none
}

test "an odd size is kept if the rest are out of step with the patio, and can't be cut" {
  site = garden(72, "{usual}, 17x17 1", rectangle(65, 48))
  expect set_aside(site) is none and set_aside(with_cuts(4, site)) is not none
}

test "the search begins without a few odd slabs, if a large patio is short of stock anyway" {
  large = rectangle(120, 96)
  expect set_aside_at_once(garden(72, "{usual}, 17x17 1", large)) == garden(72, usual, large)
  expect set_aside_at_once(garden(72, "{usual}, 17x17 3", large)) is none
  expect set_aside_at_once(garden(72, "{usual}, 12x12 99, 17x17 1", large)) is none
  expect set_aside_at_once(patio("12x12 5, 24x12 5, 7x7 1")) is none
}

test "a few small slabs aren't set aside just because the patio is drawn in inches" {
  expect set_aside_at_once(garden(72, "12x12 5, 24x24 20, 48x24 20", rectangle(240, 192))) is none
}
