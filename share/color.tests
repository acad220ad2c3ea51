import ./samples { Shift, off_teal, shifted, teal }

fn distance_of(shift: Shift) -> Hundredths { distance(teal.shop, shifted(teal.shop, shift)) }

test "a distance is a straight line through all three numbers" {
  expect distance_of(Shift {}) == 0
  expect distance_of(Shift { l: 0.3, b: -0.4 }) == 0.5
  expect distance_of(Shift { l: -2, a: 3, b: 6 }) == 7
}

test "a distance is rounded up" {
  expect distance_of(Shift { l: 1, a: 0.01 }) == 1.01  // It's 1.00005.
  expect distance_of(Shift { a: 1, b: 1 }) == 1.42     // It's 1.41421.
}

test "the two furthest colors have a distance" {
  expect distance(Lab { l: 0, a: -128, b: -128 }, Lab { l: 100, a: 127, b: 127 }) == 374.24
}

test "the worst distance can come from any light" {
  (near, far) = (Shift { l: 0.2 }, Shift { b: 0.9 })
  lot = each(
    off_teal(daylight: far, shop: near),
    off_teal(shop: far, home: near),
    off_teal(daylight: near, home: far),
  )
  expect worst_distance(lot, teal) == 0.9
}
