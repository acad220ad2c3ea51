import ./samples { Shift, off_teal, shifted, teal }

fn words_for(shift: Shift) -> Text { drift(teal.home, shifted(teal.home, shift)) }

test "each direction has its word, and the largest comes first" {
  expect words_for(Shift {}) == "the same"
  expect words_for(Shift { l: 1, a: 0.49 }) == "lighter"
  expect words_for(Shift { l: -0.5, a: 1 }) == "redder and darker"
  expect words_for(Shift { l: 0.6, a: -0.7, b: -0.8 }) == "bluer, greener and lighter"
}

test "the worst light is the one that's described" {
  lot = off_teal(daylight: Shift { l: -0.5 }, shop: Shift { b: 0.9 }, home: Shift { a: 0.1 })
  expect worst_drift(teal, lot) == "yellower in shop light"
}
