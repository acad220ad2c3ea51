import ./samples { Shift, off_teal, red_at_home, teal, teal_standard }

fn set_of(body: Readings, cuffs: Readings, tape: Readings) -> List<Pick> {
  [
    Pick { part: :body, lot_id: "1", code: "A", readings: body },
    Pick { part: :cuffs, lot_id: "2", code: "A", readings: cuffs },
    Pick { part: :zipper_tape, lot_id: "3", code: "A", readings: tape },
  ]
}

test "lots that are each close to the target can still fail together" {
  (redder, greener) = (red_at_home(0.6), red_at_home(-0.6))
  expect passes(teal_standard, set_of(redder, teal, teal))
  expect passes(teal_standard, set_of(teal, teal, greener))
  expect not passes(teal_standard, set_of(redder, teal, greener))
}

test "lots that match each other fail if they miss the target under any one light" {
  miss = Shift { l: 1.01 }
  lot = each(off_teal(daylight: miss), off_teal(shop: miss), off_teal(home: miss))
  expect not passes(teal_standard, set_of(lot, lot, lot))
}

test "a distance that equals the tolerance passes, and the least bit more doesn't" {
  expect passes(teal_standard, set_of(off_teal(shop: Shift { a: 0.6, b: 0.8 }), teal, teal))
  expect not passes(teal_standard, set_of(off_teal(shop: Shift { a: 1, b: 0.01 }), teal, teal))
}

test "a set needs one lot for each part, and no others" {
  [body, cuffs, tape] = set_of(teal, teal, teal) else panic("it has three")
  hem = Pick { part: :hem, lot_id: "4", code: "A", readings: teal }
  expect not passes(teal_standard, [])
  expect not passes(teal_standard, [copy body, copy cuffs])
  expect not passes(teal_standard, [copy body, copy cuffs, copy cuffs])
  expect not passes(teal_standard, [copy body, copy cuffs, copy tape, hem])
}
