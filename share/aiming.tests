import ./color { Light }
import ./drift { drift }
import ./samples { flat_standard, in_every_light, teal }

fn keeping(lots: [Readings]) -> List<Pick> {
  lots.map(readings => Pick { part: :body, lot_id: "1", code: "A-1", readings })
}

fn advice_for(lots: [Readings], wanted: Standard = flat_standard) -> Advice {
  advise(wanted, keeping(lots))
}

fn aim(readings: Readings, leeway: Tolerance) -> Advice { :aim(Aim { readings, leeway }) }

fn by_light(daylight: Lightness, shop: Lightness, home: Lightness) -> Readings {
  Readings {
    daylight: in_every_light(daylight).daylight,
    shop: in_every_light(shop).shop,
    home: in_every_light(home).home,
  }
}

test "the aim moves one step toward the kept lots, and different lots can give the same one" {
  lighter = aim(in_every_light(45.25), 0.4)
  expect advice_for([in_every_light(45.8), in_every_light(45.3)]) == lighter
  expect advice_for([in_every_light(45.77, -24.96, -10.05)]) == lighter
}

test "kept lots that clash, or that leave no room, get no aim" {
  expect advice_for([in_every_light(45.8), in_every_light(44.4)]) == :refused(:clash)
  expect advice_for([in_every_light(46.01)]) == :refused(:clash)
  expect advice_for([by_light(45.95, 45, 44.05)]) == :refused(:no_room)
  expect advice_for([by_light(45.9, 45, 44.1)]) == aim(flat_standard.target, 0.1)
}

test "a tie goes to the fewest steps, and then to the lowest numbers" {
  expect advice_for([]) == aim(flat_standard.target, 0.5)
  expect advice_for([in_every_light(45.25)]) == aim(flat_standard.target, 0.5)
  expect advice_for([in_every_light(45.3, -24.7)]) == aim(in_every_light(45, -24.75), 0.5)
  expect advice_for([in_every_light(44.7, -25.3)]) == aim(in_every_light(44.75), 0.5)
  expect advice_for([in_every_light(45, -24.7, -9.7)]) == aim(in_every_light(45, -25, -9.75), 0.5)
}

test "each light's aim moves from its own target, and the step and the leeway round down" {
  body = Readings {
    daylight: Lab { l: 44.6, a: -25, b: -10.45 },
    shop: Lab { l: 43.65, a: -21.95, b: -13.5 },
    home: Lab { l: 41.6, a: -27.05, b: -17.4 },
  }

  moved = Readings {
    daylight: Lab { l: 44.82, a: -25, b: -10.18 },
    shop: Lab { l: 43.82, a: -22, b: -13.18 },
    home: Lab { l: 41.82, a: -27, b: -17.18 },
  }

  wanted = Standard { target: teal, tolerance: 0.75, parts: [:body, :cuffs] }
  expect advice_for([body], wanted) == aim(moved, 0.37)
  expect drift(teal.daylight, moved.daylight) == "darker and bluer"
}

test "an aim that's out of range under one light is left out" {
  wanted = Standard { ..flat_standard, target: by_light(45, 45, 99.9) }
  expect advice_for([by_light(45.8, 45.8, 100)], wanted) == aim(wanted.target, 0.2)
}

test "the smallest tolerances have no step, and the very smallest has no leeway" {
  expect advice_for([], Standard { ..flat_standard, tolerance: 0.01 }) == :refused(:no_room)
  expect advice_for([in_every_light(45.01)], Standard { ..flat_standard, tolerance: 0.03 })
    == aim(flat_standard.target, 0.01)
}

test "a lot meets an aim up to its leeway, under every light" {
  lighter = Aim { readings: in_every_light(45.25), leeway: 0.4 }
  expect lighter.is_met_by(in_every_light(44.85))
  expect not lighter.is_met_by(
    each(by_light(44.84, 45, 45), by_light(45, 44.84, 45), by_light(45, 45, 44.84))
  )
}

// ## A plain model, written from NOTES.md

// Nine numbers in hundredths, which are L*, a* and b* under each light in turn.
fn numbers(readings: Readings) -> List<Int> {
  Light.all.map(light => readings.under(light)).flat_map(it => [it.l.units, it.a.units, it.b.units])
}

fn model_gap(one: [Int], other: [Int]) -> Int {
  var gap = 0
  for at in 0..9 by 3 {
    squared = [at, at + 1, at + 2].sum(i => (one[i] - other[i]).pow(2))
    gap = max(gap, F64(squared).sqrt().ceil().to_int() else panic("it's small"))
  }

  gap
}

fn is_in_range(all: [Int]) -> Bool {
  all.chunks(3).all(lab => 0 <= lab[0] <= 10_000 and lab[1..].all(n => -12_800 <= n <= 12_700))
}

type ModelAdvice = aim(List<Int>, leeway: Int) | clash | no_room

fn model_advice(tolerance: Int, target_and_kept: [List<Int>]) -> ModelAdvice {
  if target_and_kept.any(one => target_and_kept.any(other => model_gap(one, other) > tolerance)) {
    return :clash
  }

  var ranked = List<(Int, Int, List<Int>)>()
  for n in 0..27 {
    steps = [n / 9 - 1, n / 3 % 3 - 1, n % 3 - 1]
    moved = List.filled_by(9, i => target_and_kept[0][i] + steps[i % 3] * (tolerance / 4))
    gap = target_and_kept.map(it => model_gap(moved, it)).sorted().reversed()[0]
    if is_in_range(moved) { ranked.push((gap, steps.count(it => it != 0), moved)) }
  }

  (gap, _, best) = copy ranked.sorted()[0]
  var tenths = 5
  while tolerance * tenths > (tolerance - gap) * 10 { tenths -= 1 }
  if tolerance * tenths < 10 { :no_room } else { :aim(best, tolerance * tenths / 10) }
}

// A kept lot is drawn in twentieths of the tolerance, so that ties and clashes both come up.
type Lean = Int where -9 <= it <= 9
type Wobble = Int where -5 <= it <= 5
data DrawnLot { lean: [Lean; 3], light: Light, wobble: [Wobble; 3] }
type DrawnLots = List<DrawnLot> where it.size <= 6

fn DrawnLot.readings(self, wanted: Standard) -> Readings? {
  labs = Light.all.filter_map(light => {
    lab = wanted.target.under(light)
    off = List.filled_by(3, i => {
      twentieths = @lean[i] + if light == @light { @wobble[i] } else { 0 }
      Hundredths.units(wanted.tolerance.units * twentieths / 20)
    })

    some(Lab {
      l: try Lightness.of(lab.l + off[0]),
      a: try Axis.of(lab.a + off[1]),
      b: try Axis.of(lab.b + off[2]),
    })
  })

  [daylight, shop, home] = labs else return none
  Readings { daylight, shop, home }
}

test "the advice is the model's" (drawn_target: Readings, tolerance: Tolerance, drawn: DrawnLots) {
  for target in [drawn_target, teal] {
    wanted = Standard { ..flat_standard, target, tolerance }
    kept = drawn.filter_map(it => it.readings(wanted))
    found: ModelAdvice = match advice_for(kept, wanted) {
      :aim(it) => :aim(numbers(it.readings), it.leeway.units)
      :refused(:clash) => :clash
      :refused(:no_room) => :no_room
    }

    expect found == model_advice(tolerance.units, [numbers(target)] + kept.map(numbers))
  }
}
