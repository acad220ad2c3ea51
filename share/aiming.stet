// Where a dye house should aim a re-dye, so that it goes with the lots that the colorist is
// keeping. The page uses this to show the aim, and the server to save it.
import ./color { Axis, Hundredths, Lab, Lightness, Readings, worst_distance }
import ./matching { Pick, go_together }
import ./standard { Standard, Tolerance }

pub data Aim { readings: Readings, leeway: Tolerance }

pub fn Aim.is_met_by(self, lot: Readings) -> Bool { matching.matches(lot, @readings, @leeway) }

pub table NoAim | message: Str {
  clash         | "The kept lots have to match the target and each other."
  no_room       | "These lots leave no room for a re-dye."
}

pub type Advice = aim(Aim) | refused(NoAim)

pub fn advise(wanted: Standard, kept: [Pick]) -> Advice {
  if not go_together(wanted, kept) { return :refused(:clash) }
  readings = best_aim(wanted, kept)
  leeway = leeway_for(wanted.tolerance, widest_gap(readings, wanted.target, kept))
  :aim(Aim { readings, leeway: Tolerance.of(leeway) else return :refused(:no_room) })
}

// How many steps to go along L*, a* and b*. The steps are coarse on purpose, since an exact
// midpoint would reveal a kept lot.
type Steps = Int where -1 <= it <= 1
data Move { l: Steps, a: Steps, b: Steps }

// All 27, in the order that breaks a tie.
const moves: List<Move> = moves_in_order()

fn moves_in_order() -> List<Move> {
  var all = List<Move>()
  for l in -1..=1 {
    for a in -1..=1 {
      for b in -1..=1 { all.push(Move { l, a, b }) }
    }
  }

  all.sorted_by(it => (it.l.abs() + it.a.abs() + it.b.abs(), it.l, it.a, it.b))
}

fn best_aim(wanted: Standard, kept: [Pick]) -> Readings {
  step = Hundredths.units(wanted.tolerance.units / 4)
  aims = moves.filter_map(move => move.from(wanted.target, step))
  aims.min_by(aim => widest_gap(aim, wanted.target, kept)) else panic("the target is one of them")
}

// Returns none if that's beyond a reading's range under any light.
fn Move.from(self, target: Readings, step: Hundredths) -> Readings? {
  Readings {
    daylight: try @shift(target.daylight, step),
    shop: try @shift(target.shop, step),
    home: try @shift(target.home, step),
  }
}

fn Move.shift(self, lab: Lab, step: Hundredths) -> Lab? {
  Lab {
    l: try Lightness.of(lab.l + step * @l),
    a: try Axis.of(lab.a + step * @a),
    b: try Axis.of(lab.b + step * @b),
  }
}

fn widest_gap(aim: Readings, target: Readings, kept: [Pick]) -> Hundredths {
  var widest = worst_distance(aim, target)
  for pick in kept { widest = max(widest, worst_distance(aim, pick.readings)) }
  widest
}

// It's never over half the tolerance, so that two lots on opposite sides of an aim still match.
fn leeway_for(tolerance: Tolerance, gap: Hundredths) -> Hundredths {
  tenths = min((tolerance - gap).units * 10 / tolerance.units, 5)
  Hundredths.units(tolerance.units * tenths / 10)
}
