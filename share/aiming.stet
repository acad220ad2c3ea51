// Where a dye house should aim a re-dye, so that it goes with the lots that the colorist is
// keeping. The page uses this to show the aim, and the server to save it.
import ./color { Axis, Hundredths, Lab, Lightness, Readings, worst_distance }
import ./matching { Pick, is_near_in_every_light, matches }
import ./standard { Standard, Tolerance }

pub data Aim { readings: Readings, leeway: Tolerance }

pub fn Aim.is_met_by(self, lot: Readings) -> Bool {
  claim result == is_near_in_every_light(lot, @readings, @leeway)

  matches(lot, @readings, @leeway)
}

pub table NoAim | message: Str {
  clash         | "The kept lots have to match the target and each other."
  no_room       | "These lots leave no room for a re-dye."
}

pub type Advice = aim(Aim) | refused(NoAim)

pub fn advise(wanted: Standard, kept: [Pick]) -> Advice {
  claim (result != :refused(:clash)) == every pick in kept {
    is_near_in_every_light(pick.readings, wanted.target, wanted.tolerance) and every other in kept {
      is_near_in_every_light(pick.readings, other.readings, wanted.tolerance)
    }
  }

  // However the kept lots lie, a dye house is told one of 27 aims and one of five leeways.
  claim if result is :aim(aim) {
    any move: Move {
      move.from(wanted.target, step_for(wanted.tolerance)) == aim.readings
    } and any tenths in 1..=5 { aim.leeway.units == wanted.tolerance.units * tenths / 10 }
  }

  if not go_together(wanted, kept) { return :refused(:clash) }
  readings = best_aim(wanted, kept)
  leeway = leeway_for(wanted.tolerance, widest_gap(readings, wanted.target, kept))
  :aim(Aim { readings, leeway: Tolerance.of(leeway) else return :refused(:no_room) })
}

fn go_together(wanted: Standard, kept: [Pick]) -> Bool {
  kept.all(pick => matches(pick.readings, wanted.target, wanted.tolerance))
    and kept.all(
      pick => kept.all(other => matches(pick.readings, other.readings, wanted.tolerance))
    )
}

fn step_for(tolerance: Tolerance) -> Hundredths { Hundredths.units(tolerance.units / 4) }

// How many steps to go along L*, a* and b*. The steps are coarse on purpose, since an exact
// midpoint would reveal a kept lot.
type Steps = Int where -1 <= it <= 1
data Move { l: Steps, a: Steps, b: Steps }

// All 27, in the order that breaks a tie.
const moves: List<Move> = moves_in_order()

fn moves_in_order() -> List<Move> {
  var all = List<Move>()
  for l in -1..=1 {
    for a in -1..=1 {
      for b in -1..=1 { all.push(Move { l, a, b }) }
    }
  }

  all.sorted_by(it => (it.l.abs() + it.a.abs() + it.b.abs(), it.l, it.a, it.b))
}

fn best_aim(wanted: Standard, kept: [Pick]) -> Readings {
  step = step_for(wanted.tolerance)
  aims = moves.filter_map(move => move.from(wanted.target, step))
  aims.min_by(aim => widest_gap(aim, wanted.target, kept)) else panic("the target is one of them")
}

// Returns none if that's beyond a reading's range under any light.
fn Move.from(self, target: Readings, step: Hundredths) -> Readings? {
  Readings {
    daylight: try @shift(target.daylight, step),
    shop: try @shift(target.shop, step),
    home: try @shift(target.home, step),
  }
}

fn Move.shift(self, lab: Lab, step: Hundredths) -> Lab? {
  Lab {
    l: try Lightness.of(lab.l + step * @l),
    a: try Axis.of(lab.a + step * @a),
    b: try Axis.of(lab.b + step * @b),
  }
}

fn widest_gap(aim: Readings, target: Readings, kept: [Pick]) -> Hundredths {
  claim result >= worst_distance(aim, target)
  claim every pick in kept { result >= worst_distance(aim, pick.readings) }

  var widest = worst_distance(aim, target)
  for pick in kept { widest = max(widest, worst_distance(aim, pick.readings)) }
  widest
}

// It's never over half the tolerance, so that two lots on opposite sides of an aim still match.
fn leeway_for(tolerance: Tolerance, gap: Hundredths) -> Hundredths {
  claim if result > 0 { result + gap <= tolerance and result * 2 <= tolerance }

  tenths = min((tolerance - gap).units * 10 / tolerance.units, 5)
  Hundredths.units(tolerance.units * tenths / 10)
}

// ## Meeting an aim is enough

// The harm is a dye house that hits what it was told to, and whose lot still can't be used.
pub proof fn meeting_an_aim_is_enough(wanted: Standard, kept: [Pick], aim: Aim, lot: Readings) {
  require advise(wanted, kept) == :aim(aim) and aim.is_met_by(lot)
  claim is_near_in_every_light(lot, wanted.target, wanted.tolerance)
  claim every pick in kept { is_near_in_every_light(lot, pick.readings, wanted.tolerance) }
  claim every other: Readings {
    if aim.is_met_by(other) { is_near_in_every_light(lot, other, wanted.tolerance) }
  }

  prove every other: Readings {
    if aim.leeway + worst_distance(aim.readings, other) <= wanted.tolerance {
      is_near_in_every_light(lot, other, wanted.tolerance)
    }
  } by {
    is_near_by_way_of(aim, lot, other, wanted.tolerance)
  }
}

proof fn is_near_by_way_of(aim: Aim, lot: Readings, other: Readings, tolerance: Tolerance) {
  require aim.is_met_by(lot) and aim.leeway + worst_distance(aim.readings, other) <= tolerance
  claim is_near_in_every_light(lot, other, tolerance)

  rest = tolerance - aim.leeway
  color.rounding_is_fair(aim.readings.daylight, other.daylight, rest)
  color.rounding_is_fair(aim.readings.shop, other.shop, rest)
  color.rounding_is_fair(aim.readings.home, other.home, rest)
  color.triangle(lot.daylight, aim.readings.daylight, other.daylight, aim.leeway, rest)
  color.triangle(lot.shop, aim.readings.shop, other.shop, aim.leeway, rest)
  color.triangle(lot.home, aim.readings.home, other.home, aim.leeway, rest)
}
