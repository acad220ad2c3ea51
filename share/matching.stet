// Whether a set of lots passes. The page uses this to show a verdict, and the server to enforce it.
import ./color { Lab, Light, Readings, gap_squared, rounding_is_fair, worst_distance }
import ./standard { Part, Standard, Tolerance }

// A lot that has been picked for a part, with its number and readings at the time.
pub data Pick { part: Part, lot_id: Text, code: Text, readings: Readings }

pub spec fn is_near(one: Lab, other: Lab, tolerance: Tolerance) -> Bool {
  gap_squared(one, other) <= tolerance.units * tolerance.units
}

pub spec fn is_near_in_every_light(one: Readings, other: Readings, tolerance: Tolerance) -> Bool {
  is_near(one.daylight, other.daylight, tolerance)
    and is_near(one.shop, other.shop, tolerance)
    and is_near(one.home, other.home, tolerance)
}

pub fn matches(one: Readings, other: Readings, tolerance: Tolerance) -> Bool {
  claim result == is_near_in_every_light(one, other, tolerance)

  proof rounding_is_fair(one.daylight, other.daylight, tolerance)
  proof rounding_is_fair(one.shop, other.shop, tolerance)
  proof rounding_is_fair(one.home, other.home, tolerance)
  worst_distance(one, other) <= tolerance
}

// Whether there's a pick for each of the standard's parts, in order, and no other.
pub fn is_complete(standard: Standard, picks: [Pick]) -> Bool {
  picks.map(pick => pick.part) == standard.parts
}

pub fn passes(standard: Standard, picks: [Pick]) -> Bool {
  claim result
    == (picks.map(pick => pick.part) == standard.parts and every pick in picks {
      is_near_in_every_light(pick.readings, standard.target, standard.tolerance)
        and every other in picks {
          is_near_in_every_light(pick.readings, other.readings, standard.tolerance)
        }
    })

  Standard { target, tolerance, .. } = standard
  is_complete(standard, picks)
    and picks.all(pick => matches(pick.readings, target, tolerance))
    and picks.all(pick => picks.all(other => matches(pick.readings, other.readings, tolerance)))
}

// The harm that the book is there to prevent. In a set that passes, no part is missing, and no part
// looks lighter, redder or yellower than another by more than the tolerance, under any light.
pub proof fn no_part_stands_out(standard: Standard, picks: [Pick], light: Light, i: Size, j: Size) {
  require passes(standard, picks) and i < picks.size and j < picks.size

  spec one = picks[i].readings.under(light)
  spec other = picks[j].readings.under(light)
  claim every part in standard.parts {
    any pick in picks { pick.part == part }
  }

  claim max(one.l - other.l, max(one.a - other.a, one.b - other.b)) <= standard.tolerance

  near_on_each_axis(one, other, standard.tolerance)
}

proof fn near_on_each_axis(one: Lab, other: Lab, tolerance: Tolerance) {
  require is_near(one, other, tolerance)
  claim max(one.l - other.l, max(one.a - other.a, one.b - other.b)) <= tolerance
}
