// Colors as an instrument reads them. Every number is a whole count of hundredths, so nothing here
// is subject to floating-point error.

pub type Hundredths = Decimal(2)

// A form shows the message that follows each `where`.
pub type Lightness = Hundredths where 0 <= it <= 100, "L* runs from 0 to 100."
pub type Axis = Hundredths where -128 <= it <= 127, "a* and b* run from -128 to 127."

// A point in CIELAB. `a` runs from green to red, and `b` from blue to yellow.
pub data Lab { l: Lightness, a: Axis, b: Axis }

pub table Light | label: Str {
  daylight      | "Daylight"
  shop          | "Shop light"
  home          | "Home light"
}

// One piece of yarn or fabric, read under each light.
pub data Readings { daylight: Lab, shop: Lab, home: Lab }

pub fn Readings.under(self, light: Light) -> Lab {
  match light {
    :daylight => @daylight
    :shop => @shop
    :home => @home
  }
}

// ## Distances

// The square of the straight-line distance, written out by Pythagoras for claims to use.
pub spec fn gap_squared(one: Lab, other: Lab) -> Int {
  (one.l.units - other.l.units) * (one.l.units - other.l.units)
    + (one.a.units - other.a.units) * (one.a.units - other.a.units)
    + (one.b.units - other.b.units) * (one.b.units - other.b.units)
}

// The straight-line distance, which colorists call ΔE. It's rounded up, because 1.004 shown as 1.00
// would look as if it were within a tolerance of 1.00.
pub fn distance(one: Lab, other: Lab) -> Hundredths {
  claim result >= 0 and result.units * result.units >= gap_squared(one, other)
  claim result == 0 or (result.units - 1) * (result.units - 1) < gap_squared(one, other)

  (l, a, b) = ((one.l - other.l).units, (one.a - other.a).units, (one.b - other.b).units)
  squared = l * l + a * a + b * b
  root = squared.isqrt()
  Hundredths.units(if root * root == squared { root } else { root + 1 })
}

// Rounding never carries a distance across a limit, in either direction.
pub proof fn rounding_is_fair(one: Lab, other: Lab, limit: Hundredths) {
  require limit >= 0
  claim (distance(one, other) <= limit) == (gap_squared(one, other) <= limit.units * limit.units)
}

// No detour is shorter than the straight line.
pub proof fn triangle(one: Lab, via: Lab, other: Lab, first: Hundredths, second: Hundredths) {
  require first >= 0 and gap_squared(one, via) <= first.units * first.units
  require second >= 0 and gap_squared(via, other) <= second.units * second.units
  claim gap_squared(one, other) <= (first.units + second.units) * (first.units + second.units)

  cauchy_schwarz(
    (one.l.units - via.l.units, one.a.units - via.a.units, one.b.units - via.b.units),
    (via.l.units - other.l.units, via.a.units - other.a.units, via.b.units - other.b.units),
    first.units,
    second.units,
  )
}

spec fn dot(u: (Int, Int, Int), v: (Int, Int, Int)) -> Int { u.0 * v.0 + u.1 * v.1 + u.2 * v.2 }

proof fn cauchy_schwarz(u: (Int, Int, Int), v: (Int, Int, Int), u_length: Int, v_length: Int) {
  require u_length >= 0 and dot(u, u) <= u_length * u_length
  require v_length >= 0 and dot(v, v) <= v_length * v_length
  claim dot(u, v) <= u_length * v_length

  cross = (u.1 * v.2 - u.2 * v.1, u.2 * v.0 - u.0 * v.2, u.0 * v.1 - u.1 * v.0)
  prove dot(u, v) * dot(u, v) + dot(cross, cross) == dot(u, u) * dot(v, v)
  prove dot(cross, cross) >= 0 and dot(u, u) >= 0 and dot(v, v) >= 0
  prove dot(u, u) * dot(v, v) <= (u_length * u_length) * (v_length * v_length)
  prove dot(u, v) * dot(u, v) <= (u_length * v_length) * (u_length * v_length)
}

// The distance under whichever light shows the two furthest apart.
pub fn worst_distance(one: Readings, other: Readings) -> Hundredths {
  daylight = distance(one.daylight, other.daylight)
  max(daylight, max(distance(one.shop, other.shop), distance(one.home, other.home)))
}
