// Colors as an instrument reads them. Every number is a whole count of hundredths, so nothing here
// is subject to floating-point error.

pub type Hundredths = Decimal(2)

// A form shows the message that follows each `where`.
pub type Lightness = Hundredths where 0 <= it <= 100, "L* runs from 0 to 100."
pub type Axis = Hundredths where -128 <= it <= 127, "a* and b* run from -128 to 127."

// A point in CIELAB. `a` runs from green to red, and `b` from blue to yellow.
pub data Lab { l: Lightness, a: Axis, b: Axis }

pub table Light | label: Str {
  daylight      | "Daylight"
  shop          | "Shop light"
  home          | "Home light"
}

// One piece of yarn or fabric, read under each light.
pub data Readings { daylight: Lab, shop: Lab, home: Lab }

pub fn Readings.under(self, light: Light) -> Lab {
  match light {
    :daylight => @daylight
    :shop => @shop
    :home => @home
  }
}
