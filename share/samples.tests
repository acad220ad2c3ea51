// Colors for tests. Each lot is written as how far it is from the target, so that its distances can
// be worked out by hand.
import ./color { Axis, Hundredths, Lab, Light, Lightness, Readings }
import ./standard { Standard }

// The target differs under each light, so a test notices if two lights are mixed up.
pub const teal = Readings {
  daylight: Lab { l: 45, a: -25, b: -10 },
  shop: Lab { l: 44, a: -22, b: -13 },
  home: Lab { l: 42, a: -27, b: -17 },
}

pub const teal_standard = Standard {
  target: teal,
  tolerance: 1,
  parts: [:body, :cuffs, :zipper_tape],
}

pub fn in_every_light(l: Lightness, a: Axis = -25, b: Axis = -10) -> Readings {
  lab = Lab { l, a, b }
  Readings { daylight: lab, shop: lab, home: lab }
}

// The standard of the cases about re-dyes.
pub const flat_standard = Standard {
  target: in_every_light(45),
  tolerance: 1,
  parts: [:body, :collar, :cuffs],
}

pub data Shift { l: Hundredths = 0, a: Hundredths = 0, b: Hundredths = 0 }

pub fn shifted(lab: Lab, shift: Shift) -> Lab {
  Lab {
    l: Lightness.of(lab.l + shift.l) else panic("out of range"),
    a: Axis.of(lab.a + shift.a) else panic("out of range"),
    b: Axis.of(lab.b + shift.b) else panic("out of range"),
  }
}

pub fn off_teal(
  daylight: Shift = Shift {},
  shop: Shift = Shift {},
  home: Shift = Shift {},
) -> Readings {
  Readings {
    daylight: shifted(teal.daylight, daylight),
    shop: shifted(teal.shop, shop),
    home: shifted(teal.home, home),
  }
}

// Teal that's redder by `amount` under home light, or greener if that's negative.
pub fn red_at_home(amount: Hundredths) -> Readings { off_teal(home: Shift { a: amount }) }

// A lot for a generated test. It's close enough to teal that some sets pass and some don't.
pub type Nudge = Int where -6 <= it <= 6
pub data NearTeal { light: Light, l: Nudge, a: Nudge, b: Nudge }

pub fn NearTeal.readings(self) -> Readings {
  shift = Shift {
    l: Hundredths.units(@l * 10),
    a: Hundredths.units(@a * 10),
    b: Hundredths.units(@b * 10),
  }

  match @light {
    :daylight => off_teal(daylight: shift)
    :shop => off_teal(shop: shift)
    :home => off_teal(home: shift)
  }
}
