// Which way one color differs from another, in the words that dyers use.
import ./color { Hundredths, Lab, Light, Readings, distance }

// As in "darker and redder". A difference of less than half the largest one isn't mentioned.
pub fn drift(from: Lab, to: Lab) -> Text {
  axes = [
    along(to.l - from.l, "lighter", "darker"),
    along(to.a - from.a, "redder", "greener"),
    along(to.b - from.b, "yellower", "bluer"),
  ].sorted_by(axis => -axis.size)

  largest = axes.first()?.size else 0
  words =
    axes.filter(axis => axis.size > 0 and axis.size * 2 >= largest).map(axis => copy axis.word)
  match words {
    [only] => only
    [first, second] => "{first} and {second}"
    [first, second, third] => "{first}, {second} and {third}"
    else => "the same"
  }
}

data Difference { size: Hundredths, word: Text }

fn along(change: Hundredths, more: Str, less: Str) -> Difference {
  Difference { size: change.abs(), word: if change > 0 { more } else { less } }
}

// The same for the light that shows the two furthest apart, as in "bluer in shop light".
pub fn worst_drift(from: Readings, to: Readings) -> Text {
  light =
    Light.all.max_by(it => distance(from.under(it), to.under(it))) else panic("there are three")
  "{drift(from.under(light), to.under(light))} in {light.label.lower_ascii()}"
}
