// What a buyer asks of a sweater's color.
import ./color { Hundredths, Readings }

pub table Part | label: Str {
  body         | "Body"
  sleeves      | "Sleeves"
  collar       | "Collar"
  cuffs        | "Cuffs"
  hem          | "Hem"
  pockets      | "Pockets"
  zipper_tape  | "Zipper tape"
}

pub type Parts = List<Part>
  where it.size >= 2 and it.all(part => it.count(other => other == part) == 1),
    "Choose at least two different parts."

pub type Tolerance = Hundredths where 0 < it <= 20, "Enter a tolerance from 0.01 to 20."

pub data Standard { target: Readings, tolerance: Tolerance, parts: Parts }

// A form lists parts in the order that they were ticked, which shouldn't make it another standard.
pub fn Standard.with_parts_in_order(self) -> Standard {
  parts = Parts.of(Part.all.filter(part => @parts.has(part))) else panic("they're the same parts")
  Standard { ..self, parts }
}
