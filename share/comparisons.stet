// Every distance that decides whether a set passes, laid out for a screen.
import ./color { Hundredths, Light, Readings, distance }
import ./matching { Pick }
import ./standard { Part }

// `against` is none for the target.
pub data Comparison { part: Part, against: Part?, readings: Readings, reference: Readings }

pub fn Comparison.under(self, light: Light) -> Hundredths {
  distance(@reference.under(light), @readings.under(light))
}

pub fn Comparison.worst(self) -> Hundredths { color.worst_distance(@reference, @readings) }

// As in "Cuffs to body".
pub fn Comparison.name(self) -> Text {
  "{@part.label} to {@against.map(other => other.label.lower_ascii()) else "target"}"
}

// Compares each pick with the target, and then with each pick before it.
pub fn compare_all(target: Readings, picks: [Pick]) -> List<Comparison> {
  var all = picks.map(pick => Comparison {
    part: pick.part,
    against: none,
    readings: pick.readings,
    reference: target,
  })

  for at, earlier in picks {
    for pick in picks[at + 1..] {
      all.push(Comparison {
        part: pick.part,
        against: earlier.part,
        readings: pick.readings,
        reference: earlier.readings,
      })
    }
  }

  all
}

// The comparison with the largest distance, which is the one that decides.
pub fn widest(target: Readings, picks: [Pick]) -> Comparison? {
  compare_all(target, picks).max_by(comparison => comparison.worst())
}
