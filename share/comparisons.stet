// Every distance that decides whether a set passes, laid out for a screen.
import ./color { Hundredths, Light, Readings, distance, rounding_is_fair }
import ./matching { Pick, is_complete, is_near, matches, passes }
import ./standard { Part, Standard, Tolerance }

// `against` is none for the target.
pub data Comparison { part: Part, against: Part?, readings: Readings, reference: Readings }

pub fn Comparison.under(self, light: Light) -> Hundredths {
  claim result == match light {
    :daylight => distance(@reference.daylight, @readings.daylight)
    :shop => distance(@reference.shop, @readings.shop)
    :home => distance(@reference.home, @readings.home)
  }

  distance(@reference.under(light), @readings.under(light))
}

pub fn Comparison.worst(self) -> Hundredths {
  claim result == max(@under(:daylight), max(@under(:shop), @under(:home)))

  color.worst_distance(@reference, @readings)
}

// As in "Cuffs to body".
pub fn Comparison.name(self) -> Text {
  "{@part.label} to {@against.map(other => other.label.lower_ascii()) else "target"}"
}

spec fn to_target(pick: Pick, target: Readings) -> Comparison {
  Comparison { part: pick.part, against: none, readings: pick.readings, reference: target }
}

spec fn between(pick: Pick, other: Pick) -> Comparison {
  Comparison {
    part: pick.part,
    against: other.part,
    readings: pick.readings,
    reference: other.readings,
  }
}

// Compares each pick with the target, and then with each pick before it.
pub fn compare_all(target: Readings, picks: [Pick]) -> List<Comparison> {
  claim every pick in picks { result.has(to_target(pick, target)) }
  claim every j in 0..picks.size {
    every i in 0..j { result.has(between(picks[j], picks[i])) }
  }

  // Nothing else is listed, and nothing twice.
  claim every row in result {
    any j in 0..picks.size {
      row == to_target(picks[j], target) or any i in 0..j { row == between(picks[j], picks[i]) }
    }
  }

  claim 2 * result.size == picks.size * (picks.size + 1)

  var all = picks.map(pick => Comparison {
    part: pick.part,
    against: none,
    readings: pick.readings,
    reference: target,
  })

  for at, earlier in picks {
    invariant every j in 0..picks.size {
      every i in 0..min(j, at) { all.has(between(picks[j], picks[i])) }
    }

    invariant 2 * all.size == 2 * picks.size + at * (2 * picks.size - at - 1)

    spec so_far = all
    for done, pick in picks[at + 1..] {
      invariant all == so_far + picks[at + 1..at + 1 + done].map(it => between(it, earlier))

      all.push(Comparison {
        part: pick.part,
        against: earlier.part,
        readings: pick.readings,
        reference: earlier.readings,
      })
    }
  }

  all
}

// The comparison with the largest distance, which is the one that decides.
pub fn widest(target: Readings, picks: [Pick]) -> Comparison? {
  spec all = compare_all(target, picks)
  claim (result is none) == picks.is_empty()
  claim if result is some(found) {
    all.has(found) and every other in all { other.worst() <= found.worst() }
  }

  compare_all(target, picks).max_by(comparison => comparison.worst())
}

// ## The distances agree with the verdict

// A set passes just when every listed distance is within tolerance, and so just when the widest is.
pub proof fn distances_agree_with_verdict(standard: Standard, picks: [Pick]) {
  require is_complete(standard, picks) and compare_all(standard.target, picks) returns _

  spec all = compare_all(standard.target, picks)
  claim passes(standard, picks) == every row in all {
    every light: Light { row.under(light) <= standard.tolerance }
  }

  claim widest(standard.target, picks) is some(gap)
    and passes(standard, picks) == (gap.worst() <= standard.tolerance)

  prove every row in all {
    (row.worst() <= standard.tolerance) == matches(row.readings, row.reference, standard.tolerance)
  }

  if every row in all { row.worst() <= standard.tolerance } {
    prove every j in 0..picks.size {
      every i in 0..picks.size {
        matches(picks[j].readings, picks[i].readings, standard.tolerance)
      }
    } by {
      prove if i < j { between(picks[j], picks[i]).worst() <= standard.tolerance }
      prove if j < i { between(picks[i], picks[j]).worst() <= standard.tolerance }
    }

    prove every pick in picks {
      to_target(pick, standard.target).worst() <= standard.tolerance
    }

    prove passes(standard, picks)
  }
}

// The harm is a buyer who reads that two parts match when they don't, or the other way round.
pub proof fn no_distance_misleads(row: Comparison, light: Light, tolerance: Tolerance) {
  claim (row.under(light) <= tolerance)
    == is_near(row.readings.under(light), row.reference.under(light), tolerance)

  rounding_is_fair(row.reference.under(light), row.readings.under(light), tolerance)
}
