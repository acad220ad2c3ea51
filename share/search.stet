// Finds the set of lots whose widest gap is smallest. Taking each part's closest lot isn't enough,
// since two that are close to the target on opposite sides can be far from each other.
import ./color { Hundredths, worst_distance }
import ./matching { Pick, passes }
import ./standard { Standard }

// `best` is none if no set that passes was found. Unless the search `was_cut_short`, there is none.
pub data Suggestion { best: List<Pick>?, was_cut_short: Bool }

// Seven parts with dozens of lots each have billions of sets. Few are ever tried, but this keeps
// the page from freezing if the lots are unlucky.
const usual_budget = 500_000

pub fn suggest(wanted: Standard, lots: [Pick], budget: Int = usual_budget) -> Suggestion {
  var search = Search { limit: wanted.tolerance, budget }
  options = wanted.parts.map(part => {
    lots
      .filter(lot => lot.part == part)
      .map(lot => Option { lot: copy lot, gap: worst_distance(wanted.target, lot.readings) })
  })

  search.extend(options, 0)
  if search.best is some(best) and not passes(wanted, best) { panic("the search is wrong") }
  Suggestion { best: search.best, was_cut_short: search.budget < 0 }
}

// A lot, and its widest gap to the target or to any lot that has been chosen so far.
data Option { lot: Pick, gap: Hundredths }

type Search {
  chosen: List<Pick> = [],
  best: List<Pick>? = none,
  limit: Hundredths,  // The widest gap that a set can have, and still pass and beat the best one.
  budget: Int,        // How many more distances may be measured.
}

// `options` has a list for each part that's left, and `gap` is the widest among those chosen.
fn Search.extend(edit self, options: [List<Option>], gap: Hundredths) {
  [next, ..] = options else {
    @best = copy @chosen
    @limit = gap - 0.01
    return
  }

  for option in next.sorted_by(it => it.gap) {
    if max(gap, option.gap) > @limit or @budget < 0 { return }
    rest = @narrow(options[1..], option.lot) else continue
    @chosen.push(option.lot)
    @extend(rest, max(gap, option.gap))
    _ = @chosen.pop()
  }
}

// Keeps the options that go with this lot. Returns none if that leaves a part with none.
fn Search.narrow(edit self, options: [List<Option>], lot: Pick) -> List<List<Option>>? {
  var narrowed = List<List<Option>>()
  for of_part in options {
    @budget -= of_part.size
    kept = of_part
      .map(it => Option { ..it, gap: max(it.gap, worst_distance(lot.readings, it.lot.readings)) })
      .filter(it => it.gap <= @limit)
    if kept.is_empty() { return none }
    narrowed.push(kept)
  }

  narrowed
}
