// Finds the set of lots whose widest gap is smallest. Taking each part's closest lot isn't enough,
// since two that are close to the target on opposite sides can be far from each other.
part search_proof

import ./color { Hundredths, Readings, worst_distance }
import ./matching { Pick, is_near_in_every_light, matches, passes }
import ./standard { Part, Standard }

// `best` is none if no set that passes was found. Unless the search `was_cut_short`, there is none.
pub data Suggestion { best: List<Pick>?, was_cut_short: Bool }

// Seven parts with dozens of lots each have billions of sets. Few are ever tried, but this keeps
// the page from freezing if the lots are unlucky.
const usual_budget = 500_000

// Whether this has one of `lots` for each part, and no gap that's wider than `limit`.
pub spec fn is_set_within(
  wanted: Standard,
  lots: [Pick],
  picks: [Pick],
  limit: Hundredths,
) -> Bool {
  picks.size == wanted.parts.size
    and every i in 0..picks.size {
      lots.has(picks[i])
        and picks[i].part == wanted.parts[i]
        and worst_distance(wanted.target, picks[i].readings) <= limit
    }
    and are_close(picks, limit)
}

pub spec fn are_close(picks: [Pick], limit: Hundredths) -> Bool {
  every j in 0..picks.size {
    every i in 0..j {
      worst_distance(picks[i].readings, picks[j].readings) <= limit
    }
  }
}

// So if the search finds no set, and wasn't cut short, then no set of these lots passes.
pub proof fn passing_is_being_within(wanted: Standard, lots: [Pick], picks: [Pick]) {
  require every pick in picks { lots.has(pick) }
  claim passes(wanted, picks) == is_set_within(wanted, lots, picks, wanted.tolerance)

  prove every one: Readings {
    every other: Readings {
      (worst_distance(one, other) <= wanted.tolerance)
        == is_near_in_every_light(one, other, wanted.tolerance)
    }
  } by {
    prove matches(one, other, wanted.tolerance)
      == is_near_in_every_light(one, other, wanted.tolerance)
  }
}

pub fn suggest(wanted: Standard, lots: [Pick], budget: Int = usual_budget) -> Suggestion {
  claim if result.best is some(best) { is_set_within(wanted, lots, best, wanted.tolerance) }

  // Whatever limit another set keeps to, the one that's found keeps to it too.
  claim every rival: List<Pick> {
    every limit: Hundredths {
      if not result.was_cut_short
          and limit <= wanted.tolerance
          and is_set_within(wanted, lots, rival, limit) {
        result.best is some(best) and is_set_within(wanted, lots, best, limit)
      }
    }
  }

  var search = Search { limit: wanted.tolerance, budget }
  options = wanted.parts.map(part => options_for(part, wanted.target, lots))
  search.extend(options, 0)
  prove every picks: List<Pick> {
    every limit: Hundredths {
      is_way(options, picks, limit) == is_set_within(wanted, lots, picks, limit)
    }
  }

  if search.best is some(best) and not passes(wanted, best) { panic("the search is wrong") }
  Suggestion { best: search.best, was_cut_short: search.budget < 0 }
}

// A lot, and its widest gap to the target or to any lot that has been chosen so far.
data Option { lot: Pick, gap: Hundredths }

fn options_for(part: Part, target: Readings, lots: [Pick]) -> List<Option> {
  claim every lot: Pick {
    every limit: Hundredths {
      offers(result, lot, limit)
        == (lots.has(lot) and lot.part == part and worst_distance(target, lot.readings) <= limit)
    }
  }

  lots
    .filter(lot => lot.part == part)
    .map(lot => Option { lot: copy lot, gap: worst_distance(target, lot.readings) })
}

type Search {
  chosen: List<Pick> = [],
  best: List<Pick>? = none,
  limit: Hundredths,  // The widest gap that a set can have, and still pass and beat the best one.
  budget: Int,        // How many more distances may be measured.
}

// `options` has a list for each part that's left, and `gap` is the widest among those chosen.
fn Search.extend(edit self, options: [List<Option>], gap: Hundredths) {
  proved require 0 <= gap <= @limit
  claim @has_only_improved(old self, options, gap)
  claim if @budget >= 0 and gap <= @limit {
    every picks: List<Pick> { not is_way(options, picks, @limit) }
  }

  [next, ..] = options else {
    @best = copy @chosen
    @limit = gap - 0.01
    return
  }

  closest_first = next.sorted_by(it => it.gap)
  for at, option in closest_first {
    invariant @has_only_improved(old self, options, gap)
    invariant if @budget >= 0 and gap <= @limit {
      every picks: List<Pick> {
        if is_way(options, picks, @limit) { not offers(closest_first[..at], picks[0], @limit) }
      }
    }

    if max(gap, option.gap) > @limit or @budget < 0 { return }
    rest = @narrow(options[1..], option.lot) else {
      proof first_and_rest(options, @limit)
      continue
    }

    @chosen.push(option.lot)
    @extend(rest, max(gap, option.gap))
    _ = @chosen.pop()
    proof first_and_rest(options, @limit)
  }
}

// Keeps the options that go with this lot. Returns none if that leaves a part with none.
fn Search.narrow(edit self, options: [List<Option>], lot: Pick) -> List<List<Option>>? {
  claim identical(self, Search { ..old self, budget: @budget }) and @budget <= old @budget
  claim every picks: List<Pick> {
    every limit: Hundredths {
      if limit <= @limit {
        (result is some(rest) and is_way(rest, picks, limit))
          == (is_way(options, picks, limit)
            and every pick in picks { worst_distance(lot.readings, pick.readings) <= limit })
      }
    }
  }

  var narrowed = List<List<Option>>()
  for at, of_part in options {
    invariant narrowed.size == at
      and every i in 0..at { is_narrowed(narrowed[i], options[i], lot, @limit) }

    @budget -= of_part.size
    kept = going_with(of_part, lot, @limit)
    if kept.is_empty() { return none }
    narrowed.push(kept)
  }

  narrowed
}

fn going_with(of_part: [Option], lot: Pick, limit: Hundredths) -> List<Option> {
  claim is_narrowed(result, of_part, lot, limit)

  of_part
    .map(it => Option { ..it, gap: max(it.gap, worst_distance(lot.readings, it.lot.readings)) })
    .filter(it => it.gap <= limit)
}
