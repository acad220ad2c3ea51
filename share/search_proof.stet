// What the search's helpers claim, so that `suggest` is proved to miss no closer set.
part of search

spec fn offers(of_part: [Option], lot: Pick, limit: Hundredths) -> Bool {
  any option in of_part { option.lot == lot and option.gap <= limit }
}

// Whether this takes a lot from each list of options, with no gap that's wider than `limit`.
spec fn is_way(options: [List<Option>], picks: [Pick], limit: Hundredths) -> Bool {
  picks.size == options.size
    and every i in 0..picks.size { offers(options[i], picks[i], limit) }
    and are_close(picks, limit)
}

spec fn is_narrowed(kept: [Option], of_part: [Option], lot: Pick, widest: Hundredths) -> Bool {
  every pick: Pick {
    every limit: Hundredths {
      if limit <= widest {
        offers(kept, pick, limit)
          == (offers(of_part, pick, limit) and worst_distance(lot.readings, pick.readings) <= limit)
      }
    }
  }
}

// Either nothing has been found since `start`, or `best` is a closer set, and is just over the
// limit.
spec fn Search.has_only_improved(
  self,
  start: Search,
  options: [List<Option>],
  gap: Hundredths,
) -> Bool {
  @chosen == start.chosen
    and @budget <= start.budget
    and if @limit == start.limit {
      @best == start.best
    } else {
      @limit < start.limit
        and gap <= @limit + 0.01
        and @best is some(best)
        and best.size >= @chosen.size
        and best[..@chosen.size] == @chosen
        and is_way(options, best[@chosen.size..], @limit + 0.01)
    }
}

proof fn first_and_rest(options: [List<Option>], limit: Hundredths) {
  require options.size > 0
  claim every picks: List<Pick> {
    if is_way(options, picks, limit) {
      is_way(options[1..], picks[1..], limit)
        and every pick in picks[1..] { worst_distance(picks[0].readings, pick.readings) <= limit }
    }
  }
}
