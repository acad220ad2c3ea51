import random
import ./color { Light }
import ./comparisons { widest }
import ./samples { NearTeal, Nudge, Shift, off_teal, red_at_home, teal, teal_standard }
import ./standard { Part, Parts, Tolerance }

fn lot(part: Part, code: Str, readings: color.Readings) -> Pick {
  Pick { part, lot_id: code, code, readings }
}

fn gap_of(picks: [Pick]) -> Hundredths { (widest(teal, picks) else panic("it has picks")).worst() }

test "the best set isn't always each part's closest lot" {
  lots = [
    lot(:body, "closest", red_at_home(0.5)),
    lot(:body, "further", red_at_home(-0.7)),
    lot(:cuffs, "cuffs", red_at_home(-0.6)),
    lot(:zipper_tape, "tape", teal),
  ]
  best = suggest(teal_standard, lots).best else panic("one passes")
  expect best.map(pick => copy pick.code) == ["further", "cuffs", "tape"]
  expect suggest(teal_standard, lots[..3]) == Suggestion { best: none, was_cut_short: false }
  expect suggest(teal_standard, lots, budget: 1) == Suggestion { best: none, was_cut_short: true }
}

test "the search agrees with trying every set" (
  bodies: [NearTeal; 3],
  cuffs: [NearTeal; 4],
  tapes: [NearTeal; 3],
) {
  body_lots = bodies.map(it => lot(:body, "B", it.readings()))
  cuff_lots = cuffs.map(it => lot(:cuffs, "C", it.readings()))
  tape_lots = tapes.map(it => lot(:zipper_tape, "Z", it.readings()))
  var gaps = List<Hundredths>()
  for body in body_lots {
    for cuff in cuff_lots {
      for tape in tape_lots {
        picks = [copy body, copy cuff, copy tape]
        if passes(teal_standard, picks) { gaps.push(gap_of(picks)) }
      }
    }
  }

  found = suggest(teal_standard, tape_lots + body_lots + cuff_lots)
  expect not found.was_cut_short and found.best.map(best => gap_of(best)) == gaps.min()
}

fn scatter(edit rng: random.Rng) -> Shift {
  Shift {
    l: Hundredths.units(rng.below(101) - 50),
    a: Hundredths.units(rng.below(101) - 50),
    b: Hundredths.units(rng.below(101) - 50),
  }
}

// Every way to pick one lot for each part.
fn all_sets(parts: [Part], lots: [Pick]) -> List<List<Pick>> {
  var sets: List<List<Pick>> = [[]]
  for part in parts {
    of_part = lots.filter(it => it.part == part)
    sets = sets.flat_map(picks => of_part.map(it => picks + [copy it]))
  }

  sets
}

type PartCount = Int where 2 <= it <= 7

// The readings are coarse, so that gaps often tie, and the tolerance is near the closest set's gap.
test "the search agrees with trying every set, for any number of parts" (
  seed: u32,
  count: PartCount,
) {
  set_time_limit(2m)
  var rng = random.new(seed), shuffled: List<Part> = copy Part.all, lots = List<Pick>()
  rng.shuffle(edit shuffled)
  parts = Parts.of(shuffled[..count]) else panic("they're all different")

  // Some of these are for parts that the style doesn't have.
  for part in Part.all {
    for _ in 0..1 + rng.below(3) {
      near = NearTeal {
        light: Light.all[rng.below(3)],
        l: nudge(edit rng),
        a: nudge(edit rng),
        b: nudge(edit rng),
      }

      lots.push(lot(part, "{lots.size}", near.readings()))
    }
  }

  rng.shuffle(edit lots)
  sets = all_sets(parts, lots)
  closest = sets.map(picks => gap_of(picks)).min() else panic("each part has a lot")
  for slack in [-1, 0, 1, 50] {
    tolerance = Tolerance.of(closest + Hundredths.units(slack)) else continue
    for budget in [usual_budget, rng.below(40)] {
      found = suggest(Standard { target: teal, tolerance, parts }, lots, budget: budget)
      if budget == usual_budget { expect not found.was_cut_short }
      if found.best is some(best) { expect sets.has(best) and gap_of(best) <= tolerance }
      if not found.was_cut_short {
        expect found.best.map(best => gap_of(best)) == if slack < 0 { none } else { some(closest) }
      }
    }
  }
}

fn nudge(edit rng: random.Rng) -> Nudge { Nudge.of(rng.below(13) - 6) else panic("it's in range") }

test "no set is found if any one of seven parts has no lot" {
  missing = each(Part.all)
  lots = Part.all.filter(part => part != missing).map(part => lot(part, "A", teal))
  parts = Parts.of(copy Part.all) else panic("they're all different")
  expect suggest(Standard { ..teal_standard, parts }, lots)
    == Suggestion { best: none, was_cut_short: false }
}

test "seven parts with forty lots each are searched to the end" {
  var rng = random.new(each(1, 2, 3)), lots = List<Pick>()
  for part in Part.all {
    for _ in 0..40 {
      lots.push(
        lot(
          part,
          "A",
          off_teal(daylight: scatter(edit rng), shop: scatter(edit rng), home: scatter(edit rng)),
        )
      )
    }
  }

  parts = Parts.of(copy Part.all) else panic("they're all different")
  found = suggest(Standard { ..teal_standard, parts }, lots)
  expect found.best is not none and not found.was_cut_short
}
