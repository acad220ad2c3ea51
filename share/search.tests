import random
import ./comparisons { widest }
import ./samples { NearTeal, Shift, off_teal, red_at_home, teal, teal_standard }
import ./standard { Part, Parts }

fn lot(part: Part, code: Str, readings: color.Readings) -> Pick {
  Pick { part, lot_id: code, code, readings }
}

fn gap_of(picks: [Pick]) -> Hundredths { (widest(teal, picks) else panic("it has picks")).worst() }

test "the best set isn't always each part's closest lot" {
  lots = [
    lot(:body, "closest", red_at_home(0.5)),
    lot(:body, "further", red_at_home(-0.7)),
    lot(:cuffs, "cuffs", red_at_home(-0.6)),
    lot(:zipper_tape, "tape", teal),
  ]
  best = suggest(teal_standard, lots).best else panic("one passes")
  expect best.map(pick => copy pick.code) == ["further", "cuffs", "tape"]
  expect suggest(teal_standard, lots[..3]) == Suggestion { best: none, was_cut_short: false }
  expect suggest(teal_standard, lots, budget: 1) == Suggestion { best: none, was_cut_short: true }
}

test "the search agrees with trying every set" (
  bodies: [NearTeal; 3],
  cuffs: [NearTeal; 4],
  tapes: [NearTeal; 3],
) {
  body_lots = bodies.map(it => lot(:body, "B", it.readings()))
  cuff_lots = cuffs.map(it => lot(:cuffs, "C", it.readings()))
  tape_lots = tapes.map(it => lot(:zipper_tape, "Z", it.readings()))
  var gaps = List<Hundredths>()
  for body in body_lots {
    for cuff in cuff_lots {
      for tape in tape_lots {
        picks = [copy body, copy cuff, copy tape]
        if passes(teal_standard, picks) { gaps.push(gap_of(picks)) }
      }
    }
  }

  found = suggest(teal_standard, tape_lots + body_lots + cuff_lots)
  expect not found.was_cut_short and found.best.map(best => gap_of(best)) == gaps.min()
}

fn scatter(edit rng: random.Rng) -> Shift {
  Shift {
    l: Hundredths.units(rng.below(101) - 50),
    a: Hundredths.units(rng.below(101) - 50),
    b: Hundredths.units(rng.below(101) - 50),
  }
}

test "seven parts with forty lots each are searched to the end" {
  var rng = random.new(each(1, 2, 3)), lots = List<Pick>()
  for part in Part.all {
    for _ in 0..40 {
      lots.push(
        lot(
          part,
          "A",
          off_teal(daylight: scatter(edit rng), shop: scatter(edit rng), home: scatter(edit rng)),
        )
      )
    }
  }

  parts = Parts.of(copy Part.all) else panic("they're all different")
  found = suggest(Standard { ..teal_standard, parts }, lots)
  expect found.best is not none and not found.was_cut_short
}
