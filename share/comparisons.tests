import ./matching { passes }
import ./samples { NearTeal, teal, teal_standard }

fn picks_of(parts: [Part], lots: [Readings]) -> List<Pick> {
  List.filled_by(parts.size, i => Pick {
    part: parts[i],
    lot_id: "{i}",
    code: "A",
    readings: lots[i],
  })
}

test "each part is compared with the target, and each pair once" {
  expect compare_all(teal, picks_of(teal_standard.parts, [teal, teal, teal])).map(it => it.name())
    == [
      "Body to target", "Cuffs to target", "Zipper tape to target", "Cuffs to body",
      "Zipper tape to body", "Zipper tape to cuffs",
    ]
  expect compare_all(teal, picks_of(Part.all, List.filled(7, teal))).size == 7 + 21
  expect widest(teal, []) is none
}

test "a set passes just when its widest gap is within tolerance" (
  a: NearTeal,
  b: NearTeal,
  c: NearTeal,
) {
  picks = picks_of(teal_standard.parts, [a.readings(), b.readings(), c.readings()])
  gap = widest(teal, picks) else panic("there are picks")
  expect passes(teal_standard, picks) == (gap.worst() <= teal_standard.tolerance)
}
