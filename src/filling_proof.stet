// What the claim in filling.stet means.
part of filling

// Whether the style's set with this number fills the request, in the words of NOTES.md.
pub spec fn is_filled_by(db: State, key: RedyeKey, number: Int) -> Bool {
  redye = redye_at(db, key) else return false
  lot_set = set_at(db, (key.0, number)) else return false
  decision = lot_set.decision else return false
  has_an_answer = any pick in lot_set.picks { is_answer(db, key, redye.brief, pick.lot_id) }
  has_kept_lots = not redye.kept.is_empty() and every lot in redye.kept {
    any pick in lot_set.picks { pick.lot_id == lot.lot_id }
  }

  redye.brief.closed is none
    and decision.outcome == :approved
    and (has_an_answer or (has_kept_lots and decision.stamp.at > redye.brief.asked.stamp.at))
}

// A dyer is told just whether an answer is locked, and anyone else the lowest set that fills it.
pub spec fn tells_how_filled(
  db: State,
  user: User,
  key: RedyeKey,
  brief: Brief,
  filled: Filled?,
) -> Bool {
  if has_role(user, :dyer) {
    is_locked = any id: Text {
      is_answer(db, key, brief, id) and db.locks.row(id) is not none
    }

    return filled == if is_locked and brief.closed is none { some(Filled.by_own_lot) } else { none }
  }

  match filled {
    none => every number: Int { not is_filled_by(db, key, number) }
    some(:by_set(lowest)) => is_filled_by(db, key, lowest) and every number: Int {
      if is_filled_by(db, key, number) { lowest <= number }
    }
    some(:by_own_lot) => false
  }
}
