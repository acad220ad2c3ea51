// Which approved set has filled a request for a re-dye, and what each person is told of that.
part filling_proof

import server/backend { User }
import ../share/matching { Pick }
import ./access
import ./meaning { has_role, lists_sets, may_see_redye, redye_at, set_at }
import ./redyes { Answer, is_answer }
import ./state { Brief, LotSet, RedyeKey, State }

// A dyer may learn nothing about sets, except that a lot of their own has been approved.
pub type Filled = by_set(number: Int) | by_own_lot

// `style_sets` are those that the user may see, each with its number.
pub fn how_filled(
  db: State,
  user: User,
  style_sets: [(Int, LotSet)],
  key: RedyeKey,
  brief: Brief,
  kept: [Pick],
  answers: [Answer],
) -> Filled? {
  proved require may_see_redye(db, user, key) and redye_at(db, key)?.brief == brief
  proved require if not has_role(user, :dyer) {
    lists_sets(db, key.0, style_sets) and redye_at(db, key)?.kept == kept
  }

  proved require every it in answers { is_answer(db, key, brief, it.lot_id) }
  proved require every id: Text {
    if is_answer(db, key, brief, id) { answers.any(it => it.lot_id == id) }
  }

  claim tells_how_filled(db, user, key, brief, result)

  if brief.closed is not none { return none }
  if not access.is_told_which_set_fills(user) {
    return if answers.any(it => db.locks.has(it.lot_id)) { :by_own_lot } else { none }
  }

  // A lock won't do here, since it names the set that was approved first, and not the lowest.
  answer_ids = Set.of(answers.map(it => copy it.lot_id))
  prove every id: Text { answer_ids.has(id) == is_answer(db, key, brief, id) }
  prove every it in style_sets {
    fills(it.1, brief.asked.stamp.at, kept, answer_ids) == is_filled_by(db, key, it.0)
  }

  prove every number: Int {
    if is_filled_by(db, key, number) { style_sets.any(it => it.0 == number) }
  }

  lowest = try style_sets.first_where(it => fills(it.1, brief.asked.stamp.at, kept, answer_ids))
  :by_set(lowest.0)
}

// Lots are compared by id, since a kept lot may have been corrected.
fn fills(lot_set: LotSet, asked_at: Moment, kept: [Pick], answer_ids: Set<Text>) -> Bool {
  decision = lot_set.decision else return false
  if decision.outcome is not :approved { return false }
  picks = lot_set.picks
  if picks.any(pick => answer_ids.has(pick.lot_id)) { return true }
  not kept.is_empty()
    and decision.stamp.at > asked_at
    and kept.all(lot => picks.any(pick => pick.lot_id == lot.lot_id))
}
