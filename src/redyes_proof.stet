// What the claims in redyes.stet mean, and the proofs about meeting and filling a request.
part of redyes

import ./out_of_date { change_since }
import ./signatures { Signature, signature }

pub spec fn ShownRedye.key(self) -> RedyeKey { (@style_id, @house_id, @number) }

pub spec fn is_answer(db: State, key: RedyeKey, brief: Brief, id: Str) -> Bool {
  db.lots.row(id)?.owner == key.1
    and lot_at(db, id) is some(lot)
    and (lot.style_id, lot.part, lot.is_withdrawn) == (key.0, brief.part, false)
    and lots.place_of(id) is some(place)
    and place > brief.asked.lots_entered
    and if brief.closed is some(closed) { place <= closed.lots_entered }
}

// Whether this is a request that the user may see, with its saved aim, all of its answers and no
// others, the status that NOTES.md gives, and what has filled it.
pub spec fn ShownRedye.is_true_to(self, db: State, user: User) -> Bool {
  key = @key()
  may_see_redye(db, user, key)
    and redye_at(db, key) is some(saved)
    and (@part, @target, @aim) == (saved.brief.part, saved.brief.standard.target, saved.brief.aim)
    and if has_role(user, :dyer) { @kept.is_empty() } else { @kept == saved.kept }
    and (@change is none) == is_current(db, @style_id, saved.brief.standard, @kept)
    and @has_details(db, user, saved.brief)
    and tells_how_filled(db, user, key, saved.brief, @filled)
    and every answer in @answers {
      is_answer(db, key, saved.brief, answer.lot_id)
        and lot_at(db, answer.lot_id) is some(lot)
        and answer.meets == is_near_in_every_light(lot.readings, @aim.readings, @aim.leeway)
    }
    and every id: Text {
      if is_answer(db, key, saved.brief, id) { @answers.any(answer => answer.lot_id == id) }
    }
    and @status
      == if saved.brief.closed is not none {
        Status.closed
      } else if @change is not none {
        Status.out_of_date
      } else if @answers.any(answer => answer.meets) {
        Status.met
      } else {
        Status.open
      }
}

spec fn are_listed(db: State, user: User, style_id: Int, style_lots: [Lot]) -> Bool {
  is_permutation(style_lots, lots.all_listed(db, user, style_id))
    and style_lots == lots.oldest_first(lots.all_listed(db, user, style_id))
}

// The rest of what's shown, which privacy.stet needs to be settled too.
spec fn ShownRedye.has_details(self, db: State, user: User, brief: Brief) -> Bool {
  style_lots = lots.all_listed(db, user, @style_id)
  @id == "{@style_id}-{@house_id}-{@number}"
    and @house == (db.houses.row(@house_id) else "")
    and @asked == signature(db, brief.asked.stamp)
    and style_lots.size <= Size.max_items()
    and @answers
      == lots.oldest_first(style_lots).filter_map(lot => as_answer(brief, @house_id, lot))
    and if @kept.is_empty() {
      @change == out_of_date.change_in_standard(db, @style_id, brief.standard)
    }
}

pub spec fn is_in_scope(db: State, user: User, scope: Scope, key: RedyeKey) -> Bool {
  may_see_redye(db, user, key)
    and redye_at(db, key) is some(saved)
    and (scope is :all or saved.brief.closed is none)
}

// Whether this has each of the style's requests that's in scope, in the order of their keys, and
// nothing else.
pub spec fn lists_each(
  db: State,
  user: User,
  style_id: Int,
  scope: Scope,
  all: [ShownRedye],
) -> Bool {
  all.strictly_sorted((one, other) => one.key() < other.key())
    and every it in all {
      it.style_id == style_id and is_in_scope(db, user, scope, it.key()) and it.is_true_to(db, user)
    }
    and every key: RedyeKey {
      if key.0 == style_id and is_in_scope(db, user, scope, key) { all.any(it => it.key() == key) }
    }
}

spec fn is_now(it: Milestone, db: State, tx: Tx, house_id: Str, note: Note) -> Bool {
  it.stamp == Stamp { user_id: tx.user_id, at: tx.now, note }
    and it.lots_entered == db.lots.count_by(index => index.house, house_id)
}

// ## A lot that meets a request can be used

// The answer is marked as meeting a request that isn't out of date for this colorist.
spec fn is_relied_on(db: State, colorist: User, redye: ShownRedye, answer: Answer) -> Bool {
  has_role(colorist, :colorist)
    and redye.is_true_to(db, colorist)
    and redye.change is none
    and redye.answers.has(answer)
    and answer.meets
}

spec fn are_near(db: State, style_id: Int, id: Str, other_id: Str) -> Bool {
  db.styles.row(style_id) is some(style)
    and lot_at(db, id) is some(lot)
    and lot_at(db, other_id) is some(other)
    and is_near_in_every_light(lot.readings, other.readings, style.standard.tolerance)
}

// This goes by the book's own standard and readings, and not by the request's copies.
pub proof fn an_answer_goes_with_what_is_kept(
  db: State,
  colorist: User,
  redye: ShownRedye,
  answer: Answer,
) {
  require is_relied_on(db, colorist, redye, answer)
  claim db.styles.row(redye.style_id) is some(style)
    and lot_at(db, answer.lot_id) is some(lot)
    and is_near_in_every_light(lot.readings, style.standard.target, style.standard.tolerance)
  claim every pick in redye.kept { are_near(db, redye.style_id, answer.lot_id, pick.lot_id) }

  saved = redye_at(db, redye.key()) else return
  lot = lot_at(db, answer.lot_id) else return
  aiming.meeting_an_aim_is_enough(saved.brief.standard, saved.kept, redye.aim, lot.readings)
}

pub proof fn answers_go_with_each_other(
  db: State,
  colorist: User,
  one: ShownRedye,
  answer: Answer,
  other: ShownRedye,
  other_answer: Answer,
) {
  require is_relied_on(db, colorist, one, answer)
    and is_relied_on(db, colorist, other, other_answer)
  require one.style_id == other.style_id and one.kept == other.kept
  claim are_near(db, one.style_id, answer.lot_id, other_answer.lot_id)

  saved = redye_at(db, one.key()) else return
  lot = lot_at(db, answer.lot_id) else return
  prove one.aim == other.aim
  aiming.meeting_an_aim_is_enough(saved.brief.standard, saved.kept, one.aim, lot.readings)
}

// ## Being filled hides no work, and changes nothing else

// Whoever is looking, a request is only marked as filled if an approved set has filled it.
pub proof fn only_an_approved_set_fills(db: State, user: User, redye: ShownRedye) {
  require rules.locks_are_true(db) and redye.is_true_to(db, user) and redye.filled is not none
  claim any number: Int { is_filled_by(db, redye.key(), number) }
}

// The two books may differ in any way in their sets and locks.
pub proof fn sets_change_no_status_or_answer(
  one: State,
  other: State,
  user: User,
  first: ShownRedye,
  second: ShownRedye,
) {
  require first.is_true_to(one, user) and second.is_true_to(other, user)
  require first.key() == second.key()
    and redye_at(one, first.key()) == redye_at(other, first.key())
    and one.styles.row(first.style_id)?.standard == other.styles.row(first.style_id)?.standard
    and every id: Text { one.lots.row(id) == other.lots.row(id) }
  claim first.status == second.status
  claim every answer in first.answers {
    second.answers.any(it => it.lot_id == answer.lot_id and it.meets == answer.meets)
  }

  saved = redye_at(one, first.key()) else return
  prove every id: Text { lot_at(one, id) == lot_at(other, id) }
  prove every id: Text {
    is_answer(one, first.key(), saved.brief, id) == is_answer(other, first.key(), saved.brief, id)
  }

  prove every answer in first.answers { second.answers.any(it => it.lot_id == answer.lot_id) }
  prove every answer in first.answers {
    every it in second.answers {
      if it.lot_id == answer.lot_id { it.meets == answer.meets }
    }
  }
}
