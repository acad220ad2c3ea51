// The tests behind `State.rules` and `State.invariants`. Each compares the State before a change
// with the State after it. None lets a style, a lot, a set or a request be removed.
import server/private_rows { Private }
import ../share/matching { Pick, passes }
import ./roles { Role }
import ./state { Brief, LotSet, Milestone, State, Style }

pub fn same_houses(before: State, after: State) -> Bool {
  after.houses.all_changes(before.houses, (_, _, _) => false)
    and after.employers.all_changes(before.employers, (_, _, _) => false)
}

pub fn only_own_styles(before: State, after: State, user_id: Str, role: Role) -> Bool {
  after.styles.all_changes(before.styles, (_, old_style, new_style) => {
    style = new_style else return false
    if role is :admin and old_style is some(earlier) {
      return style == Style { ..earlier, buyer_id: style.buyer_id }
    }

    was_theirs = old_style is none or old_style?.buyer_id == user_id
    role is :buyer and was_theirs and style.buyer_id == user_id
  })
}

pub fn only_own_lots(before: State, after: State, user_id: Str, role: Role) -> Bool {
  house_id = before.employers.get(user_id)
  after.lots.all_changes(before.lots, (_, old_lot, new_lot) => {
    lot = new_lot else return false
    was_theirs = old_lot is none or old_lot?.owner == house_id
    role is :dyer and was_theirs and lot.owner == house_id
  })
}

// A lot that moved would drop out of its style's lists, and out of any set that's waiting on it.
pub fn lots_stay_with_their_styles(before: State, after: State) -> Bool {
  after.lots.all_changes(before.lots, (_, old_lot, new_lot) => {
    style_id = opened(new_lot else return true).style_id
    earlier = opened(old_lot else return after.styles.has(style_id))
    style_id == earlier.style_id
  })
}

// Whether a set's copies of the standard and of its lots are just what the book has.
fn is_current(db: State, style_id: Int, lot_set: LotSet) -> Bool {
  db.styles.get(style_id)?.standard == lot_set.standard
    and lot_set.picks.all(pick => has_pick(db, style_id, pick))
}

fn has_pick(db: State, style_id: Int, pick: Pick) -> Bool {
  lot = opened(db.lots.get(pick.lot_id) else return false)
  lot.style_id == style_id and not lot.is_withdrawn and lot.as_pick(pick.lot_id) == pick
}

pub fn sets_are_sent_by_colorists(before: State, after: State, user_id: Str, role: Role) -> Bool {
  after.sets.all_changes(before.sets, ((style_id, _), old_set, new_set) => {
    if old_set is not none { return true }
    lot_set = opened(new_set else return true)
    role is :colorist
      and lot_set.sent.user_id == user_id
      and lot_set.decision is none
      and is_current(after, style_id, lot_set)
  })
}

pub fn sets_are_decided_once(before: State, after: State, user_id: Str, role: Role) -> Bool {
  after.sets.all_changes(before.sets, ((style_id, _), old_set, new_set) => {
    earlier = opened(old_set else return true)
    later = opened(new_set else return false)
    decision = later.decision else return false
    may_decide = match decision.outcome {
      :approved | :declined => role is :buyer and before.styles.get(style_id)?.buyer_id == user_id
      :taken_back => role is :colorist
    }

    may_decide
      and decision.stamp.user_id == user_id
      and earlier == LotSet { ..later, decision: none }
  })
}

pub fn approvals_are_second_opinions(before: State, after: State) -> Bool {
  after.sets.all_changes(before.sets, (_, _, new_set) => {
    lot_set = opened(new_set else return true)
    decision = lot_set.decision else return true
    decision.outcome != :approved or decision.stamp.user_id != lot_set.sent.user_id
  })
}

pub fn decisions_keep_names(before: State, after: State) -> Bool {
  after.sets.all_changes(before.sets, ((style_id, _), _, new_set) => {
    lot_set = opened(new_set else return true)
    decision = lot_set.decision else return true
    kept = decision.names else return false
    style = before.styles.get(style_id) else return false
    (kept.style, kept.color) == (style.name, style.color_name)
      and kept.houses.size == lot_set.picks.size
      and every i in 0..lot_set.picks.size { is_house_of(before, lot_set.picks[i], kept.houses[i]) }
  })
}

// No lot or house is ever removed, so both are always found.
fn is_house_of(db: State, pick: Pick, name: Str) -> Bool {
  lot = db.lots.get(pick.lot_id) else return true
  name == (db.houses.get(lot.owner) else return true)
}

// ## Re-dyes

pub fn redyes_are_asked_by_colorists(
  before: State,
  after: State,
  user_id: Str,
  role: Role,
) -> Bool {
  after.redyes.all_changes(before.redyes, ((style_id, house_id, _), old_redye, new_redye) => {
    if old_redye is not none { return true }
    redye = opened(new_redye else return true)
    role is :colorist
      and is_now(before, redye.brief.asked, user_id, house_id)
      and redye.brief.closed is none
      and after.styles.get(style_id)?.standard == redye.brief.standard
      and redye.kept.all(pick => has_pick(after, style_id, pick))
  })
}

pub fn redyes_are_closed_once(before: State, after: State, user_id: Str, role: Role) -> Bool {
  after.redyes.all_changes(before.redyes, ((_, house_id, _), old_redye, new_redye) => {
    earlier = opened(old_redye else return true)
    later = opened(new_redye else return false)
    role is :colorist
      and is_now(before, later.brief.closed else return false, user_id, house_id)
      and earlier.brief == Brief { ..later.brief, closed: none }
      and earlier.kept == later.kept
  })
}

fn is_now(db: State, milestone: Milestone, user_id: Str, house_id: Str) -> Bool {
  milestone.stamp.user_id == user_id
    and milestone.lots_entered == db.lots.count_by(it => it.house, house_id)
}

// ## Locks

pub fn approvals_lock(before: State, after: State) -> Bool {
  after.sets.all_changes(before.sets, ((style_id, _), _, new_set) => {
    lot_set = opened(new_set else return true)
    if lot_set.decision?.outcome != :approved { return true }
    is_current(after, style_id, lot_set)
      and after.styles.get(style_id)?.is_locked == true
      and lot_set.picks.all(pick => after.locks.has(pick.lot_id))
  })
}

pub fn locks_hold(before: State, after: State) -> Bool {
  after.locks.all_old_rows(before.locks, _ => false)
    and after.lots.all_changes(
      before.lots,
      (id, old_lot, _) => old_lot is none or not before.locks.has(id),
    )
    and after.styles.all_changes(before.styles, (_, old_style, new_style) => {
      old_style?.is_locked != true
        or (new_style?.is_locked == true and new_style?.standard == old_style?.standard)
    })
}

pub fn locks_have_approvals(before: State, after: State) -> Bool {
  after.locks.all_changes(before.locks, (lot_id, _, new_lock) => {
    lock = new_lock else return true
    lot_set = opened(after.sets.get((lock.style_id, lock.number)) else return false)
    lot_set.decision?.outcome == :approved and lot_set.picks.any(pick => pick.lot_id == lot_id)
  })
}

pub fn locked_styles_have_approvals(before: State, after: State) -> Bool {
  after.styles.all_changes(before.styles, (style_id, old_style, new_style) => {
    is_newly_locked = new_style?.is_locked == true and old_style?.is_locked != true
    not is_newly_locked or has_approved_set(after, style_id)
  })
}

fn has_approved_set(db: State, style_id: Int) -> Bool {
  claim result == any key: (Int, Int) { key.0 == style_id and is_approved(db.sets.row(key)) }

  db.sets.all().under(style_id).keys().any(key => is_approved(db.sets.get(key)))
}

fn is_approved(stored: Private<LotSet>?) -> Bool {
  opened(stored else return false).decision?.outcome == :approved
}

// The harm that the locks are there to prevent is that production runs on an approval which is no
// longer true. So this is proved to hold at a start, and after every change.
pub spec fn approvals_are_true(db: State) -> Bool {
  every key: (Int, Int) { is_true_if_approved(db, key) }
}

spec fn is_true_if_approved(db: State, key: (Int, Int)) -> Bool {
  stored = db.sets.row(key) else return true
  lot_set = opened(stored)
  if lot_set.decision?.outcome != :approved { return true }
  db.styles.row(key.0) is some(style)
    and style.is_locked
    and passes(style.standard, lot_set.picks)
    and every pick in lot_set.picks { is_locked_as_picked(db, pick) }
}

spec fn is_locked_as_picked(db: State, pick: Pick) -> Bool {
  stored = db.lots.row(pick.lot_id) else return false
  lot = opened(stored)
  db.locks.row(pick.lot_id) is not none and lot.readings == pick.readings and not lot.is_withdrawn
}

// This walks every set, so it's only run at a start, and while the book has no sets.
pub fn check_approvals(db: State) -> Bool {
  claim result == approvals_are_true(db)

  db.sets.all().keys().all(key => check_approval(db, key))
}

fn check_approval(db: State, key: (Int, Int)) -> Bool {
  claim result == is_true_if_approved(db, key)

  lot_set = opened(db.sets.get(key) else return true)
  if lot_set.decision?.outcome != :approved { return true }
  style = db.styles.get(key.0) else return false
  style.is_locked and passes(style.standard, lot_set.picks) and lot_set.picks.all(pick => {
    lot = opened(db.lots.get(pick.lot_id) else return false)
    db.locks.has(pick.lot_id) and lot.readings == pick.readings and not lot.is_withdrawn
  })
}

// Each locked lot is in an approved set of its own style. A dyer's filled requests rely on this,
// since they go by locks. Every change is proved to keep it, and `State.invariants` tests the rows
// that a start finds.
pub spec fn locks_are_true(db: State) -> Bool {
  every id: Text {
    if db.locks.row(id) is some(lock) {
      db.lots.row(id) is some(lot)
        and opened(lot).style_id == lock.style_id
        and db.sets.row((lock.style_id, lock.number)) is some(stored)
        and is_approved(stored)
        and opened(stored).picks.any(pick => pick.lot_id == id)
    }
  }
}

pub proof fn a_new_book_is_true() {
  claim approvals_are_true(State {})
  claim locks_are_true(State {})
}

// A rule has to see every row. main.stet lets only `State.rules` and `invariants` reach this.
fn opened<T: Copy>(stored: Private<T>) -> T {
  stored.read(private_rows.read_as(stored.owner)) else never
}
