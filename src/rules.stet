// The tests behind `State.rules`. Each compares the State before a change with the State after it.
// None lets a style or a lot be removed.
import server/private_rows { Private }
import ../share/matching { Pick }
import ./roles { Role }
import ./state { LotSet, State }

pub fn same_houses(before: State, after: State) -> Bool {
  after.houses.all_changes(before.houses, (_, _, _) => false)
    and after.employers.all_changes(before.employers, (_, _, _) => false)
}

pub fn only_own_styles(before: State, after: State, user_id: Str, role: Role) -> Bool {
  after.styles.all_changes(before.styles, (_, old_style, new_style) => {
    style = new_style else return false
    was_theirs = old_style is none or old_style?.buyer_id == user_id
    role is :buyer and was_theirs and style.buyer_id == user_id
  })
}

pub fn only_own_lots(before: State, after: State, user_id: Str, role: Role) -> Bool {
  house_id = before.employers.get(user_id)
  after.lots.all_changes(before.lots, (_, old_lot, new_lot) => {
    lot = new_lot else return false
    was_theirs = old_lot is none or old_lot?.owner == house_id
    role is :dyer and was_theirs and lot.owner == house_id
  })
}

// Whether a set's copies of the standard and of its lots are just what the book has.
fn is_current(db: State, style_id: Int, lot_set: LotSet) -> Bool {
  db.styles.get(style_id)?.standard == lot_set.standard
    and lot_set.picks.all(pick => has_pick(db, style_id, pick))
}

fn has_pick(db: State, style_id: Int, pick: Pick) -> Bool {
  lot = opened(db.lots.get(pick.lot_id) else return false)
  lot.style_id == style_id and not lot.is_withdrawn and lot.as_pick(pick.lot_id) == pick
}

pub fn sets_are_sent_by_colorists(before: State, after: State, user_id: Str, role: Role) -> Bool {
  after.sets.all_changes(before.sets, ((style_id, _), old_set, new_set) => {
    if old_set is not none { return true }
    lot_set = opened(new_set else return true)
    role is :colorist
      and lot_set.sent.user_id == user_id
      and lot_set.decision is none
      and is_current(after, style_id, lot_set)
  })
}

// A rule has to see every row. main.stet lets only `State.rules` reach this.
fn opened<T: Copy>(stored: Private<T>) -> T {
  stored.read(private_rows.read_as(stored.owner)) else never
}
