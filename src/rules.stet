// The tests behind `State.rules`. Each compares the State before a change with the State after it.
// None lets a style or a lot be removed.
import ./roles { Role }
import ./state { State }

pub fn same_houses(before: State, after: State) -> Bool {
  after.houses.all_changes(before.houses, (_, _, _) => false)
    and after.employers.all_changes(before.employers, (_, _, _) => false)
}

pub fn only_own_styles(before: State, after: State, user_id: Str, role: Role) -> Bool {
  after.styles.all_changes(before.styles, (_, old_style, new_style) => {
    style = new_style else return false
    was_theirs = old_style is none or old_style?.buyer_id == user_id
    role is :buyer and was_theirs and style.buyer_id == user_id
  })
}

pub fn only_own_lots(before: State, after: State, user_id: Str, role: Role) -> Bool {
  house_id = before.employers.get(user_id)
  after.lots.all_changes(before.lots, (_, old_lot, new_lot) => {
    lot = new_lot else return false
    was_theirs = old_lot is none or old_lot?.owner == house_id
    role is :dyer and was_theirs and lot.owner == house_id
  })
}
