// What the claims in lots.stet mean.
part of lots

// A lot as it belongs in the user's list for a style, or none if it doesn't.
pub spec fn as_listed(db: State, user: User, style_id: Int, id: Str) -> Lot? {
  (stored, saved) = (try db.lots.row(id), try lot_at(db, id))
  if saved.style_id != style_id or not may_see_lot(db, user, id) { return none }
  Lot {
    id,
    style_id,
    house_id: stored.owner,
    house: db.houses.row(stored.owner) else "",
    entry: Entry { code: saved.code, part: saved.part, readings: saved.readings, note: saved.note },
    is_withdrawn: saved.is_withdrawn,
    is_locked: db.locks.row(id) is not none,
    entered_at: saved.entered_at,
  }
}

// All of them, in the order of their ids.
pub spec fn all_listed(db: State, user: User, style_id: Int) -> [Lot] {
  claim are_listed_in_order(db, user, style_id, result)

  rows = db.lots.entries()
  prove rows.strictly_sorted((one, other) => one.0 < other.0)
  proof listed_in_order(db, user, style_id, rows)
  rows.filter_map(row => as_listed(db, user, style_id, row.0))
}

proof fn listed_in_order(db: State, user: User, style_id: Int, rows: [(Text, Private<state.Lot>)]) {
  require rows.strictly_sorted((one, other) => one.0 < other.0)
  claim rows
    .filter_map(row => as_listed(db, user, style_id, row.0))
    .strictly_sorted((one, other) => one.id < other.id)

  if rows.size > 0 { listed_in_order(db, user, style_id, rows[..rows.size - 1]) }
}

pub spec fn are_listed_in_order(db: State, user: User, style_id: Int, all: [Lot]) -> Bool {
  all.strictly_sorted((one, other) => one.id < other.id)
    and every lot in all { as_listed(db, user, style_id, lot.id) == lot }
    and every id: Text {
      if as_listed(db, user, style_id, id) is some(lot) { all.has(lot) }
    }
}

// The same partway through a walk, for all but the lots that are still to come.
spec fn are_listed_so_far(
  db: State,
  user: User,
  style_id: Int,
  found: [Lot],
  rest: access.LotWalk,
) -> Bool {
  found.strictly_sorted((one, other) => one.id < other.id)
    and every lot in found {
      every id: Text {
        if rest.rows_left().get(id) is not none { lot.id < id }
      }
    }
    and every lot in found { as_listed(db, user, style_id, lot.id) == lot }
    and every id: Text {
      if as_listed(db, user, style_id, id) is some(lot) and rest.rows_left().get(id) is none {
        found.has(lot)
      }
    }
}

spec fn needs_part(db: State, style_id: Int, part: Part) -> Bool {
  db.styles.row(style_id) is some(style) and style.standard.parts.has(part)
}

// The number can be read, and none of the user's lots for this part has it, apart from `id`.
spec fn has_good_code(db: State, user: User, style_id: Int, entry: Entry, id: Text?) -> Bool {
  spelling.flaw(entry.code) is none and every other in all_listed(db, user, style_id) {
    other.id == id
      or other.entry.part != entry.part
      or spelling.key(other.entry.code) != spelling.key(entry.code)
  }
}

spec fn may_change(db: State, user: User, id: Str) -> Bool {
  is_own_lot(db, user, id) and db.locks.row(id) is none
}
