// A set and a request each have their own copies of a standard and of some lots. This says whether
// the book has changed under them.
import server/backend { User }
import ../share/matching { Pick }
import ../share/standard { Standard }
import ./access
import ./meaning { is_current }
import ./state { State }

// Says how the book differs from these copies of a standard and of lots, or none if it doesn't.
pub fn change_since(
  db: State,
  user: User,
  style_id: Int,
  wanted: Standard,
  picks: [Pick],
) -> Text? {
  claim if access.allows(user, :see_whole_book) {
    (result is none) == is_current(db, style_id, wanted, picks)
  }

  claim if picks.is_empty() { result == change_in_standard(db, style_id, wanted) }

  if change_in_standard(db, style_id, wanted) is some(change) { return change }
  for pick in picks {
    name = "{pick.part.label} lot {pick.code}"
    stored = db.lots.get(pick.lot_id) else return "{name} isn't in the book."
    lot = access.read_lot(db, user, stored) else return "{name} isn't in the book."
    if lot.style_id != style_id { return "{name} is for another style." }
    if lot.is_withdrawn { return "{name} has been withdrawn." }
    if lot.as_pick(pick.lot_id) != pick { return "{name} has been corrected." }
  }

  none
}

pub fn change_in_standard(db: State, style_id: Int, wanted: Standard) -> Text? {
  if db.styles.get(style_id)?.standard == wanted { return none }
  "The buyer has changed the standard."
}
