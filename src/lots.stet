// Dyed lots. A dye house enters its own, and access.stet keeps them from other houses.
part lots_proof

import calls { Edit, Seen }
import server/backend { Tx, User }
import server/private_rows { Private }
import ../share/color { Readings }
import ../share/standard { Part }
import ./access
import ./houses
import ./meaning { has_role, is_own_lot, lot_at, may_see_lot }
import ./spelling
import ./state { Label, Note, State }

// What a dyer enters. `code` is the lot number on the dye house's own ticket.
pub data Entry { code: Label, part: Part, readings: Readings, note: Note = "" }

pub data Lot {
  key id: Text,
  style_id: Int,
  house_id: Text,
  house: Text,
  entry: Entry,
  is_withdrawn: Bool,
  is_locked: Bool,
  entered_at: Moment,
}

export query of_style(user: User, db: State, style_id: Int) -> List<Lot> {
  claim succeeds == (not has_role(user, :waiting) and db.styles.row(style_id) is not none)
  claim if succeeds { is_permutation(result, all_listed(db, user, style_id)) }

  _ = access.style(db, user, style_id)
  visible(db, user, style_id)
}

// `house_id` is the house that the dyer had when they opened the form.
export mutation add(
  user: User,
  edit db: State,
  edit tx: Tx,
  style_id: Int,
  house_id: Text,
  entry: Entry,
) -> Text {
  claim succeeds
    == (has_role(user, :dyer)
      and (old db).employers.row(user.id) == house_id
      and needs_part(old db, style_id, entry.part)
      and has_good_code(old db, user, style_id, entry, none))
  claim if succeeds {
    as_listed(db, user, style_id, result) is some(listed)
      and listed.house_id == house_id
      and listed.entry == entry
      and not listed.is_withdrawn
      and (old db).lots.row(result) is none
      and db.lots.differs_only_at((old db).lots, result)
  }

  claim if succeeds {
    place_of(result) == (old db).lots.count_by(it => it.house, house_id) + 1
  }

  access.check_still_works_for(db, user, house_id)

  // A request's answers are found from the place in this id, so its form can't change.
  id = id_of(house_id, db.lots.count_by(it => it.house, house_id) + 1)
  check_part(db, user, style_id, entry.part)
  check_code(db, user, style_id, id, entry)
  Entry { code, part, readings, note } = entry
  lot = state.Lot { style_id, code, part, readings, note, entered_at: tx.now }
  db.lots.insert(id, Private(house_id, lot))
  id
}

export mutation correct(user: User, edit db: State, id: Text, change: Edit<Entry>) -> Entry {
  claim if succeeds {
    may_change(old db, user, id)
      and lot_at(old db, id) is some(was)
      and change.over(Entry(was)) returns _
  }

  claim if lot_at(old db, id) is some(was) and change.over(Entry(was)) returns typed {
    keeps_code = (typed.code, typed.part) == (was.code, was.part)
    succeeds
        == (may_change(old db, user, id)
          and needs_part(old db, was.style_id, typed.part)
          and (keeps_code or has_good_code(old db, user, was.style_id, typed, id)))
      and if succeeds {
        lot_at(db, id) == state.Lot {
          ..was,
          code: typed.code,
          part: typed.part,
          readings: typed.readings,
          note: typed.note,
        } and db.lots.differs_only_at((old db).lots, id)
      }
  }

  (house_id, saved) = access.lot_to_change(db, user, id)
  entry = change.over(Entry(saved))
  check_part(db, user, saved.style_id, entry.part)

  // An earlier release may have saved a number that would now be refused.
  if entry.code != saved.code or entry.part != saved.part {
    check_code(db, user, saved.style_id, id, entry)
  }

  Entry { code, part, readings, note } = entry
  db.lots.put(id, Private(house_id, state.Lot { ..saved, code, part, readings, note }))
  entry
}

// A lot that has been withdrawn stays in the book, but can't be picked until it's restored.
export mutation set_withdrawn(user: User, edit db: State, seen: Seen<Lot>, is_withdrawn: Bool) {
  spec lot_id = seen.value.id
  claim succeeds
    == (may_change(old db, user, lot_id)
      and as_listed(old db, user, seen.value.style_id, lot_id) == seen.value)
  claim if succeeds {
    lot_at(old db, lot_id) is some(was)
      and lot_at(db, lot_id) == state.Lot { ..was, is_withdrawn }
      and db.lots.differs_only_at((old db).lots, lot_id)
  }

  id = seen.value.id
  (house_id, saved) = access.lot_to_change(db, user, id)
  seen.check_unchanged(shown(db, id, house_id, saved))
  db.lots.put(id, Private(house_id, state.Lot { ..saved, is_withdrawn }))
}

// ## Ids

// A lot's id is its house's and then its place among all that the house has entered, from 1, as in
// "H2-14". Each house has its own count, so that a gap in the ids can't tell it of another's lots.
// The place is saved nowhere else, and says whether a lot came after a request for a re-dye.
fn id_of(house_id: Str, place: Int) -> Text { "{house_id}-{place}" }

pub fn place_of(id: Str) -> Int? { id.cut_last('-').1?.to_int() }

// ## Lists

// Those of a style's lots that the user may see, oldest first.
pub fn visible(db: State, user: User, style_id: Int) -> List<Lot> {
  claim result == oldest_first(all_listed(db, user, style_id))
  claim is_permutation(result, all_listed(db, user, style_id))

  rows = access.lots_of(db, user, style_id) else return []
  var found = List<Lot>()
  for row in rows {
    invariant are_listed_so_far(db, user, style_id, found, _rest)

    stored = row.value()
    saved = access.read_lot(db, user, stored) else never
    lot = shown(db, row.key(), stored.owner, saved)
    prove as_listed(db, user, style_id, lot.id) == lot  // This saves the prover a long search.
    found.push(lot)
  }

  prove are_listed_in_order(db, user, style_id, found)
  proof same_members_sorted(
    found,
    all_listed(db, user, style_id),
    (one, other) => one.id < other.id,
  )
  oldest_first(found)
}

// This sorts in place, since a copy of every lot would slow the first screen.
pub fn oldest_first(take all: List<Lot>) -> List<Lot> {
  all.sort_by(lot => lot.entered_at)
  all
}

fn shown(db: State, id: Str, house_id: Str, saved: state.Lot) -> Lot {
  Lot {
    id,
    style_id: saved.style_id,
    house_id,
    house: houses.name_of(db, house_id),
    entry: Entry(saved),
    is_withdrawn: saved.is_withdrawn,
    is_locked: db.locks.has(id),
    entered_at: saved.entered_at,
  }
}

fn Entry.new(saved: state.Lot) -> Entry {
  Entry { code: saved.code, part: saved.part, readings: saved.readings, note: saved.note }
}

// ## Refusals

fn check_part(db: State, user: User, style_id: Int, part: Part) {
  if not access.style(db, user, style_id).standard.parts.has(part) {
    fail calls.invalid("This style doesn't need that part. Choose another.")
  }
}

// Only the user's own lots are compared, since a refusal would tell them of anyone else's.
fn check_code(db: State, user: User, style_id: Int, id: Str, entry: Entry) {
  claim succeeds == has_good_code(db, user, style_id, entry, id)

  if spelling.flaw(entry.code) is some(why) { fail calls.invalid(why, field: "code") }
  check_code_is_free(visible(db, user, style_id), id, entry)
}

fn check_code_is_free(own_lots: [Lot], id: Str, entry: Entry) {
  code = spelling.key(entry.code)
  for other in own_lots {
    if other.id != id
        and other.entry.part == entry.part
        and spelling.key(other.entry.code) == code {
      advice = if other.is_withdrawn { "Restore" } else { "Correct" }
      fail calls.invalid("You've already entered that lot for this part. {advice} it instead.")
    }
  }
}
