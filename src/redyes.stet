// Requests for a re-dye, which tell a dye house where to aim without showing it anyone else's lots.
part redyes_proof

import calls
import server/backend { Tx, User }
import ../share/aiming { Aim, advise }
import ../share/color { Hundredths, Readings, worst_distance }
import ../share/matching { Pick, is_near_in_every_light }
import ../share/standard { Part, Standard }
import ./access
import ./filling { Filled, how_filled, is_filled_by, tells_how_filled }
import ./houses { House }
import ./lots { Lot }
import ./meaning { has_request, has_role, is_current, lists_sets, lot_at, may_see_redye, redye_at }
import ./out_of_date { change_since }
import ./rules
import ./signatures { Signature, signature }
import ./state { Brief, LotSet, Milestone, Note, Redye, RedyeKey, Stamp, State }

pub table Status | label: Str {
  closed         | "Closed"
  out_of_date    | "Out of date"
  met            | "Met"
  open           | "Open"
}

// `distance` is from the aim, in the worst light.
pub data Answer { key lot_id: Text, code: Text, distance: Hundredths, meets: Bool }

pub data ShownRedye {
  key id: Text,
  style_id: Int,
  house_id: Text,
  number: Int,
  house: Text,
  part: Part,
  target: Readings,  // As it was when the aim was worked out.
  aim: Aim,
  asked: Signature,
  kept: List<Pick>,  // A dyer is given none, so only the standard can be their `change`.
  change: Text?,
  answers: List<Answer>,
  status: Status,
  filled: Filled?,
}

fn shown(
  db: State,
  user: User,
  style_lots: [Lot],
  style_sets: [(Int, LotSet)],
  key: RedyeKey,
) -> ShownRedye? {
  proved require are_listed(db, user, key.0, style_lots)
  proved require if access.allows(user, :see_whole_book) { lists_sets(db, key.0, style_sets) }

  claim (result is not none) == (db.redyes.row(key) is not none and may_see_redye(db, user, key))
  claim if result is some(it) { it.key() == key and it.is_true_to(db, user) }

  (style_id, house_id, number) = key
  (brief, kept) = try access.read_redye(db, user, key)
  change = change_since(db, user, style_id, brief.standard, kept)
  answers = style_lots.filter_map(lot => as_answer(brief, house_id, lot))
  prove every lot in style_lots { lots.as_listed(db, user, style_id, lot.id) == lot }
  prove every lot in style_lots {
    (as_answer(brief, house_id, lot) is not none) == is_answer(db, key, brief, lot.id)
  }

  prove every id: Text {
    if is_answer(db, key, brief, id) {
      lots.as_listed(db, user, style_id, id) is some(lot) and style_lots.has(lot)
    }
  }

  ShownRedye {
    id: "{style_id}-{house_id}-{number}",
    style_id,
    house_id,
    number,
    house: houses.name_of(db, house_id),
    part: brief.part,
    target: brief.standard.target,
    aim: brief.aim,
    asked: signature(db, brief.asked.stamp),
    status: status_of(brief.closed is not none, change is not none, answers.any(it => it.meets)),
    filled: how_filled(db, user, style_sets, key, brief, kept, answers),
    kept,
    change,
    answers,
  }
}

table status_of(is_closed: Bool, has_changed: Bool, is_met: Bool) -> Status {
  true | _    | _    => :closed
  _    | true | _    => :out_of_date
  _    | _    | true => :met
  _    | _    | _    => :open
}

fn as_answer(brief: Brief, house_id: Str, lot: Lot) -> Answer? {
  if lot.entry.part != brief.part or lot.house_id != house_id or lot.is_withdrawn { return none }
  place = try lots.place_of(lot.id)
  if place <= brief.asked.lots_entered { return none }
  if brief.closed is some(closed) and place > closed.lots_entered { return none }
  Answer {
    lot_id: lot.id,
    code: lot.entry.code,
    distance: worst_distance(brief.aim.readings, lot.entry.readings),
    meets: brief.aim.is_met_by(lot.entry.readings),
  }
}

// Which of the requests that the user may see are listed.
pub type Scope = all | not_closed

// `style_lots` are those that the user may see, which the first screen has already found.
pub fn visible(
  db: State,
  user: User,
  style_id: Int,
  style_lots: [Lot],
  scope: Scope,
) -> List<ShownRedye> {
  proved require are_listed(db, user, style_id, style_lots)
  claim lists_each(db, user, style_id, scope, result)

  keys = access.redyes_of(db, user, style_id)
  if keys.is_empty() { return [] }
  style_sets = access.sets_of(db, user, style_id)
  var found = List<ShownRedye>()
  for at, key in keys {
    invariant found.strictly_sorted((one, other) => one.key() < other.key())
    invariant every it in found {
      every i in at..keys.size { it.key() < keys[i] }
    }

    invariant every it in found {
      it.style_id == style_id and is_in_scope(db, user, scope, it.key()) and it.is_true_to(db, user)
    }

    invariant every i in 0..at {
      if is_in_scope(db, user, scope, keys[i]) { found.any(it => it.key() == keys[i]) }
    }

    if scope is :not_closed and brief_unless_closed(db, user, key) is none { continue }
    found.push(shown(db, user, style_lots, style_sets, key) else never)
  }

  found
}

export query of_style(user: User, db: State, style_id: Int) -> List<ShownRedye> {
  claim succeeds == (not has_role(user, :waiting) and db.styles.row(style_id) is not none)
  claim if succeeds {
    any all: List<ShownRedye> {
      lists_each(db, user, style_id, :all, all) and result == newest_first(all)
    }
  }

  _ = access.style(db, user, style_id)
  newest_first(visible(db, user, style_id, lots.visible(db, user, style_id), :all))
}

pub fn newest_first(all: [ShownRedye]) -> List<ShownRedye> {
  claim is_permutation(result, all)
  claim every i in 1..result.size { result[i - 1].asked.at >= result[i].asked.at }

  all.sorted_by(it => it.asked.at).reversed()
}

fn brief_unless_closed(db: State, user: User, key: RedyeKey) -> Brief? {
  (brief, _) = try access.read_redye(db, user, key)
  if brief.closed is none { brief } else { none }
}

export query houses_to_ask(user: User, db: State) -> List<House> {
  access.permit(user, :ask_for_redyes)
  houses.by_name(db)
}

// What the colorist was looking at, which has to be what the book has now.
pub data Question { part: Part, standard: Standard, kept: List<Pick> }

// Returns the request's number among those that this house has for the style.
export mutation ask(
  user: User,
  edit db: State,
  edit tx: Tx,
  style_id: Int,
  question: Question,
  house_id: Text,
  note: Note = "",
) -> Int {
  claim succeeds
    == (has_role(user, :colorist)
      and keeps_other_parts(question)
      and is_current(old db, style_id, question.standard, question.kept)
      and advise(question.standard, question.kept) is :aim(_)
      and (old db).houses.row(house_id) is not none
      and not has_request(old db, style_id, house_id, question.part))
  claim if succeeds {
    key = (style_id, house_id, result)
    redye_at(db, key) is some(saved)
      and Question { part: saved.brief.part, standard: saved.brief.standard, kept: saved.kept }
        == question
      and is_now(saved.brief.asked, old db, tx, house_id, note)
      and saved.brief.closed is none
      and (old db).redyes.row(key) is none
      and identical(db, State { ..old db, redyes: db.redyes })
      and db.redyes.differs_only_at((old db).redyes, key)
  }

  access.permit(user, :ask_for_redyes)
  _ = access.style(db, user, style_id)
  Question { part, standard, kept } = question
  if not keeps_other_parts(question) {
    fail calls.invalid("Ask for one of the style's parts, and keep at most one lot for each other.")
  }

  if change_since(db, user, style_id, standard, kept) is some(change) {
    fail calls.invalid("{change} Check the lots again.")
  }

  aim = match advise(standard, kept) {
    :aim(found) => found
    :refused(why) => fail calls.invalid(why.message)
  }

  check_house_is_free(db, user, style_id, house_id, part)
  number = db.redyes.count_under((style_id, house_id)) + 1
  brief = Brief { part, standard, aim, asked: milestone(db, tx, house_id, note) }

  // allow(slow-guard): there are at most six kept lots, and finding the aim again costs little.
  db.redyes.insert((style_id, house_id, number), state.private_redye(Redye { brief, kept }))
  number
}

// The kept lots are in the standard's order, as a set's are.
fn keeps_other_parts(question: Question) -> Bool {
  Question { part, standard, kept } = question
  parts = kept.map(pick => pick.part)
  standard.parts.has(part)
    and not parts.has(part)
    and parts == standard.parts.filter(it => parts.has(it))
}

fn check_house_is_free(db: State, user: User, style_id: Int, house_id: Str, part: Part) {
  claim if has_role(user, :colorist) {
    succeeds
      == (db.houses.row(house_id) is not none and not has_request(db, style_id, house_id, part))
  }

  if not db.houses.has(house_id) { fail calls.invalid("Choose a dye house.", field: "house_id") }
  keys = db.redyes.all().under((style_id, house_id)).keys()
  prove every key: RedyeKey {
    keys.has(key) == (key.0 == style_id and key.1 == house_id and db.redyes.row(key) is not none)
  }

  if keys.any(key => brief_unless_closed(db, user, key)?.part == part) {
    fail calls.invalid("This dye house already has a request for that part.")
  }
}

// A request never changes until it's closed, so its key is enough to say what the colorist saw.
export mutation close(
  user: User,
  edit db: State,
  edit tx: Tx,
  style_id: Int,
  house_id: Text,
  number: Int,
) {
  spec key = (style_id, house_id, number)
  claim succeeds
    == (has_role(user, :colorist)
      and redye_at(old db, key) is some(was)
      and was.brief.closed is none)
  claim if succeeds {
    redye_at(old db, key) is some(was)
      and redye_at(db, key) is some(saved)
      and saved.brief.closed is some(closed)
      and is_now(closed, old db, tx, house_id, "")
      and (Brief { ..saved.brief, closed: none }, saved.kept) == (was.brief, was.kept)
      and identical(db, State { ..old db, redyes: db.redyes })
      and db.redyes.differs_only_at((old db).redyes, key)
  }

  access.permit(user, :ask_for_redyes)
  (earlier, kept) = access.read_redye(db, user, (style_id, house_id, number))
    else fail calls.not_found("There's no such request.")
  if earlier.closed is not none { fail calls.invalid("This request has already been closed.") }
  brief = Brief { ..earlier, closed: milestone(db, tx, house_id, "") }

  // allow(slow-guard): as in `ask`.
  redye = Redye { brief, kept }
  spec as_saved = redye  // Saving moves `redye`, and the steps below still have to name it.
  db.redyes.put((style_id, house_id, number), state.private_redye(redye))

  // Without these, the prover doesn't find that the private row reads back as it was saved.
  prove db.redyes.row(key) == state.private_redye(as_saved)
  prove redye_at(db, key) == as_saved
}

fn milestone(db: State, tx: Tx, house_id: Str, note: Note) -> Milestone {
  Milestone {
    stamp: Stamp { user_id: tx.user_id, at: tx.now, note },
    lots_entered: db.lots.count_by(it => it.house, house_id),
  }
}
