// Requests for a re-dye, which tell a dye house where to aim without showing it anyone else's lots.
import calls
import server/backend { Tx, User }
import ../share/aiming { Aim, advise }
import ../share/color { Hundredths, Readings, worst_distance }
import ../share/matching { Pick }
import ../share/standard { Part, Standard }
import ./access
import ./houses { House }
import ./lots { Lot }
import ./sets { Signature }
import ./state { Brief, Milestone, Note, Redye, RedyeKey, Stamp, State }

pub table Status | label: Str {
  closed         | "Closed"
  out_of_date    | "Out of date"
  met            | "Met"
  open           | "Open"
}

// `distance` is from the aim, in the worst light.
pub data Answer { key lot_id: Text, code: Text, distance: Hundredths, meets: Bool }

pub data ShownRedye {
  key id: Text,
  style_id: Int,
  house_id: Text,
  number: Int,
  house: Text,
  part: Part,
  target: Readings,  // As it was when the aim was worked out.
  aim: Aim,
  asked: Signature,
  kept: List<Pick>,  // A dyer is given none, so only the standard can be their `change`.
  change: Text?,
  answers: List<Answer>,
  status: Status,
}

// `style_lots` are those that the user may see.
fn shown(db: State, user: User, style_lots: [Lot], key: RedyeKey) -> ShownRedye? {
  (style_id, house_id, number) = key
  (brief, kept) = try access.read_redye(db, user, key)
  change = sets.change_since(db, user, style_id, brief.standard, kept)
  answers = style_lots.filter_map(lot => as_answer(brief, house_id, lot))
  ShownRedye {
    id: "{style_id}-{house_id}-{number}",
    style_id,
    house_id,
    number,
    house: houses.name_of(db, house_id),
    part: brief.part,
    target: brief.standard.target,
    aim: brief.aim,
    asked: sets.signature(db, brief.asked.stamp),
    status: status_of(brief.closed is not none, change is not none, answers.any(it => it.meets)),
    kept,
    change,
    answers,
  }
}

table status_of(is_closed: Bool, has_changed: Bool, is_met: Bool) -> Status {
  true | _    | _    => :closed
  _    | true | _    => :out_of_date
  _    | _    | true => :met
  _    | _    | _    => :open
}

fn as_answer(brief: Brief, house_id: Str, lot: Lot) -> Answer? {
  if lot.entry.part != brief.part or lot.house_id != house_id or lot.is_withdrawn { return none }
  place = try lots.place_of(lot.id)
  if place <= brief.asked.lots_entered { return none }
  if brief.closed is some(closed) and place > closed.lots_entered { return none }
  Answer {
    lot_id: lot.id,
    code: lot.entry.code,
    distance: worst_distance(brief.aim.readings, lot.entry.readings),
    meets: brief.aim.is_met_by(lot.entry.readings),
  }
}

// Those of a style's requests that the user may see, newest first.
export query of_style(user: User, db: State, style_id: Int) -> List<ShownRedye> {
  _ = access.style(db, user, style_id)
  style_lots = lots.visible(db, user, style_id)
  access.redyes_of(db, user, style_id)
    .filter_map(key => shown(db, user, style_lots, key))
    .sorted_by(it => it.asked.at)
    .reversed()
}

// For the first screen. The closed ones pile up, so their answers aren't looked for.
pub fn not_closed(db: State, user: User, style_id: Int, style_lots: [Lot]) -> List<ShownRedye> {
  if not access.acts_on_redyes(user) { return [] }
  access.redyes_of(db, user, style_id)
    .filter(key => open_brief(db, user, key) is not none)
    .filter_map(key => shown(db, user, style_lots, key))
}

fn open_brief(db: State, user: User, key: RedyeKey) -> Brief? {
  (brief, _) = try access.read_redye(db, user, key)
  if brief.closed is none { brief } else { none }
}

export query houses_to_ask(user: User, db: State) -> List<House> {
  access.permit(user, :ask_for_redyes)
  houses.by_name(db)
}

// What the colorist was looking at, which has to be what the book has now.
pub data Question { part: Part, standard: Standard, kept: List<Pick> }

// Returns the request's number among those that this house has for the style.
export mutation ask(
  user: User,
  edit db: State,
  edit tx: Tx,
  style_id: Int,
  question: Question,
  house_id: Text,
  note: Note = "",
) -> Int {
  access.permit(user, :ask_for_redyes)
  _ = access.style(db, user, style_id)
  Question { part, standard, kept } = question
  if not keeps_other_parts(question) {
    fail calls.invalid("Ask for one of the style's parts, and keep at most one lot for each other.")
  }

  if sets.change_since(db, user, style_id, standard, kept) is some(change) {
    fail calls.invalid("{change} Check the lots again.")
  }

  aim = match advise(standard, kept) {
    :aim(found) => found
    :refused(why) => fail calls.invalid(why.message)
  }

  check_house_is_free(db, user, style_id, house_id, part)
  number = db.redyes.count_under((style_id, house_id)) + 1
  brief = Brief { part, standard, aim, asked: milestone(db, tx, house_id, note) }

  // allow(slow-guard): there are at most six kept lots, and finding the aim again costs little.
  db.redyes.insert((style_id, house_id, number), state.private_redye(Redye { brief, kept }))
  number
}

// The kept lots are in the standard's order, as a set's are.
fn keeps_other_parts(question: Question) -> Bool {
  Question { part, standard, kept } = question
  parts = kept.map(pick => pick.part)
  standard.parts.has(part)
    and not parts.has(part)
    and parts == standard.parts.filter(it => parts.has(it))
}

fn check_house_is_free(db: State, user: User, style_id: Int, house_id: Str, part: Part) {
  if not db.houses.has(house_id) { fail calls.invalid("Choose a dye house.", field: "house_id") }
  keys = db.redyes.all().under((style_id, house_id)).keys()
  if keys.any(key => open_brief(db, user, key)?.part == part) {
    fail calls.invalid("This dye house already has a request for that part.")
  }
}

// A request never changes until it's closed, so its key is enough to say what the colorist saw.
export mutation close(
  user: User,
  edit db: State,
  edit tx: Tx,
  style_id: Int,
  house_id: Text,
  number: Int,
) {
  access.permit(user, :ask_for_redyes)
  (open, kept) = access.read_redye(db, user, (style_id, house_id, number))
    else fail calls.not_found("There's no such request.")
  if open.closed is not none { fail calls.invalid("This request has already been closed.") }
  brief = Brief { ..open, closed: milestone(db, tx, house_id, "") }

  // allow(slow-guard): as in `ask`.
  db.redyes.put((style_id, house_id, number), state.private_redye(Redye { brief, kept }))
}

fn milestone(db: State, tx: Tx, house_id: Str, note: Note) -> Milestone {
  Milestone {
    stamp: Stamp { user_id: tx.user_id, at: tx.now, note },
    lots_entered: db.lots.count_by(it => it.house, house_id),
  }
}
