// Who may see and do what. Queries and mutations get their rows from these functions, and refuse a
// call by `permit`. Where a reply differs by role, they ask a question that's answered here.
import calls
import json { Json }
import server/backend { User }
import server/members { Member }
import server/private_rows { Private }
import server/store
import ../share/matching { Pick }
import ../share/messages
import ./meaning { lists_sets, lot_at, may_see_lot, may_see_redye, redye_at, set_at }
import ./roles { Role }
import ./state { Brief, Lot, LotSet, RedyeKey, State, Style }

pub type Action =
  | see_styles
  | add_styles
  | enter_lots
  | see_whole_book  // Every house's lots and requests, the sets, and what those would give away.
  | send_sets
  | ask_for_redyes
  | manage_people

// `account.me` has always sent this name, which a page that's open across a deploy still expects.
pub Action is Json { see_whole_book as "see_all_lots" }

// The first row that matches wins.
pub table may(role: Role, action: Action) -> Bool {
  :waiting                      | _               => false
  _                             | :see_styles     => true
  :colorist or :buyer or :admin | :see_whole_book => true
  :dyer                         | :enter_lots     => true
  :colorist                     | :send_sets      => true
  :colorist                     | :ask_for_redyes => true
  :buyer                        | :add_styles     => true
  :admin                        | :manage_people  => true
  _                             | _               => false
}

pub fn allows(user: User, action: Action) -> Bool { may(roles.with_rank(user.role), action) }

pub fn permit(user: User, action: Action) {
  if not allows(user, :see_styles) {
    fail calls.forbidden("You've joined. Now ask an admin to give you a role.")
  }

  if not allows(user, action) { fail calls.forbidden(refusal(action)) }
}

table refusal(action: Action) -> Str {
  :add_styles                   => "Only a buyer can add a style."
  :enter_lots                   => "Only a dye house can enter or change its lots."
  :see_whole_book               => "A dye house sees only its own lots."
  :send_sets                    => "Only a colorist can send a set or take it back."
  :ask_for_redyes               => "Only a colorist can ask for a re-dye or close a request."
  :see_styles or :manage_people => "You aren't allowed to do that."
}

// The id of the dye house that the user works for, if they're a dyer.
pub fn house_of(db: State, user: User) -> Text? {
  if allows(user, :enter_lots) { db.employers.get(user.id) } else { none }
}

// ## Styles

pub fn style(db: State, user: User, id: Int) -> Style {
  permit(user, :see_styles)
  db.styles.get(id) else fail calls.not_found("There's no such style.")
}

// A dyer isn't told of a lock, which would reveal that other houses' lots had been approved.
pub fn is_shown_as_locked(user: User, saved: Style) -> Bool {
  saved.is_locked and allows(user, :see_whole_book)
}

// That a style has no buyer only matters to its sets, of which a dyer learns nothing.
pub fn is_told_of_missing_buyers(user: User) -> Bool { allows(user, :see_whole_book) }

// Whether a style can be left with this account. Someone who has only been invited counts.
pub fn is_buyer(account: Member?) -> Bool {
  account is some(member) and member.role == Role.buyer.rank() and not member.disabled
}

pub fn is_buyer_of(user: User, saved: Style) -> Bool {
  allows(user, :add_styles) and saved.buyer_id == user.id
}

// A style that the user may change, and whose sets they may decide on.
pub fn own_style(db: State, user: User, id: Int) -> Style {
  saved = style(db, user, id)
  if not is_buyer_of(user, saved) { fail calls.forbidden("Only this style's buyer can do that.") }
  saved
}

// ## Lots

// Returns none if the user may not see this lot. main.stet claims that there's no other way to one.
pub fn read_lot(db: State, user: User, stored: Private<Lot>) -> Lot? {
  spec role = roles.with_rank(user.role)
  claim (result is not none)
    == (role is :colorist | :buyer | :admin
      or (role is :dyer and db.employers.row(user.id) == stored.owner))

  if not allows(user, :see_whole_book) and house_of(db, user) != stored.owner { return none }
  stored.read(private_rows.read_as(stored.owner))
}

pub type LotWalk = store.Iter<Text, Private<Lot>, store.InMemory, store.ByIndex<Text>>

// Walks just those of a style's lots that the user may see. If a dyer's walk passed over the
// others, the time that it took would tell them how many there are. It's none if they may see none.
pub fn lots_of(db: State, user: User, style_id: Int) -> LotWalk? {
  from db

  claim every id: Text {
    (result is some(walk) and walk.rows_left().get(id) is not none)
      == (lot_at(db, id)?.style_id == style_id and may_see_lot(db, user, id))
  }

  if allows(user, :see_whole_book) { return db.lots.all_with_key(it => it.style, style_id) }
  db.lots.all_with_key(it => it.house_and_style, (try house_of(db, user), style_id))
}

pub fn own_house(db: State, user: User) -> Text {
  permit(user, :enter_lots)
  house_of(db, user) else fail calls.forbidden("Ask an admin to say which dye house you work for.")
}

// Refuses anyone but a dyer who still works for the house that they opened a form for.
pub fn check_still_works_for(db: State, user: User, house_id: Str) {
  if own_house(db, user) != house_id {
    fail calls.forbidden(
      "You've been moved to another dye house since you opened this form. Nothing was saved."
    )
  }
}

// Returns the user's house and one of its unlocked lots. Another house's gets the same refusal as
// one that doesn't exist.
pub fn lot_to_change(db: State, user: User, id: Str) -> (Text, Lot) {
  house_id = own_house(db, user)
  if db.lots.get(id) is some(stored) and read_lot(db, user, stored) is some(saved) {
    if db.locks.has(id) {
      fail calls.invalid("This lot is locked, since it's in an approved set.")
    }

    return (house_id, saved)
  }

  fail calls.not_found("Your dye house has no such lot.")
}

// ## Sets

// A set has copies of several houses' readings, so no dyer may read one.
pub fn read_set(user: User, stored: Private<LotSet>) -> LotSet {
  claim succeeds == (roles.with_rank(user.role) is :colorist | :buyer | :admin)

  permit(user, :see_whole_book)
  stored.read(private_rows.read_as(stored.owner)) else never
}

// Those of a style's sets that the user may see, each with its number, lowest first. A dyer's are
// none, and they're found without passing over any set.
pub fn sets_of(db: State, user: User, style_id: Int) -> List<(Int, LotSet)> {
  claim if roles.with_rank(user.role) is :colorist | :buyer | :admin {
    lists_sets(db, style_id, result)
  } else {
    result.is_empty()
  }

  if not allows(user, :see_whole_book) { return [] }
  var found = List<(Int, LotSet)>()
  for row in db.sets.all().under(style_id) {
    invariant found.strictly_sorted((one, other) => one.0 < other.0)
    invariant every it in found {
      every number: Int {
        if _rest.rows_left().get((style_id, number)) is not none { it.0 < number }
      }
    }

    invariant every it in found { set_at(db, (style_id, it.0)) == it.1 }
    invariant every key: (Int, Int) {
      if key.0 == style_id and db.sets.row(key) is not none and _rest.rows_left().get(key) is none {
        found.any(it => it.0 == key.1)
      }
    }

    found.push((row.key().1, read_set(user, row.value()) catch _ { never }))
  }

  found
}

pub fn lot_set(db: State, user: User, style_id: Int, number: Int) -> LotSet {
  permit(user, :see_whole_book)  // This comes first, so that a dyer can't tell which sets exist.
  read_set(user, db.sets.get((style_id, number)) else fail calls.not_found("There's no such set."))
}

pub fn is_sender_of(user: User, saved: LotSet) -> Bool { saved.sent.user_id == user.id }

// Refuses someone who would approve a waiting set that they sent. If they've since lost the right
// to see sets, it leaves the refusal to the test of their role, which says nothing about this one.
pub fn check_is_second_opinion(db: State, user: User, style_id: Int, number: Int) {
  if not allows(user, :see_whole_book) { return }
  saved = read_set(user, db.sets.get((style_id, number)) else return)
  if saved.decision is none and is_sender_of(user, saved) {
    fail calls.forbidden(messages.sent_by_you)
  }
}

// ## Re-dyes

// Dyers answer requests and colorists close them, so only their first screens list any.
pub fn acts_on_redyes(user: User) -> Bool {
  allows(user, :enter_lots) or allows(user, :ask_for_redyes)
}

pub fn is_told_which_set_fills(user: User) -> Bool { allows(user, :see_whole_book) }

// The keys of just those of a style's requests that the user may see. As with lots, a dyer's are
// found without passing over any other house's.
pub fn redyes_of(db: State, user: User, style_id: Int) -> List<RedyeKey> {
  claim result.strictly_sorted((one, other) => one < other)
  claim every key: RedyeKey {
    result.has(key)
      == (key.0 == style_id and db.redyes.row(key) is not none and may_see_redye(db, user, key))
  }

  if allows(user, :see_whole_book) { return db.redyes.all().under(style_id).keys() }
  db.redyes.all().under((style_id, house_of(db, user) else return [])).keys()
}

// Returns a request's brief and its kept lots, or none if the user may not see it. A dyer is given
// no kept lots, even their own. main.stet claims that there's no other way to a request.
pub fn read_redye(db: State, user: User, key: RedyeKey) -> (Brief, List<Pick>)? {
  claim (result is not none) == (db.redyes.row(key) is not none and may_see_redye(db, user, key))
  claim if result is some((brief, kept)) {
    redye_at(db, key) is some(saved)
      and brief == saved.brief
      and if roles.with_rank(user.role) is :dyer { kept.is_empty() } else { kept == saved.kept }
  }

  sees_all = allows(user, :see_whole_book)
  if not sees_all and house_of(db, user) != key.1 { return none }
  stored = try db.redyes.get(key)
  saved = stored.read(private_rows.read_as(stored.owner)) else never
  kept: List<Pick> = if sees_all { saved.kept } else { [] }
  (saved.brief, kept)
}
