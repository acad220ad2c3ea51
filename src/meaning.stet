// What the words in NOTES.md mean, for the routes' claims. None of this is built, and it calls none
// of the routes' helpers, so that a slip in one can't change what it's judged by.
import server/backend { User }
import server/private_rows { Private }
import ../share/matching { Pick }
import ../share/standard { Part, Standard }
import ./roles { Role }
import ./state { Lot, LotSet, Names, Outcome, Redye, RedyeKey, Stamp, State }

pub spec fn has_role(user: User, role: Role) -> Bool { roles.with_rank(user.role) == role }

pub spec fn is_buyer_of(db: State, user: User, style_id: Int) -> Bool {
  has_role(user, :buyer) and db.styles.row(style_id)?.buyer_id == user.id
}

pub spec fn lot_at(db: State, id: Str) -> Lot? {
  stored = try db.lots.row(id)
  stored.read(private_rows.read_as(stored.owner))
}

pub spec fn set_at(db: State, key: (Int, Int)) -> LotSet? {
  stored = try db.sets.row(key)
  stored.read(private_rows.read_as(stored.owner))
}

// ## Lots

// The user is a dyer at the house whose lot this is.
pub spec fn is_own_lot(db: State, user: User, id: Str) -> Bool {
  has_role(user, :dyer)
    and db.lots.row(id) is some(stored)
    and db.employers.row(user.id) == stored.owner
}

pub spec fn may_see_lot(db: State, user: User, id: Str) -> Bool {
  roles.with_rank(user.role) is :colorist | :buyer | :admin or is_own_lot(db, user, id)
}

// ## Sets

// Whether this has each of the style's sets with its number, lowest first, and nothing else.
pub spec fn lists_sets(db: State, style_id: Int, all: [(Int, LotSet)]) -> Bool {
  all.strictly_sorted((one, other) => one.0 < other.0)
    and every it in all { set_at(db, (style_id, it.0)) == it.1 }
    and every key: (Int, Int) {
      if key.0 == style_id and db.sets.row(key) is not none { all.any(it => it.0 == key.1) }
    }
}

// The book has this standard for the style, and these lots with just these readings.
pub spec fn is_current(db: State, style_id: Int, standard: Standard, picks: [Pick]) -> Bool {
  db.styles.row(style_id)?.standard == standard and every pick in picks {
    lot_at(db, pick.lot_id) is some(lot)
      and lot.style_id == style_id
      and not lot.is_withdrawn
      and lot.part == pick.part
      and lot.code == pick.code
      and lot.readings == pick.readings
  }
}

// The same lots are in a set of this style that's waiting or approved.
pub spec fn is_standing(db: State, style_id: Int, standard: Standard, picks: [Pick]) -> Bool {
  any key: (Int, Int) {
    key.0 == style_id
      and set_at(db, key) is some(other)
      and (other.decision is none or other.decision?.outcome == :approved)
      and other.standard == standard
      and other.picks == picks
  }
}

pub spec fn is_waiting(db: State, key: (Int, Int)) -> Bool {
  set_at(db, key) is some(lot_set) and lot_set.decision is none
}

// These are what the book now calls the style, its color and each lot's dye house.
pub spec fn are_todays_names(db: State, style_id: Int, picks: [Pick], names: Names) -> Bool {
  db.styles.row(style_id) is some(style)
    and (names.style, names.color) == (style.name, style.color_name)
    and names.houses.size == picks.size
    and every i in 0..picks.size {
      if db.lots.row(picks[i].lot_id) is some(lot) and db.houses.row(lot.owner) is some(name) {
        names.houses[i] == name
      }
    }
}

// The set is as it was, but now has this decision and that moment's names. No other set has
// changed.
pub spec fn was_decided(
  before: State,
  after: State,
  key: (Int, Int),
  outcome: Outcome,
  stamp: Stamp,
) -> Bool {
  set_at(before, key) is some(sent)
    and set_at(after, key) is some(saved)
    and saved.decision is some(decision)
    and (decision.outcome, decision.stamp) == (outcome, stamp)
    and decision.names is some(kept)
    and are_todays_names(before, key.0, sent.picks, kept)
    and (saved.standard, saved.picks, saved.sent) == (sent.standard, sent.picks, sent.sent)
    and after.sets.differs_only_at(before.sets, key)
}

// ## Re-dyes

pub spec fn redye_at(db: State, key: RedyeKey) -> Redye? {
  stored = try db.redyes.row(key)
  stored.read(private_rows.read_as(stored.owner))
}

pub spec fn may_see_redye(db: State, user: User, key: RedyeKey) -> Bool {
  roles.with_rank(user.role) is :colorist | :buyer | :admin
    or (has_role(user, :dyer) and db.employers.row(user.id) == key.1)
}

// The house has a request for this part of the style that isn't closed.
pub spec fn has_request(db: State, style_id: Int, house_id: Str, part: Part) -> Bool {
  any key: RedyeKey {
    key.0 == style_id
      and key.1 == house_id
      and redye_at(db, key) is some(redye)
      and redye.brief.part == part
      and redye.brief.closed is none
  }
}
