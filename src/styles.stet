// Styles, each with the standard that its parts have to match.
import calls { Edit }
import server/backend { Request, Staff, Tx, User }
import server/members { Members }
import ../share/messages
import ../share/standard { Part, Standard }
import ./access
import ./account
import ./meaning { has_role, is_buyer_of }
import ./roles { Role }
import ./state { Label, State, database }

// What a buyer enters.
pub data Details { name: Label, color_name: Label, standard: Standard }

// `is_locked` is always false for a dyer.
pub data Style { key id: Int, details: Details, buyer: Text, is_mine: Bool, is_locked: Bool }

fn Details.new(saved: state.Style) -> Details {
  Details { name: saved.name, color_name: saved.color_name, standard: saved.standard }
}

pub fn shown(db: State, user: User, id: Int, saved: state.Style) -> Style {
  Style {
    id,
    details: Details(saved),
    buyer: account.name_of(db, saved.buyer_id),
    is_mine: access.is_buyer_of(user, saved),
    is_locked: access.is_shown_as_locked(user, saved),
  }
}

export query one(user: User, db: State, id: Int) -> Style {
  claim succeeds == (not has_role(user, :waiting) and db.styles.row(id) is not none)
  claim if succeeds {
    db.styles.row(id) is some(saved)
      and (result.details.name, result.details.color_name) == (saved.name, saved.color_name)
      and result.details.standard == saved.standard
  }

  shown(db, user, id, access.style(db, user, id))
}

// Whether the style has what the buyer typed. Its parts may be in another order.
spec fn has_details(style: state.Style?, typed: Details) -> Bool {
  style is some(saved)
    and (saved.name, saved.color_name) == (typed.name, typed.color_name)
    and saved.standard.target == typed.standard.target
    and saved.standard.tolerance == typed.standard.tolerance
    and every part: Part {
      saved.standard.parts.has(part) == typed.standard.parts.has(part)
    }
}

export mutation add(user: User, edit db: State, details: Details) -> Int {
  claim succeeds == has_role(user, :buyer)
  claim if succeeds {
    has_details(db.styles.row(result), details)
      and (old db).styles.row(result) is none
      and db.styles.differs_only_at((old db).styles, result)
  }

  access.permit(user, :add_styles)
  Details { name, color_name, .. } = details
  standard = details.standard.with_parts_in_order()
  id = db.styles.size() + 1
  db.styles.insert(id, state.Style { name, color_name, standard, buyer_id: user.id })
  id
}

export mutation update(user: User, edit db: State, id: Int, change: Edit<Details>) -> Details {
  claim if succeeds {
    (old db).styles.row(id) is some(was)
      and change.over(Details(was)) returns _
      and db.styles.differs_only_at((old db).styles, id)
  }

  claim if (old db).styles.row(id) is some(was) and change.over(Details(was)) returns typed {
    if is_buyer_of(old db, user, id)
        and (not was.is_locked or typed.standard.with_parts_in_order() == was.standard) {
      succeeds
    } and if succeeds { has_details(db.styles.row(id), typed) }
  }

  var saved = access.own_style(db, user, id)
  details = change.over(Details(saved))
  standard = details.standard.with_parts_in_order()
  if saved.is_locked and standard != saved.standard {
    fail calls.invalid(messages.standard_is_locked)
  }

  saved.name = details.name
  saved.color_name = details.color_name
  saved.standard = standard
  db.styles.put(id, saved)
  Details(saved)
}

// The styles whose sets nobody can decide until they're handed over. This is a query of its own,
// since one that takes `db` can't read the accounts.
export query without_buyer(user: User, request: Request) -> List<Int> {
  accounts = database.members()
  database.read(request, db => ids_without_buyer(db, accounts, user))
}

pub fn ids_without_buyer(db: State, accounts: Members, user: User) -> List<Int> {
  claim succeeds == not has_role(user, :waiting)
  claim if succeeds and has_role(user, :dyer) { result.is_empty() }
  claim if succeeds and not has_role(user, :dyer) {
    every id: Int {
      result.has(id) == (db.styles.row(id) is some(saved) and has_left(accounts, saved.buyer_id))
    }
  }

  access.permit(user, :see_styles)
  if not access.is_told_of_missing_buyers(user) { return [] }
  db.styles.all().keys().filter(id => {
    db.styles.get(id) is some(saved) and not access.is_buyer(accounts.get(saved.buyer_id))
  })
}

// Withdrawing an invitation removes the account.
spec fn has_left(accounts: Members, buyer_id: Str) -> Bool {
  member = accounts.get(buyer_id) else return true
  member.disabled or roles.with_rank(member.role) != :buyer
}

export mutation hand_over(_: Staff, edit db: State, edit tx: Tx, id: Int, buyer_id: Text) {
  claim succeeds
    == ((old db).styles.row(id) is not none
      and (old tx).members.get(buyer_id) is some(member)
      and member.role == Role.buyer.rank()
      and not member.disabled)
  claim if succeeds {
    db.styles.row(id)?.buyer_id == buyer_id and db.styles.differs_only_at((old db).styles, id)
  }

  var saved = db.styles.get(id) else fail calls.not_found("There's no such style.")
  if not access.is_buyer(tx.members.get(buyer_id)) {
    fail calls.invalid("Choose someone who is a buyer now.", field: "buyer_id")
  }

  saved.buyer_id = buyer_id
  db.styles.put(id, saved)
}
