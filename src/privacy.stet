// Proves that no reply to a dyer depends on another house's lots, or on any set. Nothing calls this
// code. It makes each call in two books, which may differ in all that's hidden from the dyer.
import server/backend { Tx, User }
import ./account
import ./lots
import ./meaning { has_role, is_own_lot }
import ./overview
import ./sets
import ./state { State, Style }
import ./styles

// The two books agree on all that this dyer may know. That leaves out every set, whether a standard
// is locked, and other houses' lots and their locks.
pub spec fn look_alike(one: State, other: State, dyer: User) -> Bool {
  has_role(dyer, :dyer)
    and every id: Text { one.names.row(id) == other.names.row(id) }
    and every id: Text { one.houses.row(id) == other.houses.row(id) }
    and one.employers.row(dyer.id) == other.employers.row(dyer.id)
    and every id: Int {
      unlocked(one.styles.row(id)) == unlocked(other.styles.row(id))
    }
    and every id: Text {
      if is_own_lot(one, dyer, id) or is_own_lot(other, dyer, id) {
        one.lots.row(id) == other.lots.row(id)
          and (one.locks.row(id) is none) == (other.locks.row(id) is none)
      }
    }
}

spec fn unlocked(style: Style?) -> Style? { Style { ..try style, is_locked: false } }

type Reply<T, E> = answered(T) | refused(E)

fn reply<T, E>(call: fn() -> T fails E) -> Reply<T, E> {
  :answered(call() catch refusal { return :refused(refusal) })
}

// Every query that a dyer can call. Add a case for each new one.
pub type Query =
  | me
  | overview
  | style(Int)
  | lots(style_id: Int)
  | sets(style_id: Int)
  | set(style_id: Int, number: Int)

type Answer =
  | me(account.Me)
  | overview(List<overview.Progress>)
  | style(styles.Style)
  | lots(List<lots.Lot>)
  | sets(List<sets.ShownSet>)
  | set(sets.ShownSet)

fn ask(db: State, dyer: User, query: Query) -> Answer {
  match query {
    :me => :me(account.me(dyer, db))
    :overview => :overview(overview.list(dyer, db))
    :style(id) => :style(styles.one(dyer, db, id))
    :lots(style_id) => :lots(lots.of_style(dyer, db, style_id))
    :sets(style_id) => :sets(sets.of_style(dyer, db, style_id))
    :set(style_id, number) => :set(sets.one(dyer, db, style_id, number))
  }
}

pub fn queries_reveal_nothing(one: State, other: State, dyer: User, query: Query) -> ProofOnly<Bool>
    fails nothing {
  proved require look_alike(one, other, dyer)
  claim result

  first = reply(() => ask(one, dyer, query))
  second = reply(() => ask(other, dyer, query))
  if query is :lots(style_id) {
    proof same_lots(one, other, dyer, style_id)
  }

  if first is :answered(:overview(mine)) and second is :answered(:overview(theirs)) {
    proof same_overview(one, other, dyer, mine, theirs)
  }

  proof_only(identical(first, second))
}

proof fn same_lots(one: State, other: State, dyer: User, style_id: Int) {
  require look_alike(one, other, dyer)
  claim lots.all_listed(one, dyer, style_id) == lots.all_listed(other, dyer, style_id)

  prove every id: Text {
    lots.as_listed(one, dyer, style_id, id) == lots.as_listed(other, dyer, style_id, id)
  }

  same_members_sorted(lots.all_listed(one, dyer, style_id), lots.all_listed(other, dyer, style_id), (a, b) => a.id < b.id)
}

proof fn same_progress(
  one: State,
  other: State,
  dyer: User,
  first: overview.Progress,
  second: overview.Progress,
) {
  require look_alike(one, other, dyer) and first.style.id == second.style.id
  require first.is_true_to(one, dyer) and second.is_true_to(other, dyer)
  claim identical(first, second)

  same_lots(one, other, dyer, first.style.id)
}

proof fn same_overview(
  one: State,
  other: State,
  dyer: User,
  first: [overview.Progress],
  second: [overview.Progress],
) {
  require look_alike(one, other, dyer)
  require overview.lists_each_style(one, dyer, first)
    and overview.lists_each_style(other, dyer, second)
  claim identical(first, second)

  prove every a in first {
    every b in second {
      if a.style.id == b.style.id { identical(a, b) }
    }
  } by {
    same_progress(one, other, dyer, a, b)
  }

  prove every a in first { second.any(b => b.style.id == a.style.id) }
  prove every b in second { first.any(a => b.style.id == a.style.id) }

  same_members_sorted(first, second, (a, b) => a.style.id > b.style.id)
}
