// Proves that no reply to a dyer depends on another house's lots or requests, on any set, or on
// what a request keeps. Nothing calls this code. It makes each call in two books, which may differ
// in all that's hidden from the dyer.
import calls { Edit, Seen }
import server/backend { Tx, User }
import server/members { Members }
import server/private_rows { Private }
import ../share/matching { Pick }
import ../share/standard { Standard }
import ./account
import ./decisions
import ./houses
import ./lots { Entry }
import ./meaning { has_role, is_own_lot, lot_at, may_see_redye, redye_at }
import ./overview
import ./redyes { Question, ShownRedye }
import ./sets
import ./state { Lock, Lot, LotSet, Note, Redye, RedyeKey, State, Style }
import ./styles { Details }

// The two books agree on all that this dyer may know. That leaves out every set, whether a standard
// is locked, other houses' lots, locks and requests, and the lots that their own requests keep.
pub spec fn look_alike(one: State, other: State, dyer: User) -> Bool {
  has_role(dyer, :dyer)
    and every id: Text { one.names.row(id) == other.names.row(id) }
    and every id: Text { one.houses.row(id) == other.houses.row(id) }
    and one.employers.row(dyer.id) == other.employers.row(dyer.id)
    and every id: Int {
      unlocked(one.styles.row(id)) == unlocked(other.styles.row(id))
    }
    and every id: Text {
      is_unused = one.lots.row(id) is none and other.lots.row(id) is none
      if is_own_lot(one, dyer, id) or is_own_lot(other, dyer, id) or is_unused {
        one.lots.row(id) == other.lots.row(id)
          and (one.locks.row(id) is none) == (other.locks.row(id) is none)
      }
    }
    and every key: RedyeKey {
      if may_see_redye(one, dyer, key) { redye_at(one, key)?.brief == redye_at(other, key)?.brief }
    }
}

spec fn unlocked(style: Style?) -> Style? { Style { ..try style, is_locked: false } }

// If `look_alike` asked for too much, the proofs below would hide less, and still pass. So this
// shows that a book looks the same whatever becomes of another house's lot, a set or a standard's
// lock.
pub fn secrets_are_left_out(
  edit db: State,
  dyer: User,
  lot_id: Text,
  lot: Private<Lot>,
  lock: Lock?,
  key: (Int, Int),
  lot_set: Private<LotSet>,
  is_locked: Bool,
) -> ProofOnly<Bool> fails nothing {
  proved require has_role(dyer, :dyer) and not is_own_lot(db, dyer, lot_id)
  proved require db.employers.row(dyer.id) != lot.owner
  claim result

  db.lots.put(lot_id, lot)
  if lock is some(taken) { db.locks.put(lot_id, taken) }
  db.sets.put(key, lot_set)
  _ = db.styles.update(key.0, style => { style.is_locked = is_locked })
  proof_only(look_alike(old db, db, dyer))
}

// The same goes for another house's request, and for any kept lots that give their own the same
// aim.
pub fn secrets_of_redyes_are_left_out(
  edit db: State,
  dyer: User,
  key: RedyeKey,
  redye: Redye,
) -> ProofOnly<Bool> fails nothing {
  proved require has_role(dyer, :dyer)
  proved require db.employers.row(dyer.id) != key.1 or redye_at(db, key)?.brief == redye.brief
  claim result

  db.redyes.put(key, state.private_redye(redye))
  prove db.redyes.row(key) == state.private_redye(redye)
  prove redye_at(db, key) == redye
  proof_only(look_alike(old db, db, dyer))
}

type Reply<T, E> = answered(T) | refused(E)

fn reply<T, E>(call: fn() -> T fails E) -> Reply<T, E> {
  :answered(call() catch refusal { return :refused(refusal) })
}

// ## Queries

// Every query that takes `db` and not `Staff`. Add a case for each new one.
pub type Query =
  | me
  | overview
  | style(Int)
  | lots(style_id: Int)
  | sets(style_id: Int)
  | set(style_id: Int, number: Int)
  | redyes(style_id: Int)
  | houses_to_ask

type Answer =
  | me(account.Me)
  | overview(List<overview.Progress>)
  | style(styles.Style)
  | lots(List<lots.Lot>)
  | sets(List<sets.ShownSet>)
  | set(sets.ShownSet)
  | redyes(List<redyes.ShownRedye>)
  | houses(List<houses.House>)

fn ask(db: State, dyer: User, query: Query) -> Answer {
  match query {
    :me => :me(account.me(dyer, db))
    :overview => :overview(overview.list(dyer, db))
    :style(id) => :style(styles.one(dyer, db, id))
    :lots(style_id) => :lots(lots.of_style(dyer, db, style_id))
    :sets(style_id) => :sets(sets.of_style(dyer, db, style_id))
    :set(style_id, number) => :set(sets.one(dyer, db, style_id, number))
    :redyes(style_id) => :redyes(redyes.of_style(dyer, db, style_id))
    :houses_to_ask => :houses(redyes.houses_to_ask(dyer, db))
  }
}

pub fn queries_reveal_nothing(one: State, other: State, dyer: User, query: Query) -> ProofOnly<Bool>
    fails nothing {
  proved require look_alike(one, other, dyer)
  claim result

  first = reply(() => ask(one, dyer, query))
  second = reply(() => ask(other, dyer, query))
  if query is :lots(style_id) {
    proof same_lots(one, other, dyer, style_id)
  }

  if query is :redyes(style_id) {
    prove every mine: List<ShownRedye> {
      every theirs: List<ShownRedye> {
        if redyes.lists_each(one, dyer, style_id, :all, mine)
            and redyes.lists_each(other, dyer, style_id, :all, theirs) {
          identical(mine, theirs)
        }
      }
    } by {
      same_redyes(one, other, dyer, style_id, :all, mine, theirs)
    }

    prove (first is :answered(_)) == (second is :answered(_))
    prove identical(first, second)
  }

  if first is :answered(:overview(mine)) and second is :answered(:overview(theirs)) {
    proof same_overview(one, other, dyer, mine, theirs)
  }

  proof_only(identical(first, second))
}

// This is all that `styles.without_buyer` answers with. The accounts may differ too.
pub fn missing_buyers_reveal_nothing(
  one: State,
  other: State,
  accounts: Members,
  other_accounts: Members,
  dyer: User,
) -> ProofOnly<Bool> fails nothing {
  proved require look_alike(one, other, dyer)
  claim result

  first = reply(() => styles.ids_without_buyer(one, accounts, dyer))
  second = reply(() => styles.ids_without_buyer(other, other_accounts, dyer))
  proof_only(identical(first, second))
}

// ## Mutations

// Whether a call gets the same reply in both books, and leaves them looking alike. What's proved of
// one call then holds for any series of them.
fn is_same_in_both<T, E>(
  edit one: State,
  edit other: State,
  dyer: User,
  call: fn(edit State) -> T fails E,
) -> ProofOnly<Bool> {
  first = reply(() => call(edit one))
  second = reply(() => call(edit other))
  proof_only(identical(first, second) and look_alike(one, other, dyer))
}

pub fn entering_reveals_nothing(
  edit one: State,
  edit other: State,
  edit tx: Tx,
  dyer: User,
  style_id: Int,
  house_id: Text,
  entry: Entry,
) -> ProofOnly<Bool> fails nothing {
  proved require look_alike(one, other, dyer)
  claim result

  proof same_lots(one, other, dyer, style_id)
  proof same_count(one, other, dyer)
  is_same_in_both(
    edit one,
    edit other,
    dyer,
    db => lots.add(dyer, edit db, edit tx, style_id, house_id, entry),
  )
}

pub fn correcting_reveals_nothing(
  edit one: State,
  edit other: State,
  dyer: User,
  id: Text,
  change: Edit<Entry>,
) -> ProofOnly<Bool> fails nothing {
  proved require look_alike(one, other, dyer)
  claim result

  proof same_lots(one, other, dyer, lot_at(one, id)?.style_id else 0)
  first = reply(() => lots.correct(dyer, edit one, id, change))
  second = reply(() => lots.correct(dyer, edit other, id, change))

  // With `is_same_in_both` there'd be nowhere for these steps, which the prover needs.
  proof {
    prove (first is :answered(_)) == (second is :answered(_))
    prove identical(first, second)
  }

  proof_only(identical(first, second) and look_alike(one, other, dyer))
}

pub fn withdrawing_reveals_nothing(
  edit one: State,
  edit other: State,
  dyer: User,
  seen: Seen<lots.Lot>,
  is_withdrawn: Bool,
) -> ProofOnly<Bool> fails nothing {
  proved require look_alike(one, other, dyer)
  claim result

  is_same_in_both(
    edit one,
    edit other,
    dyer,
    db => lots.set_withdrawn(dyer, edit db, seen, is_withdrawn),
  )
}

// The book's other mutations, apart from those that take `Staff`. Add a case for each new one.
pub type NotForDyers =
  | add_style(Details)
  | update_style(id: Int, change: Edit<Details>)
  | send(style_id: Int, standard: Standard, picks: List<Pick>, note: Note)
  | approve(style_id: Int, number: Int, note: Note)
  | decline(style_id: Int, number: Int, note: Note)
  | take_back(style_id: Int, number: Int)
  | ask(style_id: Int, question: Question, house_id: Text, note: Note)
  | close(style_id: Int, house_id: Text, number: Int)

pub fn refusals_reveal_nothing(
  edit one: State,
  edit other: State,
  edit tx: Tx,
  dyer: User,
  mutation: NotForDyers,
) -> ProofOnly<Bool> fails nothing {
  proved require look_alike(one, other, dyer)
  claim result

  match mutation {
    :add_style(details) =>
      is_same_in_both(edit one, edit other, dyer, db => styles.add(dyer, edit db, details))
    :update_style(id, change) =>
      is_same_in_both(edit one, edit other, dyer, db => styles.update(dyer, edit db, id, change))
    :send(style_id, standard, picks, note) => is_same_in_both(
      edit one,
      edit other,
      dyer,
      db => sets.send(dyer, edit db, edit tx, style_id, standard, picks, note),
    )
    :approve(style_id, number, note) => is_same_in_both(
      edit one,
      edit other,
      dyer,
      db => decisions.approve(dyer, edit db, edit tx, style_id, number, note),
    )
    :decline(style_id, number, note) => is_same_in_both(
      edit one,
      edit other,
      dyer,
      db => decisions.decline(dyer, edit db, edit tx, style_id, number, note),
    )
    :take_back(style_id, number) => is_same_in_both(
      edit one,
      edit other,
      dyer,
      db => decisions.take_back(dyer, edit db, edit tx, style_id, number),
    )
    :ask(style_id, question, house_id, note) => is_same_in_both(
      edit one,
      edit other,
      dyer,
      db => redyes.ask(dyer, edit db, edit tx, style_id, question, house_id, note),
    )
    :close(style_id, house_id, number) => is_same_in_both(
      edit one,
      edit other,
      dyer,
      db => redyes.close(dyer, edit db, edit tx, style_id, house_id, number),
    )
  }
}

// ## Lemmas

proof fn same_lots(one: State, other: State, dyer: User, style_id: Int) {
  require look_alike(one, other, dyer)
  claim lots.all_listed(one, dyer, style_id) == lots.all_listed(other, dyer, style_id)

  prove every id: Text {
    lots.as_listed(one, dyer, style_id, id) == lots.as_listed(other, dyer, style_id, id)
  }

  same_members_sorted(
    lots.all_listed(one, dyer, style_id),
    lots.all_listed(other, dyer, style_id),
    (a, b) => a.id < b.id,
  )
}

// A new lot's id comes from this count.
proof fn same_count(one: State, other: State, dyer: User) {
  require look_alike(one, other, dyer)
  claim if one.employers.row(dyer.id) is some(house_id) {
    one.lots.rows_with(it => it.house, house_id).size()
      == other.lots.rows_with(it => it.house, house_id).size()
  }

  house_id = one.employers.row(dyer.id) else return
  first = one.lots.rows_with(it => it.house, house_id)
  second = other.lots.rows_with(it => it.house, house_id)
  prove every id: Text {
    if first.has(id) { is_own_lot(one, dyer, id) }
  }

  prove every id: Text {
    if second.has(id) { is_own_lot(other, dyer, id) }
  }

  prove every id: Text { first.get(id) == second.get(id) }
  pigeonhole(first.keys(), id => id, second.keys())
  pigeonhole(second.keys(), id => id, first.keys())
}

proof fn same_redye(one: State, other: State, dyer: User, first: ShownRedye, second: ShownRedye) {
  require look_alike(one, other, dyer) and first.key() == second.key()
  require first.is_true_to(one, dyer) and second.is_true_to(other, dyer)
  claim identical(first, second)

  same_lots(one, other, dyer, first.style_id)

  // What a dyer is told about being filled depends only on their own lots' locks.
  prove every answer in first.answers { is_own_lot(one, dyer, answer.lot_id) }
  prove every answer in first.answers {
    (one.locks.row(answer.lot_id) is none) == (other.locks.row(answer.lot_id) is none)
  }

  prove first.answers == second.answers
  prove first.filled == second.filled
}

proof fn same_redyes(
  one: State,
  other: State,
  dyer: User,
  style_id: Int,
  scope: redyes.Scope,
  first: [ShownRedye],
  second: [ShownRedye],
) {
  require look_alike(one, other, dyer)
  require redyes.lists_each(one, dyer, style_id, scope, first)
    and redyes.lists_each(other, dyer, style_id, scope, second)
  claim identical(first, second)

  prove every a in first {
    every b in second {
      if a.key() == b.key() { identical(a, b) }
    }
  } by {
    same_redye(one, other, dyer, a, b)
  }

  prove every key: RedyeKey {
    redyes.is_in_scope(one, dyer, scope, key) == redyes.is_in_scope(other, dyer, scope, key)
  }

  prove every a in first { second.any(b => b.key() == a.key()) }
  prove every b in second { first.any(a => b.key() == a.key()) }

  same_members_sorted(first, second, (a, b) => a.key() < b.key())
}

proof fn same_progress(
  one: State,
  other: State,
  dyer: User,
  first: overview.Progress,
  second: overview.Progress,
) {
  require look_alike(one, other, dyer) and first.style.id == second.style.id
  require first.is_true_to(one, dyer) and second.is_true_to(other, dyer)
  claim identical(first, second)

  same_lots(one, other, dyer, first.style.id)
  same_redyes(one, other, dyer, first.style.id, :not_closed, first.redyes, second.redyes)
}

proof fn same_overview(
  one: State,
  other: State,
  dyer: User,
  first: [overview.Progress],
  second: [overview.Progress],
) {
  require look_alike(one, other, dyer)
  require overview.lists_each_style(one, dyer, first)
    and overview.lists_each_style(other, dyer, second)
  claim identical(first, second)

  prove every a in first {
    every b in second {
      if a.style.id == b.style.id { identical(a, b) }
    }
  } by {
    same_progress(one, other, dyer, a, b)
  }

  prove every a in first { second.any(b => b.style.id == a.style.id) }
  prove every b in second { first.any(a => b.style.id == a.style.id) }

  same_members_sorted(first, second, (a, b) => a.style.id > b.style.id)
}
