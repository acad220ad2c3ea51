// These tests break each rule in `State.rules` on purpose. The mutations never do, so nothing else
// would notice if a rule were weakened or removed.
import ../share/samples { red_at_home, teal, teal_standard }
import ../share/standard { Tolerance }

const beas_style = Style {
  name: "Harbor",
  color_name: "Teal",
  standard: teal_standard,
  buyer_id: "bea",
}

fn lot_for(part: Part) -> Lot {
  Lot { style_id: 1, code: "A-1", part, readings: teal, entered_at: Moment.epoch() }
}

// Bea has one style, two dye houses have a lot for each part, and Cole has sent those as set 1.
fn book() -> State {
  var db = State {}
  db.styles.insert(1, beas_style)
  db.houses.insert("H1", "Indigo")
  db.houses.insert("H2", "Madder")
  db.employers.insert("ines", "H1")
  db.employers.insert("matt", "H2")
  db.lots.insert("H1-1", Private("H1", lot_for(:body)))
  db.lots.insert("H2-1", Private("H2", lot_for(:cuffs)))
  db.lots.insert("H2-2", Private("H2", lot_for(:zipper_tape)))
  db.sets.insert((1, 1), private_set(coles_set()))
  db
}

// Returns whether the rules let `user_id` make this edit.
fn is_allowed(user_id: Str, role: Role, make_edit: fn(edit State)) -> Bool {
  is_allowed_in(book(), user_id, role, make_edit)
}

fn is_allowed_in(before: State, user_id: Str, role: Role, make_edit: fn(edit State)) -> Bool {
  var after = copy before, tx = saved_state.fake_tx(user_id, Moment.epoch(), role.rank())
  make_edit(edit after)
  saved_state.run_rules(before, after, edit tx)
  tx.broken_rule is none
}

test "only an admin can set someone else's name" {
  expect is_allowed("ann", :buyer, db => db.names.put("ann", "Ann"))
  expect not is_allowed("bo", :buyer, db => db.names.put("ann", "Ann"))
  expect is_allowed("bo", :admin, db => db.names.put("ann", "Ann"))
}

test "only an admin says who works for which dye house" {
  role = each(Role.all)
  expect is_allowed("dev", role, db => db.employers.put("dev", "H2")) == (role == :admin)
  expect is_allowed("dev", role, db => db.houses.put("H3", "Dyeworks")) == (role == :admin)
}

test "only a buyer adds a style, in their own name, and only they change it" {
  role = each(Role.all)
  renamed = Style { ..beas_style, name: "Dock" }
  expect is_allowed("bea", role, db => db.styles.put(2, beas_style)) == (role == :buyer)
  expect is_allowed("bea", role, db => db.styles.put(1, renamed)) == (role == :buyer)
  expect not is_allowed("bob", role, db => db.styles.put(each(1, 2), renamed))
  expect not is_allowed("bob", :buyer, db => db.styles.put(1, Style { ..renamed, buyer_id: "bob" }))
  expect not is_allowed("bea", role, db => db.styles.remove(1))
}

test "an admin can hand a style over, but can't change anything else in it" {
  role = each(Role.all)
  handed_over = Style { ..beas_style, buyer_id: "bob" }
  expect is_allowed("ada", role, db => db.styles.put(1, handed_over)) == (role == :admin)
  expect not is_allowed("ada", role, db => db.styles.put(1, Style { ..handed_over, name: "Dock" }))
}

test "only its dye house enters or changes a lot, and none is removed" {
  (role, id) = (each(Role.all), each("H1-1", "H1-2"))
  lot = Private("H1", lot_for(:cuffs))
  expect is_allowed("ines", role, db => db.lots.put(id, lot)) == (role == :dyer)
  expect not is_allowed("matt", role, db => db.lots.put(id, lot))
  expect not is_allowed("matt", role, db => db.lots.put("H1-1", Private("H2", lot_for(:body))))
  expect not is_allowed("ines", role, db => db.lots.remove("H1-1"))
}

test "a lot is entered for a style that exists, and stays with it" {
  var two_styles = book()
  two_styles.styles.insert(2, beas_style)
  moved = Private("H1", Lot { ..lot_for(:body), style_id: 2 })
  expect is_allowed_in(two_styles, "ines", :dyer, db => db.lots.put("H1-2", moved))
  expect not is_allowed_in(two_styles, "ines", :dyer, db => db.lots.put("H1-1", moved))
  expect not is_allowed("ines", :dyer, db => db.lots.put("H1-2", moved))
}

fn stamp_of(user_id: Str) -> Stamp { Stamp { user_id, at: Moment.epoch(), note: "" } }

fn coles_set(body: Pick = lot_for(:body).as_pick("H1-1"), tolerance: Tolerance = 1) -> LotSet {
  LotSet {
    standard: Standard { ..teal_standard, tolerance },
    picks: [copy body, lot_for(:cuffs).as_pick("H2-1"), lot_for(:zipper_tape).as_pick("H2-2")],
    sent: stamp_of("cole"),
  }
}

fn may_send(user_id: Str, role: Role, lot_set: LotSet) -> Bool {
  is_allowed(user_id, role, db => db.sets.put((1, 9), private_set(lot_set)))
}

test "only a colorist sends a set, with the book's own standard and lots" {
  role = each(Role.all)
  expect may_send("cole", role, coles_set()) == (role == :colorist)
  expect not may_send("cora", :colorist, coles_set())
  expect not may_send("cole", :colorist, coles_set(tolerance: 2))
  expect not may_send(
    "cole",
    :colorist,
    coles_set(body: lot_for(:body).as_pick(each("H1-9", "H2-1"))),
  )
  approval = Decision { outcome: :approved, stamp: stamp_of("cole") }
  expect not may_send("cole", :colorist, LotSet { ..coles_set(), decision: approval })
}

const books_names = Names { style: "Harbor", color: "Teal", houses: ["Indigo", "Madder", "Madder"] }

fn decide(
  edit db: State,
  user_id: Str,
  outcome: Outcome,
  lot_set: LotSet = coles_set(),
  names: Names? = books_names,
) {
  decision = Decision { outcome, stamp: stamp_of(user_id), names }
  db.sets.put((1, 1), private_set(LotSet { ..lot_set, decision }))
}

fn approve(edit db: State, user_id: Str = "bea") {
  decide(edit db, user_id, :approved)
  db.styles.put(1, Style { ..beas_style, is_locked: true })
  for id in ["H1-1", "H2-1", "H2-2"] { db.locks.put(id, Lock { style_id: 1, number: 1 }) }
}

test "a set only changes by being decided, by the right person" {
  role = each(Role.all)
  expect is_allowed("bea", role, db => approve(edit db)) == (role == :buyer)
  expect is_allowed("bea", role, db => decide(edit db, "bea", :declined)) == (role == :buyer)
  expect is_allowed("cora", role, db => decide(edit db, "cora", :taken_back)) == (role == :colorist)
  expect not is_allowed("bob", role, db => decide(edit db, "bob", :declined))
  expect not is_allowed("bea", role, db => decide(edit db, "bob", :declined))
  expect not is_allowed(
    "bea",
    role,
    db => decide(edit db, "bea", :declined, coles_set(tolerance: 2)),
  )
  expect not is_allowed("bea", role, db => db.sets.remove((1, 1)))
}

test "a decision is final" {
  var declined = book()
  decide(edit declined, "bea", :declined)
  expect not is_allowed_in(declined, "bea", :buyer, db => approve(edit db))
  expect not is_allowed_in(
    declined,
    "bea",
    :buyer,
    db => db.sets.put((1, 1), private_set(coles_set())),
  )
}

test "whoever sent a set can decline it as its buyer, but can't approve it" {
  beas_set = LotSet { ..coles_set(), sent: stamp_of("bea") }
  var own = book()
  own.sets.put((1, 1), private_set(beas_set))
  expect is_allowed_in(own, "bea", :buyer, db => decide(edit db, "bea", :declined, beas_set))
  expect not is_allowed_in(own, "bea", :buyer, db => {
    approve(edit db)
    decide(edit db, "bea", :approved, beas_set)
  })
}

test "a decision has to keep the book's names" {
  (user_id, role, outcome) =
    each(("bea", Role.buyer, Outcome.declined), ("cole", Role.colorist, Outcome.taken_back))
  for names in [
    none,
    some(Names { ..books_names, style: "Moor" }),
    some(Names { ..books_names, color: "Rust" }),
    some(Names { ..books_names, houses: ["Madder", "Indigo", "Madder"] }),
    some(Names { ..books_names, houses: ["Indigo", "Madder"] }),
    some(books_names),
  ] {
    expect is_allowed(user_id, role, db => decide(edit db, user_id, outcome, names: names))
      == (names == books_names)
  }
}

test "kept names can't be brought up to date, and an old decision can't be given any" {
  var declined = book()
  decide(edit declined, "bea", :declined, names: each(none, some(Names {
    ..books_names,
    style: "Moor",
  })))

  expect not is_allowed_in(declined, "bea", :buyer, db => decide(edit db, "bea", :declined))
}

test "an approval has to lock the standard and every lot, and no other lot" {
  expect not is_allowed("bea", :buyer, db => {
    approve(edit db)
    match each(1, 2, 3) {
      1 => db.locks.remove("H2-2")
      2 => db.styles.put(1, beas_style)
      else => db.locks.put("H2-9", Lock { style_id: 1, number: 1 })
    }
  })

  expect not is_allowed("bea", :buyer, db => db.locks.put("H1-1", Lock { style_id: 1, number: 1 }))
}

test "only a style's own approved set locks its standard" {
  locked = Style { ..beas_style, is_locked: true }
  expect not is_allowed("bea", :buyer, db => db.styles.put(each(1, 2), locked))
  expect not is_allowed("bea", :buyer, db => {
    decide(edit db, "bea", :declined)
    db.styles.put(1, locked)
  })

  expect not is_allowed("bea", :buyer, db => {
    approve(edit db)
    db.styles.put(each(0, 2), locked)
  })
}

test "a set isn't approved once one of its lots has changed" {
  var changed = book()
  body = lot_for(:body)
  lot = each(Lot { ..body, readings: red_at_home(0.1) }, Lot { ..body, is_withdrawn: true })
  changed.lots.put("H1-1", Private("H1", lot))
  expect not is_allowed_in(changed, "bea", :buyer, db => approve(edit db))
}

test "what's locked never changes" {
  var approved = book()
  approve(edit approved)
  corrected = Private("H1", Lot { ..lot_for(:body), readings: red_at_home(0.01) })
  looser = Style {
    ..beas_style,
    standard: Standard { ..teal_standard, tolerance: 2 },
    is_locked: true,
  }

  expect not is_allowed_in(approved, "ines", :dyer, db => db.lots.put("H1-1", corrected))
  expect not is_allowed_in(approved, "bea", :buyer, db => db.locks.remove("H1-1"))
  expect not is_allowed_in(
    approved,
    "bea",
    :buyer,
    db => db.styles.put(1, each(looser, beas_style)),
  )
}

test "the test at a start finds a saved approval that is no longer true" {
  var saved = book()
  approve(edit saved)
  expect rules.check_approvals(saved)
  body = lot_for(:body)
  match each(1, 2, 3, 4, 5) {
    1 => saved.lots.put("H1-1", Private("H1", Lot { ..body, readings: red_at_home(0.01) }))
    2 => saved.lots.put("H1-1", Private("H1", Lot { ..body, is_withdrawn: true }))
    3 => saved.lots.remove("H1-1")
    4 => saved.locks.remove("H1-1")
    else => saved.styles.put(1, beas_style)
  }

  expect not rules.check_approvals(saved)
}

// Madder has entered two lots, and Indigo one.
fn milestone_of(user_id: Str, lots_entered: Int = 2) -> Milestone {
  Milestone { stamp: stamp_of(user_id), lots_entered }
}

fn coles_redye(
  body: Pick = lot_for(:body).as_pick("H1-1"),
  tolerance: Tolerance = 1,
  asked: Milestone = milestone_of("cole"),
  closed: Milestone? = none,
) -> Private<Redye> {
  standard = Standard { ..teal_standard, tolerance }
  kept: List<Pick> = [copy body]
  :aim(aim) = advise(standard, kept) else panic("the body is on target")
  private_redye(Redye { brief: Brief { part: :cuffs, standard, aim, asked, closed }, kept })
}

fn may_ask(user_id: Str, role: Role, redye: Private<Redye>) -> Bool {
  is_allowed(user_id, role, db => db.redyes.put((1, "H2", 1), redye))
}

test "only a colorist asks for a re-dye, with the book's own standard and lots" {
  role = each(Role.all)
  expect may_ask("cole", role, coles_redye()) == (role == :colorist)
  expect not may_ask("cora", role, coles_redye())
  expect not may_ask("cole", role, coles_redye(tolerance: 2))
  expect not may_ask("cole", role, coles_redye(body: lot_for(:body).as_pick("H2-1")))
  expect not may_ask("cole", role, coles_redye(asked: milestone_of("cole", lots_entered: 1)))
  expect not may_ask("cole", role, coles_redye(closed: milestone_of("cole")))
}

test "a request only changes by being closed, once, by any colorist" {
  role = each(Role.all)
  key: RedyeKey = (1, "H2", 1)
  var asked = book()
  asked.redyes.put(key, coles_redye())
  closed = milestone_of("cora")
  expect is_allowed_in(asked, "cora", role, db => db.redyes.put(key, coles_redye(closed: closed)))
    == (role == :colorist)
  expect not is_allowed_in(asked, "cora", role, db => db.redyes.remove(key))
  for changed in [
    coles_redye(tolerance: 2),
    coles_redye(tolerance: 2, closed: closed),
    coles_redye(body: lot_for(:body).as_pick("H2-1"), closed: closed),
    coles_redye(closed: milestone_of("cole")),
    coles_redye(closed: milestone_of("cora", lots_entered: 3)),
  ] {
    expect not is_allowed_in(asked, "cora", role, db => db.redyes.put(key, changed))
  }

  var done = book()
  done.redyes.put(key, coles_redye(closed: milestone_of("cole")))
  for changed in [coles_redye(), coles_redye(closed: closed)] {
    expect not is_allowed_in(done, "cora", role, db => db.redyes.put(key, changed))
  }
}
