// What becomes of a set that's waiting. A set never changes until it's decided, so its number is
// enough to say what the person saw.
import calls
import server/backend { Tx, User }
import server/private_rows { Private }
import server/store
import ../share/matching { Pick }
import ./access
import ./meaning { has_role, is_buyer_of, is_current, is_waiting, set_at, was_decided }
import ./out_of_date { change_since }
import ./sets
import ./state { Decision, Lock, LotSet, Note, Outcome, Stamp, State }

export mutation approve(
  user: User,
  edit db: State,
  edit tx: Tx,
  style_id: Int,
  number: Int,
  note: Note = "",
) {
  spec key = (style_id, number)
  claim succeeds
    == (is_buyer_of(old db, user, style_id)
      and is_waiting(old db, key)
      and set_at(old db, key) is some(sent)
      and sent.sent.user_id != user.id
      and is_current(old db, style_id, sent.standard, sent.picks))
  claim if succeeds {
    was_decided(old db, db, key, :approved, Stamp { user_id: tx.user_id, at: tx.now, note })
  }

  access.check_is_second_opinion(db, user, style_id, number)
  var style = access.own_style(db, user, style_id)
  lot_set = waiting_set(db, user, style_id, number)
  if change_since(db, user, style_id, lot_set.standard, lot_set.picks) is some(change) {
    fail calls.invalid("{change} The colorist has to send the set again.")
  }

  db.sets.put((style_id, number), decided(db, style_id, lot_set, :approved, tx, note))
  lock_lots(edit db.locks, lot_set.picks, Lock { style_id, number })
  style.is_locked = true
  db.styles.put(style_id, style)
}

// A lot that an earlier set has locked keeps that lock.
fn lock_lots(edit locks: store.Table<Text, Lock>, picks: [Pick], lock: Lock) {
  claim every id: Text {
    locks.row(id)
      == if (old locks).row(id) is none and picks.any(pick => pick.lot_id == id) {
        some(lock)
      } else {
        (old locks).row(id)
      }
  }

  for pick in picks {
    if not locks.has(pick.lot_id) { locks.insert(pick.lot_id, lock) }
  }
}

export mutation decline(
  user: User,
  edit db: State,
  edit tx: Tx,
  style_id: Int,
  number: Int,
  note: Note,
) {
  spec key = (style_id, number)
  claim succeeds
    == (is_buyer_of(old db, user, style_id) and is_waiting(old db, key) and not note.is_blank())
  claim if succeeds {
    was_decided(old db, db, key, :declined, Stamp { user_id: tx.user_id, at: tx.now, note })
  }

  _ = access.own_style(db, user, style_id)
  lot_set = waiting_set(db, user, style_id, number)
  if note.is_blank() { fail calls.invalid("Tell the colorist why.", field: "note") }
  db.sets.put((style_id, number), decided(db, style_id, lot_set, :declined, tx, note))
}

export mutation take_back(user: User, edit db: State, edit tx: Tx, style_id: Int, number: Int) {
  spec key = (style_id, number)
  claim succeeds == (has_role(user, :colorist) and is_waiting(old db, key))
  claim if succeeds {
    was_decided(old db, db, key, :taken_back, Stamp { user_id: tx.user_id, at: tx.now, note: "" })
  }

  access.permit(user, :send_sets)
  lot_set = waiting_set(db, user, style_id, number)
  db.sets.put((style_id, number), decided(db, style_id, lot_set, :taken_back, tx, ""))
}

fn waiting_set(db: State, user: User, style_id: Int, number: Int) -> LotSet {
  lot_set = access.lot_set(db, user, style_id, number)
  decision = lot_set.decision else return lot_set
  fail calls.invalid("This set has already been {decision.outcome.label.lower_ascii()}.")
}

fn decided(
  db: State,
  style_id: Int,
  lot_set: LotSet,
  outcome: Outcome,
  tx: Tx,
  note: Note,
) -> Private<LotSet> {
  stamp = Stamp { user_id: tx.user_id, at: tx.now, note }
  names = sets.todays_names(db, style_id, lot_set.picks)
  state.private_set(LotSet { ..lot_set, decision: Decision { outcome, stamp, names } })
}
