// Sets of lots, which a colorist sends to the buyer.
import calls
import server/backend { Tx, User }
import ../share/matching { Pick }
import ../share/standard { Standard }
import ./access
import ./houses
import ./meaning { are_todays_names, has_role, is_current, is_standing, set_at }
import ./out_of_date { change_since }
import ./signatures { Signature, signature }
import ./state { LotSet, Note, State }

pub type Names = state.Names
pub type Outcome = state.Outcome

pub data Decision { outcome: Outcome, signature: Signature }

pub data ShownSet {
  key id: Text,
  style_id: Int,
  number: Int,
  standard: Standard,
  picks: List<Pick>,
  names: Names,  // Those that its decision kept, or else today's.
  todays_names: Names,
  sent: Signature,
  is_sent_by_me: Bool,
  decision: Decision?,
  is_standing: Bool,  // It's waiting or approved, so the same lots can't be sent again.
  // What has changed under a set that's still waiting, so that it can't be approved.
  change: Text?,
}

// Whether this has what the buyer judges by: the numbers, the outcome and any names that were
// saved, today's names, and a warning just when it's waiting and out of date.
spec fn ShownSet.is_true_to(self, db: State) -> Bool {
  set_at(db, (@style_id, @number)) is some(saved)
    and (@standard, @picks) == (saved.standard, saved.picks)
    and @decision?.outcome == saved.decision?.outcome
    and @is_standing == (saved.decision is none or saved.decision?.outcome == :approved)
    and (@change is not none)
      == (saved.decision is none and not is_current(db, @style_id, saved.standard, saved.picks))
    and are_todays_names(db, @style_id, saved.picks, @todays_names)
    and @names == (saved.decision?.names else @todays_names)
}

fn shown(db: State, user: User, style_id: Int, number: Int, saved: LotSet) -> ShownSet {
  proved require access.allows(user, :see_whole_book)
  claim (result.style_id, result.number) == (style_id, number)
  claim if set_at(db, (style_id, number)) == saved { result.is_true_to(db) }

  is_waiting = saved.decision is none
  today = todays_names(db, style_id, saved.picks)
  ShownSet {
    id: "{style_id}-{number}",
    style_id,
    number,
    standard: saved.standard,
    picks: saved.picks,
    names: saved.decision?.names else today,
    todays_names: today,
    sent: signature(db, saved.sent),
    is_sent_by_me: access.is_sender_of(user, saved),
    decision: saved.decision.map(it => Decision {
      outcome: it.outcome,
      signature: signature(db, it.stamp),
    }),
    is_standing: is_waiting_or_approved(saved),
    change: if is_waiting {
      change_since(db, user, style_id, saved.standard, saved.picks)
    } else {
      none
    },
  }
}

pub fn todays_names(db: State, style_id: Int, picks: [Pick]) -> Names {
  claim are_todays_names(db, style_id, picks, result)

  style = db.styles.get(style_id) else panic("a set's style is never removed")
  Names {
    style: style.name,
    color: style.color_name,
    houses: picks.map(pick => houses.name_of(db, db.lots.get(pick.lot_id)?.owner else "")),
  }
}

// Gives the newest first.
export query of_style(user: User, db: State, style_id: Int) -> List<ShownSet> {
  claim succeeds == access.allows(user, :see_whole_book)
  claim if succeeds {
    every it in result { it.style_id == style_id and it.is_true_to(db) }
  }

  claim if succeeds {
    every key: (Int, Int) {
      if key.0 == style_id and db.sets.row(key) is not none { result.any(it => it.number == key.1) }
    }
  }

  access.permit(user, :see_whole_book)
  var all = access.sets_of(db, user, style_id).map(it => shown(db, user, style_id, it.0, it.1))
  all.reverse()
  all
}

// Gives the sets that are waiting, newest first, and how many are approved. Most sets have been
// decided, and the first screen would be slower if it looked up their names only to count them.
pub fn waiting_and_approved(db: State, user: User, style_id: Int) -> (List<ShownSet>, Int) {
  claim succeeds and every it in result.0 { it.style_id == style_id and it.is_true_to(db) }
  claim if access.allows(user, :see_whole_book) {
    every key: (Int, Int) {
      if key.0 == style_id and meaning.is_waiting(db, key) {
        result.0.any(it => it.number == key.1)
      }
    }
  } else {
    result.0.is_empty() and result.1 == 0
  }

  all = access.sets_of(db, user, style_id)
  waiting = all.filter(it => it.1.decision is none).reversed()
  approved = all.count(it => it.1.decision?.outcome == :approved)
  (waiting.map(it => shown(db, user, style_id, it.0, it.1)), approved)
}

export query one(user: User, db: State, style_id: Int, number: Int) -> ShownSet {
  claim if succeeds {
    (result.style_id, result.number) == (style_id, number) and result.is_true_to(db)
  }

  shown(db, user, style_id, number, access.lot_set(db, user, style_id, number))
}

// The standard and the picks are as the colorist saw them, and have to be what the book has now.
// Returns the set's number.
export mutation send(
  user: User,
  edit db: State,
  edit tx: Tx,
  style_id: Int,
  standard: Standard,
  picks: List<Pick>,
  note: Note = "",
) -> Int {
  claim succeeds
    == (has_role(user, :colorist)
      and is_current(old db, style_id, standard, picks)
      and matching.passes(standard, picks)
      and not is_standing(old db, style_id, standard, picks))
  claim if succeeds {
    set_at(db, (style_id, result)) is some(saved)
      and (saved.standard, saved.picks) == (standard, picks)
      and saved.sent == state.Stamp { user_id: user.id, at: tx.now, note }
      and saved.decision is none
      and db.sets.differs_only_at((old db).sets, (style_id, result))
  }

  access.permit(user, :send_sets)
  _ = access.style(db, user, style_id)
  if not matching.is_complete(standard, picks) { fail calls.invalid("Pick one lot for each part.") }
  if change_since(db, user, style_id, standard, picks) is some(change) {
    fail calls.invalid("{change} Check the set again.")
  }

  if not matching.passes(standard, picks) {
    fail calls.invalid("These lots aren't all within tolerance, so they can't be sent.")
  }

  check_is_new(db, user, style_id, standard, picks)
  number = db.sets.count_under(style_id) + 1
  sent = state.Stamp { user_id: user.id, at: tx.now, note }

  // allow(slow-guard): a set has at most seven lots, and testing it again costs nothing.
  db.sets.insert((style_id, number), state.private_set(LotSet { standard, picks, sent }))
  number
}

fn check_is_new(db: State, user: User, style_id: Int, standard: Standard, picks: List<Pick>) {
  claim if has_role(user, :colorist) { fails == is_standing(db, style_id, standard, picks) }

  for (number, other) in reverse access.sets_of(db, user, style_id) {
    if is_waiting_or_approved(other) and other.standard == standard and other.picks == picks {
      fail calls.invalid("These lots have already been sent, as set {number}.")
    }
  }
}

fn is_waiting_or_approved(saved: LotSet) -> Bool {
  saved.decision is none or saved.decision?.outcome == :approved
}
