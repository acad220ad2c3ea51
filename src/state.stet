// What the server saves, and the rules that it follows. Rows are held in memory, and each change is
// synced to a log on disk before the reply is sent.
import server/members
import server/private_rows { Private }
import server/saved_state
import server/store
import ../share/aiming { Aim, advise }
import ../share/color { Readings }
import ../share/matching { Pick, passes }
import ../share/standard { Part, Standard }
import ./roles { Role }
import ./rules

// A form shows the message that follows each `where`.
pub type UserName = Text
  where not it.is_blank() and it.char_count() <= 100, "Enter a name of up to 100 characters."

pub type Label = Text
  where not it.is_blank() and it.char_count() <= 60, "Fill this in, with up to 60 characters."

// The same words, for a label that only shows as blank. A `where` can't name a constant, so
// spelling.tests checks that the two agree.
pub const blank_label_message = "Fill this in, with up to 60 characters."

pub type Note = Text where it.char_count() <= 500, "Keep the note to 500 characters."

// One sweater in one color. Its standard locks when its first set is approved.
pub data Style {
  name: Label,
  color_name: Label,
  standard: Standard,
  buyer_id: Text,
  is_locked: Bool = false,
}

// Yarn or tape that was dyed for one part of a style. It's saved as private to its dye house.
pub data Lot {
  style_id: Int,
  code: Label,
  part: Part,
  readings: Readings,
  note: Note = "",
  is_withdrawn: Bool = false,
  entered_at: Moment,
}

pub fn Lot.as_pick(self, id: Str) -> Pick {
  Pick { part: @part, lot_id: id, code: @code, readings: @readings }
}

pub data LotIndexes {
  style: store.Index<Int>,
  house: store.Index<Text>,
  house_and_style: store.Index<(Text, Int)>,
}

pub LotIndexes is store.Indexes<Text, Private<Lot>> {
  fn add_keys(edit self, _id: Text, stored: Private<Lot>) {
    style_id = stored.read_for_index(@style).style_id
    @style.add(style_id)
    @house.add(stored.owner)
    @house_and_style.add((stored.owner, style_id))
  }
}

// Who did something, when, and what they said about it.
pub data Stamp { user_id: Text, at: Moment, note: Note }

pub table Outcome | label: Str {
  approved        | "Approved"
  declined        | "Declined"
  taken_back      | "Taken back"
}

// The names on a set that can be changed in the book. `houses` has one for each pick.
pub data Names { style: Label, color: Label, houses: List<Text> }

// `names` are as they were when it was made. A decision that an earlier release saved has none.
pub data Decision { outcome: Outcome, stamp: Stamp, names: Names? = none }

// One lot for each part. It has its own copies of the standard and the readings, so it always shows
// what was sent and decided on. A set that doesn't pass can't even be built.
pub data LotSet { standard: Standard, picks: List<Pick>, sent: Stamp, decision: Decision? = none }
  where passes(standard, picks)

// The approved set that first locked a lot.
pub data Lock { style_id: Int, number: Int }

// No dye house owns a set.
pub fn private_set(take lot_set: LotSet) -> Private<LotSet> { Private("factory", lot_set) }

// When a re-dye was asked for or closed, and how many lots its dye house had entered by then. The
// count says which lots came later, where two times could be equal or the clock be set back.
pub data Milestone { stamp: Stamp, lots_entered: Int }

// All that a dye house may know of a request for a re-dye.
pub data Brief {
  part: Part,
  standard: Standard,
  aim: Aim,
  asked: Milestone,
  closed: Milestone? = none,
}

// A request for a re-dye, with its own copies of the kept lots. One with any other aim can't even
// be built.
pub data Redye { brief: Brief, kept: List<Pick> }
  where advise(brief.standard, kept) == :aim(brief.aim)

// The style, the dye house's id, and a number. Each house has its own count, so that a gap in the
// numbers can't tell it of another's requests.
pub type RedyeKey = (Int, Text, Int)

// The kept lots may be a rival's, so the dye house doesn't own its request.
pub fn private_redye(take redye: Redye) -> Private<Redye> { Private("factory", redye) }

pub type State {
  // By user id. Show these to others, and not email addresses.
  pub names: store.Table<Text, UserName> = store.Table(),
  pub houses: store.Table<Text, Label> = store.Table(),    // each dye house's name, by its id
  pub employers: store.Table<Text, Text> = store.Table(),  // each dyer's house id, by user id
  pub styles: store.Table<Int, Style> = store.Table(),     // by number, from 1
  pub lots: store.Table<Text, Private<Lot>, store.InMemory, LotIndexes> = store.Table(),
  pub sets: store.Table<(Int, Int), Private<LotSet>> = store.Table(),  // by style and number
  pub locks: store.Table<Text, Lock> = store.Table(),                  // by lot id
  pub redyes: store.Table<RedyeKey, Private<Redye>> = store.Table(),
}

pub State is store.Tables

pub const database = saved_state.Database<State>.new()

// Users sign in with an email address that they've shown is theirs. Their session is in a cookie.
pub const store_options: saved_state.Options = saved_state.Options {
  members: members.Options {
    token_transport: :cookie,
    names: :confirmed_emails,
    // So that an admin who leaves can be removed by another. Any admin can then demote or disable
    // the rest.
    top_role: Role.admin.rank(),
  },
}

pub State is saved_state.Stored {
  keeps_members = true
  keeps_jobs = true
  staff_role = Role.admin.rank()  // The lowest rank for an export that takes `Staff`.

  // This runs after every change, whichever mutation, job or sign-up made it. If a rule is broken,
  // nothing is saved.
  fn rules(before: State, after: State, edit tx: saved_state.Tx) {
    State { names, houses: _, employers: _, styles: _, lots: _, sets: _, locks: _, redyes: _ } =
      after
    role = roles.with_rank(tx.role)

    only_own_name = names.all_changes(before.names, (member_id, _, _) => member_id == tx.user_id)
    kept_names =
      tx.keeps_rule("only an admin can set someone else's name", only_own_name or role is :admin)
    proved require kept_names

    kept_houses = tx.keeps_rule(
      "only an admin says who works for which dye house",
      role is :admin or rules.same_houses(before, after),
    )
    proved require kept_houses

    kept_styles = tx.keeps_rule(
      "only its buyer adds or changes a style, though an admin can hand it over",
      rules.only_own_styles(before, after, tx.user_id, role),
    )
    proved require kept_styles

    kept_lots = tx.keeps_rule(
      "only its dye house enters or changes a lot",
      rules.only_own_lots(before, after, tx.user_id, role),
    )
    proved require kept_lots

    kept_in_style = tx.keeps_rule(
      "a lot is entered for a style that exists, and stays with it",
      rules.lots_stay_with_their_styles(before, after),
    )
    proved require kept_in_style

    kept_sending = tx.keeps_rule(
      "only a colorist sends a set, with the book's own standard and lots",
      rules.sets_are_sent_by_colorists(before, after, tx.user_id, role),
    )
    proved require kept_sending

    kept_deciding = tx.keeps_rule(
      "a set only changes by being decided, once, by the right person",
      rules.sets_are_decided_once(before, after, tx.user_id, role),
    )
    proved require kept_deciding

    // These two aren't invariants, since a decision that an earlier release saved may break them.
    kept_naming = tx.keeps_rule(
      "a decision keeps the names that the book has at that moment",
      rules.decisions_keep_names(before, after),
    )
    proved require kept_naming

    kept_second_opinion = tx.keeps_rule(
      "an approved set is signed by two accounts",
      rules.approvals_are_second_opinions(before, after),
    )
    proved require kept_second_opinion

    kept_asking = tx.keeps_rule(
      "only a colorist asks for a re-dye, with the book's own standard and lots",
      rules.redyes_are_asked_by_colorists(before, after, tx.user_id, role),
    )
    proved require kept_asking

    kept_closing = tx.keeps_rule(
      "a request only changes by being closed, once, by a colorist",
      rules.redyes_are_closed_once(before, after, tx.user_id, role),
    )
    proved require kept_closing

    // This only leaves out the tests that break a rule on purpose.
    if not tx.skips_proof {
      proved require if rules.locks_are_true(before) { rules.locks_are_true(after) }
    }
  }

  // These hold of all the rows, so they're also tested when a new release starts.
  fn invariants(before: State, after: State, edit checks: saved_state.Checks) {
    kept_approving = checks.keeps_rule(
      "an approved set has the book's own standard and lots, and locks them",
      rules.approvals_lock(before, after),
    )
    proved require kept_approving

    kept_locks = checks.keeps_rule("what's locked never changes", rules.locks_hold(before, after))
    proved require kept_locks

    kept_unlocked = checks.keeps_rule(
      "only an approved set locks a lot",
      rules.locks_have_approvals(before, after),
    )
    proved require kept_unlocked

    kept_standards_open = checks.keeps_rule(
      "only an approved set locks a standard",
      rules.locked_styles_have_approvals(before, after),
    )
    proved require kept_standards_open

    // At a start `before` is empty, and the saved rows may have come from any release or backup.
    are_true = before.sets.size() > 0 or rules.check_approvals(after)
    kept_true = checks.keeps_rule("every saved approval is still true", are_true)
    proved require kept_true

    // This only leaves out a start that's refused, and the tests that break a rule on purpose.
    if are_true and checks.have_passed() {
      proved require if rules.approvals_are_true(before) { rules.approvals_are_true(after) }
    }
  }
}
