// How far each style has got, for the first screen.
import server/backend { User }
import ./access
import ./lots
import ./meaning { has_role }
import ./redyes { ShownRedye }
import ./sets { ShownSet }
import ./state { State }
import ./styles { Style }

// These count only what the user may see, so a dyer's are of their own lots, and have no sets.
pub data Progress {
  style: Style,
  lots: Int,  // This leaves out those that have been withdrawn.
  approved_lots: Int,
  approved_sets: Int,
  waiting: List<ShownSet>,
  redyes: List<ShownRedye>,  // Those that aren't closed.
}

pub spec fn Progress.is_true_to(self, db: State, user: User) -> Bool {
  style_lots = lots.all_listed(db, user, @style.id)
  db.styles.row(@style.id) is some(saved)
    and @style == styles.shown(db, user, @style.id, saved)
    and @lots == style_lots.count(lot => not lot.is_withdrawn)
    and @approved_lots == style_lots.count(lot => lot.is_locked)
    and if has_role(user, :dyer) or has_role(user, :colorist) {
      redyes.lists_each(db, user, @style.id, :not_closed, @redyes)
    } else {
      @redyes.is_empty()
    }
    and if has_role(user, :dyer) { @approved_sets == 0 and @waiting.is_empty() }
}

fn progress(db: State, user: User, id: Int, saved: state.Style) -> Progress {
  proved require db.styles.row(id) == saved
  claim succeeds and result.style.id == id and result.is_true_to(db, user)

  style_lots = lots.visible(db, user, id)
  (waiting, approved_sets) = sets.waiting_and_approved(db, user, id)
  Progress {
    style: styles.shown(db, user, id, saved),
    lots: style_lots.count(lot => not lot.is_withdrawn),
    approved_lots: style_lots.count(lot => lot.is_locked),
    approved_sets,
    waiting,
    redyes: if access.acts_on_redyes(user) {
      redyes.visible(db, user, id, style_lots, :not_closed)
    } else {
      []
    },
  }
}

// Whether this has each style's progress, with the newest style first, and nothing else.
pub spec fn lists_each_style(db: State, user: User, all: [Progress]) -> Bool {
  all.strictly_sorted((one, other) => one.style.id > other.style.id)
    and every it in all { it.is_true_to(db, user) }
    and every id: Int {
      if db.styles.row(id) is not none { all.any(it => it.style.id == id) }
    }
}

export query list(user: User, db: State) -> List<Progress> {
  claim succeeds == not has_role(user, :waiting)
  claim if succeeds { lists_each_style(db, user, result) }

  access.permit(user, :see_styles)
  var all = List<Progress>()
  for row in db.styles.all().reversed() {
    invariant all.strictly_sorted((one, other) => one.style.id > other.style.id)
    invariant every it in all {
      every id: Int {
        if _rest.rows_left().get(id) is not none { id < it.style.id }
      }
    }

    invariant every it in all { it.is_true_to(db, user) }

    invariant every id: Int {
      if db.styles.row(id) is not none and _rest.rows_left().get(id) is none {
        all.any(it => it.style.id == id)
      }
    }

    all.push(progress(db, user, row.key(), row.value()))
  }

  all
}
