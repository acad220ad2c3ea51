// How far each style has got, for the first screen.
import server/backend { User }
import ./access
import ./lots
import ./sets { ShownSet }
import ./state { State }
import ./styles { Style }

// These count only what the user may see, so a dyer's are of their own lots, and have no sets.
pub data Progress {
  style: Style,
  lots: Int,  // This leaves out those that have been withdrawn.
  approved_lots: Int,
  approved_sets: Int,
  waiting: List<ShownSet>,
}

// Gives the newest style first.
export query list(user: User, db: State) -> List<Progress> {
  access.permit(user, :see_styles)
  var all = List<Progress>()
  for row in db.styles.all().reversed() {
    id = row.key()
    style_lots = lots.visible(db, user, id)
    style_sets = if access.allows(user, :see_all_lots) { sets.newest(db, user, id) } else { [] }
    all.push(Progress {
      style: styles.shown(db, user, id, row.value()),
      lots: style_lots.count(lot => not lot.is_withdrawn),
      approved_lots: style_lots.count(lot => lot.is_locked),
      approved_sets: style_sets.count(it => it.decision?.outcome == :approved),
      waiting: style_sets.filter(it => it.decision is none),
    })
  }

  all
}
