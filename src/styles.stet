// Styles, each with the standard that its parts have to match.
import server/backend { User }
import ../share/standard { Standard }
import ./access
import ./account
import ./state { State }

pub data ListedStyle { key id: Int, name: Text, color_name: Text, standard: Standard, buyer: Text }

// Gives the newest first.
export query list(user: User, db: State) -> List<ListedStyle> {
  access.permit(user, :see_styles)
  db.styles.all().reversed().map(row => {
    style = row.value()
    ListedStyle {
      id: row.key(),
      name: style.name,
      color_name: style.color_name,
      standard: style.standard,
      buyer: account.name_of(db, style.buyer_id),
    }
  })
}
