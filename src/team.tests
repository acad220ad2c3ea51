// The people and the style that most scenes start with.
import server/scenarios { TestClient }
import ../share/samples { teal_standard }
import ./account { signed_in }
import ./houses
import ./people { invited, invited_dyer }
import ./styles { Details }

// `indigo` and `madder` are dyers at two competing dye houses.
pub data Team { buyer: TestClient, colorist: TestClient, indigo: TestClient, madder: TestClient }

pub const cardigan = Details {
  name: "Harbor cardigan",
  color_name: "Teal",
  standard: teal_standard,
}

// Everyone is signed in, and the buyer has added the cardigan as style 1.
pub fn set_up() -> Team {
  admin = signed_in("admin")
  team = Team {
    buyer: invited("Bea", :buyer).0,
    colorist: invited("Cole", :colorist).0,
    indigo: invited_dyer("Ines", admin.send(Server.houses.add("Indigo Works"))).0,
    madder: invited_dyer("Matt", admin.send(Server.houses.add("Madder Mill"))).0,
  }

  expect team.buyer.send(Server.styles.add(cardigan)) == 1
  team
}
