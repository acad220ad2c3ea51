// The books that scenes start from. Each has the same team, and the cardigan as style 1.
import calls { Edit }
import server/scenarios { TestClient }
import ../../share/color { Readings }
import ../../share/samples { flat_standard, in_every_light, red_at_home, teal_standard }
import ../../share/standard { Standard }
import ../houses
import ../styles { Details }
import ./accounts { invited, invited_dyer, signed_in }
import ./actions { add_lot, send_set }

pub const indigo_works = "H1"
pub const madder_mill = "H2"

// `indigo` and `madder` are dyers at two competing dye houses.
pub data Team { buyer: TestClient, colorist: TestClient, indigo: TestClient, madder: TestClient }

pub const cardigan = Details {
  name: "Harbor cardigan",
  color_name: "Teal",
  standard: teal_standard,
}

// Everyone is signed in, and the buyer has added the cardigan as style 1.
pub fn set_up() -> Team {
  admin = signed_in("admin")
  team = Team {
    buyer: invited("Bea", :buyer).0,
    colorist: invited("Cole", :colorist).0,
    indigo: invited_dyer("Ines", admin.send(Server.houses.add("Indigo Works"))).0,
    madder: invited_dyer("Matt", admin.send(Server.houses.add("Madder Mill"))).0,
  }

  expect team.buyer.send(Server.styles.add(cardigan)) == 1
  team
}

// Adds a body and cuffs from Indigo Works and a tape from Madder Mill, which pass together. Under
// home light they're 0.30 and 0.10 redder and 0.40 greener than the target.
pub fn add_matching_lots(team: Team) -> List<Text> {
  [
    add_lot(team.indigo, "B-1", :body, red_at_home(0.3)),
    add_lot(team.indigo, "C-1", :cuffs, red_at_home(0.1)),
    add_lot(team.madder, "Z-1", :zipper_tape, red_at_home(-0.4)),
  ]
}

// ## Lots that clash, for re-dyes and picks

// The ids of Indigo Works' body A-1 and collar K-1, and of Madder Mill's cuffs M-1.
pub const a_1 = "H1-1"
pub const k_1 = "H1-2"
pub const m_1 = "H2-1"

// The aim of a request for the cuffs that keeps A-1 and K-1.
pub const at_the_aim = in_every_light(45.25)

// M-1 is 1.40 from the usual A-1.
pub fn set_up_clash(body: Readings = in_every_light(45.8), has_collar: Bool = true) -> Team {
  team = set_up()
  details = Details { ..cardigan, standard: flat_standard }
  _ = team.buyer.send(Server.styles.update(1, Edit.of(cardigan, details)))
  _ = add_lot(team.indigo, "A-1", :body, body)
  if has_collar {
    _ = add_lot(team.indigo, "K-1", :collar, in_every_light(45.3))
  }

  _ = add_lot(team.madder, "M-1", :cuffs, in_every_light(44.4))
  team
}

// The ids of Madder Mill's cuffs M-2 and M-3, and of Indigo Works' body A-2.
pub const m_2 = "H2-2"
pub const m_3 = "H2-3"
pub const a_2 = "H1-3"

// The same book once it has lots that match. A-2 is the newest.
pub fn set_up_choice() -> Team {
  team = set_up_clash()
  _ = add_lot(team.madder, "M-2", :cuffs, in_every_light(45.25))
  _ = add_lot(team.madder, "M-3", :cuffs, in_every_light(45.2))
  _ = add_lot(team.indigo, "A-2", :body, in_every_light(45.1))
  team
}

// ## Two sets that are waiting

pub const body_and_cuffs = Standard {
  target: in_every_light(45),
  tolerance: 1,
  parts: [:body, :cuffs],
}

// Both sets have Indigo Works' body A-1. Set 1 has its cuffs C-1, and set 2 has Madder Mill's M-1.
pub fn send_two_sets(team: Team) {
  details = Details { ..cardigan, standard: body_and_cuffs }
  _ = team.buyer.send(Server.styles.update(1, Edit.of(cardigan, details)))
  body = add_lot(team.indigo, "A-1", :body, in_every_light(45.2))
  for cuffs in [
    add_lot(team.indigo, "C-1", :cuffs, in_every_light(45)),
    add_lot(team.madder, "M-1", :cuffs, in_every_light(45.1)),
  ] {
    _ = send_set(team, [copy body, copy cuffs])
  }
}

pub fn set_up_two_sets() -> Team {
  team = set_up()
  send_two_sets(team)
  team
}
