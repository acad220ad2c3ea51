// A book with two sets waiting, for the scenes about what becomes of them.
import calls { Edit }
import ../share/color { Lab, Lightness, Readings }
import ../share/standard { Standard }
import ./account { signed_in }
import ./houses
import ./lots { add_lot }
import ./people { id_of }
import ./sets { picks_of }
import ./state { Label }
import ./styles { Details }
import ./team { Team, cardigan, set_up }

fn teal_in_every_light(l: Lightness) -> Readings {
  lab = Lab { l, a: -25, b: -10 }
  Readings { daylight: lab, shop: lab, home: lab }
}

pub const body_and_cuffs = Standard {
  target: teal_in_every_light(45),
  tolerance: 1,
  parts: [:body, :cuffs],
}

// Both sets have Indigo Works' body A-1. Set 1 has its cuffs C-1, and set 2 has Madder Mill's M-1.
pub fn send_two_sets(team: Team) {
  details = Details { ..cardigan, standard: body_and_cuffs }
  _ = team.buyer.send(Server.styles.update(1, Edit.of(cardigan, details)))
  body = add_lot(team.indigo, "A-1", :body, teal_in_every_light(45.2))
  for cuffs in [
    add_lot(team.indigo, "C-1", :cuffs, teal_in_every_light(45)),
    add_lot(team.madder, "M-1", :cuffs, teal_in_every_light(45.1)),
  ] {
    picks = picks_of(team, [copy body, copy cuffs])
    _ = team.colorist.send(Server.sets.send(1, body_and_cuffs, picks))
  }
}

pub fn set_up_two_sets() -> Team {
  team = set_up()
  send_two_sets(team)
  team
}

pub fn rename_style(team: Team, name: Label, color_name: Label) {
  seen = team.buyer.send(Server.styles.one(1)).details
  _ = team.buyer.send(Server.styles.update(1, Edit.of(seen, Details { ..seen, name, color_name })))
}

pub fn rename_house(id: Str, from: Label, to: Label) {
  _ = signed_in("admin").send(Server.houses.rename(id, Edit.of(from, to)))
}

pub fn hand_style_to(name: Str) {
  admin = signed_in("admin")
  admin.send(Server.styles.hand_over(1, id_of(admin, name)))
}
