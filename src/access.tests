import calls { Edit }
import server/access_test { Customer }
import server/scenarios { anonymous }
import server/two_worlds
import ../share/samples { teal }
import ./account { joined, signed_in }
import ./lots { Entry }
import ./main { play }
import ./people { Job, invited, invited_dyer }
import ./team { cardigan, set_up }
import ./houses
import ./styles

// This fails if a dye house can see or change what's another's, or use what isn't for dyers. It
// finds each export by itself.
test "each route keeps dye houses apart" with scenarios {
  set_time_limit(5m)
  access_test.run(play, set_up_house, [
    :shared("/_calls/account/join"),
    :shared("/_calls/reset/*"),

    // Every dye house may read any style, and enter lots for it.
    :shared("/_calls/styles/list"),
    :shared("/_calls/styles/one"),
    :shared_input("/_calls/lots/*", "style_id"),
  ])
}

// The test above lets a `:shared` route send anything. This one plays a scene twice, changing only
// a secret, and fails if any route then sends an outsider something different.
test "only an admin can tell what a member's email address is" with scenarios {
  set_time_limit(5m)
  two_worlds.run(play, worlds => {
    (admin, (bo, _)) = (signed_in("admin"), invited("bo", :buyer))
    _ = worlds.secretly_either(
      owner: admin,
      outsiders: [bo, anonymous()],
      () => admin.post_call(Server.people.invite("Ann", "ann@example.com", Job { role: :buyer })),
      () => admin.post_call(Server.people.invite("Ann", "amy@example.com", Job { role: :buyer })),
    )
  })
}

test "a dye house can't tell that another has entered a lot" with scenarios {
  set_time_limit(5m)
  two_worlds.run(play, worlds => {
    team = set_up()
    entry = Entry { code: "A-1", part: :body, readings: teal }
    _ = worlds.secretly(
      owner: team.indigo,
      outsiders: [copy team.madder, anonymous()],
      () => team.indigo.post_call(Server.lots.add(1, entry)),
    )
    _ = team.madder.post_call(Server.lots.add(1, entry))
    _ = team.madder.post_call(Server.lots.correct("H1-1", Edit.of(entry, entry)))
  })
}

fn label(text: Str) -> state.Label { state.Label.of(Text(text)) else panic("it's too long") }

// This is called for each of two dye houses, on one server.
fn set_up_house(name: Str) -> Customer {
  (admin, waiting, signed_out) = (signed_in("admin"), joined("new-{name}"), joined("old-{name}"))
  expect signed_out.post("/_calls/sign_out", "").status() == 204
  house_id = admin.send(Server.houses.add(label("{name} dyeworks")))
  (dyer, _) = invited_dyer(name, house_id)
  (leaver, leaver_id) = invited_dyer("left-{name}", house_id)
  (buyer, _) = invited("buyer-{name}", :buyer)
  style_id = buyer.send(Server.styles.add(cardigan))
  _ = buyer.send(Server.styles.update(style_id, Edit.of(cardigan, cardigan)))
  entry = Entry { code: label("{name} 1"), part: :body, readings: teal }
  lot_id = dyer.send(Server.lots.add(style_id, entry))
  _ = dyer.send(Server.lots.correct(lot_id, Edit.of(entry, Entry { ..entry, part: :cuffs })))
  Customer {
    people: [dyer],
    staff: [copy admin, copy buyer],  // They may see every house's data.
    staff_only: [
      "/_calls/people/*", "/_calls/houses/*", "/_calls/sets/*", "/_calls/styles/add",
      "/_calls/styles/update",
    ],
    refused: [
      (signed_out, "/_calls/account/me"),
      (waiting, "/_calls/styles/* /_calls/sets/* /_calls/lots/* /_calls/people/* /_calls/houses/*"),
      (buyer, "/_calls/people/* /_calls/houses/* /_calls/lots/* except /_calls/lots/of_style"),
    ],
    leavers: [(leaver, admin.new_call(Server.people.set_disabled(leaver_id, true)))],
  }
}
