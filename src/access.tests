import calls { Edit }
import server/access_test { Customer }
import server/request_search
import server/scenarios { TestClient, anonymous }
import server/two_worlds
import ../share/matching { Pick }
import ../share/samples { teal, teal_standard }
import ./account { joined, signed_in }
import ./lots { Entry, add_lot }
import ./main { play }
import ./people { Job, invited, invited_dyer }
import ./team { cardigan, set_up }
import ./houses
import ./sets { send_set }
import ./styles
import ./decisions

// This fails if a dye house can see or change what's another's, or use what isn't for dyers. It
// finds each export by itself.
test "each route keeps dye houses apart" with scenarios {
  set_time_limit(5m)
  access_test.run(play, set_up_house, [
    :shared("/_calls/account/join"),
    :shared("/_calls/reset/*"),

    // Every dye house may read any style, and enter lots for it.
    // The tests below show that it counts no other house's lots.
    :shared_reply("/_calls/overview/list"),
    :shared("/_calls/styles/one"),
    :shared_input("/_calls/lots/*", "style_id"),
  ])
}

// The test above lets a `:shared` route send anything. This one plays a scene twice, changing only
// a secret, and fails if any route then sends an outsider something different.
test "only an admin can tell what a member's email address is" with scenarios {
  set_time_limit(5m)
  two_worlds.run(play, worlds => {
    (admin, (bo, _)) = (signed_in("admin"), invited("bo", :buyer))
    _ = worlds.secretly_either(
      owner: admin,
      outsiders: [bo, anonymous()],
      () => admin.post_call(Server.people.invite("Ann", "ann@example.com", Job { role: :buyer })),
      () => admin.post_call(Server.people.invite("Ann", "amy@example.com", Job { role: :buyer })),
    )
  })
}

test "a dye house can't tell that another has entered a lot" with scenarios {
  set_time_limit(5m)
  two_worlds.run(play, worlds => {
    team = set_up()
    entry = Entry { code: "A-1", part: :body, readings: teal }
    _ = worlds.secretly(
      owner: team.indigo,
      outsiders: [copy team.madder, anonymous()],
      () => team.indigo.post_call(Server.lots.add(1, entry)),
    )
    _ = team.madder.post_call(Server.lots.add(1, entry))
    _ = team.madder.post_call(Server.lots.correct("H1-1", Edit.of(entry, entry)))
  })
}

test "a dye house can't tell that others' lots have been approved" with scenarios {
  set_time_limit(5m)
  two_worlds.run(play, worlds => {
    team = set_up()
    _ = add_lot(team.madder, "M-1", :body)
    _ = worlds.secretly(owner: team.buyer, outsiders: [copy team.madder, anonymous()], () => {
      ids = teal_standard.parts.map(part => add_lot(team.indigo, "I-1", part))
      team.buyer.post_call(Server.decisions.approve(1, send_set(team, ids)))
    })

    _ = team.madder.post_call(Server.styles.update(1, Edit.of(cardigan, cardigan)))
    _ = team.madder.post_call(Server.sets.send(1, teal_standard, []))
  })
}

// Now and then this restarts the server and moves its clock too.
test "no request breaks a rule or panics" (seed: request_search.Seed) with scenarios {
  set_time_limit(10m)
  request_search.run(play, seed, set_up_house)
}

fn label(text: Str) -> state.Label { state.Label.of(Text(text)) else panic("it's too long") }

const for_admins = "/_calls/people/* /_calls/houses/* /_calls/styles/hand_over"
const for_dyers = "/_calls/lots/add /_calls/lots/correct /_calls/lots/set_withdrawn"
const for_buyers = "/_calls/styles/add /_calls/decisions/approve /_calls/decisions/decline"
const for_colorists = "/_calls/sets/send /_calls/decisions/take_back"

// This is called for each of two dye houses, on one server.
fn set_up_house(name: Str) -> Customer {
  (admin, waiting, signed_out) = (signed_in("admin"), joined("new-{name}"), joined("old-{name}"))
  expect signed_out.post("/_calls/sign_out", "").status() == 204
  house_id = admin.send(Server.houses.add(label("{name} dyeworks")))
  (dyer, _) = invited_dyer(name, house_id)
  (leaver, leaver_id) = invited_dyer("left-{name}", house_id)
  ((buyer, buyer_id), (colorist, _)) =
    (invited("buyer-{name}", :buyer), invited("colorist-{name}", :colorist))
  admin.send(Server.styles.hand_over(work_on_a_style(name, dyer, colorist, buyer), buyer_id))
  Customer {
    people: [dyer],
    staff: [copy admin, copy buyer, copy colorist],  // They may see every house's data.
    staff_only: [
      "/_calls/people/*", "/_calls/houses/*", "/_calls/sets/*", "/_calls/decisions/*",
      "/_calls/styles/add", "/_calls/styles/update", "/_calls/styles/hand_over",
    ],
    refused: [
      (signed_out, "/_calls/account/me"),
      (
        waiting,
        "{for_admins} /_calls/overview/* /_calls/styles/* /_calls/lots/* /_calls/sets/* /_calls/decisions/*",
      ),
      (buyer, "{for_admins} {for_dyers} {for_colorists}"),
      (colorist, "{for_admins} {for_dyers} {for_buyers}"),
      (copy admin, "{for_dyers} {for_buyers} {for_colorists}"),
    ],
    leavers: [(leaver, admin.new_call(Server.people.set_disabled(leaver_id, true)))],
  }
}

// Sends a request that works to each route, and leaves one lot unlocked. Returns the style's id.
fn work_on_a_style(name: Str, dyer: TestClient, colorist: TestClient, buyer: TestClient) -> Int {
  style_id = buyer.send(Server.styles.add(cardigan))
  _ = buyer.send(Server.styles.update(style_id, Edit.of(cardigan, cardigan)))
  spare = Entry { code: label("{name} spare"), part: :body, readings: teal }
  spare_id = dyer.send(Server.lots.add(style_id, spare))
  _ = dyer.send(Server.lots.correct(spare_id, Edit.of(spare, Entry { ..spare, part: :cuffs })))

  code = label("{name} 1")
  picks = teal_standard.parts.map(part => {
    lot_id = dyer.send(Server.lots.add(style_id, Entry { code, part, readings: teal }))
    Pick { part, lot_id, code, readings: teal }
  })

  sending = Server.sets.send(style_id, teal_standard, picks)
  colorist.send(Server.decisions.take_back(style_id, colorist.send(sending)))
  buyer.send(Server.decisions.decline(style_id, colorist.send(sending), "Too flat."))
  buyer.send(Server.decisions.approve(style_id, colorist.send(sending)))
  style_id
}
