import calls { Edit, Seen }
import server/access_test { Customer }
import server/request_search
import server/scenarios { TestClient, anonymous }
import server/two_worlds
import ../share/matching { Pick }
import ../share/samples { in_every_light, teal, teal_standard }
import ./decisions
import ./helpers/accounts { id_of, invited, invited_dyer, joined, signed_in }
import ./helpers/actions {
  add_lot, ask_for_redye, correct_readings, label, lot_as_seen, picks_of, question_for,
  redyes_seen_by, send_set, withdraw_lot,
}
import ./helpers/books {
  Team, a_1, add_matching_lots, at_the_aim, cardigan, indigo_works, k_1, madder_mill, set_up,
  set_up_clash,
}
import ./houses
import ./lots { Entry }
import ./main { play }
import ./people { Job }
import ./redyes { Question }
import ./sets
import ./styles

// This fails if a dye house can see or change what's another's, or use what isn't for dyers. It
// finds each export by itself.
test "each route keeps dye houses apart" with scenarios {
  set_time_limit(5m)
  access_test.run(play_with_houses, name => set_up_house(name), [
    :shared("/_calls/account/join"),
    :shared("/_calls/reset/*"),

    // Every dye house may read any style, and enter lots for it.
    // The tests below show that it counts no other house's lots.
    :shared_reply("/_calls/overview/list"),
    :shared("/_calls/styles/one"),
    :shared_input("/_calls/lots/*", "style_id"),
    :shared_input("/_calls/redyes/of_style", "style_id"),
  ])
}

// The test above lets a `:shared` route send anything. This one plays a scene twice, changing only
// a secret, and fails if any route then sends an outsider something different.
test "only an admin can tell what a member's email address is" with scenarios {
  set_time_limit(5m)
  two_worlds.run(play, worlds => {
    (admin, (bo, _)) = (signed_in("admin"), invited("bo", :buyer))
    _ = worlds.secretly_either(
      owner: admin,
      outsiders: [bo, anonymous()],
      () => admin.post_call(Server.people.invite("Ann", "ann@example.com", Job { role: :buyer })),
      () => admin.post_call(Server.people.invite("Ann", "amy@example.com", Job { role: :buyer })),
    )
    _ = bo.post_call(Server.styles.add(cardigan))
    _ = bo.post_call(Server.styles.update(1, Edit.of(cardigan, cardigan)))
    _ = bo.post_call(Server.sets.send(1, teal_standard, []))
    question = Question { part: :cuffs, standard: teal_standard, kept: [] }
    _ = bo.post_call(Server.redyes.ask(1, question, "H1"))
  })
}

test "a dye house can't tell that another has entered a lot" with scenarios {
  set_time_limit(5m)
  two_worlds.run(play, worlds => {
    team = set_up()
    entry = Entry { code: "A-1", part: :body, readings: teal }
    _ = worlds.secretly(
      owner: team.indigo,
      outsiders: [copy team.madder, anonymous()],
      () => team.indigo.post_call(Server.lots.add(1, indigo_works, entry)),
    )
    for house_id in [madder_mill, indigo_works] {
      _ = team.madder.post_call(Server.lots.add(1, house_id, entry))
    }

    _ = team.madder.post_call(Server.lots.correct("H1-1", Edit.of(entry, entry)))
    try_others_work(team, [])
  })
}

test "a dye house can't tell that others' lots have been approved" with scenarios {
  set_time_limit(5m)
  two_worlds.run(play, worlds => {
    team = set_up()
    _ = add_lot(team.madder, "M-1", :body)
    _ = worlds.secretly(owner: team.buyer, outsiders: [copy team.madder, anonymous()], () => {
      ids = teal_standard.parts.map(part => add_lot(team.indigo, "I-1", part))
      team.buyer.post_call(Server.decisions.approve(1, send_set(team, ids)))
    })

    try_others_work(team, [])
  })
}

// Sends Madder Mill's dyer to the routes whose arguments have to agree, and which two_worlds
// therefore can't make up. Each call names what Indigo Works' dyer saw, so it's a right guess.
fn pry(team: Team, seen: lots.Lot, picks: List<Pick>) {
  own = lot_as_seen(team.madder, add_lot(team.madder, "M-9", seen.entry.part))
  for id in [copy seen.id, copy own.id] {
    entry = if id == own.id { own.entry } else { seen.entry }
    _ = team.madder.post_call(Server.lots.correct(id, Edit.of(entry, seen.entry)))
  }

  _ = team.madder.post_call(Server.lots.set_withdrawn(Seen.of(seen), true))
  try_others_work(team, picks)
}

fn try_others_work(team: Team, picks: List<Pick>) {
  _ = team.madder.post_call(Server.styles.add(cardigan))
  _ = team.madder.post_call(Server.styles.update(1, Edit.of(cardigan, cardigan)))
  _ = team.madder.post_call(Server.sets.send(1, teal_standard, picks))
  question = Question {
    part: :cuffs,
    standard: teal_standard,
    kept: picks.filter(it => it.part is :body),
  }

  _ = team.madder.post_call(Server.redyes.ask(1, question, "H1"))
}

test "a dye house can't tell that another has corrected or withdrawn a lot" with scenarios {
  set_time_limit(5m)
  is_withdrawal = each(false, true)
  two_worlds.run(play, worlds => {
    team = set_up()

    // Madder Mill has a lot in this set too, and the secret puts the set out of date.
    ids = add_matching_lots(team)
    (picks, body) = (picks_of(team, ids), lot_as_seen(team.indigo, ids[0]))
    _ = send_set(team, ids)
    corrected = Entry { code: "B-2", part: :zipper_tape, readings: teal, note: "Redyed." }
    _ = worlds.secretly(owner: team.indigo, outsiders: [copy team.madder, anonymous()], () => {
      if is_withdrawal {
        team.indigo.post_call(Server.lots.set_withdrawn(Seen.of(body), true))
      } else {
        team.indigo.post_call(Server.lots.correct(body.id, Edit.of(body.entry, corrected)))
      }
    })

    pry(team, body, picks)
  })
}

type SetSecret = waiting | declined | taken_back

test "a dye house can't tell that a set with its own lot is waiting, declined or taken back"
    with scenarios {
  set_time_limit(5m)
  secret = each(SetSecret.all)
  two_worlds.run(play, worlds => {
    team = set_up()
    ids = add_matching_lots(team)
    (picks, body) = (picks_of(team, ids), lot_as_seen(team.indigo, ids[0]))
    if secret != :waiting { _ = send_set(team, ids) }
    _ = worlds.secretly(
      owner: team.buyer,
      outsiders: [copy team.madder, anonymous()],
      () => match secret {
        :waiting => team.colorist.post_call(Server.sets.send(1, teal_standard, picks))
        :declined => team.buyer.post_call(Server.decisions.decline(1, 1, "The tape looks flat."))
        :taken_back => team.colorist.post_call(Server.decisions.take_back(1, 1))
      },
    )

    pry(team, body, picks)
    withdraw_lot(team.madder, ids[2])
  })
}

test "a dye house can't tell that a set with its own lot has lost its buyer" with scenarios {
  set_time_limit(5m)
  is_disabled = each(false, true)

  // two_worlds would have the dyer sign in with the buyer's own password, which tells anyone who
  // has it that the account is disabled.
  except: List<Str> = if is_disabled { ["POST /_calls/account/sign_in"] } else { [] }
  two_worlds.run(play, except: except, worlds => {
    (team, admin) = (set_up(), signed_in("admin"))
    ids = add_matching_lots(team)
    (picks, body) = (picks_of(team, ids), lot_as_seen(team.indigo, ids[0]))
    _ = send_set(team, ids)
    buyer_id = id_of(admin, "Bea")
    _ = worlds.secretly(owner: admin, outsiders: [copy team.madder, anonymous()], () => {
      if is_disabled {
        admin.post_call(Server.people.set_disabled(buyer_id, true))
      } else {
        admin.post_call(
          Server.people.set_job(buyer_id, Edit.of(Job { role: :buyer }, Job { role: :colorist }))
        )
      }
    })

    pry(team, body, picks)
    withdraw_lot(team.madder, ids[2])
  })
}

test "a dye house can't tell apart two books that give it the same aim" with scenarios {
  set_time_limit(5m)
  two_worlds.run(play, worlds => {
    team = set_up_clash(has_collar: false)
    collar = Entry { code: "K-1", part: :collar, readings: in_every_light(45.3) }
    _ = worlds.secretly_either(
      owner: team.colorist,
      outsiders: [copy team.madder, anonymous()],
      () => team.indigo.post_call(Server.lots.add(1, indigo_works, collar)),
      () => {
        correct_readings(team.indigo, a_1, in_every_light(45.77, -24.96, -10.05))
        _ = ask_for_redye(team, indigo_works, :collar, [a_1])
        team.colorist.post_call(Server.redyes.ask(1, question_for(team, kept: []), indigo_works))
      },
    )

    _ = ask_for_redye(team, kept: team.indigo.send(Server.lots.of_style(1)).map(it => copy it.id))
    aim = redyes_seen_by(team.madder)[0].aim
    expect (aim.readings, aim.leeway) == (in_every_light(45.25), 0.4)
    pry_into_redyes(team)
  })
}

type RedyeSecret = kept_lot_corrected | rival_asked | rival_closed | rival_approved

test "a dye house can't tell what has become of its request's kept lots, or of a rival's request"
    with scenarios {
  set_time_limit(5m)
  secret = each(RedyeSecret.all)
  two_worlds.run(play, worlds => {
    team = set_up_clash()
    _ = (ask_for_redye(team), ask_for_redye(team, indigo_works))
    body = lot_as_seen(team.indigo, a_1).entry
    corrected = Entry { ..body, readings: in_every_light(45.9) }
    _ = worlds.secretly(
      owner: team.colorist,
      outsiders: [copy team.madder, anonymous()],
      () => match secret {
        :kept_lot_corrected =>
          team.indigo.post_call(Server.lots.correct(a_1, Edit.of(body, corrected)))
        :rival_asked =>
          team.colorist.post_call(Server.redyes.ask(1, question_for(team, :body, []), indigo_works))
        :rival_closed => team.colorist.post_call(Server.redyes.close(1, indigo_works, 1))
        :rival_approved => {
          number = send_set(team, [a_1, k_1, add_lot(team.indigo, "C-1", :cuffs, at_the_aim)])
          team.buyer.post_call(Server.decisions.approve(1, number))
        }
      },
    )

    _ = ask_for_redye(team, part: :collar, kept: [])
    pry_into_redyes(team)
  })
}

test "a dye house can't tell which set has its answer, or that a lower one fills its request too"
    with scenarios {
  set_time_limit(5m)
  two_worlds.run(play, worlds => {
    team = set_up_clash()
    _ = ask_for_redye(team)
    for dyer in [copy team.indigo, copy team.madder] {
      _ = send_set(team, [a_1, k_1, add_lot(dyer, "C-1", :cuffs, in_every_light(45.25))])
    }

    team.buyer.send(Server.decisions.approve(1, 2))
    _ = worlds.secretly(
      owner: team.buyer,
      outsiders: [copy team.madder, anonymous()],
      () => team.buyer.post_call(Server.decisions.approve(1, 1)),
    )
    expect redyes_seen_by(team.madder)[0].filled == :by_own_lot
    pry_into_redyes(team)
  })
}

fn pry_into_redyes(team: Team) {
  _ = add_lot(team.madder, "M-2", :cuffs, in_every_light(45.25))
  for house_id in [indigo_works, madder_mill] {
    _ = team.madder.post_call(Server.redyes.close(1, house_id, 1))
  }

  _ = team.madder.post_call(Server.decisions.take_back(1, 1))
  try_others_work(team, [])
}

// Now and then this restarts the server and moves its clock too.
test "no request breaks a rule or panics" (seed: request_search.Seed) with scenarios {
  set_time_limit(10m)
  request_search.run(play_with_houses, seed, set_up_for_search)
}

// The search copies the set-up's requests, and only looks for one of its own if a route has none.
// It never finds one that disables an account, so this sends one. A copy of a take-back is refused,
// since that only works once, so this sends none and leaves the set waiting.
fn set_up_for_search(name: Str) -> Customer {
  customer = set_up_house(name, takes_back: false)
  (admin, (_, id)) = (signed_in("admin"), invited("spare-{name}", :colorist))
  for is_disabled in [true, false] { admin.send(Server.people.set_disabled(id, is_disabled)) }
  customer
}

const for_admins = "/_calls/people/* /_calls/houses/* /_calls/styles/hand_over"
const for_dyers = "/_calls/lots/add /_calls/lots/correct /_calls/lots/set_withdrawn"
const for_buyers = "/_calls/styles/add /_calls/decisions/approve /_calls/decisions/decline"

const for_colorists =
  "/_calls/sets/send /_calls/decisions/take_back /_calls/redyes/* except /_calls/redyes/of_style"

// The houses aren't added in the set-up, since a replay of that would add another, and then have
// every lot refused because the dyer doesn't work there.
fn play_with_houses(scene: fn()) {
  play(() => {
    admin = signed_in("admin")
    for name in access_test.names { _ = admin.send(Server.houses.add(label("{name} dyeworks"))) }
    scene()
  })
}

// This is called for each of two dye houses, on one server.
fn set_up_house(name: Str, takes_back: Bool = true) -> Customer {
  (admin, waiting, signed_out) = (signed_in("admin"), joined("new-{name}"), joined("old-{name}"))
  expect signed_out.post("/_calls/sign_out", "").status() == 204
  house_id = "H{(access_test.names.find_where(it => it == name) else panic("not a customer")) + 1}"
  (dyer, _) = invited_dyer(name, house_id)
  (leaver, leaver_id) = invited_dyer("left-{name}", house_id)
  ((buyer, buyer_id), (colorist, _)) =
    (invited("buyer-{name}", :buyer), invited("colorist-{name}", :colorist))
  (style_id, waiting_set) = work_on_a_style(name, house_id, dyer, colorist, buyer)
  if takes_back {
    colorist.send(Server.decisions.take_back(style_id, waiting_set))
  }

  admin.send(Server.styles.hand_over(style_id, buyer_id))
  Customer {
    people: [dyer],
    staff: [copy admin, copy buyer, copy colorist],  // They may see every house's data.
    staff_only: [
      "/_calls/people/*", "/_calls/houses/*", "/_calls/sets/*", "/_calls/decisions/*",
      "/_calls/styles/add", "/_calls/styles/update", "/_calls/styles/hand_over",
      "/_calls/redyes/ask", "/_calls/redyes/close", "/_calls/redyes/houses_to_ask",
    ],
    refused: [
      (signed_out, "/_calls/account/me"),
      (
        waiting,
        "{for_admins} /_calls/overview/* /_calls/styles/* /_calls/lots/* /_calls/sets/* /_calls/decisions/* /_calls/redyes/*",
      ),
      (buyer, "{for_admins} {for_dyers} {for_colorists}"),
      (colorist, "{for_admins} {for_dyers} {for_buyers}"),
      (copy admin, "{for_dyers} {for_buyers} {for_colorists}"),
    ],
    leavers: [(leaver, admin.new_call(Server.people.set_disabled(leaver_id, true)))],
  }
}

// Sends a request that works to most routes, and leaves one lot unlocked. Returns the style's id,
// and the number of a set that's still waiting.
fn work_on_a_style(
  name: Str,
  house_id: Str,
  dyer: TestClient,
  colorist: TestClient,
  buyer: TestClient,
) -> (Int, Int) {
  style_id = buyer.send(Server.styles.add(cardigan))
  _ = buyer.send(Server.styles.update(style_id, Edit.of(cardigan, cardigan)))
  spare = Entry { code: label("{name} spare"), part: :body, readings: teal }
  spare_id = dyer.send(Server.lots.add(style_id, house_id, spare))
  _ = dyer.send(Server.lots.correct(spare_id, Edit.of(spare, Entry { ..spare, part: :cuffs })))

  code = label("{name} 1")
  picks = teal_standard.parts.map(part => {
    lot_id = dyer.send(Server.lots.add(style_id, house_id, Entry { code, part, readings: teal }))
    Pick { part, lot_id, code, readings: teal }
  })

  question = Question { part: :cuffs, standard: teal_standard, kept: [copy picks[0]] }
  asking = Server.redyes.ask(style_id, question, house_id, label("For {name}"))
  colorist.send(Server.redyes.close(style_id, house_id, colorist.send(asking)))
  _ = colorist.send(asking)

  sending = Server.sets.send(style_id, teal_standard, picks)
  buyer.send(Server.decisions.decline(style_id, colorist.send(sending), "Too flat."))
  buyer.send(Server.decisions.approve(style_id, colorist.send(sending)))

  var with_spare = picks
  with_spare[1] = Pick { part: :cuffs, lot_id: spare_id, code: spare.code, readings: teal }
  (style_id, colorist.send(Server.sets.send(style_id, teal_standard, with_spare)))
}
