// What becomes of a request for a re-dye.
import calls { Edit, Seen }
import server/scenarios { TestClient }
import ../share/color { Readings }
import ../share/samples { flat_standard, in_every_light }
import ./helpers/accounts { invited, signed_in }
import ./helpers/actions {
  add_lot, approve_set, ask_for_redye, correct_readings, lot_as_seen, redyes_seen_by, send_set,
  set_tolerance, withdraw_lot,
}
import ./helpers/books {
  Team, a_1, at_the_aim, cardigan, indigo_works, k_1, m_1, madder_mill, set_up_clash,
}
import ./lots { Entry }
import ./main { play }
import ./redyes { Status }
import ./styles { Details }

// The colorist's and Madder Mill's, for the newest request.
fn statuses(team: Team) -> (Status, Status) {
  (redyes_seen_by(team.colorist)[0].status, redyes_seen_by(team.madder)[0].status)
}

fn answers(person: TestClient) -> List<List<Text>> {
  redyes_seen_by(person).map(it => it.answers.map(answer => "{answer.code} {answer.distance}"))
}

test "a request is met while a later lot is within its leeway" with scenarios {
  play(() => {
    team = set_up_clash()
    _ = (add_lot(team.madder, "M-0", :cuffs, at_the_aim), ask_for_redye(team))
    expect statuses(team) == (:open, :open) and answers(team.colorist) == [[]]

    bluer = Readings { ..at_the_aim, home: in_every_light(45.25, b: -10.41).home }
    expect send_set(team, [a_1, k_1, add_lot(team.madder, "M-2", :cuffs, bluer)]) == 1
    expect statuses(team) == (:open, :open) and answers(team.colorist) == [["M-2 0.41"]]

    m_3 = add_lot(team.madder, "M-3", :cuffs, in_every_light(44.85))
    expect statuses(team) == (:met, :met) and answers(team.madder) == [["M-2 0.41", "M-3 0.40"]]
    withdraw_lot(team.madder, m_3)
    expect statuses(team) == (:open, :open) and answers(team.buyer) == [["M-2 0.41"]]
    team.madder.send(Server.lots.set_withdrawn(Seen.of(lot_as_seen(team.madder, m_3)), false))
    expect statuses(team) == (:met, :met)
  })
}

test "only a later lot of that house, style and part is an answer" with scenarios {
  play(() => {
    team = set_up_clash()
    other_style =
      team.buyer.send(Server.styles.add(Details { ..cardigan, standard: flat_standard }))

    // These put the request between the house's ninth lot and its tenth, whose id sorts earlier.
    for n in 2..=9 { _ = add_lot(team.madder, "M-{n}", :cuffs, at_the_aim) }
    _ = ask_for_redye(team)
    correct_readings(team.madder, m_1, at_the_aim)
    collar = add_lot(team.madder, "M-10", :collar, at_the_aim)
    cuffs = Entry { code: "M-10", part: :cuffs, readings: at_the_aim }
    _ = team.madder.send(Server.lots.add(other_style, madder_mill, cuffs))
    expect statuses(team) == (:open, :open) and answers(team.colorist) == [[]]

    _ = team.madder.send(
      Server.lots.correct(collar, Edit.of(Entry { ..cuffs, part: :collar }, cuffs))
    )
    expect statuses(team) == (:met, :met) and answers(team.colorist) == [["M-10 0.00"]]
  })
}

test "a changed kept lot puts a request out of date, but not for the dyer" with scenarios {
  play(() => {
    team = set_up_clash()
    _ = ask_for_redye(team)
    before = redyes_seen_by(team.madder)
    correct_readings(team.indigo, a_1, in_every_light(45.9))
    expect statuses(team) == (:out_of_date, :open) and redyes_seen_by(team.madder) == before
    correct_readings(team.indigo, a_1, in_every_light(45.8))
    expect statuses(team) == (:open, :open)

    _ = add_lot(team.madder, "M-2", :cuffs, at_the_aim)
    withdraw_lot(team.indigo, k_1)
    expect statuses(team) == (:out_of_date, :met)
    set_tolerance(team, 0.9)
    expect statuses(team) == (:out_of_date, :out_of_date)
    expect redyes_seen_by(team.madder)[0].aim == before[0].aim and before[0].aim.leeway == 0.4
  })
}

test "only a colorist closes a request, which is final and lets another be made" with scenarios {
  play(() => {
    team = set_up_clash()
    closing = Server.redyes.close(1, madder_mill, ask_for_redye(team))
    before = redyes_seen_by(team.madder)
    c_1 = add_lot(team.indigo, "C-1", :cuffs, at_the_aim)
    approve_set(team, [a_1, k_1, c_1])
    expect statuses(team) == (:open, :open) and answers(team.buyer) == [[]]
    expect redyes_seen_by(team.madder) == before
    for person in [copy team.buyer, signed_in("admin"), copy team.madder] {
      expect person.send(closing) fails e and e.kind is :forbidden
    }

    expect team.colorist.send(Server.redyes.close(1, indigo_works, 1)) fails e
      and e.kind is :not_found
    invited("Cora", :colorist).0.send(closing)
    expect team.colorist.send(closing) fails e
      and e.message == "This request has already been closed."
    _ = add_lot(team.madder, "M-2", :cuffs, at_the_aim)
    expect statuses(team) == (:closed, :closed) and answers(team.colorist) == [[]]
    expect ask_for_redye(team) == 2 and statuses(team) == (:open, :open)
  })
}

test "a closed request keeps its answers, and still says what has changed" with scenarios {
  play(() => {
    team = set_up_clash()
    number = ask_for_redye(team)
    _ = add_lot(team.madder, "M-2", :cuffs, at_the_aim)
    correct_readings(team.indigo, a_1, in_every_light(45.9))
    team.colorist.send(Server.redyes.close(1, madder_mill, number))
    expect statuses(team) == (:closed, :closed)
    _ = (ask_for_redye(team), add_lot(team.madder, "M-3", :cuffs, in_every_light(45)))
    expect answers(team.colorist) == [["M-3 0.25"], ["M-2 0.00"]]
    expect redyes_seen_by(team.colorist)[1].change == "Body lot A-1 has been corrected."
    expect redyes_seen_by(team.madder)[1].change is none
  })
}
