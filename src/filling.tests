// Which approved set fills a request for a re-dye, and what a dyer is told of that.
import calls { Edit }
import server/scenarios { TestClient, move_clock, wait }
import ../share/samples { flat_standard, in_every_light }
import ./decisions
import ./helpers/actions {
  add_lot, approve_set, ask_for_redye, lot_as_seen, redyes_seen_by, send_set,
}
import ./helpers/books { a_1, at_the_aim, cardigan, indigo_works, k_1, madder_mill, set_up_clash }
import ./lots { Entry }
import ./main { play }
import ./redyes { Filled, Question, ShownRedye }
import ./styles { Details }

// For the newest request.
fn filled(person: TestClient) -> Filled? { redyes_seen_by(person)[0].filled }

test "the lowest set that fills a request is named, whichever was approved first" with scenarios {
  play(() => {
    team = set_up_clash()
    _ = ask_for_redye(team)
    m_2 = add_lot(team.madder, "M-2", :cuffs, at_the_aim)
    for code in ["A-2", "A-3", "A-4"] {
      _ = send_set(team, [add_lot(team.indigo, code, :body, at_the_aim), k_1, m_2])
    }

    team.buyer.send(Server.decisions.decline(1, 1, "Too flat."))
    expect filled(team.colorist) is none and filled(team.madder) is none
    for number in [3, 2] {
      team.buyer.send(Server.decisions.approve(1, number))
      expect filled(team.colorist) == :by_set(number) and filled(team.madder) == :by_own_lot
    }
  })
}

test "kept lots fill a request by when they're approved, and not when they're sent" with scenarios {
  play(() => {
    team = set_up_clash()
    number = send_set(team, [a_1, k_1, add_lot(team.madder, "M-2", :cuffs, at_the_aim)])
    wait(1m)
    _ = ask_for_redye(team)
    wait(1m)
    team.buyer.send(Server.decisions.approve(1, number))

    // All three lots are now locked, but none is an answer, and a dyer isn't told what's kept.
    expect filled(team.colorist) == :by_set(1) and filled(team.madder) is none
  })
}

test "an answer fills a request even if the clock was set back, but kept lots don't"
    with scenarios {
  play(() => {
    team = set_up_clash()
    _ = (ask_for_redye(team), ask_for_redye(team, indigo_works))
    move_clock(-1h)
    approve_set(team, [a_1, k_1, add_lot(team.madder, "M-2", :cuffs, at_the_aim)])
    for redye in redyes_seen_by(team.colorist) {
      expect redye.filled == if redye.house_id == madder_mill { some(:by_set(1)) } else { none }
    }
  })
}

test "a kept lot still counts once it's been corrected to another part" with scenarios {
  play(() => {
    team = set_up_clash()
    _ = ask_for_redye(team)
    body = lot_as_seen(team.indigo, a_1).entry
    _ = team.indigo.send(Server.lots.correct(a_1, Edit.of(body, Entry { ..body, part: :cuffs })))
    wait(1m)
    approve_set(team, [add_lot(team.indigo, "A-2", :body, at_the_aim), k_1, a_1])
    expect filled(team.colorist) == :by_set(1)
  })
}

test "a set fills no request of another style" with scenarios {
  play(() => {
    team = set_up_clash()
    other = team.buyer.send(Server.styles.add(Details { ..cardigan, standard: flat_standard }))
    question = Question { part: :cuffs, standard: flat_standard, kept: [] }
    _ = team.colorist.send(Server.redyes.ask(other, question, madder_mill))
    wait(1m)
    approve_set(team, [a_1, k_1, add_lot(team.madder, "M-2", :cuffs, at_the_aim)])
    for person in [copy team.colorist, copy team.madder] {
      expect person.send(Server.redyes.of_style(other))[0].filled is none
    }
  })
}

test "being filled changes nothing else about a request, which still takes answers" with scenarios {
  play(() => {
    team = set_up_clash()
    _ = ask_for_redye(team)
    m_2 = add_lot(team.madder, "M-2", :cuffs, in_every_light(44.82))
    before = redyes_seen_by(team.colorist)[0]
    approve_set(team, [a_1, k_1, m_2])
    expect redyes_seen_by(team.colorist) == [ShownRedye { ..before, filled: :by_set(1) }]
    _ = add_lot(team.madder, "M-3", :cuffs, at_the_aim)
    after = redyes_seen_by(team.colorist)[0]
    expect (before.status, after.status, after.answers.size) == (:open, :met, 2)
    team.colorist.send(Server.redyes.close(1, madder_mill, 1))
    expect filled(team.colorist) is none and filled(team.madder) is none
  })
}
