import server/scenarios { kill, start, wait }
import ../share/color { Lab }
import ../share/samples { flat_standard, in_every_light }
import ./helpers/accounts { joined, signed_in }
import ./helpers/actions {
  add_lot, ask_for_redye, correct_readings, question_for, redyes_seen_by, set_tolerance,
  withdraw_lot,
}
import ./helpers/books { Team, a_1, indigo_works, k_1, m_1, madder_mill, set_up_clash }
import ./main { play }

const usual_aim = Aim { readings: in_every_light(45.25), leeway: 0.4 }

fn refusal_of(team: Team, question: Question, house_id: Str = madder_mill) -> Text {
  _ = team.colorist.send(Server.redyes.ask(1, question, house_id)) catch e { return e.message }
  "It was asked."
}

test "a dye house is told where to aim, even after a restart, and not what's kept" with scenarios {
  play(() => {
    team = set_up_clash()
    _ = ask_for_redye(team)
    kill()
    start([])
    [told] = redyes_seen_by(team.madder) else panic("there's one")
    expect (told.part, told.aim, told.target) == (:cuffs, usual_aim, flat_standard.target)
    expect (told.asked.name, told.asked.note) == ("Cole", "By Friday") and told.kept.is_empty()
    expect redyes_seen_by(team.indigo).is_empty()
    for person in [copy team.colorist, copy team.buyer, signed_in("admin")] {
      expect redyes_seen_by(person) == [ShownRedye { ..told, kept: question_for(team).kept }]
    }
  })
}

test "a house has one request for a part, and sees nothing of another house's" with scenarios {
  play(() => {
    team = set_up_clash()
    _ = ask_for_redye(team)
    before = redyes_seen_by(team.madder)
    expect refusal_of(team, question_for(team, kept: []))
      == "This dye house already has a request for that part."
    wait(1m)
    expect ask_for_redye(team, indigo_works) == 1 and redyes_seen_by(team.madder) == before
    expect redyes_seen_by(team.indigo)[0].kept.is_empty()  // even though they're its own
    wait(1m)
    expect ask_for_redye(team, part: :collar, kept: [a_1]) == 2
    expect redyes_seen_by(team.buyer).map(it => "{it.house} {it.part.name}")
      == ["Madder Mill collar", "Indigo Works cuffs", "Madder Mill cuffs"]
  })
}

test "only a colorist asks, and they can choose a house that has no lots" with scenarios {
  play(() => {
    (team, admin) = (set_up_clash(), signed_in("admin"))
    alder = admin.send(Server.houses.add("Alder Dyers"))
    asking = Server.redyes.ask(1, question_for(team), alder)
    for person in [copy team.buyer, admin, copy team.madder, joined("new")] {
      expect person.send(asking) fails e and e.kind is :forbidden
      expect person.send(Server.redyes.houses_to_ask()) fails e and e.kind is :forbidden
    }

    expect team.colorist.send(Server.redyes.houses_to_ask()).map(it => Text(it.name))
      == ["Alder Dyers", "Indigo Works", "Madder Mill"]
    expect team.colorist.send(asking) == 1
    expect refusal_of(team, question_for(team), "H9") == "Choose a dye house."
  })
}

fn body_in_daylight(daylight: Lab, home: Lab) -> Readings {
  Readings { ..flat_standard.target, daylight, home }
}

test "lots that clash or leave no room are refused, before a second request is" with scenarios {
  play(() => {
    team = set_up_clash()
    _ = (ask_for_redye(team), ask_for_redye(team, part: :collar, kept: []))
    expect refusal_of(team, question_for(team, :collar, [a_1, m_1]))
      == "The kept lots have to match the target and each other."
    uneven = body_in_daylight(in_every_light(45.95).daylight, in_every_light(44.05).home)
    correct_readings(team.indigo, a_1, uneven)
    expect refusal_of(team, question_for(team, kept: [a_1]))
      == "These lots leave no room for a re-dye."

    less_so = body_in_daylight(in_every_light(45.9).daylight, in_every_light(44.1).home)
    correct_readings(team.indigo, a_1, less_so)
    _ = ask_for_redye(team, indigo_works, kept: [a_1])
    expect redyes_seen_by(team.indigo)[0].aim == Aim { readings: flat_standard.target, leeway: 0.1 }
  })
}

test "a request is refused if the standard or a kept lot has changed meanwhile" with scenarios {
  play(() => {
    team = set_up_clash()
    question = question_for(team)
    withdraw_lot(team.indigo, k_1)
    expect refusal_of(team, question) == "Collar lot K-1 has been withdrawn. Check the lots again."
    correct_readings(team.indigo, a_1, in_every_light(45.79))
    expect refusal_of(team, question) == "Body lot A-1 has been corrected. Check the lots again."
    set_tolerance(team, 2)
    expect refusal_of(team, question) == "The buyer has changed the standard. Check the lots again."
    expect redyes_seen_by(team.colorist).is_empty()
  })
}

test "a request is for a part that the style needs, and keeps only other parts" with scenarios {
  play(() => {
    team = set_up_clash()
    second_body = add_lot(team.indigo, "A-2", :body, in_every_light(45.5))
    for question in [
      question_for(team, :hem),
      question_for(team, :collar),
      question_for(team, kept: [a_1, second_body]),
      question_for(team, kept: [a_1, a_1]),
    ] {
      expect refusal_of(team, question).starts_with("Ask for one of the style's parts")
    }
  })
}

test "kept lots that are approved at the very time of the request don't fill it" {
  (asked_at, delay) = (Clock.now(), each(-1ms, 0ms, 1ms))
  body = Pick { part: :body, lot_id: a_1, code: "A-1", readings: flat_standard.target }
  approval = Approval { number: 1, at: asked_at + delay, picks: [copy body] }
  expect fills(approval, asked_at, [body], Set<Text>()) == (delay == 1ms)
}
