// Asking for a re-dye, and who is shown the request.
import test_tabs { BrowserTab, css }
import server/scenarios { kill, start, wait }
import ../share/color { Lab, Readings }
import ../share/samples { flat_standard, in_every_light, teal_standard }
import ./helpers/accounts { joined, signed_in }
import ./helpers/actions {
  add_lot, ask_for_redye, correct_readings, question_for, redyes_seen_by, set_tolerance,
  withdraw_lot,
}
import ./helpers/books { Team, a_1, cardigan, indigo_works, k_1, m_1, madder_mill, set_up_clash }
import ./helpers/screens { bench_link, request_titles }
import ./main { play }
import ./styles { Details }

const usual_aim = Aim { readings: in_every_light(45.25), leeway: 0.4 }

fn refusal_of(team: Team, question: Question, house_id: Str = madder_mill) -> Text {
  _ = team.colorist.send(Server.redyes.ask(1, question, house_id)) catch e { return e.message }
  "It was asked."
}

test "a dye house is told where to aim, even after a restart, and not what's kept" with scenarios {
  play(() => {
    team = set_up_clash()
    _ = ask_for_redye(team)
    kill()
    start([])
    [told] = redyes_seen_by(team.madder) else panic("there's one")
    expect (told.part, told.aim, told.target) == (:cuffs, usual_aim, flat_standard.target)
    expect (told.asked.name, told.asked.note) == ("Cole", "By Friday") and told.kept.is_empty()
    expect redyes_seen_by(team.indigo).is_empty()
    for person in [copy team.colorist, copy team.buyer, signed_in("admin")] {
      expect redyes_seen_by(person) == [ShownRedye { ..told, kept: question_for(team).kept }]
    }
  })
}

test "a house has one request for a part, and sees nothing of another house's" with scenarios {
  play(() => {
    team = set_up_clash()
    _ = ask_for_redye(team)
    before = redyes_seen_by(team.madder)
    expect refusal_of(team, question_for(team, kept: []))
      == "This dye house already has a request for that part."
    wait(1m)
    expect ask_for_redye(team, indigo_works) == 1 and redyes_seen_by(team.madder) == before
    expect redyes_seen_by(team.indigo)[0].kept.is_empty()  // even though they're its own
    wait(1m)
    expect ask_for_redye(team, part: :collar, kept: [a_1]) == 2
    expect redyes_seen_by(team.buyer).map(it => "{it.house} {it.part.name}")
      == ["Madder Mill collar", "Indigo Works cuffs", "Madder Mill cuffs"]
  })
}

test "only a colorist asks, and they can choose a house that has no lots" with scenarios {
  play(() => {
    (team, admin) = (set_up_clash(), signed_in("admin"))
    alder = admin.send(Server.houses.add("Alder Dyers"))
    asking = Server.redyes.ask(1, question_for(team), alder)
    for person in [copy team.buyer, admin, copy team.madder, joined("new")] {
      expect person.send(asking) fails e and e.kind is :forbidden
      expect person.send(Server.redyes.houses_to_ask()) fails e and e.kind is :forbidden
    }

    expect team.colorist.send(Server.redyes.houses_to_ask()).map(it => Text(it.name))
      == ["Alder Dyers", "Indigo Works", "Madder Mill"]
    expect team.colorist.send(asking) == 1
    expect refusal_of(team, question_for(team), "H9") == "Choose a dye house."
  })
}

fn body_in_daylight(daylight: Lab, home: Lab) -> Readings {
  Readings { ..flat_standard.target, daylight, home }
}

test "lots that clash or leave no room are refused, before a second request is" with scenarios {
  play(() => {
    team = set_up_clash()
    _ = (ask_for_redye(team), ask_for_redye(team, part: :collar, kept: []))
    expect refusal_of(team, question_for(team, :collar, [a_1, m_1]))
      == "The kept lots have to match the target and each other."
    uneven = body_in_daylight(in_every_light(45.95).daylight, in_every_light(44.05).home)
    correct_readings(team.indigo, a_1, uneven)
    expect refusal_of(team, question_for(team, kept: [a_1]))
      == "These lots leave no room for a re-dye."

    less_so = body_in_daylight(in_every_light(45.9).daylight, in_every_light(44.1).home)
    correct_readings(team.indigo, a_1, less_so)
    _ = ask_for_redye(team, indigo_works, kept: [a_1])
    expect redyes_seen_by(team.indigo)[0].aim == Aim { readings: flat_standard.target, leeway: 0.1 }
  })
}

test "a request is refused if the standard or a kept lot has changed meanwhile" with scenarios {
  play(() => {
    team = set_up_clash()
    question = question_for(team)
    withdraw_lot(team.indigo, k_1)
    expect refusal_of(team, question) == "Collar lot K-1 has been withdrawn. Check the lots again."
    correct_readings(team.indigo, a_1, in_every_light(45.79))
    expect refusal_of(team, question) == "Body lot A-1 has been corrected. Check the lots again."
    set_tolerance(team, 2)
    expect refusal_of(team, question) == "The buyer has changed the standard. Check the lots again."
    expect redyes_seen_by(team.colorist).is_empty()
  })
}

test "a request is for a part that the style needs, and keeps only other parts" with scenarios {
  play(() => {
    team = set_up_clash()
    second_body = add_lot(team.indigo, "A-2", :body, in_every_light(45.5))
    for question in [
      question_for(team, :hem),
      question_for(team, :collar),
      question_for(team, kept: [a_1, second_body]),
      question_for(team, kept: [a_1, a_1]),
    ] {
      expect refusal_of(team, question).starts_with("Ask for one of the style's parts")
    }
  })
}

// ## Through the page

fn open_dialog(tab: BrowserTab) {
  tab.click("Ask for a re-dye of the cuffs")
  tab.type("Dye house", madder_mill)
}

test "a colorist sees the aim on the bench, and asks a dye house once" with scenarios, test_tabs {
  play(() => {
    team = set_up_clash()
    tab = team.colorist.open_tab(bench_link(team, [a_1, k_1, m_1]))
    expect tab.texts(css(".picker > button")) == List.filled(3, Text("Ask for a re-dye…"))
    expect team.buyer.open_tab(bench_link(team, [a_1, k_1, m_1])).count(css(".picker > button"))
      == 0
    open_dialog(tab)
    expect tab.texts(css("dialog hgroup p, .aim p"))
      == ["Kept lots: body A-1, collar K-1", "Aim: lighter · Leeway: ΔE 0.40"]
    tab.type("Note", "By Friday")
    tab.set_network(each(:ok, :lost_request(1), :lost_reply(1), :repeat(5s)))
    tab.click("Ask for the re-dye")
    wait(45s)
    expect tab.count(css("dialog")) == 0
    expect redyes_seen_by(team.madder).map(it => copy it.asked.note) == ["By Friday"]

    open_dialog(tab)
    tab.click("Ask for the re-dye")
    expect tab.is_visible("This dye house already has a request for that part.")
  })
}

test "the dialog says why there's no aim, or which way it lies" with scenarios, test_tabs {
  play(() => {
    team = set_up_clash(body: in_every_light(45.3, a: -24.7))
    _ = add_lot(team.indigo, "A-2", :body, in_every_light(45.8))
    tab = team.colorist.open_tab(bench_link(team, [a_1]))
    open_dialog(tab)
    expect tab.texts(css(".aim p")) == ["Aim: redder · Leeway: ΔE 0.50"]
    tab.click("Cancel")
    tab.click("Body lot A-2 from Indigo Works")
    tab.click("Cuffs lot M-1 from Madder Mill")
    tab.click("Ask for a re-dye of the collar")
    expect tab.is_visible("The kept lots have to match the target and each other.")
    expect not tab.is_visible("Ask for the re-dye")
  })
}

test "a change while the dialog is open doesn't slip into the request" with scenarios, test_tabs {
  play(() => {
    team = set_up_clash()
    tab = team.colorist.open_tab(bench_link(team, [a_1, k_1, m_1]))
    open_dialog(tab)
    change = each("Collar lot K-1 has been withdrawn.", "The buyer has changed the standard.")
    if change.contains("K-1") { withdraw_lot(team.indigo, k_1) } else { set_tolerance(team, 2) }
    wait(15s)
    tab.click("Ask for the re-dye")
    expect tab.is_visible("{change} Check the lots again.")
    expect redyes_seen_by(team.colorist).is_empty()
    tab.click("Cancel")
    open_dialog(tab)
    tab.click("Ask for the re-dye")
    expect redyes_seen_by(team.colorist).map(it => it.status) == [:open]
  })
}

test "a style's screen lists its requests, newest first, and a dyer's own without kept lots"
    with scenarios, test_tabs {
  play(() => {
    team = set_up_clash()
    (dyer, rival) = (team.madder.open_tab("/styles/1"), team.indigo.open_tab("/styles/1"))
    before = rival.screen()
    _ = ask_for_redye(team)
    wait(15s)
    expect rival.screen() == before and not rival.is_visible("Re-dye requests")
    _ = ask_for_redye(team, indigo_works, :collar, [], "")
    wait(15s)
    expect request_titles(dyer) == ["Cuffs from Madder Mill", "Open"]
      and dyer.is_visible("“By Friday”")
    expect dyer.texts(css(".aim p")) == ["Aim: lighter · Leeway: ΔE 0.40"]
    expect dyer.texts(css(".aim .lab-numbers"))
      == List.filled(3, Text("L* 45.25 a* -25.00 b* -10.00"))
    expect dyer.has_text(css(".asked"), "Asked by Cole, ")
      and dyer.count(css(".kept, .redye button")) == 0
    for person in [copy team.buyer, signed_in("admin")] {
      tab = person.open_tab("/styles/1")
      expect request_titles(tab)
        == ["Collar from Indigo Works", "Open", "Cuffs from Madder Mill", "Open"]
      expect tab.texts(css(".kept")) == ["Kept lots: none", "Kept lots: body A-1, collar K-1"]
      expect tab.texts(css(".aim p"))[0] == "Aim: the target itself · Leeway: ΔE 0.50"
      expect tab.count(css(".redye button")) == 0
    }
  })
}

fn listed(tab: BrowserTab) -> List<Text> { tab.texts(css(".redyes a, .redyes .badge")) }

test "a dyer's and a colorist's first screens list what isn't closed, oldest first"
    with scenarios, test_tabs {
  play(() => {
    team = set_up_clash()
    moor = team.buyer.send(Server.styles.add(Details { ..cardigan, name: "Moor" }))
    rival = team.indigo.open_tab("/")
    before = rival.screen()
    _ = ask_for_redye(team)
    wait(15s)
    expect rival.screen() == before
    kill()
    start([])
    dyer = team.madder.open_tab("/")
    cuffs = "Harbor cardigan, Teal: cuffs from Madder Mill"
    expect listed(dyer) == [cuffs, "Open"] and dyer.is_visible("“By Friday”")
    expect dyer.has_text(css(".redyes li"), "Aim: lighter · Leeway: ΔE 0.40 · Asked by Cole")

    question = Question { part: :body, standard: teal_standard, kept: [] }
    _ = team.colorist.send(Server.redyes.ask(moor, question, madder_mill))
    wait(1m)
    _ = (ask_for_redye(team, indigo_works), add_lot(team.madder, "M-2", :cuffs, in_every_light(45)))
    colorist = team.colorist.open_tab("/")
    wait(15s)
    (body, rivals) =
      ("Moor, Teal: body from Madder Mill", "Harbor cardigan, Teal: cuffs from Indigo Works")
    expect listed(dyer) == [cuffs, "Met", body, "Open"]
    expect listed(colorist) == [cuffs, "Met", body, "Open", rivals, "Open"]
    expect listed(team.buyer.open_tab("/")).is_empty()
      and listed(signed_in("admin").open_tab("/")).is_empty()

    team.colorist.send(Server.redyes.close(1, madder_mill, 1))
    withdraw_lot(team.indigo, k_1)
    wait(15s)
    expect listed(dyer) == [body, "Open"]
    expect listed(colorist) == [body, "Open", rivals, "Out of date"]
  })
}

test "the first screen hides its requests while a search is typed" with scenarios, test_tabs {
  play(() => {
    team = set_up_clash()
    _ = (ask_for_redye(team), ask_for_redye(team, indigo_works))
    tab = team.colorist.open_tab("/")
    before = listed(tab)
    tab.type("Search", "Harbor")
    expect listed(tab).is_empty() and not before.is_empty()
    tab.type("Search", "")
    expect listed(tab) == before
  })
}
