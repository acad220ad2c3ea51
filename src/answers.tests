// What becomes of a request for a re-dye: its answers, its status and its closing.
import calls { Edit, Seen }
import test_tabs { BrowserTab, css }
import server/scenarios { TestClient, wait }
import ../share/color { Readings }
import ../share/samples { flat_standard, in_every_light }
import ./helpers/accounts { invited, signed_in }
import ./helpers/actions {
  add_lot, approve_set, ask_for_redye, correct_readings, label, lot_as_seen, redyes_seen_by,
  send_set, set_tolerance, withdraw_lot,
}
import ./helpers/books {
  Team, a_1, at_the_aim, cardigan, indigo_works, k_1, m_1, madder_mill, set_up_clash,
}
import ./helpers/screens { picked, request_titles, type_lab, verdict }
import ./lots { Entry }
import ./main { play }
import ./redyes { Status }
import ./styles { Details }

// The colorist's and Madder Mill's, for the newest request.
fn statuses(team: Team) -> (Status, Status) {
  (redyes_seen_by(team.colorist)[0].status, redyes_seen_by(team.madder)[0].status)
}

fn answers(person: TestClient) -> List<List<Text>> {
  redyes_seen_by(person).map(it => it.answers.map(answer => "{answer.code} {answer.distance}"))
}

test "a request is met while a later lot is within its leeway" with scenarios {
  play(() => {
    team = set_up_clash()
    _ = (add_lot(team.madder, "M-0", :cuffs, at_the_aim), ask_for_redye(team))
    expect statuses(team) == (:open, :open) and answers(team.colorist) == [[]]

    bluer = Readings { ..at_the_aim, home: in_every_light(45.25, b: -10.41).home }
    expect send_set(team, [a_1, k_1, add_lot(team.madder, "M-2", :cuffs, bluer)]) == 1
    expect statuses(team) == (:open, :open) and answers(team.colorist) == [["M-2 0.41"]]

    m_3 = add_lot(team.madder, "M-3", :cuffs, in_every_light(44.85))
    expect statuses(team) == (:met, :met) and answers(team.madder) == [["M-2 0.41", "M-3 0.40"]]
    withdraw_lot(team.madder, m_3)
    expect statuses(team) == (:open, :open) and answers(team.buyer) == [["M-2 0.41"]]
    team.madder.send(Server.lots.set_withdrawn(Seen.of(lot_as_seen(team.madder, m_3)), false))
    expect statuses(team) == (:met, :met)
  })
}

test "only a later lot of that house, style and part is an answer" with scenarios {
  play(() => {
    team = set_up_clash()
    other_style =
      team.buyer.send(Server.styles.add(Details { ..cardigan, standard: flat_standard }))

    // These put the request between the house's ninth lot and its tenth, whose id sorts earlier.
    for n in 2..=9 { _ = add_lot(team.madder, "M-{n}", :cuffs, at_the_aim) }
    _ = ask_for_redye(team)
    correct_readings(team.madder, m_1, at_the_aim)
    collar = add_lot(team.madder, "M-10", :collar, at_the_aim)
    cuffs = Entry { code: "M-10", part: :cuffs, readings: at_the_aim }
    _ = team.madder.send(Server.lots.add(other_style, madder_mill, cuffs))
    expect statuses(team) == (:open, :open) and answers(team.colorist) == [[]]

    _ = team.madder.send(
      Server.lots.correct(collar, Edit.of(Entry { ..cuffs, part: :collar }, cuffs))
    )
    expect statuses(team) == (:met, :met) and answers(team.colorist) == [["M-10 0.00"]]
  })
}

test "a changed kept lot puts a request out of date, but not for the dyer" with scenarios {
  play(() => {
    team = set_up_clash()
    _ = ask_for_redye(team)
    before = redyes_seen_by(team.madder)
    correct_readings(team.indigo, a_1, in_every_light(45.9))
    expect statuses(team) == (:out_of_date, :open) and redyes_seen_by(team.madder) == before
    correct_readings(team.indigo, a_1, in_every_light(45.8))
    expect statuses(team) == (:open, :open)

    _ = add_lot(team.madder, "M-2", :cuffs, at_the_aim)
    withdraw_lot(team.indigo, k_1)
    expect statuses(team) == (:out_of_date, :met)
    set_tolerance(team, 0.9)
    expect statuses(team) == (:out_of_date, :out_of_date)
    expect redyes_seen_by(team.madder)[0].aim == before[0].aim and before[0].aim.leeway == 0.4
  })
}

test "only a colorist closes a request, which is final and lets another be made" with scenarios {
  play(() => {
    team = set_up_clash()
    closing = Server.redyes.close(1, madder_mill, ask_for_redye(team))
    before = redyes_seen_by(team.madder)
    c_1 = add_lot(team.indigo, "C-1", :cuffs, at_the_aim)
    approve_set(team, [a_1, k_1, c_1])
    expect statuses(team) == (:open, :open) and answers(team.buyer) == [[]]
    expect redyes_seen_by(team.madder) == before
    for person in [copy team.buyer, signed_in("admin"), copy team.madder] {
      expect person.send(closing) fails e and e.kind is :forbidden
    }

    expect team.colorist.send(Server.redyes.close(1, indigo_works, 1)) fails e
      and e.kind is :not_found
    invited("Cora", :colorist).0.send(closing)
    expect team.colorist.send(closing) fails e
      and e.message == "This request has already been closed."
    _ = add_lot(team.madder, "M-2", :cuffs, at_the_aim)
    expect statuses(team) == (:closed, :closed) and answers(team.colorist) == [[]]
    expect ask_for_redye(team) == 2 and statuses(team) == (:open, :open)
  })
}

test "a closed request keeps its answers, and still says what has changed" with scenarios {
  play(() => {
    team = set_up_clash()
    number = ask_for_redye(team)
    _ = add_lot(team.madder, "M-2", :cuffs, at_the_aim)
    correct_readings(team.indigo, a_1, in_every_light(45.9))
    team.colorist.send(Server.redyes.close(1, madder_mill, number))
    expect statuses(team) == (:closed, :closed)
    _ = (ask_for_redye(team), add_lot(team.madder, "M-3", :cuffs, in_every_light(45)))
    expect answers(team.colorist) == [["M-3 0.25"], ["M-2 0.00"]]
    expect redyes_seen_by(team.colorist)[1].change == "Body lot A-1 has been corrected."
    expect redyes_seen_by(team.madder)[1].change is none
  })
}

// ## Through the page

test "an answer opens on the bench with the kept lots" with scenarios, test_tabs {
  play(() => {
    team = set_up_clash()
    _ = ask_for_redye(team)
    bluer = Readings { ..in_every_light(45.25), home: in_every_light(45.25, b: -10.41).home }
    _ = add_lot(team.madder, "M-2", :cuffs, bluer)
    _ = add_lot(team.madder, "M-3", :cuffs, in_every_light(44.85))
    tab = team.colorist.open_tab("/styles/1")
    expect request_titles(tab) == ["Cuffs from Madder Mill", "Met"]
    expect tab.texts(css(".answer a, .answer .amount, .answer .muted"))
      == ["M-2", "0.41", "Misses the aim, but may still match", "M-3", "0.40", "Meets the aim"]
    expect tab.count(css(".answer .over, .answer svg")) == 0
    expect team.madder.open_tab("/styles/1").texts(css(".answer strong")) == ["M-2", "M-3"]
    tab.click("Open M-3 on the bench")
    expect picked(tab) == ["A-1", "K-1", "M-3"]
    expect verdict(tab) == ["This set passes", "The widest gap is cuffs to body, at ΔE 0.95."]

    body = lot_as_seen(team.indigo, a_1).entry
    _ = team.indigo.send(Server.lots.correct(a_1, Edit.of(body, Entry { ..body, part: :cuffs })))
    tab.visit("/styles/1")
    tab.click("Open M-3 on the bench")
    expect picked(tab) == ["K-1", "M-3"]
  })
}

test "a second colorist is told why a request is out of date, and closes it"
    with scenarios, test_tabs {
  play(() => {
    team = set_up_clash()
    _ = ask_for_redye(team)
    dyer = team.madder.open_tab("/styles/1")
    before = dyer.screen()
    correct_readings(team.indigo, a_1, in_every_light(45.9))
    tab = invited("Cora", :colorist).0.open_tab("/styles/1")
    wait(15s)
    expect request_titles(tab)[1] == "Out of date" and dyer.screen() == before
    expect tab.has_text(css(".redye .alert"), "Body lot A-1 has been corrected.")
    tab.click("Close the request for cuffs from Madder Mill")
    tab.click("Close request")
    wait(15s)
    expect (request_titles(tab)[1], request_titles(dyer)[1]) == ("Closed", "Closed")
    expect tab.count(css(".redye button")) == 0
  })
}

fn from_aim(tab: BrowserTab) -> List<Text> {
  tab.texts(css(`[aria-label="Distance from the aim"] dd`))
}

test "a dyer sees a lot's distances from the aim, while it would answer a request"
    with scenarios, test_tabs {
  play(() => {
    team = set_up_clash()
    _ = ask_for_redye(team)
    tab = team.madder.open_tab("/styles/1")
    tab.click("Enter a lot")
    tab.type("Lot number", "M-2")
    type_lab(tab, "Daylight", "45.25", "-25", "-10")
    type_lab(tab, "Shop light", "44.85", "-25", "-10")
    type_lab(tab, "Home light", "45.25", "-25", "-10.41")
    expect from_aim(tab).is_empty()  // It's for the body so far.
    tab.type("For part", "cuffs")
    distances: List<Text> = ["0.00", "the same", "0.40", "darker", "0.41", "bluer"]
    expect from_aim(tab) == distances and tab.texts(css(".against .over")) == ["0.41"]
    expect tab.is_visible("The re-dye request allows ΔE 0.40 from its aim.")
    tab.click("Save lot")

    tab.click("Change Cuffs lot M-1")
    tab.click("Correct")
    expect from_aim(tab).is_empty()
    tab.click("Cancel")
    tab.click("Change Cuffs lot M-2")
    tab.click("Correct")
    expect from_aim(tab) == distances
    team.colorist.send(Server.redyes.close(1, madder_mill, 1))
    wait(15s)
    expect from_aim(tab).is_empty()
  })
}
