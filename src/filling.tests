// Which approved set fills a request for a re-dye, and what a dyer is told of that.
import calls { Edit }
import test_tabs { BrowserTab, css }
import server/scenarios { TestClient, kill, move_clock, start, wait }
import ../share/color { Lightness }
import ../share/samples { flat_standard, in_every_light }
import ../share/standard { Part }
import ./decisions
import ./helpers/accounts { signed_in }
import ./helpers/actions {
  add_lot, approve_set, ask_for_redye, correct_readings, lot_as_seen, redyes_seen_by, send_set,
}
import ./helpers/books {
  Team, a_1, at_the_aim, cardigan, indigo_works, k_1, m_1, madder_mill, set_up_clash,
}
import ./lots { Entry }
import ./main { play }
import ./redyes { Question, ShownRedye }
import ./state { Decision, Label, Stamp }
import ./styles { Details }

// For the newest request.
fn filled(person: TestClient) -> Filled? { redyes_seen_by(person)[0].filled }

test "the lowest set that fills a request is named, whichever was approved first" with scenarios {
  play(() => {
    team = set_up_clash()
    _ = ask_for_redye(team)
    m_2 = add_lot(team.madder, "M-2", :cuffs, at_the_aim)
    for code in ["A-2", "A-3", "A-4"] {
      _ = send_set(team, [add_lot(team.indigo, code, :body, at_the_aim), k_1, m_2])
    }

    team.buyer.send(Server.decisions.decline(1, 1, "Too flat."))
    expect filled(team.colorist) is none and filled(team.madder) is none
    for number in [3, 2] {
      team.buyer.send(Server.decisions.approve(1, number))
      expect filled(team.colorist) == :by_set(number) and filled(team.madder) == :by_own_lot
    }
  })
}

test "kept lots fill a request by when they're approved, and not when they're sent" with scenarios {
  play(() => {
    team = set_up_clash()
    number = send_set(team, [a_1, k_1, add_lot(team.madder, "M-2", :cuffs, at_the_aim)])
    wait(1m)
    _ = ask_for_redye(team)
    wait(1m)
    team.buyer.send(Server.decisions.approve(1, number))

    // All three lots are now locked, but none is an answer, and a dyer isn't told what's kept.
    expect filled(team.colorist) == :by_set(1) and filled(team.madder) is none
  })
}

test "kept lots that are approved at the very time of the request don't fill it" {
  (asked_at, delay) = (Clock.now(), each(-1ms, 0ms, 1ms))
  picks = flat_standard.parts.map(part => {
    Pick { part, lot_id: part.name, code: "A-1", readings: flat_standard.target }
  })

  stamp = Stamp { user_id: "bea", at: asked_at + delay, note: "" }
  decision = Decision { outcome: :approved, stamp }
  approved = LotSet { standard: flat_standard, picks, sent: stamp, decision }
  expect fills(approved, asked_at, picks[..1], Set<Text>()) == (delay == 1ms)
}

test "an answer fills a request even if the clock was set back, but kept lots don't"
    with scenarios {
  play(() => {
    team = set_up_clash()
    _ = (ask_for_redye(team), ask_for_redye(team, indigo_works))
    move_clock(-1h)
    approve_set(team, [a_1, k_1, add_lot(team.madder, "M-2", :cuffs, at_the_aim)])
    for redye in redyes_seen_by(team.colorist) {
      expect redye.filled == if redye.house_id == madder_mill { some(:by_set(1)) } else { none }
    }
  })
}

test "a kept lot still counts once it's been corrected to another part" with scenarios {
  play(() => {
    team = set_up_clash()
    _ = ask_for_redye(team)
    body = lot_as_seen(team.indigo, a_1).entry
    _ = team.indigo.send(Server.lots.correct(a_1, Edit.of(body, Entry { ..body, part: :cuffs })))
    wait(1m)
    approve_set(team, [add_lot(team.indigo, "A-2", :body, at_the_aim), k_1, a_1])
    expect filled(team.colorist) == :by_set(1)
  })
}

test "a set fills no request of another style" with scenarios {
  play(() => {
    team = set_up_clash()
    other = team.buyer.send(Server.styles.add(Details { ..cardigan, standard: flat_standard }))
    question = Question { part: :cuffs, standard: flat_standard, kept: [] }
    _ = team.colorist.send(Server.redyes.ask(other, question, madder_mill))
    wait(1m)
    approve_set(team, [a_1, k_1, add_lot(team.madder, "M-2", :cuffs, at_the_aim)])
    for person in [copy team.colorist, copy team.madder] {
      expect person.send(Server.redyes.of_style(other))[0].filled is none
    }
  })
}

test "being filled changes nothing else about a request, which still takes answers" with scenarios {
  play(() => {
    team = set_up_clash()
    _ = ask_for_redye(team)
    m_2 = add_lot(team.madder, "M-2", :cuffs, in_every_light(44.82))
    before = redyes_seen_by(team.colorist)[0]
    approve_set(team, [a_1, k_1, m_2])
    expect redyes_seen_by(team.colorist) == [ShownRedye { ..before, filled: :by_set(1) }]
    _ = add_lot(team.madder, "M-3", :cuffs, at_the_aim)
    after = redyes_seen_by(team.colorist)[0]
    expect (before.status, after.status, after.answers.size) == (:open, :met, 2)
    team.colorist.send(Server.redyes.close(1, madder_mill, 1))
    expect filled(team.colorist) is none and filled(team.madder) is none
  })
}

// ## Through the page

const madders = "Harbor cardigan, Teal: cuffs from Madder Mill"
const indigos = "Harbor cardigan, Teal: cuffs from Indigo Works"

// Keeping A-1 and K-1, the colorist asks Madder Mill for the cuffs, and then Indigo Works.
fn ask_both_houses() -> Team {
  team = set_up_clash()
  for house_id in [madder_mill, indigo_works] {
    _ = ask_for_redye(team, house_id)
    wait(1m)
  }

  team
}

fn enter(dyer: TestClient, code: Label, part: Part, lightness: Lightness) -> Text {
  add_lot(dyer, code, part, in_every_light(lightness))
}

// Madder Mill meets the aim with M-2, which is approved with the kept lots as set 1.
fn fill_both(team: Team) {
  approve_set(team, [a_1, k_1, enter(team.madder, "M-2", :cuffs, 45.25)])
  wait(1m)
}

fn listed(tab: BrowserTab) -> List<Text> { tab.texts(css(".redyes > ul a, .redyes > ul .badge")) }

fn heading(tab: BrowserTab) -> List<Text> { tab.texts(css(".redyes summary")) }

// Unfolds the group, and gives each request's title, what filled it and its status.
fn group(tab: BrowserTab) -> List<Text> {
  if tab.attribute(css(".redyes details"), "open") is none { tab.click(css(".redyes summary")) }
  tab.texts(css("details li > div > a, details .filled-by, details .badge"))
}

// The same, for a style's screen.
fn cards(tab: BrowserTab) -> List<Text> {
  tab.texts(css(".redye h3, .redye .badge, .redye .filled-by"))
}

test "requests are folded away once a set is approved, and link to it" with scenarios, test_tabs {
  play(() => {
    team = ask_both_houses()
    number = send_set(team, [a_1, k_1, enter(team.madder, "M-2", :cuffs, 45.25)])
    tab = team.colorist.open_tab("/")
    expect listed(tab) == [madders, "Met", indigos, "Open"] and heading(tab).is_empty()
    team.buyer.send(Server.decisions.approve(1, number))
    wait(1m)
    if each(false, true) {
      kill()
      start([])
      tab.reload()
    }

    expect listed(tab).is_empty() and heading(tab) == ["Filled (2)"] and not tab.is_visible(madders)
    expect group(tab) == [madders, "Filled by set 1", "Met", indigos, "Filled by set 1", "Open"]
    expect tab.is_visible(madders)
    tab.click(css("details li:nth-child({each(1, 2)}) .filled-by a"))
    expect tab.address() == "/styles/1/sets/1"

    for person in [copy team.colorist, copy team.buyer, signed_in("admin")] {
      style = person.open_tab("/styles/1")
      expect cards(style) == [
        "Cuffs from Indigo Works", "Open", "Filled by set 1",
        "Cuffs from Madder Mill", "Met", "Filled by set 1",
      ]
      style.click(css(".redye:last-child .filled-by a"))
      expect style.address() == "/styles/1/sets/1"
    }
  })
}

test "a set that's waiting, declined or taken back fills nothing" with scenarios, test_tabs {
  play(() => {
    team = ask_both_houses()
    lot_ids: List<Text> = [a_1, k_1, enter(team.madder, "M-2", :cuffs, 45.25)]
    tab = team.colorist.open_tab("/")
    for step in 1..=4 {
      match step {
        2 => team.buyer.send(Server.decisions.decline(1, 1, "Too flat."))
        4 => team.colorist.send(Server.decisions.take_back(1, 2))
        else => { _ = send_set(team, lot_ids) }
      }

      wait(1m)
      expect listed(tab) == [madders, "Met", indigos, "Open"] and heading(tab).is_empty()
    }
  })
}

test "a filled request stands until a colorist closes it, which they can from the group"
    with scenarios, test_tabs {
  play(() => {
    team = ask_both_houses()
    fill_both(team)
    expect ask_for_redye(team) fails e
      and e.message == "This dye house already has a request for that part."
    tab = team.colorist.open_tab("/")
    tab.click("Filled (2)")
    tab.click("Close the request for cuffs from Indigo Works")
    expect tab.is_visible("Later lots won't answer it, and it can't be reopened.")
    tab.click("Cancel")
    expect heading(tab) == ["Filled (2)"]
    tab.click("Close the request for cuffs from Indigo Works")
    tab.click("Close request")
    expect heading(tab) == ["Filled (1)"] and tab.is_visible(madders)
    expect cards(team.colorist.open_tab("/styles/1"))
      == ["Cuffs from Indigo Works", "Closed", "Cuffs from Madder Mill", "Met", "Filled by set 1"]
    tab.click("Close the request for cuffs from Madder Mill")
    tab.click("Close request")
    expect tab.count(css(".redyes")) == 0
  })
}

test "a request that's made again isn't filled by an earlier approval" with scenarios, test_tabs {
  play(() => {
    team = ask_both_houses()
    fill_both(team)
    team.colorist.send(Server.redyes.close(1, madder_mill, 1))
    _ = ask_for_redye(team)
    wait(1m)
    tab = team.colorist.open_tab("/")
    expect listed(tab) == [madders, "Open"] and heading(tab) == ["Filled (1)"]
    approve_set(team, [a_1, k_1, enter(team.madder, "M-3", :cuffs, 45.2)])
    wait(1m)
    expect listed(tab).is_empty()
    expect group(tab) == [indigos, "Filled by set 1", "Open", madders, "Filled by set 2", "Met"]
  })
}

test "an answer that misses the aim can fill a request, but one of two kept lots can't"
    with scenarios, test_tabs {
  play(() => {
    team = ask_both_houses()
    (a_2, m_2) = (enter(team.indigo, "A-2", :body, 45.1), enter(team.madder, "M-2", :cuffs, 44.7))
    for person in [copy team.madder, copy team.colorist] {
      expect person.open_tab("/styles/1").texts(css(".answer .amount, .answer .muted"))
        == ["0.55", "Misses the aim, but may still match"]
    }

    approve_set(team, [a_2, k_1, m_2])
    tab = team.colorist.open_tab("/")
    expect listed(tab) == [indigos, "Open"] and group(tab) == [madders, "Filled by set 1", "Open"]
  })
}

test "a request with no kept lots is only filled by an answer" with scenarios, test_tabs {
  play(() => {
    team = ask_both_houses()
    _ = ask_for_redye(team, part: :collar, kept: [])
    wait(1m)
    fill_both(team)
    expect team.colorist.open_tab("/").texts(css(".redyes > ul a, .redyes summary"))
      == ["Harbor cardigan, Teal: collar from Madder Mill", "Filled (2)"]
  })
}

test "kept lots that have been corrected still fill a request" with scenarios, test_tabs {
  play(() => {
    team = ask_both_houses()
    correct_readings(team.indigo, a_1, in_every_light(45.7))
    tab = team.colorist.open_tab("/")
    expect listed(tab) == [madders, "Out of date", indigos, "Out of date"]
    fill_both(team)
    expect listed(tab).is_empty()
    expect group(tab)
      == [madders, "Filled by set 1", "Out of date", indigos, "Filled by set 1", "Out of date"]
  })
}

test "an earlier lot that's corrected to the aim fills nothing" with scenarios, test_tabs {
  play(() => {
    team = ask_both_houses()
    correct_readings(team.madder, m_1, in_every_light(45.25))
    tab = team.colorist.open_tab("/")
    expect listed(tab) == [madders, "Open", indigos, "Open"]
    expect team.colorist.open_tab("/styles/1").count(css(".answer")) == 0
    approve_set(team, [a_1, enter(team.indigo, "K-2", :collar, 45.4), m_1])
    wait(1m)
    expect listed(tab) == [madders, "Open", indigos, "Open"] and heading(tab).is_empty()
  })
}

test "a dyer's request is only folded away for their own answer, and names no set"
    with scenarios, test_tabs {
  play(() => {
    team = ask_both_houses()
    fill_both(team)
    (madder, indigo) = (team.madder.open_tab("/"), team.indigo.open_tab("/"))
    expect listed(indigo) == [indigos, "Open"] and heading(indigo).is_empty()
    expect listed(madder).is_empty() and heading(madder) == ["Filled (1)"]
    expect group(madder) == [madders, "Filled by an approved lot of yours", "Met"]
    expect madder.count(css(".filled-by a, .redyes button")) == 0

    madder.visit("/styles/1")
    indigo.visit("/styles/1")
    expect cards(madder) == ["Cuffs from Madder Mill", "Met", "Filled by an approved lot of yours"]
    expect cards(indigo) == ["Cuffs from Indigo Works", "Open"]
  })
}
