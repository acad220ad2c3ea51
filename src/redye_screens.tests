// Requests for re-dyes, through the page.
import calls { Edit }
import test_tabs { BrowserTab, css, wait }
import server/scenarios { kill, start }
import ../share/color { Readings }
import ../share/samples { in_every_light, teal_standard }
import ./helpers/accounts { invited, signed_in }
import ./helpers/actions {
  add_lot, ask_for_redye, correct_readings, label, lot_as_seen, redyes_seen_by, set_tolerance,
  withdraw_lot,
}
import ./helpers/books { a_1, cardigan, indigo_works, k_1, m_1, madder_mill, set_up_clash }
import ./helpers/screens { picked, type_lab, verdict }
import ./lots { Entry }
import ./main { play }
import ./redyes { Question }
import ./styles { Details }

fn titles(tab: BrowserTab) -> List<Text> { tab.texts(css(".redye h3, .redye .badge")) }

const bench = "/styles/1/bench?picked={a_1},{k_1},{m_1}"

fn open_dialog(tab: BrowserTab) {
  tab.click("Ask for a re-dye of the cuffs")
  tab.type("Dye house", madder_mill)
}

test "a colorist sees the aim on the bench, and asks a dye house once" with scenarios, test_tabs {
  play(() => {
    team = set_up_clash()
    tab = team.colorist.open_tab(bench)
    expect tab.texts(css(".picker > button")) == List.filled(3, Text("Ask for a re-dye…"))
    expect team.buyer.open_tab(bench).count(css(".picker > button")) == 0
    open_dialog(tab)
    expect tab.texts(css(".kept, .aim p"))
      == ["Kept lots: body A-1, collar K-1", "Aim: lighter · Leeway: ΔE 0.40"]
    tab.type("Note", "By Friday")
    tab.set_network(each(:ok, :lost_request(1), :lost_reply(1), :repeat(5s)))
    tab.click("Ask for the re-dye")
    wait(45s)
    expect tab.count(css("dialog")) == 0
    expect redyes_seen_by(team.madder).map(it => copy it.asked.note) == ["By Friday"]

    open_dialog(tab)
    tab.click("Ask for the re-dye")
    expect tab.is_visible("This dye house already has a request for that part.")
  })
}

test "the dialog says why there's no aim, or which way it lies" with scenarios, test_tabs {
  play(() => {
    team = set_up_clash(body: in_every_light(45.3, a: -24.7))
    _ = add_lot(team.indigo, "A-2", :body, in_every_light(45.8))
    tab = team.colorist.open_tab("/styles/1/bench?picked={a_1}")
    open_dialog(tab)
    expect tab.texts(css(".aim p")) == ["Aim: redder · Leeway: ΔE 0.50"]
    tab.click("Cancel")
    tab.click("Body lot A-2 from Indigo Works")
    tab.click("Cuffs lot M-1 from Madder Mill")
    tab.click("Ask for a re-dye of the collar")
    expect tab.is_visible("The kept lots have to match the target and each other.")
    expect not tab.is_visible("Ask for the re-dye")
  })
}

test "a change while the dialog is open doesn't slip into the request" with scenarios, test_tabs {
  play(() => {
    team = set_up_clash()
    tab = team.colorist.open_tab(bench)
    open_dialog(tab)
    change = each("Collar lot K-1 has been withdrawn.", "The buyer has changed the standard.")
    if change.contains("K-1") { withdraw_lot(team.indigo, k_1) } else { set_tolerance(team, 2) }
    wait(15s)
    tab.click("Ask for the re-dye")
    expect tab.is_visible("{change} Check the lots again.")
    expect redyes_seen_by(team.colorist).is_empty()
    tab.click("Cancel")
    open_dialog(tab)
    tab.click("Ask for the re-dye")
    expect redyes_seen_by(team.colorist).map(it => it.status) == [:open]
  })
}

test "a style's screen lists its requests, newest first, and a dyer's own without kept lots"
    with scenarios, test_tabs {
  play(() => {
    team = set_up_clash()
    (dyer, rival) = (team.madder.open_tab("/styles/1"), team.indigo.open_tab("/styles/1"))
    before = rival.screen()
    _ = ask_for_redye(team)
    wait(15s)
    expect rival.screen() == before and not rival.is_visible("Re-dye requests")
    _ = ask_for_redye(team, indigo_works, :collar, [], "")
    wait(15s)
    expect titles(dyer) == ["Cuffs from Madder Mill", "Open"] and dyer.is_visible("“By Friday”")
    expect dyer.texts(css(".aim p")) == ["Aim: lighter · Leeway: ΔE 0.40"]
    expect dyer.texts(css(".aim .lab-numbers"))
      == List.filled(3, Text("L* 45.25 a* -25.00 b* -10.00"))
    expect dyer.has_text(css(".asked"), "Asked by Cole, ")
      and dyer.count(css(".kept, .redye button")) == 0
    for person in [copy team.buyer, signed_in("admin")] {
      tab = person.open_tab("/styles/1")
      expect titles(tab) == ["Collar from Indigo Works", "Open", "Cuffs from Madder Mill", "Open"]
      expect tab.texts(css(".kept")) == ["Kept lots: none", "Kept lots: body A-1, collar K-1"]
      expect tab.texts(css(".aim p"))[0] == "Aim: the target itself · Leeway: ΔE 0.50"
      expect tab.count(css(".redye button")) == 0
    }
  })
}

test "an answer opens on the bench with the kept lots" with scenarios, test_tabs {
  play(() => {
    team = set_up_clash()
    _ = ask_for_redye(team)
    bluer = Readings { ..in_every_light(45.25), home: in_every_light(45.25, b: -10.41).home }
    _ = add_lot(team.madder, "M-2", :cuffs, bluer)
    _ = add_lot(team.madder, "M-3", :cuffs, in_every_light(44.85))
    tab = team.colorist.open_tab("/styles/1")
    expect titles(tab) == ["Cuffs from Madder Mill", "Met"]
    expect tab.texts(css(".answer a, .answer .amount, .answer .muted"))
      == ["M-2", "0.41", "Misses the aim, but may still match", "M-3", "0.40", "Meets the aim"]
    expect tab.count(css(".answer .over, .answer svg")) == 0
    expect team.madder.open_tab("/styles/1").texts(css(".answer strong")) == ["M-2", "M-3"]
    tab.click("Open M-3 on the bench")
    expect picked(tab) == ["A-1", "K-1", "M-3"]
    expect verdict(tab) == ["This set passes", "The widest gap is cuffs to body, at ΔE 0.95."]

    body = lot_as_seen(team.indigo, a_1).entry
    _ = team.indigo.send(Server.lots.correct(a_1, Edit.of(body, Entry { ..body, part: :cuffs })))
    tab.visit("/styles/1")
    tab.click("Open M-3 on the bench")
    expect picked(tab) == ["K-1", "M-3"]
  })
}

test "a second colorist is told why a request is out of date, and closes it"
    with scenarios, test_tabs {
  play(() => {
    team = set_up_clash()
    _ = ask_for_redye(team)
    dyer = team.madder.open_tab("/styles/1")
    before = dyer.screen()
    correct_readings(team.indigo, a_1, in_every_light(45.9))
    tab = invited("Cora", :colorist).0.open_tab("/styles/1")
    wait(15s)
    expect titles(tab)[1] == "Out of date" and dyer.screen() == before
    expect tab.has_text(css(".redye .alert"), "Body lot A-1 has been corrected.")
    tab.click("Close the request for cuffs from Madder Mill")
    tab.click("Close request")
    wait(15s)
    expect (titles(tab)[1], titles(dyer)[1]) == ("Closed", "Closed")
    expect tab.count(css(".redye button")) == 0
  })
}

fn listed(tab: BrowserTab) -> List<Text> { tab.texts(css(".redyes a, .redyes .badge")) }

test "a dyer's and a colorist's first screens list what isn't closed, oldest first"
    with scenarios, test_tabs {
  play(() => {
    team = set_up_clash()
    moor = team.buyer.send(Server.styles.add(Details { ..cardigan, name: "Moor" }))
    rival = team.indigo.open_tab("/")
    before = rival.screen()
    _ = ask_for_redye(team)
    wait(15s)
    expect rival.screen() == before
    kill()
    start([])
    dyer = team.madder.open_tab("/")
    cuffs = "Harbor cardigan, Teal: cuffs from Madder Mill"
    expect listed(dyer) == [cuffs, "Open"] and dyer.is_visible("“By Friday”")
    expect dyer.has_text(css(".redyes li"), "Aim: lighter · Leeway: ΔE 0.40 · Asked by Cole")

    question = Question { part: :body, standard: teal_standard, kept: [] }
    _ = team.colorist.send(Server.redyes.ask(moor, question, madder_mill))
    wait(1m)
    _ = (ask_for_redye(team, indigo_works), add_lot(team.madder, "M-2", :cuffs, in_every_light(45)))
    colorist = team.colorist.open_tab("/")
    wait(15s)
    (body, rivals) =
      ("Moor, Teal: body from Madder Mill", "Harbor cardigan, Teal: cuffs from Indigo Works")
    expect listed(dyer) == [cuffs, "Met", body, "Open"]
    expect listed(colorist) == [cuffs, "Met", body, "Open", rivals, "Open"]
    expect listed(team.buyer.open_tab("/")).is_empty()
      and listed(signed_in("admin").open_tab("/")).is_empty()

    team.colorist.send(Server.redyes.close(1, madder_mill, 1))
    withdraw_lot(team.indigo, k_1)
    wait(15s)
    expect listed(dyer) == [body, "Open"]
    expect listed(colorist) == [body, "Open", rivals, "Out of date"]
  })
}

fn from_aim(tab: BrowserTab) -> List<Text> {
  tab.texts(css(`[aria-label="Distance from the aim"] dd`))
}

test "a dyer sees a lot's distances from the aim, while it would answer a request"
    with scenarios, test_tabs {
  play(() => {
    team = set_up_clash()
    _ = ask_for_redye(team)
    tab = team.madder.open_tab("/styles/1")
    tab.click("Enter a lot")
    tab.type("Lot number", "M-2")
    type_lab(tab, "Daylight", "45.25", "-25", "-10")
    type_lab(tab, "Shop light", "44.85", "-25", "-10")
    type_lab(tab, "Home light", "45.25", "-25", "-10.41")
    expect from_aim(tab).is_empty()  // It's for the body so far.
    tab.type("For part", "cuffs")
    distances: List<Text> = ["0.00", "the same", "0.40", "darker", "0.41", "bluer"]
    expect from_aim(tab) == distances and tab.texts(css(".against .over")) == ["0.41"]
    expect tab.is_visible("The re-dye request allows ΔE 0.40 from its aim.")
    tab.click("Save lot")

    tab.click("Change Cuffs lot M-1")
    tab.click("Correct")
    expect from_aim(tab).is_empty()
    tab.click("Cancel")
    tab.click("Change Cuffs lot M-2")
    tab.click("Correct")
    expect from_aim(tab) == distances
    team.colorist.send(Server.redyes.close(1, madder_mill, 1))
    wait(15s)
    expect from_aim(tab).is_empty()
  })
}
