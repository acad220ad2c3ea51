// What stays picked on the bench as the book changes, and what a link to it picks.
import calls { Edit, Seen }
import test_tabs { BrowserTab, css, wait }
import server/scenarios { TestClient }
import ../share/samples { in_every_light }
import ../share/standard { Part }
import ./helpers/actions {
  add_lot, ask_for_redye, correct_readings, lot_as_seen, send_set, set_parts, withdraw_lot,
}
import ./helpers/books { Team, a_1, a_2, cardigan, k_1, m_2, set_up_choice }
import ./helpers/screens { picked, verdict }
import ./lots { Entry }
import ./main { play }
import ./sets

// This waits until an open page has followed the change.
fn correct_part(dyer: TestClient, id: Str, part: Part) {
  entry = lot_as_seen(dyer, id).entry
  _ = dyer.send(Server.lots.correct(id, Edit.of(entry, Entry { ..entry, part })))
  wait(5s)
}

fn pick_on_bench(team: Team, has_body: Bool = true) -> BrowserTab {
  tab = team.colorist.open_tab("/styles/1/bench")
  if has_body { tab.click("Body lot A-2 from Indigo Works") }
  tab.click("Collar lot K-1 from Indigo Works")
  tab.click("Cuffs lot M-2 from Madder Mill")
  tab
}

test "a lot that's corrected to the body doesn't take the place of the one that was picked"
    with scenarios, test_tabs {
  play(() => {
    team = set_up_choice()
    tab = pick_on_bench(team)
    correct_part(team.madder, m_2, :body)
    expect picked(tab) == ["A-2", "K-1"] and tab.is_visible("Still to pick: cuffs.")
    tab.reload()
    expect picked(tab) == ["A-2", "K-1"] and tab.is_visible("Still to pick: cuffs.")
    tab.click("Cuffs lot M-3 from Madder Mill")
    tab.click("Send to buyer")
    expect team.buyer.send(Server.sets.one(1, 1)).picks.map(it => "{it.part.name} {it.code}")
      == ["body A-2", "collar K-1", "cuffs M-3"]
  })
}

test "a lot that's corrected to a part with no pick isn't picked for it" with scenarios, test_tabs {
  play(() => {
    team = set_up_choice()
    tab = pick_on_bench(team, has_body: false)
    correct_part(team.madder, m_2, :body)
    expect picked(tab) == ["K-1"] and tab.is_visible("Still to pick: body, cuffs.")
  })
}

test "a lot whose readings are corrected stays picked" with scenarios, test_tabs {
  play(() => {
    team = set_up_choice()
    tab = pick_on_bench(team)
    correct_readings(team.madder, m_2, in_every_light(45.15))
    wait(15s)
    expect picked(tab) == ["A-2", "K-1", "M-2"]
    expect tab.texts(css(".candidate:has(:checked) .amount")) == ["0.10", "0.30", "0.15"]
  })
}

test "a picked lot is sent with its corrected number, without being picked again"
    with scenarios, test_tabs {
  play(() => {
    team = set_up_choice()
    tab = pick_on_bench(team)
    entry = lot_as_seen(team.madder, m_2).entry
    _ = team.madder.send(Server.lots.correct(m_2, Edit.of(entry, Entry { ..entry, code: "M-77" })))
    wait(5s)
    expect picked(tab) == ["A-2", "K-1", "M-77"]
    tab.click("Send to buyer")
    expect team.buyer.send(Server.sets.one(1, 1)).picks.map(it => copy it.code)
      == ["A-2", "K-1", "M-77"]
  })
}

test "a dropped part's pick is back when the part is, unless a lot was picked meanwhile"
    with scenarios, test_tabs {
  picks_meanwhile = each(false, true)
  play(() => {
    team = set_up_choice()
    tab = pick_on_bench(team)
    set_parts(team, [:body, :cuffs])
    wait(5s)
    expect picked(tab) == ["A-2", "M-2"]
    expect verdict(tab) == ["This set passes", "The widest gap is cuffs to target, at ΔE 0.25."]

    if picks_meanwhile { tab.click("Cuffs lot M-3 from Madder Mill") }
    set_parts(team, [:body, :collar, :cuffs])
    wait(5s)
    if picks_meanwhile {
      expect picked(tab) == ["A-2", "M-3"] and verdict(tab)[1] == "Still to pick: collar."
    } else {
      expect picked(tab) == ["A-2", "K-1", "M-2"]
      expect verdict(tab) == ["This set passes", "The widest gap is collar to target, at ΔE 0.30."]
    }
  })
}

test "a link picks no lot that's missing, is for another part, or shares its part with another"
    with scenarios, test_tabs {
  play(() => {
    colorist = set_up_choice().colorist
    tab = colorist.open_tab("/styles/1/bench?picked=cuffs:H1-3,H1-2,cuffs:H2-2,body:H9-9")
    expect picked(tab) == ["K-1", "M-2"] and tab.is_visible("Still to pick: body.")
    expect tab.address() == "/styles/1/bench?picked=collar%3AH1-2%2Ccuffs%3AH2-2"
    tab.visit("/styles/1/bench?picked=body:H1-1,body:H1-3,collar:H1-2")
    expect picked(tab) == ["K-1"] and tab.is_visible("Still to pick: body, cuffs.")
  })
}

test "a set opens on the bench without a lot that's now for another part"
    with scenarios, test_tabs {
  play(() => {
    team = set_up_choice()
    _ = send_set(team, [a_2, k_1, m_2])
    correct_part(team.madder, m_2, :body)
    tab = team.colorist.open_tab("/styles/1/sets/1")
    tab.click("Open on the bench")
    expect picked(tab) == ["A-2", "K-1"] and tab.is_visible("Still to pick: cuffs.")
  })
}

test "a link from before picks had parts opens, and doesn't guess between two lots for one part"
    with scenarios, test_tabs {
  play(() => {
    team = set_up_choice()
    link = "/styles/1/bench?picked={a_2},{k_1},{m_2}"
    tab = team.colorist.open_tab(link)
    expect picked(tab) == ["A-2", "K-1", "M-2"]
    correct_part(team.madder, m_2, :body)
    tab.reload()
    expect picked(tab) == ["A-2", "K-1"]
    tab.visit(link)
    expect picked(tab) == ["K-1"] and tab.is_visible("Still to pick: body, cuffs.")
  })
}

test "a picked lot is back when it's restored, unless it was corrected to another part"
    with scenarios, test_tabs {
  play(() => {
    team = set_up_choice()
    tab = pick_on_bench(team, has_body: false)
    part = each(Part.cuffs, :body)
    withdraw_lot(team.madder, m_2)
    correct_part(team.madder, m_2, part)
    expect picked(tab) == ["K-1"]
    team.madder.send(Server.lots.set_withdrawn(Seen.of(lot_as_seen(team.madder, m_2)), false))
    wait(15s)
    expect picked(tab) == if part is :cuffs { ["K-1", "M-2"] } else { ["K-1"] }
  })
}

test "Back leaves the bench in one step, though its address has been rewritten"
    with scenarios, test_tabs {
  play(() => {
    team = set_up_choice()
    _ = send_set(team, [a_2, k_1, m_2])
    tab = team.colorist.open_tab("/styles/1/sets/1")
    tab.click("Open on the bench")
    correct_part(team.madder, m_2, :body)
    tab.back()
    expect tab.address() == "/styles/1/sets/1"
    tab.forward()
    expect picked(tab) == ["A-2", "K-1"]
  })
}

test "a lot that's corrected while the colorist is on another screen isn't picked when they go back"
    with scenarios, test_tabs {
  play(() => {
    team = set_up_choice()
    tab = pick_on_bench(team)
    tab.click("Harbor cardigan, Teal")
    correct_part(team.madder, m_2, :body)
    tab.back()
    expect picked(tab) == ["A-2", "K-1"]
    correct_part(team.madder, m_2, :cuffs)
    expect picked(tab) == ["A-2", "K-1"]
  })
}

// ## Against a plain model

// Set 1 is A-2, K-1 and M-2. M-4 answers a request for the cuffs that keeps A-1 and K-1.
table Lot | id: Str | code: Str | house: Str     | first_part: Part {
  a_1     | a_1     | "A-1"     | "Indigo Works" | :body
  a_2     | a_2     | "A-2"     | "Indigo Works" | :body
  k_1     | k_1     | "K-1"     | "Indigo Works" | :collar
  m_2     | m_2     | "M-2"     | "Madder Mill"  | :cuffs
  m_4     | "H2-4"  | "M-4"     | "Madder Mill"  | :cuffs
}

const style_parts: [Part] = [:body, :collar, :cuffs]
type WhichPart = Int where 0 <= it <= 2

type Step =
  | pick(Lot)
  | correct(Lot, WhichPart)
  | reload
  | leave_and_go_back
  | open_set
  | open_answer
  | open_earlier_link

type Model { parts: Map<Lot, Part>, picks: Map<Part, Lot> = Map() }

fn Model.picked(self) -> List<Lot> { style_parts.filter_map(part => copy @picks.get(part)) }

fn Model.open(edit self, linked: [Lot]) {
  @picks.clear()
  for lot in linked {
    if @parts.get(lot) == lot.first_part { @picks[lot.first_part] = lot }
  }
}

fn take_step(edit model: Model, team: Team, tab: BrowserTab, step: Step) {
  match step {
    :pick(lot) => {
      part = model.parts[lot]
      tab.click("{part.label} lot {lot.code} from {lot.house}")
      model.picks[part] = lot
    }
    :correct(lot, which) => {
      part = style_parts[which]
      correct_part(
        if lot.house == "Indigo Works" { team.indigo } else { team.madder },
        lot.id,
        part,
      )
      model.parts[lot] = part
      model.picks.retain((picked_for, it) => it != lot or picked_for == part)
    }
    :reload => tab.reload()
    :leave_and_go_back => {
      tab.click("Harbor cardigan, Teal")
      tab.back()
    }
    :open_set => {
      tab.visit("/styles/1/sets/1")
      tab.click("Open on the bench")
      model.open([:a_2, :k_1, :m_2])
    }
    :open_answer => if model.parts[:m_4] is :cuffs {
      tab.visit("/styles/1")
      tab.click("Open M-4 on the bench")
      model.open([:a_1, :k_1, :m_4])
    }
    :open_earlier_link =>
      tab.visit("/styles/1/bench?picked={model.picked().map(lot => Text(lot.id)).join(",")}")
  }
}

fn expect_same_as_model(steps: [Step]) {
  play(() => {
    team = set_up_choice()
    _ = (send_set(team, [a_2, k_1, m_2]), ask_for_redye(team))
    _ = add_lot(team.madder, "M-4", :cuffs, in_every_light(45.25))
    tab = team.colorist.open_tab("/styles/1/bench")
    var model = Model { parts: Map.of(Lot.all, lot => (lot, lot.first_part)) }
    for step in steps {
      take_step(edit model, team, tab, step)
      expect picked(tab) == model.picked().map(lot => Text(lot.code))
    }
  })
}

test "no correction picks a lot or unpicks another, however the bench was opened" (
  steps: [Step; 10],
) with scenarios, test_tabs {
  set_time_limit(5m)
  expect_same_as_model(List<Step>() + [Step.open_set] + steps)
}

test "a lot that's corrected back to its part isn't picked again" with scenarios, test_tabs {
  opening = each(Step.reload, :leave_and_go_back, :open_set, :open_earlier_link)
  expect_same_as_model([:pick(:m_2), opening, :correct(:m_2, 0), :correct(:m_2, 2), :reload])
}
