// What's picked on the bench, once a dye house has corrected a lot's part.
import calls { Edit }
import test_tabs { BrowserTab, css, wait }
import server/scenarios { TestClient }
import ../share/samples { in_every_light }
import ../share/standard { Part }
import ./clash { a_2, k_1, m_2, send_lots, set_up_choice }
import ./lots { Entry, correct_readings, lot_as_seen }
import ./main { play }
import ./sets
import ./team { Team }

// This waits until an open page has followed the change.
fn correct_part(dyer: TestClient, id: Str, part: Part) {
  entry = lot_as_seen(dyer, id).entry
  _ = dyer.send(Server.lots.correct(id, Edit.of(entry, Entry { ..entry, part })))
  wait(15s)
}

fn picked(tab: BrowserTab) -> List<Text> { tab.texts(css(".candidate:has(:checked) strong")) }

fn pick_on_bench(team: Team, has_body: Bool = true) -> BrowserTab {
  tab = team.colorist.open_tab("/styles/1/bench")
  if has_body { tab.click("Body lot A-2 from Indigo Works") }
  tab.click("Collar lot K-1 from Indigo Works")
  tab.click("Cuffs lot M-2 from Madder Mill")
  tab
}

test "a lot that's corrected to the body doesn't take the place of the one that was picked"
    with scenarios, test_tabs {
  play(() => {
    team = set_up_choice()
    tab = pick_on_bench(team)
    correct_part(team.madder, m_2, :body)
    expect picked(tab) == ["A-2", "K-1"] and tab.is_visible("Still to pick: cuffs.")
    tab.reload()
    expect picked(tab) == ["A-2", "K-1"] and tab.is_visible("Still to pick: cuffs.")
    tab.click("Cuffs lot M-3 from Madder Mill")
    tab.click("Send to buyer")
    expect team.buyer.send(Server.sets.one(1, 1)).picks.map(it => "{it.part.name} {it.code}")
      == ["body A-2", "collar K-1", "cuffs M-3"]
  })
}

test "a lot that's corrected to a part with no pick isn't picked for it" with scenarios, test_tabs {
  play(() => {
    team = set_up_choice()
    tab = pick_on_bench(team, has_body: false)
    correct_part(team.madder, m_2, :body)
    expect picked(tab) == ["K-1"] and tab.is_visible("Still to pick: body, cuffs.")
  })
}

test "a lot whose readings are corrected stays picked" with scenarios, test_tabs {
  play(() => {
    team = set_up_choice()
    tab = pick_on_bench(team)
    correct_readings(team.madder, m_2, in_every_light(45.15))
    wait(15s)
    expect picked(tab) == ["A-2", "K-1", "M-2"]
    expect tab.texts(css(".candidate:has(:checked) .amount")) == ["0.10", "0.30", "0.15"]
  })
}

test "a set opens on the bench without a lot that's now for another part"
    with scenarios, test_tabs {
  play(() => {
    team = set_up_choice()
    _ = send_lots(team, [a_2, k_1, m_2])
    correct_part(team.madder, m_2, :body)
    tab = team.colorist.open_tab("/styles/1/sets/1")
    tab.click("Open on the bench")
    expect picked(tab) == ["A-2", "K-1"] and tab.is_visible("Still to pick: cuffs.")
  })
}
