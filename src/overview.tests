// The first screen's counts, and its list of waiting sets.
import test_tabs { BrowserTab, css, wait }
import server/scenarios
import ./decisions
import ./helpers/accounts { invited }
import ./helpers/actions { add_lot, approve_set, send_set, withdraw_lot }
import ./helpers/books { a_2, add_matching_lots, cardigan, k_1, m_2, set_up, set_up_choice }
import ./main { play }

fn badges(tab: BrowserTab) -> List<Text> { tab.texts(css(".style-cards .badge")) }

test "the first screen shows each person how far a style has got" with scenarios, test_tabs {
  play(() => {
    team = set_up()
    buyer = team.buyer.open_tab("/")
    expect badges(buyer) == ["No lots yet"] and buyer.count(css(".waiting")) == 0

    var ids = add_matching_lots(team)
    team.buyer.send(Server.decisions.decline(1, send_set(team, ids), "No."))
    approve_set(team, ids)
    for code in ["B-2", "B-3"] {
      wait(1h)
      ids[0] = add_lot(team.indigo, code, :body)
      _ = send_set(team, ids)
    }

    withdraw_lot(team.indigo, ids[0])
    wait(15s)
    expect badges(buyer) == ["4 lots", "2 sets waiting", "1 set approved"]
    expect buyer.texts(css(".waiting a"))
      == ["Harbor cardigan, Teal: set 3", "Harbor cardigan, Teal: set 4"]
    expect buyer.texts(css(".waiting .badge")) == ["Waiting", "Out of date"]
    expect team.colorist.open_tab("/").is_visible("Waiting for a buyer")
    expect invited("Bob", :buyer).0.open_tab("/").count(css(".waiting")) == 0

    dyer = team.indigo.open_tab("/")
    expect badges(dyer) == ["3 lots of yours", "2 approved"] and dyer.count(css(".waiting")) == 0
  })
}

test "a search finds a style by its buyer, and hides the waiting sets until it's cleared"
    with scenarios, test_tabs {
  play(() => {
    team = set_up_choice()
    _ = send_set(team, [a_2, k_1, m_2])
    tab = team.buyer.open_tab("/")
    expect tab.is_visible("Waiting for your decision")
    tab.type("Search", "bea")
    expect tab.texts(css("main h2")) == ["Harbor cardigan"]
    tab.type("Search", "moor")
    expect tab.is_visible("No style matches that.") and tab.count(css("main h2")) == 0
    tab.type("Search", "")
    expect tab.texts(css("main h2")) == ["Waiting for your decision", "Harbor cardigan"]
  })
}
