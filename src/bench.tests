// The colorist's matching bench, through the page.
import test_tabs { BrowserTab, css, wait }
import server/scenarios
import ../share/samples { red_at_home }
import ./lots { add_lot, correct_readings, withdraw_lot }
import ./main { play }
import ./sets { add_matching_lots, send_set }
import ./team { set_up }

fn verdict(tab: BrowserTab) -> List<Text> { tab.texts(css(".verdict strong, .verdict p")) }

test "a colorist finds that two good lots clash, picks another, and sends the set"
    with scenarios, test_tabs {
  play(() => {
    team = set_up()
    _ = (add_lot(team.madder, "B-2", :body, red_at_home(0.8)), add_matching_lots(team))
    tab = team.colorist.open_tab("/styles/1")
    tab.click("Match lots")
    expect tab.texts(css(".candidate strong")) == ["B-1", "B-2", "C-1", "Z-1"]
    expect tab.texts(css(".candidate .amount")) == ["0.30", "0.80", "0.10", "0.40"]

    tab.click("Zipper tape lot Z-1 from Madder Mill")
    expect verdict(tab) == ["Pick a lot for each part", "Still to pick: body, cuffs."]
    expect tab.texts(css(".clash")) == ["Clashes with zipper tape"]
    expect tab.has_text(css(".candidate", showing: "B-2"), "Clashes")
    expect tab.is_disabled("Send to buyer")

    tab.click("Body lot B-2 from Madder Mill")
    tab.click("Cuffs lot C-1 from Indigo Works")
    expect verdict(tab) == [
      "1 comparison is out of tolerance",
      "The widest gap is zipper tape to body, at ΔE 1.20: greener in home light.",
    ]
    expect tab.texts(css(".distances .over")) == ["1.20"] and tab.is_disabled("Send to buyer")

    tab.click("Body lot B-1 from Indigo Works")
    tab.reload()
    expect verdict(tab) == ["This set passes", "The widest gap is zipper tape to body, at ΔE 0.70."]
    tab.type("Note for the buyer", "First run")
    tab.click("Send to buyer")
    expect tab.texts(css("h1")) == ["Set 1 Waiting"] and tab.is_visible("“First run”")
    expect tab.texts(css(".readings-table strong")) == ["B-1", "C-1", "Z-1"]
  })
}

test "the bench follows a lot that's corrected or withdrawn" with scenarios, test_tabs {
  play(() => {
    team = set_up()
    ids = add_matching_lots(team)
    tab = team.colorist.open_tab("/styles/1/bench?picked={ids.join(",")},nonsense")
    correct_readings(team.madder, ids[2], red_at_home(-1.5))
    wait(15s)
    expect verdict(tab)[0] == "3 comparisons are out of tolerance"
    withdraw_lot(team.madder, ids[2])
    wait(15s)
    expect verdict(tab)[1] == "Still to pick: zipper tape."
    expect tab.is_visible("No dye house has a lot for this part yet.")
  })
}

test "a set opens on the bench, where a buyer can't send it and a dyer can't look"
    with scenarios, test_tabs {
  play(() => {
    team = set_up()
    tab = team.buyer.open_tab("/styles/1/sets/{send_set(team, add_matching_lots(team))}")
    tab.click("Open on the bench")
    expect tab.is_visible("These lots were sent as set 1, which is waiting.")
    expect not tab.is_visible("Send to buyer")
    expect team.indigo.open_tab(tab.address()).is_visible("A dye house sees only its own lots.")
  })
}
