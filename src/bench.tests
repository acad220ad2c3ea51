// The colorist's matching bench, through the page.
import calls { Edit }
import test_tabs { css, wait }
import server/scenarios
import ../share/samples { Shift, off_teal, red_at_home, teal, teal_standard }
import ../share/standard { Part, Parts, Standard }
import ./decisions
import ./helpers/actions { add_lot, correct_readings, label, send_set, withdraw_lot }
import ./helpers/books { add_matching_lots, cardigan, set_up }
import ./helpers/screens { bench_link, picked, verdict }
import ./main { play }
import ./styles { Details }

test "a colorist finds that two good lots clash, picks another, and sends the set"
    with scenarios, test_tabs {
  play(() => {
    team = set_up()
    _ = (add_lot(team.madder, "B-2", :body, red_at_home(0.8)), add_matching_lots(team))
    tab = team.colorist.open_tab("/styles/1")
    tab.click("Match lots")
    expect tab.texts(css(".candidate strong")) == ["B-1", "B-2", "C-1", "Z-1"]
    expect tab.texts(css(".candidate .amount")) == ["0.30", "0.80", "0.10", "0.40"]

    tab.click("Zipper tape lot Z-1 from Madder Mill")
    expect verdict(tab) == ["Pick a lot for each part", "Still to pick: body, cuffs."]
    expect tab.texts(css(".clash")) == ["Clashes with zipper tape"]
    expect tab.has_text(css(".candidate", showing: "B-2"), "Clashes")
    expect tab.is_disabled("Send to buyer")

    tab.click("Body lot B-2 from Madder Mill")
    tab.click("Cuffs lot C-1 from Indigo Works")
    expect verdict(tab) == [
      "1 comparison is out of tolerance",
      "The widest gap is zipper tape to body, at ΔE 1.20: greener in home light.",
    ]
    expect tab.texts(css(".distances .over")) == ["1.20"] and tab.is_disabled("Send to buyer")

    tab.click("Body lot B-1 from Indigo Works")
    tab.reload()
    expect verdict(tab) == ["This set passes", "The widest gap is zipper tape to body, at ΔE 0.70."]
    tab.type("Note for the buyer", "First run")
    tab.click("Send to buyer")
    expect tab.texts(css("h1")) == ["Set 1 Waiting"] and tab.is_visible("“First run”")
    expect tab.texts(css(".readings-table strong")) == ["B-1", "C-1", "Z-1"]
  })
}

test "all 28 distances of a seven-part set are shown, even if only the last one fails"
    with scenarios, test_tabs {
  play(() => {
    team = set_up()
    parts = Parts.of(copy Part.all) else panic("they're all different")
    details = Details { ..cardigan, standard: Standard { ..teal_standard, parts } }
    _ = team.buyer.send(Server.styles.update(1, Edit.of(cardigan, details)))
    ids = parts.map(part => add_lot(team.indigo, "A-1", part, match part {
      :pockets => off_teal(shop: Shift { b: 0.5 })
      :zipper_tape => off_teal(shop: Shift { b: -0.5, l: 0.01 })
      else => teal
    }))

    tab = team.colorist.open_tab(bench_link(team, ids))
    rows = tab.texts(css(".distances tbody td")).chunks(5).map(cells => cells[..4].join(" | "))
    expect rows.size == 28 and rows.last() == "Zipper tape to pockets | 0.00 | 1.01 | 0.00"
    expect tab.texts(css(".distances .over")) == ["1.01"]
    expect verdict(tab)[0] == "1 comparison is out of tolerance"
      and tab.is_disabled("Send to buyer")
  })
}

test "the bench follows a lot that's corrected or withdrawn" with scenarios, test_tabs {
  play(() => {
    team = set_up()
    ids = add_matching_lots(team)
    tab = team.colorist.open_tab("{bench_link(team, ids)},nonsense")
    correct_readings(team.madder, ids[2], red_at_home(-1.5))
    wait(15s)
    expect verdict(tab)[0] == "3 comparisons are out of tolerance"
    withdraw_lot(team.madder, ids[2])
    wait(15s)
    expect verdict(tab)[1] == "Still to pick: zipper tape."
    expect tab.is_visible("No dye house has a lot for this part yet.")
  })
}

test "a set opens on the bench, where a buyer can't send it and a dyer can't look"
    with scenarios, test_tabs {
  play(() => {
    team = set_up()
    tab = team.buyer.open_tab("/styles/1/sets/{send_set(team, add_matching_lots(team))}")
    tab.click("Open on the bench")
    expect tab.is_visible("These lots were sent as set 1, which is waiting.")
    expect not tab.is_visible("Send to buyer")
    colorist = team.colorist.open_tab(tab.address())
    expect not colorist.is_visible("Send to buyer")
    team.buyer.send(Server.decisions.decline(1, 1, "No."))
    wait(15s)
    expect colorist.is_enabled("Send to buyer") and not tab.is_visible("Send to buyer")
    expect team.indigo.open_tab(tab.address()).is_visible("A dye house sees only its own lots.")
  })
}

test "the booth draws each part in its own color, under each light" with scenarios, test_tabs {
  play(() => {
    team = set_up()
    body = add_lot(team.indigo, "B-1", :body, off_teal(shop: Shift { l: 0.5, b: -0.25 }))
    tape = add_lot(team.madder, "Z-1", :zipper_tape, red_at_home(0.5))
    tab = team.colorist.open_tab(bench_link(team, [body, tape]))
    expect tab.texts(css("figcaption .amount")) == ["0.00", "0.56", "0.50"]
    expect tab.attribute(css(".light-shop .part-body"), "fill") == "lab(44.5 -22 -13.25)"
    expect tab.attribute(css(".light-shop .part-sleeves"), "fill") == "lab(44.5 -22 -13.25)"
    expect tab.attribute(css(".light-home .part-zipper_tape"), "fill") == "lab(42 -26.5 -17)"
    expect tab.count(css(".unpicked")) == 3 and tab.count(css(".part-cuffs.unpicked")) == 3
    expect tab.texts(css(".light-shop .level-mark")) == ["B", "Z"]
    tab.click("Exaggerate differences")
    expect tab.attribute(css(".light-shop .part-body"), "fill") == "lab(48 -22 -15)"
  })
}

test "the plot puts a lot on the right side of the target, to scale" with scenarios, test_tabs {
  play(() => {
    team = set_up()

    // This is 3.00 from the target, which is drawn as 60, so the tolerance is drawn as 20.
    body = add_lot(team.indigo, "B-1", :body, off_teal(home: Shift { l: -2, a: 1, b: 2 }))
    tab = team.colorist.open_tab(bench_link(team, [body]))
    expect tab.attribute(css(".light-home circle.limit"), "r") == "20"
    expect tab.attribute(css(".light-home circle.lot"), "cx") == "20"
    expect tab.attribute(css(".light-home circle.lot"), "cy") == "-40"
    expect tab.attribute(css(".light-home .level"), "y1") == "40"
    expect tab.count(css(".too-wide")) == 1 and tab.count(css(".light-home .too-wide")) == 1
  })
}

test "lots in the same place in a plot each have a label that can be read"
    with scenarios, test_tabs {
  play(() => {
    team = set_up()

    // The circle doesn't show L*, so the body and the cuffs are in one place.
    body = add_lot(team.indigo, "B-1", :body, off_teal(home: Shift { a: 0.5 }))
    cuffs = add_lot(team.indigo, "C-1", :cuffs, off_teal(home: Shift { a: 0.5, l: 0.3 }))
    tape = add_lot(team.madder, "Z-1", :zipper_tape, red_at_home(-0.4))
    tab = team.colorist.open_tab(bench_link(team, [body, cuffs, tape]))
    expect tab.texts(css(".light-home .moved .mark")) == ["B", "Cu"]
    expect tab.count(css(`.light-home .dot[cx="30"]`)) == 2
    for light in ["daylight", "shop", "home"] {
      discs = tab.bounding_boxes(css(".light-{light} circle.lot"))
      expect discs.size == 3
      for i, one in discs {
        expect discs[..i].all(other => (one.x - other.x).hypot(one.y - other.y) >= one.width)
      }
    }
  })
}

test "the bench finds the closest set, and never uses a withdrawn lot" with scenarios, test_tabs {
  play(() => {
    team = set_up()
    tab = team.colorist.open_tab("/styles/1/bench")
    tab.click("Find the closest set")
    expect tab.is_visible("No set of these lots passes. You need more lots.")

    _ = (add_matching_lots(team), add_lot(team.madder, "Z-2", :zipper_tape, red_at_home(0.45)))
    withdraw_lot(team.madder, add_lot(team.madder, "Z-3", :zipper_tape, red_at_home(0.2)))
    wait(15s)
    tab.click("Find the closest set")
    expect tab.is_checked("Zipper tape lot Z-2 from Madder Mill")
    expect verdict(tab)
      == ["This set passes", "The widest gap is zipper tape to target, at ΔE 0.45."]
  })
}

test "the bench completes a set around the lots that are picked" with scenarios, test_tabs {
  play(() => {
    team = set_up()
    _ = (add_matching_lots(team), add_lot(team.madder, "Z-2", :zipper_tape, red_at_home(0.45)))
    _ = add_lot(team.indigo, "B-2", :body, red_at_home(-0.8))
    _ = add_lot(team.indigo, "B-3", :body, red_at_home(-1))
    tab = team.colorist.open_tab("/styles/1/bench")
    tab.click("Body lot B-3 from Indigo Works")
    tab.click("Complete the set")
    expect tab.is_visible("No set with your picks passes.")
    tab.click("Body lot B-2 from Indigo Works")
    tab.click("Complete the set")
    expect tab.is_checked("Body lot B-2 from Indigo Works")
    expect tab.is_checked("Zipper tape lot Z-1 from Madder Mill")
    tab.click("Clear")
    expect not tab.is_checked("Body lot B-2 from Indigo Works")
  })
}
