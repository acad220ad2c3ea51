// Entering, correcting and withdrawing lots. spelling.tests has the rules for their numbers.
import test_tabs { css }
import server/scenarios { wait }
import ../share/color { Lab }
import ../share/samples { Shift, in_every_light, off_teal, red_at_home, teal }
import ./helpers/accounts { invited_dyer, signed_in }
import ./helpers/actions { add_lot, codes_seen_by, correct_readings, lot_as_seen, set_parts }
import ./helpers/books { k_1, m_1, madder_mill, set_up, set_up_choice }
import ./helpers/screens { type_lab, type_lot }
import ./main { play }

test "a dye house sees only its own lots, and the colorist and buyer see them all" with scenarios {
  play(() => {
    team = set_up()
    (colleague, _) = invited_dyer("Ivo", "H1")
    _ = (add_lot(team.indigo, "I-1", :body), add_lot(team.madder, "M-1", :cuffs))
    expect codes_seen_by(team.indigo) == ["I-1"] and codes_seen_by(colleague) == ["I-1"]
    expect codes_seen_by(team.madder) == ["M-1"]
    expect codes_seen_by(team.colorist) == ["I-1", "M-1"]
    expect codes_seen_by(team.buyer) == ["I-1", "M-1"]
  })
}

test "nobody but its own dye house can change a lot" with scenarios {
  play(() => {
    team = set_up()
    lot = lot_as_seen(team.indigo, add_lot(team.indigo, "I-1", :body, red_at_home(2)))
    correcting =
      Server.lots.correct(lot.id, Edit.of(lot.entry, Entry { ..lot.entry, readings: teal }))
    withdrawing = Server.lots.set_withdrawn(Seen.of(lot), true)
    expect team.madder.send(correcting) fails e and e.kind is :not_found
    expect team.madder.send(withdrawing) fails e and e.kind is :not_found
    for person in [copy team.buyer, copy team.colorist, signed_in("admin")] {
      expect add_lot(person, "X", :body) fails e and e.kind is :forbidden
      expect person.send(correcting) fails e and e.kind is :forbidden
      expect person.send(withdrawing) fails e and e.kind is :forbidden
    }

    correct_readings(team.indigo, lot.id, teal)
    expect lot_as_seen(team.colorist, lot.id).entry.readings == teal
    expect team.indigo.send(withdrawing) fails e and e.code == "changed_elsewhere"
  })
}

test "a lot has to be for a style that exists, and one of its parts" with scenarios {
  play(() => {
    dyer = set_up().indigo
    expect add_lot(dyer, "A-1", :collar) fails e and e.message.contains("doesn't need that part")
    entry = Entry { code: "A-1", part: :body, readings: teal }
    expect dyer.send(Server.lots.add(2, "H1", entry)) fails e and e.kind is :not_found
  })
}

// ## Through the page

test "a dyer sees how far off a lot is, before and after saving it" with scenarios, test_tabs {
  play(() => {
    tab = set_up().indigo.open_tab("/styles/1")
    type_lot(tab, "I-7", :cuffs)
    type_lab(tab, "Daylight", "45.3", "-25.4", "-10")
    type_lab(tab, "Shop light", "44", "-22", "-14")
    type_lab(tab, "Home light", "41.5", "-25.8", "-17")
    expect tab.texts(css(".against dd"))
      == ["0.50", "greener and lighter", "1.00", "bluer", "1.30", "redder"]
    tab.click("Save lot")
    expect tab.texts(css(".lots .amount")) == ["0.50", "1.00", "1.30"]
    expect tab.texts(css(".lots .over")) == ["1.30"]
    expect tab.attribute(css(".lots .over .gauge span"), "style")?.contains("width: 100%") == true
    expect tab.is_visible("Off target") and tab.is_visible("redder in home light")
    tab.click("Readings of Cuffs lot I-7")
    expect tab.texts(css(".lot-readings .lab-numbers"))[2] == "L* 41.50 a* -25.80 b* -17.00"
  })
}

test "a dyer corrects a lot, withdraws it and restores it" with scenarios, test_tabs {
  play(() => {
    team = set_up()
    _ = add_lot(team.indigo, "I-1", :body, red_at_home(2))
    tab = team.indigo.open_tab("/styles/1")
    tab.click("Change Body lot I-1")
    tab.click("Correct")
    tab.type("Home light a*", "-26.75")
    tab.click("Save lot")
    expect tab.texts(css(".lots .amount")) == ["0.00", "0.00", "0.25"]
    for (button, status) in [("Withdraw", "Withdrawn"), ("Restore", "On target")] {
      tab.click("Change Body lot I-1")
      tab.click(button)
      expect tab.texts(css(".lots .status")) == [status]
    }
  })
}

test "the colorist's table follows each house's new lots, with no way to change them"
    with scenarios, test_tabs {
  play(() => {
    team = set_up()
    (colorist, dyer) = (team.colorist.open_tab("/styles/1"), team.madder.open_tab("/styles/1"))
    expect colorist.is_visible("No dye house has entered a lot yet.")
    _ = add_lot(team.madder, "M-1", :cuffs, off_teal(shop: Shift { b: 0.7 }))
    _ = add_lot(team.indigo, "I-1", :body, off_teal(daylight: Shift { l: -0.2 }))
    wait(15s)
    expect colorist.texts(css(".lots strong")) == ["I-1", "M-1"]
    expect colorist.texts(css(".lots .amount")) == ["0.20", "0.00", "0.00", "0.00", "0.70", "0.00"]
    expect colorist.has_text(css("tbody tr", showing: "M-1"), "Madder Mill")
    expect not colorist.is_visible("Change Body lot I-1") and not colorist.is_visible("Enter a lot")
    expect dyer.texts(css(".lots strong")) == ["M-1"]
  })
}

test "a lot is saved once, whatever the network does" with scenarios, test_tabs {
  play(() => {
    dyer = set_up().indigo
    tab = dyer.open_tab("/styles/1")
    type_lot(tab, "I-7", :cuffs)
    tab.set_network(each(:lost_request(1), :lost_reply(1), :repeat(5s)))
    tab.click("Save lot")
    wait(45s)
    expect codes_seen_by(dyer) == ["I-7"] and not tab.is_visible("Save lot")
  })
}

test "a dyer pastes all nine readings at once" with scenarios, test_tabs {
  play(() => {
    dyer = set_up().indigo
    tab = dyer.open_tab("/styles/1")
    tab.click("Enter a lot")
    tab.type("Lot number", "I-7")
    tab.paste("Daylight L*", "45 -25 -10")
    expect tab.is_visible("That wasn't nine readings. Copy just the numbers, in the order above.")
    tab.paste("Shop light a*", "45\t-25\t-10\n44\t-22\t-13\n42\t-26.5\t-17")
    tab.click("Save lot")
    expect lot_as_seen(dyer, "H1-1").entry.readings == red_at_home(0.5)
  })
}

test "a lot says so when the buyer has dropped its part" with scenarios, test_tabs {
  play(() => {
    team = set_up()
    _ = (add_lot(team.indigo, "I-1", :body), add_lot(team.indigo, "I-2", :cuffs))
    buyer = team.buyer.open_tab("/styles/1/edit")
    buyer.click("Cuffs")
    buyer.click("Save")
    expect team.indigo.open_tab("/styles/1").texts(css(".lots .status"))
      == ["On target", "Part dropped"]
  })
}

test "a lot whose part was dropped can only be corrected to a part that's needed"
    with scenarios, test_tabs {
  play(() => {
    team = set_up_choice()
    set_parts(team, [:body, :cuffs])
    tab = team.indigo.open_tab("/styles/1")
    tab.click("Change Collar lot K-1")
    tab.click("Correct")
    tab.type("Daylight L*", "45.20")
    tab.click("Save lot")
    expect tab.is_visible("This style doesn't need that part. Choose another.")
    tab.type("For part", "cuffs")
    tab.click("Save lot")
    expect lot_as_seen(team.indigo, k_1).entry.part == :cuffs
    expect tab.texts(css(".lots tbody tr:last-child :is(strong, .amount, .status)"))
      == ["K-1", "0.20", "0.30", "0.30", "On target"]
  })
}

test "two people's corrections of one lot are merged, after a warning" with scenarios, test_tabs {
  // The page stops the first Save if it has heard of the other correction, and else the server
  // does.
  (delay, warning) = each(
    (5s, "That wasn't saved, because this has changed since you opened it."),
    (0s, "That didn't go through, because this has changed since you saw it."),
  )
  play(() => {
    (team, (colleague, _)) = (set_up_choice(), invited_dyer("Mia", madder_mill))
    tab = team.madder.open_tab("/styles/1")
    tab.click("Change Cuffs lot M-1")
    tab.click("Correct")
    tab.type("Daylight a*", "-25.90")
    correct_readings(colleague, m_1, in_every_light(45))
    wait(delay)
    tab.click("Save lot")
    expect tab.is_visible("{warning} Please check it and try again.")
    expect lot_as_seen(colleague, m_1).entry.readings == in_every_light(45)

    tab.click("Save lot")
    expect lot_as_seen(colleague, m_1).entry.readings
      == Readings { ..in_every_light(45), daylight: Lab { l: 45, a: -25.9, b: -10 } }
  })
}
