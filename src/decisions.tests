// Approving, declining and taking back a set, and what an approval locks.
import calls { Edit }
import test_tabs { css, wait }
import server/scenarios
import ../share/samples { Shift, off_teal, red_at_home, teal }
import ./helpers/accounts { invited, signed_in }
import ./helpers/actions {
  add_lot, approve_set, correct_readings, lot_as_seen, outcome_of, send_set, set_tolerance,
  withdraw_lot,
}
import ./helpers/books { a_2, add_matching_lots, cardigan, k_1, m_2, set_up, set_up_choice }
import ./lots
import ./main { play }
import ./sets
import ./styles { Details }

test "only the style's own buyer decides, and only a colorist takes a set back" with scenarios {
  play(() => {
    (team, (other_buyer, _)) = (set_up(), invited("Bob", :buyer))
    _ = send_set(team, add_matching_lots(team))
    for person in [copy other_buyer, copy team.colorist, copy team.indigo, signed_in("admin")] {
      expect person.send(Server.decisions.approve(1, 1)) fails e and e.kind is :forbidden
      expect person.send(Server.decisions.decline(1, 1, "No.")) fails e and e.kind is :forbidden
    }

    for person in [copy team.buyer, copy team.indigo, signed_in("admin")] {
      expect person.send(Server.decisions.take_back(1, 1)) fails e and e.kind is :forbidden
    }

    expect outcome_of(team, 1) is none
  })
}

test "approving a set locks its lots and the standard, and nothing else" with scenarios {
  play(() => {
    team = set_up()
    (ids, spare) = (add_matching_lots(team), add_lot(team.indigo, "B-2", :body))
    approve_set(team, ids)
    for (dyer, id) in [
      (copy team.indigo, copy ids[0]),
      (copy team.indigo, copy ids[1]),
      (copy team.madder, copy ids[2]),
    ] {
      expect lot_as_seen(dyer, id).is_locked
      expect correct_readings(dyer, id, teal) fails e and e.message.contains("is locked")
      expect withdraw_lot(dyer, id) fails e and e.message.contains("is locked")
    }

    expect set_tolerance(team, each(0.5, 2)) fails e and e.message.contains("is locked")
    correct_readings(team.indigo, spare, red_at_home(0.2))
    _ = team.buyer.send(Server.styles.update(1, Edit.of(cardigan, Details {
      ..cardigan,
      name: "Dock",
    })))
  })
}

test "a locked lot can be approved again, in another set" with scenarios {
  play(() => {
    team = set_up()
    var ids = add_matching_lots(team)
    approve_set(team, ids)
    expect send_set(team, ids) fails e and e.message.contains("already been sent")
    ids[0] = add_lot(team.indigo, "B-2", :body)
    approve_set(team, ids)
    expect outcome_of(team, 2) == :approved and lot_as_seen(team.indigo, ids[0]).is_locked
  })
}

test "a set can't be approved once anything in it has changed, even for the better" with scenarios {
  play(() => {
    team = set_up()
    ids = add_matching_lots(team)
    _ = send_set(team, ids)
    match each(1, 2, 3) {
      1 => correct_readings(team.madder, ids[2], teal)
      2 => withdraw_lot(team.indigo, ids[0])
      else => set_tolerance(team, 2)
    }

    expect team.buyer.send(Server.decisions.approve(1, 1)) fails e
      and e.message.ends_with("The colorist has to send the set again.")
    expect not team.colorist.send(Server.lots.of_style(1)).any(lot => lot.is_locked)
  })
}

test "a set can be approved once the change to it has been undone" with scenarios {
  play(() => {
    team = set_up()
    ids = add_matching_lots(team)
    _ = send_set(team, ids)
    correct_readings(team.madder, ids[2], teal)
    expect team.buyer.send(Server.sets.one(1, 1)).change is not none
    correct_readings(team.madder, ids[2], red_at_home(-0.4))
    team.buyer.send(Server.decisions.approve(1, 1))
    expect outcome_of(team, 1) == :approved
  })
}

test "a decision is final, and only an approval locks anything" with scenarios {
  play(() => {
    team = set_up()
    ids = add_matching_lots(team)
    expect team.buyer.send(Server.decisions.decline(1, send_set(team, ids), " ")) fails e
      and e.message == "Tell the colorist why."
    team.buyer.send(Server.decisions.decline(1, 1, "The tape looks flat."))
    team.colorist.send(Server.decisions.take_back(1, send_set(team, ids)))
    expect not lot_as_seen(team.indigo, ids[0]).is_locked
    approve_set(team, ids)

    for (number, word) in [(1, "declined"), (2, "taken back"), (3, "approved")] {
      refusal = "This set has already been {word}."
      expect team.buyer.send(Server.decisions.approve(1, number)) fails e and e.message == refusal
      expect team.buyer.send(Server.decisions.decline(1, number, "No.")) fails e
        and e.message == refusal
      expect team.colorist.send(Server.decisions.take_back(1, number)) fails e
        and e.message == refusal
    }
  })
}

// ## Through the page

test "the buyer reads every distance and reading of a set, and approves it"
    with scenarios, test_tabs {
  play(() => {
    team = set_up()
    ids = add_matching_lots(team)
    correct_readings(team.indigo, ids[1], off_teal(daylight: Shift { l: 0.2 }, shop: Shift {
      b: -0.6,
    }))

    _ = send_set(team, ids)
    tab = team.buyer.open_tab("/styles/1")
    expect tab.texts(css(".sets .amount")) == ["0.70"] and tab.is_visible("B-1, C-1, Z-1")
    tab.click("Set 1")
    expect tab.texts(css(".distances tbody td")).chunks(5).map(cells => cells.join(" | ")) == [
      "Body to target | 0.00 | 0.00 | 0.30 | redder in home light",
      "Cuffs to target | 0.20 | 0.60 | 0.00 | bluer in shop light",
      "Zipper tape to target | 0.00 | 0.00 | 0.40 | greener in home light",
      "Cuffs to body | 0.20 | 0.60 | 0.30 | bluer in shop light",
      "Zipper tape to body | 0.00 | 0.00 | 0.70 | greener in home light",
      "Zipper tape to cuffs | 0.20 | 0.60 | 0.40 | yellower in shop light",
    ]
    expect tab.texts(css(".summary dd"))[..2] == ["ΔE 0.70 of 1.00 allowed", "Zipper tape to body"]
    expect tab.texts(css(".readings-table .number"))[6..9]
      == ["45.20, -25.00, -10.00", "44.00, -22.00, -13.60", "42.00, -27.00, -17.00"]
    expect tab.texts(css(".readings-table small")).last() == "Madder Mill"

    tab.click("Approve…")
    tab.type("Note", "Go ahead.")
    tab.click("Approve and lock")
    expect tab.texts(css("h1")) == ["Set 1 Approved"] and tab.is_visible("“Go ahead.”")
    expect not tab.is_visible("Decline…") and not tab.is_visible("Approve and lock")
  })
}

test "an approval's dialog says what it locks, limits its note, and forgets it on Escape"
    with scenarios, test_tabs {
  play(() => {
    team = set_up_choice()
    tab = team.buyer.open_tab("/styles/1/sets/{send_set(team, [a_2, k_1, m_2])}")
    tab.click("Approve…")
    expect tab.texts(css("dialog h2, dialog > p"))
      == ["Approve set 1?", "This locks its 3 lots and the style's standard. It can't be undone."]
    tab.type("Note", "n".repeat(501))
    tab.click("Approve and lock")
    expect tab.is_visible("Keep the note to 500 characters.")
    tab.press_in("Note", "escape")
    expect tab.count(css("dialog")) == 0 and outcome_of(team, 1) is none

    tab.click("Approve…")
    expect tab.value("Note") == ""
    tab.type("Note", "n".repeat(500))
    tab.click("Approve and lock")
    expect outcome_of(team, 1) == :approved
  })
}

test "the colorist sees why a set was declined, and takes another back" with scenarios, test_tabs {
  play(() => {
    team = set_up()
    ids = add_matching_lots(team)
    buyer = team.buyer.open_tab("/styles/1/sets/{send_set(team, ids)}")
    expect not buyer.is_visible("Take back…")
    buyer.click("Decline…")
    buyer.type("Tell the colorist why", "The tape looks flat.")
    buyer.click("Decline set")

    colorist = team.colorist.open_tab("/styles/1/sets/1")
    expect colorist.is_visible("Declined by") and colorist.is_visible("“The tape looks flat.”")
    colorist.visit("/styles/1/sets/{send_set(team, ids)}")
    expect not colorist.is_visible("Approve…")
    colorist.click("Take back…")
    colorist.click("Take it back")
    colorist.click("Harbor cardigan, Teal")
    expect colorist.texts(css(".sets .badge")) == ["Taken back", "Declined"]
  })
}

test "a stray click outside the dialog doesn't lose the buyer's reason" with scenarios, test_tabs {
  play(() => {
    team = set_up()
    tab = team.buyer.open_tab("/styles/1/sets/{send_set(team, add_matching_lots(team))}")
    tab.click("Decline…")
    tab.type("Tell the colorist why", "The tape looks flat.")
    tab.point_at(css("dialog"), -50.0, -50.0)
    tab.pointer_down()
    tab.pointer_up()
    expect tab.is_visible("Decline set")
    expect tab.value("Tell the colorist why") == "The tape looks flat."
    tab.press_in("Tell the colorist why", "escape")
    expect not tab.is_visible("Decline set")
  })
}

test "an approval that's overtaken by a correction is refused, and says why"
    with scenarios, test_tabs {
  play(() => {
    team = set_up()
    ids = add_matching_lots(team)
    tab = team.buyer.open_tab("/styles/1/sets/{send_set(team, ids)}")
    tab.click("Approve…")
    tab.set_network(:late_request(2s))
    tab.click("Approve and lock")
    correct_readings(team.madder, ids[2], red_at_home(-3))
    tab.set_network(:ok)
    wait(15s)
    expect tab.is_visible(
      "Zipper tape lot Z-1 has been corrected. The colorist has to send the set again."
    )
    tab.click("Cancel")
    expect tab.texts(css("h1")) == ["Set 1 Out of date"] and not tab.is_visible("Approve…")
  })
}

test "a dyer who is correcting a lot as it's approved is told that it's locked"
    with scenarios, test_tabs {
  play(() => {
    team = set_up()
    ids = add_matching_lots(team)
    tab = team.madder.open_tab("/styles/1")
    tab.click("Change Zipper tape lot Z-1")
    tab.click("Correct")
    tab.type("Home light a*", "-20")
    approve_set(team, ids)
    tab.click("Save lot")
    expect tab.is_visible("This lot is locked, since it's in an approved set.")
    tab.click("Cancel")
    wait(15s)
    expect tab.texts(css(".lots .status")) == ["Approved"]
    expect tab.texts(css(".lots .amount")) == ["0.00", "0.00", "0.40"]
    expect not tab.is_visible("Change Zipper tape lot Z-1")
  })
}

test "a buyer who is editing a style as it locks can still rename it" with scenarios, test_tabs {
  play(() => {
    team = set_up()
    tab = team.buyer.open_tab("/styles/1/edit")
    tab.type("Style", "Dock cardigan")
    tab.type("Tolerance", "3")
    approve_set(team, add_matching_lots(team))
    wait(15s)
    expect tab.is_visible("The standard is locked, since a set has been approved against it.")
    tab.click("Save")
    expect tab.texts(css("h1")) == ["Dock cardigan"] and tab.is_visible("ΔE 1.00")
    expect tab.is_visible("Locked by an approved set")
  })
}

test "a declined set still shows the numbers that it was judged on" with scenarios, test_tabs {
  play(() => {
    team = set_up()
    ids = add_matching_lots(team)
    team.buyer.send(Server.decisions.decline(1, send_set(team, ids), "No."))
    set_tolerance(team, 0.2)
    correct_readings(team.madder, ids[2], red_at_home(-5))
    tab = team.buyer.open_tab("/styles/1/sets/1")
    expect tab.is_visible("ΔE 0.70 of 1.00 allowed") and tab.count(css(".over")) == 0
  })
}
