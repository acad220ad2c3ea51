// Sending a set, and when one is out of date.
import server/scenarios
import ../share/samples { red_at_home, teal, teal_standard }
import ./helpers/accounts { signed_in }
import ./helpers/actions { correct_readings, picks_of, send_set, set_tolerance, withdraw_lot }
import ./helpers/books { Team, add_matching_lots, cardigan, set_up }
import ./lots
import ./main { play }
import ./styles

fn refusal_of(team: Team, picks: List<Pick>, wanted: Standard = teal_standard) -> Text {
  _ = team.colorist.send(Server.sets.send(1, wanted, picks)) catch e { return e.message }
  "It was sent."
}

test "only a colorist sends a set, and no dyer can see it" with scenarios {
  play(() => {
    team = set_up()
    sending = Server.sets.send(1, teal_standard, picks_of(team, add_matching_lots(team)), "Run 1")
    for person in [copy team.buyer, copy team.indigo, signed_in("admin")] {
      expect person.send(sending) fails e and e.kind is :forbidden
    }

    expect team.colorist.send(sending) == 1
    sent = team.buyer.send(Server.sets.one(1, 1))
    expect sent.names.houses == ["Indigo Works", "Indigo Works", "Madder Mill"]
    expect sent.sent.name == "Cole" and sent.sent.note == "Run 1" and sent.change is none
    expect team.indigo.send(Server.sets.of_style(1)) fails e and e.kind is :forbidden
    expect team.indigo.send(Server.sets.one(1, each(1, 2))) fails e and e.kind is :forbidden
    expect team.colorist.send(sending) fails e
      and e.message.ends_with("already been sent, as set 1.")
  })
}

test "a set can't be sent with a part missing, or with lots that clash" with scenarios {
  play(() => {
    team = set_up()
    ids = add_matching_lots(team)
    expect refusal_of(team, picks_of(team, ids[..2])) == "Pick one lot for each part."
    correct_readings(team.madder, ids[2], red_at_home(-0.71))
    expect refusal_of(team, picks_of(team, ids))
      .starts_with("These lots aren't all within tolerance")
    correct_readings(team.madder, ids[2], red_at_home(-0.7))
    expect refusal_of(team, picks_of(team, ids)) == "It was sent."
  })
}

test "a colorist can't get a set through by making up its numbers or its lots" with scenarios {
  play(() => {
    team = set_up()
    picks = picks_of(team, add_matching_lots(team))
    _ = team.buyer.send(Server.styles.add(cardigan))
    entry = lots.Entry { code: "B-1", part: :body, readings: picks[0].readings }
    other_styles = team.indigo.send(Server.lots.add(2, "H1", entry))
    for (forged, reason) in [
      (Pick { ..picks[0], readings: teal }, "Body lot B-1 has been corrected."),
      (Pick { ..picks[1], part: :body }, "Body lot C-1 has been corrected."),
      (Pick { ..picks[0], lot_id: "H9-9" }, "Body lot B-1 isn't in the book."),
      (Pick { ..picks[0], lot_id: other_styles }, "Body lot B-1 is for another style."),
    ] {
      expect refusal_of(team, [copy forged, copy picks[1], copy picks[2]]).starts_with(reason)
    }

    looser = Standard { ..teal_standard, tolerance: 5 }
    expect refusal_of(team, picks, wanted: looser)
      .starts_with("The buyer has changed the standard.")
  })
}

test "a waiting set says what has changed since it was sent" with scenarios {
  play(() => {
    team = set_up()
    ids = add_matching_lots(team)
    _ = send_set(team, ids)
    withdraw_lot(team.madder, ids[2])
    expect team.buyer.send(Server.sets.one(1, 1)).change
      == "Zipper tape lot Z-1 has been withdrawn."
    correct_readings(team.indigo, ids[1], teal)
    expect team.buyer.send(Server.sets.one(1, 1)).change == "Cuffs lot C-1 has been corrected."
    set_tolerance(team, 0.9)
    expect team.buyer.send(Server.sets.one(1, 1)).change == "The buyer has changed the standard."
  })
}
