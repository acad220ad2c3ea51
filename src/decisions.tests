import calls { Edit }
import server/scenarios
import ../share/samples { red_at_home, teal }
import ./account { signed_in }
import ./lots { add_lot, correct_readings, lot_as_seen, withdraw_lot }
import ./main { play }
import ./people { invited }
import ./sets { add_matching_lots, send_set, set_tolerance }
import ./styles { Details }
import ./team { Team, cardigan, set_up }

pub fn outcome_of(team: Team, number: Int) -> Outcome? {
  team.buyer.send(Server.sets.one(1, number)).decision?.outcome
}

test "only the style's own buyer decides, and only a colorist takes a set back" with scenarios {
  play(() => {
    (team, (other_buyer, _)) = (set_up(), invited("Bob", :buyer))
    _ = send_set(team, add_matching_lots(team))
    for person in [copy other_buyer, copy team.colorist, copy team.indigo, signed_in("admin")] {
      expect person.send(Server.decisions.approve(1, 1)) fails e and e.kind is :forbidden
      expect person.send(Server.decisions.decline(1, 1, "No.")) fails e and e.kind is :forbidden
    }

    for person in [copy team.buyer, copy team.indigo, signed_in("admin")] {
      expect person.send(Server.decisions.take_back(1, 1)) fails e and e.kind is :forbidden
    }

    expect outcome_of(team, 1) is none
  })
}

test "approving a set locks its lots and the standard, and nothing else" with scenarios {
  play(() => {
    team = set_up()
    (ids, spare) = (add_matching_lots(team), add_lot(team.indigo, "B-2", :body))
    team.buyer.send(Server.decisions.approve(1, send_set(team, ids)))
    for (dyer, id) in [
      (copy team.indigo, copy ids[0]),
      (copy team.indigo, copy ids[1]),
      (copy team.madder, copy ids[2]),
    ] {
      expect lot_as_seen(dyer, id).is_locked
      expect correct_readings(dyer, id, teal) fails e and e.message.contains("is locked")
      expect withdraw_lot(dyer, id) fails e and e.message.contains("is locked")
    }

    expect set_tolerance(team, each(0.5, 2)) fails e and e.message.contains("is locked")
    correct_readings(team.indigo, spare, red_at_home(0.2))
    _ = team.buyer.send(Server.styles.update(1, Edit.of(cardigan, Details {
      ..cardigan,
      name: "Dock",
    })))
  })
}

test "a locked lot can be approved again, in another set" with scenarios {
  play(() => {
    team = set_up()
    var ids = add_matching_lots(team)
    team.buyer.send(Server.decisions.approve(1, send_set(team, ids)))
    expect send_set(team, ids) fails e and e.message.contains("already been sent")
    ids[0] = add_lot(team.indigo, "B-2", :body)
    team.buyer.send(Server.decisions.approve(1, send_set(team, ids)))
    expect outcome_of(team, 2) == :approved and lot_as_seen(team.indigo, ids[0]).is_locked
  })
}

test "a set can't be approved once anything in it has changed, even for the better" with scenarios {
  play(() => {
    team = set_up()
    ids = add_matching_lots(team)
    _ = send_set(team, ids)
    match each(1, 2, 3) {
      1 => correct_readings(team.madder, ids[2], teal)
      2 => withdraw_lot(team.indigo, ids[0])
      else => set_tolerance(team, 2)
    }

    expect team.buyer.send(Server.decisions.approve(1, 1)) fails e
      and e.message.ends_with("The colorist has to send the set again.")
    expect not team.colorist.send(Server.lots.of_style(1)).any(lot => lot.is_locked)
  })
}

test "a decision is final, and only an approval locks anything" with scenarios {
  play(() => {
    team = set_up()
    ids = add_matching_lots(team)
    expect team.buyer.send(Server.decisions.decline(1, send_set(team, ids), " ")) fails e
      and e.message == "Tell the colorist why."
    team.buyer.send(Server.decisions.decline(1, 1, "The tape looks flat."))
    team.colorist.send(Server.decisions.take_back(1, send_set(team, ids)))
    expect not lot_as_seen(team.indigo, ids[0]).is_locked
    team.buyer.send(Server.decisions.approve(1, send_set(team, ids)))

    for (number, word) in [(1, "declined"), (2, "taken back"), (3, "approved")] {
      refusal = "This set has already been {word}."
      expect team.buyer.send(Server.decisions.approve(1, number)) fails e and e.message == refusal
      expect team.buyer.send(Server.decisions.decline(1, number, "No.")) fails e
        and e.message == refusal
      expect team.colorist.send(Server.decisions.take_back(1, number)) fails e
        and e.message == refusal
    }
  })
}
