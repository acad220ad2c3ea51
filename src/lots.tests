import server/scenarios { TestClient }
import ../share/samples { red_at_home, teal }
import ./account { signed_in }
import ./main { play }
import ./people { Job, id_of, invited_dyer }
import ./team { set_up }

// Adds a lot to style 1, and returns its id.
pub fn add_lot(dyer: TestClient, code: Label, part: Part, readings: Readings = teal) -> Text {
  dyer.send(Server.lots.add(1, Entry { code, part, readings }))
}

pub fn lot_as_seen(person: TestClient, id: Str) -> Lot {
  copy (person.send(Server.lots.of_style(1)).first_where(it => it.id == id)
    else panic("not listed"))
}

pub fn correct_readings(dyer: TestClient, id: Str, readings: Readings) {
  entry = lot_as_seen(dyer, id).entry
  _ = dyer.send(Server.lots.correct(id, Edit.of(entry, Entry { ..entry, readings })))
}

pub fn withdraw_lot(dyer: TestClient, id: Str) {
  dyer.send(Server.lots.set_withdrawn(Seen.of(lot_as_seen(dyer, id)), true))
}

fn codes_seen_by(person: TestClient) -> List<Text> {
  person.send(Server.lots.of_style(1)).map(lot => Text(lot.entry.code)).sorted()
}

test "a dye house sees only its own lots, and the colorist and buyer see them all" with scenarios {
  play(() => {
    team = set_up()
    (colleague, _) = invited_dyer("Ivo", "H1")
    _ = (add_lot(team.indigo, "I-1", :body), add_lot(team.madder, "M-1", :cuffs))
    expect codes_seen_by(team.indigo) == ["I-1"] and codes_seen_by(colleague) == ["I-1"]
    expect codes_seen_by(team.madder) == ["M-1"]
    expect codes_seen_by(team.colorist) == ["I-1", "M-1"]
    expect codes_seen_by(team.buyer) == ["I-1", "M-1"]
  })
}

test "a dyer who moves to another house leaves their lots behind" with scenarios {
  play(() => {
    (team, admin) = (set_up(), signed_in("admin"))
    _ = (add_lot(team.indigo, "I-1", :body), add_lot(team.madder, "M-1", :cuffs))
    move = Edit.of(Job { role: :dyer, house_id: "H1" }, Job { role: :dyer, house_id: "H2" })
    _ = admin.send(Server.people.set_job(id_of(admin, "Ines"), move))
    expect codes_seen_by(team.indigo) == ["M-1"]
  })
}

test "nobody but its own dye house can change a lot" with scenarios {
  play(() => {
    team = set_up()
    lot = lot_as_seen(team.indigo, add_lot(team.indigo, "I-1", :body, red_at_home(2)))
    correcting =
      Server.lots.correct(lot.id, Edit.of(lot.entry, Entry { ..lot.entry, readings: teal }))
    withdrawing = Server.lots.set_withdrawn(Seen.of(lot), true)
    expect team.madder.send(correcting) fails e and e.kind is :not_found
    expect team.madder.send(withdrawing) fails e and e.kind is :not_found
    for person in [copy team.buyer, copy team.colorist, signed_in("admin")] {
      expect add_lot(person, "X", :body) fails e and e.kind is :forbidden
      expect person.send(correcting) fails e and e.kind is :forbidden
      expect person.send(withdrawing) fails e and e.kind is :forbidden
    }

    correct_readings(team.indigo, lot.id, teal)
    expect lot_as_seen(team.colorist, lot.id).entry.readings == teal
    expect team.indigo.send(withdrawing) fails e and e.code == "changed_elsewhere"
  })
}

test "a house can't enter a lot twice for one part, but others can use its number" with scenarios {
  play(() => {
    team = set_up()
    id = add_lot(team.indigo, "A-1", :body)
    _ = (add_lot(team.indigo, "A-1", :cuffs), add_lot(team.madder, "A-1", :body))
    expect add_lot(team.indigo, " a-1 ", :body) fails e
      and e.message.ends_with("Correct it instead.")
    withdraw_lot(team.indigo, id)
    expect add_lot(team.indigo, "A-1", :body) fails e and e.message.ends_with("Restore it instead.")
  })
}

test "a lot has to be for a style that exists, and one of its parts" with scenarios {
  play(() => {
    dyer = set_up().indigo
    expect add_lot(dyer, "A-1", :collar) fails e and e.message.contains("doesn't need that part")
    entry = Entry { code: "A-1", part: :body, readings: teal }
    expect dyer.send(Server.lots.add(2, entry)) fails e and e.kind is :not_found
  })
}
