// A book whose lots clash, for the scenes about re-dyes and picks.
import calls { Edit }
import server/scenarios { TestClient }
import ../share/color { Readings }
import ../share/samples { flat_standard, in_every_light }
import ../share/standard { Part }
import ./decisions
import ./lots { add_lot }
import ./redyes { Question, ShownRedye }
import ./sets { picks_of }
import ./state { Note }
import ./styles { Details }
import ./team { Team, cardigan, set_up }

pub const indigo_works = "H1"
pub const madder_mill = "H2"

// The ids of Indigo Works' body A-1 and collar K-1, and of Madder Mill's cuffs M-1.
pub const a_1 = "H1-1"
pub const k_1 = "H1-2"
pub const m_1 = "H2-1"

// M-1 is 1.40 from the usual A-1.
pub fn set_up_clash(body: Readings = in_every_light(45.8), has_collar: Bool = true) -> Team {
  team = set_up()
  details = Details { ..cardigan, standard: flat_standard }
  _ = team.buyer.send(Server.styles.update(1, Edit.of(cardigan, details)))
  _ = add_lot(team.indigo, "A-1", :body, body)
  if has_collar {
    _ = add_lot(team.indigo, "K-1", :collar, in_every_light(45.3))
  }

  _ = add_lot(team.madder, "M-1", :cuffs, in_every_light(44.4))
  team
}

// The ids of Madder Mill's cuffs M-2 and M-3, and of Indigo Works' body A-2.
pub const m_2 = "H2-2"
pub const m_3 = "H2-3"
pub const a_2 = "H1-3"

// The same book once it has lots that match. A-2 is the newest.
pub fn set_up_choice() -> Team {
  team = set_up_clash()
  _ = add_lot(team.madder, "M-2", :cuffs, in_every_light(45.25))
  _ = add_lot(team.madder, "M-3", :cuffs, in_every_light(45.2))
  _ = add_lot(team.indigo, "A-2", :body, in_every_light(45.1))
  team
}

pub fn question_for(team: Team, part: Part = :cuffs, kept: [Text] = [a_1, k_1]) -> Question {
  standard = team.colorist.send(Server.styles.one(1)).details.standard
  Question { part, standard, kept: picks_of(team, kept) }
}

// With no other arguments, this makes the usual request, whose aim is L* 45.25, give or take 0.40.
pub fn ask_for_redye(
  team: Team,
  house_id: Str = madder_mill,
  part: Part = :cuffs,
  kept: [Text] = [a_1, k_1],
  note: Note = "By Friday",
) -> Int {
  team.colorist.send(Server.redyes.ask(1, question_for(team, part, kept), house_id, note))
}

// Returns the set's number.
pub fn send_lots(team: Team, lot_ids: [Text]) -> Int {
  question = question_for(team, kept: lot_ids)
  team.colorist.send(Server.sets.send(1, question.standard, question.kept))
}

pub fn approve_lots(team: Team, lot_ids: [Text]) {
  team.buyer.send(Server.decisions.approve(1, send_lots(team, lot_ids)))
}

pub fn redyes_seen_by(person: TestClient) -> List<ShownRedye> {
  person.send(Server.redyes.of_style(1))
}
