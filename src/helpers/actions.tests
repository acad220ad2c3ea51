// What people do to style 1 without the page, and what they can read back.
import calls { Edit, Seen }
import server/scenarios { TestClient }
import ../../share/color { Readings }
import ../../share/matching { Pick }
import ../../share/samples { teal }
import ../../share/standard { Part, Parts, Standard, Tolerance }
import ../account
import ../decisions
import ../houses
import ../lots { Entry, Lot }
import ../redyes { Question, ShownRedye }
import ../sets
import ../state { Label, Note, Outcome }
import ../styles { Details }
import ./accounts { id_of, signed_in }
import ./books { Team, a_1, k_1, madder_mill }

pub fn label(text: Str) -> Label {
  Label.of(Text(text)) else panic("it's short, and isn't blank")
}

// ## Styles and dye houses

fn standard_of(team: Team) -> Standard { team.colorist.send(Server.styles.one(1)).details.standard }

pub fn set_tolerance(team: Team, tolerance: Tolerance) {
  seen = team.buyer.send(Server.styles.one(1)).details
  changed = Details { ..seen, standard: Standard { ..seen.standard, tolerance } }
  _ = team.buyer.send(Server.styles.update(1, Edit.of(seen, changed)))
}

pub fn set_parts(team: Team, parts: Parts) {
  seen = team.buyer.send(Server.styles.one(1)).details
  changed = Details { ..seen, standard: Standard { ..seen.standard, parts } }
  _ = team.buyer.send(Server.styles.update(1, Edit.of(seen, changed)))
}

pub fn rename_style(team: Team, name: Label, color_name: Label) {
  seen = team.buyer.send(Server.styles.one(1)).details
  _ = team.buyer.send(Server.styles.update(1, Edit.of(seen, Details { ..seen, name, color_name })))
}

pub fn hand_style_to(name: Str) {
  admin = signed_in("admin")
  admin.send(Server.styles.hand_over(1, id_of(admin, name)))
}

pub fn rename_house(id: Str, from: Label, to: Label) {
  _ = signed_in("admin").send(Server.houses.rename(id, Edit.of(from, to)))
}

// ## Lots

// Adds a lot to style 1 for the dyer's own house, and returns its id.
pub fn add_lot(dyer: TestClient, code: Label, part: Part, readings: Readings = teal) -> Text {
  house_id = dyer.send(Server.account.me()).house_id else "H1"  // for a test of a refusal
  dyer.send(Server.lots.add(1, house_id, Entry { code, part, readings }))
}

pub fn lot_as_seen(person: TestClient, id: Str) -> Lot {
  copy (person.send(Server.lots.of_style(1)).first_where(it => it.id == id)
    else panic("not listed"))
}

pub fn codes_seen_by(person: TestClient) -> List<Text> {
  person.send(Server.lots.of_style(1)).map(lot => Text(lot.entry.code)).sorted()
}

pub fn correct_readings(dyer: TestClient, id: Str, readings: Readings) {
  entry = lot_as_seen(dyer, id).entry
  _ = dyer.send(Server.lots.correct(id, Edit.of(entry, Entry { ..entry, readings })))
}

pub fn withdraw_lot(dyer: TestClient, id: Str) {
  dyer.send(Server.lots.set_withdrawn(Seen.of(lot_as_seen(dyer, id)), true))
}

// ## Sets

pub fn picks_of(team: Team, lot_ids: [Text]) -> List<Pick> {
  lot_ids.map(id => {
    entry = lot_as_seen(team.colorist, id).entry
    Pick { part: entry.part, lot_id: id, code: entry.code, readings: entry.readings }
  })
}

// Returns the set's number.
pub fn send_set(team: Team, lot_ids: [Text]) -> Int {
  team.colorist.send(Server.sets.send(1, standard_of(team), picks_of(team, lot_ids)))
}

pub fn approve_set(team: Team, lot_ids: [Text]) {
  team.buyer.send(Server.decisions.approve(1, send_set(team, lot_ids)))
}

pub fn outcome_of(team: Team, number: Int) -> Outcome? {
  team.buyer.send(Server.sets.one(1, number)).decision?.outcome
}

// ## Re-dyes

pub fn question_for(team: Team, part: Part = :cuffs, kept: [Text] = [a_1, k_1]) -> Question {
  Question { part, standard: standard_of(team), kept: picks_of(team, kept) }
}

// With no other arguments, this makes the usual request, whose aim is L* 45.25, give or take 0.40.
pub fn ask_for_redye(
  team: Team,
  house_id: Str = madder_mill,
  part: Part = :cuffs,
  kept: [Text] = [a_1, k_1],
  note: Note = "By Friday",
) -> Int {
  team.colorist.send(Server.redyes.ask(1, question_for(team, part, kept), house_id, note))
}

pub fn redyes_seen_by(person: TestClient) -> List<ShownRedye> {
  person.send(Server.redyes.of_style(1))
}
