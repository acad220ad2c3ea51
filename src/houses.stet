// The dye houses, which an admin adds. people.stet says who works for each.
import calls { Edit }
import server/backend { Staff }
import ./spelling
import ./state { Label, State }

pub type HouseName = state.Label
pub data House { key id: Text, name: HouseName }

pub fn name_of(db: State, house_id: Str) -> Text { db.houses.get(house_id) else "" }

export query list(_: Staff, db: State) -> List<House> { by_name(db) }

pub fn by_name(db: State) -> List<House> {
  db.houses.all()
    .map(row => House { id: row.key(), name: row.value() })
    .sorted_by(it => it.name[..])
}

export mutation add(_: Staff, edit db: State, name: HouseName) -> Text {
  id = "H{db.houses.size() + 1}"
  check_name(db, id, name, field: "name")
  db.houses.insert(id, name)
  id
}

export mutation rename(_: Staff, edit db: State, id: Text, change: Edit<HouseName>) -> HouseName {
  saved = db.houses.get(id) else fail calls.not_found("There's no such dye house.")
  name = change.over(saved)

  // An earlier release may have saved a name that would now be refused.
  if name != saved { check_name(db, id, name) }
  db.houses.put(id, name)
  name
}

fn check_name(db: State, id: Str, name: Label, field: Str? = none) {
  if spelling.flaw(name) is some(why) { fail calls.invalid(why, field: field) }

  // With two houses of one name, an admin could easily show a dyer a competitor's lots.
  for row in db.houses.all() {
    if row.key() != id and spelling.key(row.value()) == spelling.key(name) {
      fail calls.invalid("There's already a dye house with that name.")
    }
  }
}
