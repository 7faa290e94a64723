// The coordinator's list of pantries.
import calls
import fields
import unicode
import server/backend { Staff, Tx }
import ./state { Pantry, PantryName, ShortText, State }

pub data Details { name: PantryName, area: ShortText, phone: ShortText }

pub data PantryRow { key id: Text, name: Text, area: Text, phone: Text }

pub PantryRow is fields.Fields

export query list(_: Staff, db: State) -> List<PantryRow> {
  db.pantries.all().to_list().map(((id, pantry)) => PantryRow {
    id,
    name: pantry.name,
    area: pantry.area,
    phone: pantry.phone,
  })
}

pub data Choice { key id: Text, name: Text }

// The pantries, for a list to choose one from.
export query choices(_: Staff, db: State) -> List<Choice> { by_name(db) }

pub fn by_name(db: State) -> List<Choice> {
  db.pantries
    .all_by(it => it.name)
    .to_list()
    .map(((id, pantry)) => Choice { id, name: pantry.name })
}

export mutation add(_: Staff, edit db: State, edit tx: Tx, details: Details) -> Text {
  id = tx.new_id()
  check_name_is_free(db, id, details.name)
  db.pantries.insert(id, Pantry { name: details.name, area: details.area, phone: details.phone })
  id
}

fn check_name_is_free(db: State, id: Str, name: Str) {
  if db.pantries.find(it => it.name, unicode.name_key(name)) is some((other_id, _))
      and other_id != id {
    fail calls.invalid("Another pantry has that name.", field: "name")
  }
}
