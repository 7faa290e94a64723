// The coordinator's list of pantries.
import calls { Edit }
import fields
import unicode
import server/backend { Now, Staff, Tx, User }
import ../share/shelves
import ../share/shelves { Average, Experience }
import ../share/slots { days_after }
import ./access
import ./account
import ./history
import ./roles { Role }
import ./state { database, Pantry, PantryName, ShortText, State }
import ./track_record { TrackRecord }

pub data Details { name: PantryName, area: ShortText, phone: ShortText, is_paused: Bool = false }

pub fn Details.new(pantry: Pantry) -> Details {
  Details { name: pantry.name, area: pantry.area, phone: pantry.phone, is_paused: pantry.is_paused }
}

pub data PantryRow {
  key id: Text,
  name: Text,
  area: Text,
  phone: Text,
  is_paused: Bool,
  recent: List<Experience>,
  average: Average,
  missed: Int,  // in the last 12 weeks
  people: Text,
}

pub PantryRow is fields.Fields

// A query that takes `db` can't see the accounts, so this fetches both for `rows_for`.
export query list(user: User, now: Now) -> List<PantryRow> {
  disabled = database.members().list().items.filter(member => member.disabled)
  rows_for(user, database.state(), now, Set.of(disabled.map(member => member.id)))
}

pub fn rows_for(user: User, db: State, now: Now, disabled_ids: Set<Text>) -> List<PantryRow> {
  claim succeeds == (user.role >= Role.coordinator.rank())
  claim if succeeds {
    result.map(row => row.id) == db.pantries.entries().map(row => row.0)
  }

  claim if succeeds {
    every row in result {
      row.recent == history.last_four(db, row.id) and shelves.is_average_of(row.average, row.recent)
    }
  }

  viewer = access.coordinator(db, user)
  (missed_since, people) = (days_after(db.today(now), -12 * 7), names_by_pantry(db, disabled_ids))
  var rows = List<PantryRow>()
  for (id, pantry) in db.pantries.all().to_list() {
    record = TrackRecord(db, viewer, id)
    recent = record.recent()
    rows.push(PantryRow {
      name: pantry.name,
      area: pantry.area,
      phone: pantry.phone,
      is_paused: pantry.is_paused,
      average: shelves.average(recent),
      recent,
      missed: record.visits.count(
        ((day, visit)) => day > missed_since and visit.outcome is :missed
      ),
      people: people.get(id)?.join(", ") else "",
      id,
    })
  }

  rows
}

fn names_by_pantry(db: State, disabled_ids: Set<Text>) -> Map<Text, List<Text>> {
  var names = Map<Text, List<Text>>()
  for (user_id, pantry_id) in db.memberships.all().to_list() {
    if disabled_ids.has(user_id) { continue }
    names.get_or_insert(pantry_id, []).push(account.name_of(db, user_id))
  }

  names
}

pub data Choice { key id: Text, name: Text }

// The pantries, for a list to choose one from.
export query choices(_: Staff, db: State) -> List<Choice> { by_name(db) }

pub fn by_name(db: State) -> List<Choice> {
  db.pantries
    .all_by(it => it.name)
    .to_list()
    .map(((id, pantry)) => Choice { id, name: pantry.name })
}

export mutation add(_: Staff, edit db: State, edit tx: Tx, details: Details) -> Text {
  id = tx.new_id()
  save(edit db, id, details)
  id
}

export mutation update(_: Staff, edit db: State, id: Text, change: Edit<Details>) -> Details {
  saved = db.pantries.get(id) else fail calls.not_found("There's no such pantry.")
  details = change.over(Details(saved))
  save(edit db, id, details)
  details
}

fn save(edit db: State, id: Str, details: Details) {
  Details { name, area, phone, is_paused } = details
  namesake = db.pantries.find(it => it.name, unicode.name_key(name))
  if namesake is some((other_id, _)) and other_id != id {
    fail calls.invalid("Another pantry has that name.", field: "name")
  }

  db.pantries.put(id, Pantry { name, area, phone, is_paused })
}
