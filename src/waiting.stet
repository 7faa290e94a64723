// Who waits for a place in a published week. No list is saved. It's worked out from the turns, the
// bookings and the visits, so a visit that's entered late or cleared needs nothing put right.
import server/private_rows
import ../share/slots { Monday, Slot }
import ./history
import ./state { State }

// What a waiting pantry had in that week's pick. One whose collection was called off may have had
// no turn, if it had taken a free place.
data Waiter { position: Size? = none, choices: List<Slot> = [] }

// This looks inside a turn whoever is asking, since one pantry's place goes by another's list. So
// it's private, and only `can_have` tells anything of the choices.
fn waiter(db: State, pantry_id: Str, monday: Monday) -> Waiter? {
  claim (result is not none) == history.is_waiting(db, pantry_id, monday)
  claim if result is some(found) {
    if history.turn(db, pantry_id, monday) is some(turn) {
      found.position == turn.position and found.choices == turn.entrant.choices
    } else {
      found.position is none and found.choices.is_empty()
    }
  }

  if db.bookings.has((monday, pantry_id)) { return none }
  was_called_off = db.called_off.has((monday, pantry_id))
  if not was_called_off and db.given_up.has((monday, pantry_id)) { return none }
  if db.turns.get((pantry_id, monday)) is some(stored)
      and stored.read(private_rows.read_as(stored.owner)) is some(turn) {
    was_shut_out = turn.slot is none and turn.entrant.choices.any(it => db.places(monday, it) > 0)
    if not (was_shut_out or was_called_off) or has_come(db, pantry_id, monday) { return none }
    return Waiter { position: turn.position, choices: turn.entrant.choices }
  }

  if was_called_off and not has_come(db, pantry_id, monday) { Waiter {} } else { none }
}

fn has_come(db: State, pantry_id: Str, monday: Monday) -> Bool {
  slots.days_of(monday).any(day => db.visits.get((pantry_id, day))?.outcome is some(:found(_)))
}

pub fn is_waiting(db: State, pantry_id: Str, monday: Monday) -> Bool {
  claim result == history.is_waiting(db, pantry_id, monday)

  waiter(db, pantry_id, monday) is not none
}

// Returns the weeks that a pantry waits for, or was left waiting for, oldest first.
pub fn empty_weeks(db: State, pantry_id: Str) -> List<Monday> {
  claim identical(result, history.empty_weeks(db, pantry_id))

  mondays = db.weeks.all().keys()
  prove identical(mondays, db.weeks.entries().map(row => row.0))
  mondays.filter(monday => is_waiting(db, pantry_id, monday))
}

// Returns the waiting pantries' ids, in the week's published order. Any that had no turn come last.
pub fn in_order(db: State, monday: Monday) -> List<Text> {
  claim every id: Text {
    result.has(id) == (db.pantries.row(id) is not none and history.is_waiting(db, id, monday))
  }

  claim every j in 0..result.size {
    every i in 0..j { history.is_no_later(db, monday, result[i], result[j]) }
  }

  db.pantries.all()
    .keys()
    .filter(id => is_waiting(db, id, monday))
    .sorted_by(id => waiter(db, id, monday)?.position.map(it => Int(it)) else Int.max_value())
}

// Whether that time has a free place, which the pantry is waiting for and could be given.
pub fn can_have(db: State, pantry_id: Str, monday: Monday, slot: Slot) -> Bool {
  claim result
    == (history.can_have(db, pantry_id, monday, slot)
      and db.booked_count(monday, slot) < db.places(monday, slot))

  waiter(db, pantry_id, monday) is some(found)
    and found.choices.has(slot)
    and db.pantries.get(pantry_id)?.is_paused == false
    and not db.closures.has(slot.day_in(monday))
    and db.booked_count(monday, slot) < db.places(monday, slot)
}

// Returns those that can have that time, in the week's published order.
pub fn in_line_for(db: State, monday: Monday, slot: Slot) -> List<Text> {
  claim every id: Text { result.has(id) == can_have(db, id, monday, slot) }
  claim if result.first() is some(id) { history.is_first_for(db, id, monday, slot) }

  in_order(db, monday).filter(id => can_have(db, id, monday, slot))
}
