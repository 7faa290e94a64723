// How a booking ends: it's given up, or it's called off because its day is closed. Either can only
// happen while its collection is still to come. A booking is made or moved by `State.book`.
import time
import zone { LocalTime }
import server/backend { Tx }
import ../share/slots { Monday, Slot, week_of }
import ./notices
import ./state { State }

// A booking stays once its time has come or its visit is recorded. Otherwise a pantry could hide a
// miss by canceling, or earn an empty week by it.
pub fn is_still_to_come(
  db: State,
  clock: LocalTime,
  monday: Monday,
  pantry_id: Str,
  slot: Slot,
) -> Bool {
  not slot.has_started(monday, clock) and not db.visits.has((pantry_id, slot.day_in(monday)))
}

// The pantry then doesn't wait that week, even if an earlier booking of its was called off.
pub fn give_up(edit db: State, monday: Monday, pantry_id: Str, slot: Slot) {
  db.bookings.remove((monday, pantry_id))
  db.given_up.put((monday, pantry_id), slot)
  db.called_off.remove((monday, pantry_id))
}

// The pantry then waits, and its people are told why.
pub fn call_off(
  edit db: State,
  edit tx: Tx,
  monday: Monday,
  pantry_id: Str,
  slot: Slot,
  reason: Str,
) {
  db.bookings.remove((monday, pantry_id))
  db.called_off.put((monday, pantry_id), slot)
  notices.tell_of_closing(db, edit tx, pantry_id, monday, slot, reason)
}

// A closing leaves a collection whose visit is recorded, so call this once a record is cleared.
pub fn call_off_if_closed(edit db: State, edit tx: Tx, pantry_id: Str, day: time.Date) {
  reason = db.closures.get(day) else return
  slot = db.booking_on(day, pantry_id) else return
  if is_still_to_come(db, db.local_time(tx.now), week_of(day), pantry_id, slot) {
    call_off(edit db, edit tx, week_of(day), pantry_id, slot, reason)
  }
}
