// When the warehouse is open: its usual week, the days that it's closed, and its time zone.
import calls { Seen }
import time
import tzdata
import server/backend { Now, Staff, Tx }
import ../share/slots { Opening, Places, Slot, StartTime, Weekday, week_of }
import ./notices
import ./state { ShortText, State }

pub data Closure { key day: time.Date, reason: Text }

// `closures` has only those from today on.
pub data Timetable { openings: List<Opening>, closures: List<Closure>, zone_name: Text }

export query get(_: Staff, db: State, now: Now) -> Timetable {
  coming = db.closures.all().from(db.today(now)).to_list()
  Timetable {
    openings: db.usual_openings(),
    closures: coming.map(((day, reason)) => Closure { day, reason }),
    zone_name: db.zone_name,
  }
}

// Adds a time to each of these days. Where it's already there, this sets its places.
export mutation set_times(
  _: Staff,
  edit db: State,
  weekdays: List<Weekday>,
  starts: StartTime,
  places: Places,
) {
  if weekdays.is_empty() {
    fail calls.invalid("Choose at least one day.", field: "weekdays")
  }

  for weekday in weekdays { db.timetable.put(Slot { weekday, starts }, places) }
}

// allow(mass-assignment): the slot only says which row to remove.
export mutation remove_time(_: Staff, edit db: State, slot: Slot) { db.timetable.remove(slot) }

// A collection that closing its day would call off.
pub data Loss { pantry_id: Text, slot: Slot }

pub data LossRow { pantry: Text, loss: Loss }

// What the coordinator is shown before they close a day.
export query losses(_: Staff, db: State, now: Now, day: time.Date) -> List<LossRow> {
  check_not_past(db, now, day)
  still_to_come(db, now, day).map(loss => LossRow { pantry: db.pantry_name(loss.pantry_id), loss })
}

// A booking whose time has come stays, so that missing it can't earn an empty week.
fn still_to_come(db: State, now: Moment, day: time.Date) -> List<Loss> {
  clock = db.local_time(now)
  db.pantries.all().keys().filter_map(pantry_id => {
    slot = try db.booking_on(day, pantry_id)
    if slot.has_started(week_of(day), clock) or db.visits.has((pantry_id, day)) { return none }
    Loss { pantry_id, slot }
  })
}

fn check_not_past(db: State, now: Moment, day: time.Date) {
  if day < db.today(now) {
    fail calls.invalid("That day has already passed.", field: "day")
  }
}

// Closes a day and calls off its collections, if they're just the ones that the coordinator saw.
// allow(mass-assignment): `seen` is only compared.
export mutation close_day(
  _: Staff,
  edit db: State,
  edit tx: Tx,
  day: time.Date,
  reason: ShortText,
  // allow(unchecked-edit): a caller who sends nothing has seen nobody, and so can call nobody off.
  seen: Seen<List<Loss>> = Seen.of([]),
) {
  claim if succeeds { db.closures.row(day) == reason }

  check_not_past(db, tx.now, day)
  lost = still_to_come(db, tx.now, day)
  seen.check_unchanged(
    lost,
    message: "That day's collections have just changed, so it hasn't been closed. Look again.",
  )

  db.closures.put(day, reason)
  for loss in lost {
    db.bookings.remove((week_of(day), loss.pantry_id))
    db.called_off.put((week_of(day), loss.pantry_id), loss.slot)
    notices.tell_of_closing(db, edit tx, loss.pantry_id, week_of(day), loss.slot, reason)
  }
}

export mutation reopen_day(_: Staff, edit db: State, day: time.Date) { db.closures.remove(day) }

export query zone_names(_: Staff) -> List<Text> { tzdata.names() }

export mutation set_zone(_: Staff, edit db: State, name: Text) {
  if tzdata.load(name) is none {
    fail calls.invalid("Choose a time zone from the list, such as America/Chicago.", field: "name")
  }

  db.zone_name = name
}
