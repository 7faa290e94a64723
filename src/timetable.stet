// When the warehouse is open: its usual week, the days that it's closed, and its time zone. Closing
// a day calls off its collections that are still to come.
import calls { Seen }
import time
import tzdata
import server/backend { Now, Staff, Tx }
import ../share/slots { Monday, Opening, Places, Slot, StartTime, Weekday, week_of }
import ./bookings
import ./history
import ./state { ShortText, State }

pub data Closure { key day: time.Date, reason: Text }

// `closures` has only those from today on.
pub data Timetable { openings: List<Opening>, closures: List<Closure>, zone_name: Text }

export query get(_: Staff, db: State, now: Now) -> Timetable {
  coming = db.closures.all().from(db.today(now)).to_list()
  Timetable {
    openings: db.usual_openings(),
    closures: coming.map(((day, reason)) => Closure { day, reason }),
    zone_name: db.zone_name,
  }
}

// Adds a time to each of these days. Where it's already there, this sets its places.
export mutation set_times(
  _: Staff,
  edit db: State,
  weekdays: List<Weekday>,
  starts: StartTime,
  places: Places,
) {
  if weekdays.is_empty() {
    fail calls.invalid("Choose at least one day.", field: "weekdays")
  }

  for weekday in weekdays { db.timetable.put(Slot { weekday, starts }, places) }
}

// allow(mass-assignment): the slot only says which row to remove.
export mutation remove_time(_: Staff, edit db: State, slot: Slot) { db.timetable.remove(slot) }

// A collection that closing its day would call off.
pub data Loss { pantry_id: Text, slot: Slot }

pub data LossRow { pantry: Text, loss: Loss }

// What the coordinator is shown before they close a day.
export query losses(_: Staff, db: State, now: Now, day: time.Date) -> List<LossRow> {
  claim succeeds == (day >= db.today(now))
  claim if succeeds { result.map(row => row.loss) == still_to_come(db, now, day) }

  check_not_past(db, now, day)
  still_to_come(db, now, day).map(loss => LossRow { pantry: db.pantry_name(loss.pantry_id), loss })
}

fn still_to_come(db: State, now: Moment, day: time.Date) -> List<Loss> {
  claim every loss: Loss {
    result.has(loss)
      == (db.pantries.row(loss.pantry_id) is not none
        and db.booking_on(day, loss.pantry_id) == loss.slot
        and not loss.slot.has_started(week_of(day), db.local_time(now))
        and db.visits.row((loss.pantry_id, day)) is none)
  }

  clock = db.local_time(now)
  db.pantries.all().keys().filter_map(pantry_id => {
    slot = try db.booking_on(day, pantry_id)
    if not bookings.is_still_to_come(db, clock, week_of(day), pantry_id, slot) { return none }
    Loss { pantry_id, slot }
  })
}

fn check_not_past(db: State, now: Moment, day: time.Date) {
  if day < db.today(now) {
    fail calls.invalid("That day has already passed.", field: "day")
  }
}

// Closes a day and calls off its collections, if they're just the ones that the coordinator saw.
// allow(mass-assignment): `seen` is only compared.
export mutation close_day(
  _: Staff,
  edit db: State,
  edit tx: Tx,
  day: time.Date,
  reason: ShortText,
  // allow(unchecked-edit): a caller who sends nothing has seen nobody, and so can call nobody off.
  seen: Seen<List<Loss>> = Seen.of([]),
) {
  // It's accepted just when the coordinator saw who would lose a collection, and when.
  claim succeeds
    == (day >= (old db).today(old tx.now) and seen.value == still_to_come(old db, old tx.now, day))

  // The day is closed and they're all called off, or nothing changes.
  claim if fails { identical(db, old db) }
  claim if succeeds { db.closures.row(day) == reason }
  claim if succeeds {
    every loss in seen.value { history.was_called_off(db, loss.pantry_id, week_of(day)) }
  }

  // Nobody is left to arrive at a closed door.
  spec clock = (old db).local_time(old tx.now)
  claim if succeeds {
    every id: Text {
      db.pantries.row(id) is none
        or db.booking_on(day, id) is not some(slot)
        or slot.has_started(week_of(day), clock)
        or db.visits.row((id, day)) is not none
    }
  }

  // Nobody is booked or moved. Only a booking that was shown, on that day and still to come, is
  // lost.
  claim every key: (Monday, Text) {
    db.bookings.row(key) == (old db).bookings.row(key)
      or (db.bookings.row(key) is none
        and (old db).bookings.row(key) is some(slot)
        and key.0 == day.monday()
        and slot.weekday == day.weekday()
        and not slot.has_started(key.0, clock)
        and seen.value.has(Loss { pantry_id: key.1, slot }))
  }

  // Whoever loses one waits, unless they've come that week. Nobody else starts or stops waiting.
  claim every key: (Monday, Text) {
    history.is_waiting(db, key.1, key.0)
      == if db.bookings.row(key) == (old db).bookings.row(key) {
        history.is_waiting(old db, key.1, key.0)
      } else {
        not history.has_rated_visit(db, key.1, key.0)
      }
  }

  // It touches no other day, and no visit, list or turn.
  claim db.closures.differs_only_at((old db).closures, day)
  claim identical(db, State {
    ..old db,
    closures: db.closures,
    bookings: db.bookings,
    called_off: db.called_off,
  })

  check_not_past(db, tx.now, day)
  lost = still_to_come(db, tx.now, day)
  seen.check_unchanged(
    lost,
    message: "That day's collections have just changed, so it hasn't been closed. Look again.",
  )

  db.closures.put(day, reason)
  for done, loss in lost {
    invariant every i in 0..done {
      db.bookings.row((week_of(day), lost[i].pantry_id)) is none
        and db.called_off.row((week_of(day), lost[i].pantry_id)) is not none
    }

    invariant every key: (Monday, Text) {
      (db.bookings.row(key) == (old db).bookings.row(key)
          and db.called_off.row(key) == (old db).called_off.row(key))
        or (key.0 == day.monday()
          and db.bookings.row(key) is none
          and db.called_off.row(key) is some(slot)
          and lost.has(Loss { pantry_id: key.1, slot }))
    }

    bookings.call_off(edit db, edit tx, week_of(day), loss.pantry_id, loss.slot, reason)
  }
}

export mutation reopen_day(_: Staff, edit db: State, day: time.Date) {
  // It restores no booking, passes nothing on and ends nobody's wait.
  claim identical(db, State { ..old db, closures: db.closures })
  claim db.closures.row(day) is none and db.closures.differs_only_at((old db).closures, day)

  db.closures.remove(day)
}

export query zone_names(_: Staff) -> List<Text> { tzdata.names() }

export mutation set_zone(_: Staff, edit db: State, name: Text) {
  if tzdata.load(name) is none {
    fail calls.invalid("Choose a time zone from the list, such as America/Chicago.", field: "name")
  }

  db.zone_name = name
}
