// When the warehouse is open: its usual week, the days that it's closed, and its time zone.
import calls
import time
import tzdata
import server/backend { Now, Staff }
import ../share/slots { Opening, Places, Slot, StartTime, Weekday, week_of }
import ./state { ShortText, State }

pub data Closure { key day: time.Date, reason: Text }

// `closures` has only those from today on.
pub data Timetable { openings: List<Opening>, closures: List<Closure>, zone_name: Text }

export query get(_: Staff, db: State, now: Now) -> Timetable {
  coming = db.closures.all().from(db.today(now)).to_list()
  Timetable {
    openings: db.usual_openings(),
    closures: coming.map(((day, reason)) => Closure { day, reason }),
    zone_name: db.zone_name,
  }
}

// Adds a time to each of these days. Where it's already there, this sets its places.
export mutation set_times(
  _: Staff,
  edit db: State,
  weekdays: List<Weekday>,
  starts: StartTime,
  places: Places,
) {
  if weekdays.is_empty() {
    fail calls.invalid("Choose at least one day.", field: "weekdays")
  }

  for weekday in weekdays { db.timetable.put(Slot { weekday, starts }, places) }
}

// allow(mass-assignment): the slot only says which row to remove.
export mutation remove_time(_: Staff, edit db: State, slot: Slot) { db.timetable.remove(slot) }

export mutation close_day(_: Staff, edit db: State, now: Now, day: time.Date, reason: ShortText) {
  // Nobody is left to arrive at a closed door, and no other booking stands in the way.
  spec clock = (old db).local_time(now)
  spec is_anyone_expected = any row in (old db).pantries.entries() {
    (old db).booking_on(day, row.0) is some(slot)
      and not slot.has_started(week_of(day), clock)
      and (old db).visits.row((row.0, day)) is none
  }

  claim succeeds == (day >= clock.date and not is_anyone_expected)
  claim if succeeds { db.closures.row(day) == reason }

  if day < db.today(now) {
    fail calls.invalid("That day has already passed.", field: "day")
  }

  still_to_come = db.pantries.all().keys().any(pantry_id => {
    db.booking_on(day, pantry_id) is some(slot)
      and not slot.has_started(week_of(day), db.local_time(now))
      and not db.visits.has((pantry_id, day))
  })

  if still_to_come {
    fail calls.invalid(
      "Pantries are booked that day. Move or cancel them on the calendar first.",
      field: "day",
    )
  }

  db.closures.put(day, reason)
}

export mutation reopen_day(_: Staff, edit db: State, day: time.Date) { db.closures.remove(day) }

export query zone_names(_: Staff) -> List<Text> { tzdata.names() }

export mutation set_zone(_: Staff, edit db: State, name: Text) {
  if tzdata.load(name) is none {
    fail calls.invalid("Choose a time zone from the list, such as America/Chicago.", field: "name")
  }

  db.zone_name = name
}
