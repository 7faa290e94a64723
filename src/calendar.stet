// The published calendar, and changes to its bookings. A change only ever uses a place that's free,
// so it can't take away what another pantry got in the pick.
import calls { Seen }
import time
import zone { LocalTime }
import server/backend { Now, Tx, User }
import ../share/slots { Monday, Opening, Slot, week_after, week_of }
import ./access
import ./access { Viewer }
import ./bookings
import ./history
import ./notices
import ./roles { Role }
import ./state { State }
import ./waiting

// A pantry's time in a week, if it has one.
pub data Booking { monday: Monday, pantry_id: Text, slot: Slot? }

// `changeable` is what to send to change the booking, and is none if the viewer may not.
pub data CalendarEntry { key pantry: Text, slot: Slot?, is_own: Bool, changeable: Booking? }

pub data CalendarTime { slot: Slot, free: Int, is_closed: Bool, has_started: Bool }

pub data WaitingEntry { key pantry: Text, is_paused: Bool }

// `entries` has each pantry that's booked, and any others that the viewer could book. `waiting` is
// in order, and is empty for anyone but a coordinator.
pub data CalendarWeek {
  monday: Monday,
  today: time.Date,
  is_published: Bool,
  times: List<CalendarTime>,
  entries: List<CalendarEntry>,
  waiting: List<WaitingEntry>,
  may_hold_back: Bool,
}

export query week(user: User, db: State, now: Now, asked_week: Monday?) -> CalendarWeek {
  claim if succeeds and user.role < Role.coordinator.rank() { result.waiting.is_empty() }

  viewer = access.viewer(db, user)
  monday = asked_week else week_of_interest(db, db.today(now))
  waiting_list = if viewer.may_see_who_waits() { waiting_entries(db, monday) } else { [] }
  describe_week(db, viewer, now, monday, waiting_list)
}

// This reads no private rows itself, which keeps the proof in privacy.stet short.
fn describe_week(
  db: State,
  viewer: Viewer,
  now: Now,
  monday: Monday,
  waiting_list: List<WaitingEntry>,
) -> CalendarWeek {
  published = db.weeks.get(monday)
  var entries = List<CalendarEntry>()
  for (pantry_id, pantry) in db.pantries.all_by(it => it.name).to_list() {
    booking = booking_of(db, monday, pantry_id)
    may_change = viewer.acts_for(pantry_id) and not is_settled(db, now, booking)
    if booking.slot is none and (pantry.is_paused or not may_change) { continue }
    entries.push(CalendarEntry {
      pantry: pantry.name,
      slot: booking.slot,
      is_own: viewer.pantry_id == pantry_id,
      changeable: if may_change { booking } else { none },
    })
  }

  CalendarWeek {
    monday,
    today: db.today(now),
    is_published: published is not none,
    times: (published?.openings else []).map(opening => describe(db, now, monday, opening)),
    entries,
    waiting: waiting_list,
    may_hold_back: viewer.may_hold_back(),
  }
}

fn waiting_entries(db: State, monday: Monday) -> List<WaitingEntry> {
  waiting.in_order(db, monday).map(id => WaitingEntry {
    pantry: db.pantry_name(id),
    is_paused: db.pantries.get(id)?.is_paused == true,
  })
}

// This week, until it has no open days left and next week's is ready.
fn week_of_interest(db: State, today: time.Date) -> Monday {
  monday = week_of(today)
  days = (db.weeks.get(monday)?.openings else []).map(it => it.slot.day_in(monday))
  has_days_left = days.any(day => day >= today and not db.closures.has(day))
  if not has_days_left and db.weeks.has(week_after(monday)) { week_after(monday) } else { monday }
}

fn booking_of(db: State, monday: Monday, pantry_id: Str) -> Booking {
  Booking { monday, pantry_id, slot: db.bookings.get((monday, pantry_id)) }
}

fn describe(db: State, now: Moment, monday: Monday, opening: Opening) -> CalendarTime {
  slot = opening.slot
  CalendarTime {
    slot,
    free: opening.places - db.booked_count(monday, slot),
    is_closed: db.closures.has(slot.day_in(monday)),
    has_started: slot.has_started(monday, db.local_time(now)),
  }
}

fn is_settled(db: State, now: Moment, booking: Booking) -> Bool {
  slot = booking.slot else return false
  not bookings.is_still_to_come(db, db.local_time(now), booking.monday, booking.pantry_id, slot)
}

// The claims say this for themselves, so that a slip in bookings.stet can't change them too.
spec fn is_to_come(db: State, clock: LocalTime, monday: Monday, id: Text, slot: Slot) -> Bool {
  not slot.has_started(monday, clock) and db.visits.row((id, slot.day_in(monday))) is none
}

spec fn is_newly_booked(db: State, was: State, monday: Monday, id: Text, slot: Slot) -> Bool {
  was.bookings.row((monday, id)) is none and db.bookings.row((monday, id)) == slot
}

// Takes a free place, in exchange for any that the pantry has. With no slot, it gives that up. The
// place that it leaves goes to a waiting pantry, if one can have it and it isn't held back. A
// coordinator is sent that pantry's id, since their next change may be to its booking.
// allow(mass-assignment): the caller chooses a whole slot, which has to be one of that week's.
export mutation change(
  user: User,
  edit db: State,
  edit tx: Tx,
  seen: Seen<Booking>,
  slot: Slot?,
  holds_back: Bool = false,
) -> Text? {
  // It changes that booking, from what the caller saw to what they asked for.
  spec asked = seen.value.monday
  spec id = seen.value.pantry_id
  claim if succeeds { (old db).bookings.row((asked, id)) == seen.value.slot }
  claim if succeeds { db.bookings.row((asked, id)) == slot }

  // No other booking is moved or lost.
  claim every key: (Monday, Text) {
    key == (asked, id)
      or (old db).bookings.row(key) is none
      or db.bookings.row(key) == (old db).bookings.row(key)
  }

  // The only one that's added is at the time that was left, for the first that can have it.
  spec clock = (old db).local_time(old tx.now)
  claim every key: (Monday, Text) {
    key == (asked, id)
      or db.bookings.row(key) == (old db).bookings.row(key)
      or (key.0 == asked
        and seen.value.slot is some(left)
        and slot != left
        and not holds_back
        and not left.is_short_notice(asked, clock)
        and db.bookings.row(key) == left
        and history.is_first_for(old db, key.1, asked, left))
  }

  // With enough notice, a time that one of them can have isn't left free without booking one.
  claim if succeeds
      and seen.value.slot is some(left)
      and slot != left
      and not holds_back
      and not left.is_short_notice(asked, clock)
      and db.booked_count(asked, left) < db.places(asked, left)
      and any other: Text { history.can_have(old db, other, asked, left) } {
    any other: Text {
      other != id and is_newly_booked(db, old db, asked, other, left)
    }
  }

  // Only a coordinator holds a place back.
  spec is_coordinator = user.role >= Role.coordinator.rank()
  claim if succeeds and holds_back { is_coordinator }

  // They alone are told of the other pantry that it booked, if there is one.
  claim if succeeds {
    every other: Text {
      (result == other)
        == (is_coordinator
          and other != id
          and db.bookings.row((asked, other)) != (old db).bookings.row((asked, other)))
    }
  }

  // It touches no visit, list or turn, and it starts nobody waiting.
  claim identical(db, State {
    ..old db,
    bookings: db.bookings,
    given_up: db.given_up,
    called_off: db.called_off,
  })

  claim every key: (Monday, Text) {
    history.is_waiting(old db, key.1, key.0) or not history.is_waiting(db, key.1, key.0)
  }

  // A time that has come, or whose day has a visit on record, is neither given up nor taken.
  spec may_leave = seen.value.slot is not some(held) or is_to_come(old db, clock, asked, id, held)
  spec may_take = slot is not some(taken)
    or (is_to_come(old db, clock, asked, id, taken)
      and (old db).closures.row(taken.day_in(asked)) is none
      and (old db).pantries.row(id)?.is_paused == false
      and (old db).booked_count(asked, taken) < (old db).places(asked, taken))
  claim if succeeds { may_leave and (slot == seen.value.slot or may_take) }

  // It refuses nothing else that the pantry's own people or a coordinator ask for.
  spec is_theirs = is_coordinator or ((old db).memberships.row(user.id) == id and not holds_back)
  spec is_current = (old db).bookings.row((asked, id)) == seen.value.slot
  claim if is_theirs and is_current and may_leave and may_take { succeeds }

  Booking { monday, pantry_id, .. } = seen.value
  access.check_may_book(db, user, pantry_id)
  if holds_back { access.check_may_hold_back(db, user) }
  current = booking_of(db, monday, pantry_id)
  seen.check_unchanged(current, message: "Someone else has just changed that pantry's booking.")
  if is_settled(db, tx.now, current) {
    fail calls.invalid("That collection's time has come, so it can't be changed.")
  }

  if slot == current.slot { return none }
  if slot is some(wanted) {
    check_can_take(db, tx.now, monday, pantry_id, wanted)
    db.book(monday, pantry_id, wanted)
  } else if current.slot is some(held) {
    bookings.give_up(edit db, monday, pantry_id, held)
  }

  if db.memberships.get(user.id) != pantry_id {
    notices.tell_pantry(db, edit tx, pantry_id, monday)
  }

  left = try current.slot
  if holds_back { return none }
  proof same_line(db, old db, monday, pantry_id, left)
  heir = try pass_on(edit db, edit tx, monday, left)
  if access.viewer(db, user).acts_for(heir) { heir } else { none }
}

// This is part of the change that leaves the place, so nobody can take it in between. It
// returns the pantry that gets it.
fn pass_on(edit db: State, edit tx: Tx, monday: Monday, slot: Slot) -> Text? {
  spec is_late = slot.is_short_notice(monday, (old db).local_time(old tx.now))
  claim succeeds
  claim identical(db, State { ..old db, bookings: db.bookings })
  claim every key: (Monday, Text) {
    db.bookings.row(key) == (old db).bookings.row(key)
      or (key.0 == monday
        and not is_late
        and db.bookings.row(key) == slot
        and history.is_first_for(old db, key.1, monday, slot))
  }

  claim if not is_late
      and db.booked_count(monday, slot) < db.places(monday, slot)
      and any other: Text { history.can_have(old db, other, monday, slot) } {
    any other: Text { is_newly_booked(db, old db, monday, other, slot) }
  }

  claim if succeeds {
    every id: Text {
      (result == id) == (db.bookings.row((monday, id)) != (old db).bookings.row((monday, id)))
    }
  }

  line = waiting.in_line_for(db, monday, slot)
  if slot.is_short_notice(monday, db.local_time(tx.now)) {
    for pantry_id in line {
      notices.tell_of_free_place(db, edit tx, pantry_id, monday, slot)
    }
  } else if line.first() is some(pantry_id) {
    db.book(monday, pantry_id, slot)
    notices.tell_pantry(db, edit tx, pantry_id, monday)
    return pantry_id
  }

  none
}

// A pantry that has been booked isn't in line, so changing its booking leaves the line as it was.
proof fn same_line(db: State, was: State, monday: Monday, booked_id: Text, slot: Slot) {
  require identical(db, State {
    ..was,
    bookings: db.bookings,
    given_up: db.given_up,
    called_off: db.called_off,
  })

  require db.bookings.differs_only_at(was.bookings, (monday, booked_id))
  require db.given_up.differs_only_at(was.given_up, (monday, booked_id))
  require db.called_off.differs_only_at(was.called_off, (monday, booked_id))
  require not history.is_waiting(db, booked_id, monday)
    and not history.is_waiting(was, booked_id, monday)
  claim every id: Text {
    history.can_have(db, id, monday, slot) == history.can_have(was, id, monday, slot)
  }

  claim every id: Text {
    history.is_first_for(db, id, monday, slot) == history.is_first_for(was, id, monday, slot)
  }
}

fn check_can_take(db: State, now: Moment, monday: Monday, pantry_id: Str, slot: Slot) {
  pantry = db.pantries.get(pantry_id) else fail calls.not_found("There's no such pantry.")
  if pantry.is_paused {
    fail calls.invalid("A pantry that's paused can't take a place.")
  }

  if not db.weeks.has(monday) { fail calls.invalid("That week hasn't been published yet.") }
  if db.closures.has(slot.day_in(monday)) {
    fail calls.invalid("The warehouse is closed that day.")
  }

  if slot.has_started(monday, db.local_time(now)) { fail calls.invalid("That time has passed.") }
  if db.visits.has((pantry_id, slot.day_in(monday))) {
    fail calls.invalid("That pantry already has a visit on record for that day.")
  }
}
