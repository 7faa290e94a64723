// Recording what each pantry found on the shelves.
import calls { Seen }
import time
import server/backend { Now, Tx, User }
import ../share/shelves { Outcome, Shelves }
import ./access
import ./access { Recorder }
import ./account
import ./bookings
import ./history
import ./pantries
import ./pantries { Choice }
import ./roles { Role }
import ./state { Correction, State, Visit }
import ../share/slots { Slot, days_after, week_of }

// What's on record for a pantry on one day. A worker's page passes this back, so that they can't
// replace a record that they haven't seen. `is_anothers` says whether it names someone else.
pub data Entry { pantry_id: Text, day: time.Date, outcome: Outcome?, is_anothers: Bool = false }

fn Entry.new(db: State, user_id: Str, pantry_id: Str, day: time.Date) -> Entry {
  visit = db.visits.get((pantry_id, day)) else return Entry { pantry_id, day, outcome: none }
  Entry { pantry_id, day, outcome: visit.outcome, is_anothers: visit.recorded_by != user_id }
}

// `booked` is none for a pantry that came without a booking.
pub data VisitRow {
  entry: Entry,
  pantry: Text,
  phone: Text,
  booked: Slot?,
  recorded_by: Text,
  is_own: Bool,
  may_record: Bool,
}

// `others` has the pantries that aren't on the day, for a worker who `may_add` one. `overdue` has
// the collections of other days that nobody has recorded.
pub data DaySheet {
  day: time.Date,
  today: time.Date,
  rows: List<VisitRow>,
  others: List<Choice>,
  may_add: Bool,
  overdue: List<VisitRow>,
}

export query sheet(user: User, db: State, now: Now, asked_day: time.Date?) -> DaySheet {
  (recorder, today) = (access.recorder(db, user), db.today(now))
  day = asked_day else today
  var rows = List<VisitRow>(), others = List<Choice>()
  for choice in pantries.by_name(db) {
    if db.visits.has((choice.id, day)) or db.booking_on(day, choice.id) is not none {
      rows.push(row_for(db, recorder, choice.id, day))
    } else if not recorder.belongs_to(choice.id) {
      others.push(choice)
    }
  }

  rows.sort_by(row => row.booked?.starts.ms_since_midnight() else Int.max_value())
  overdue = unrecorded(db, now)
    .filter(((_, booked_day)) => booked_day != day)
    .map(((pantry_id, booked_day)) => row_for(db, recorder, pantry_id, booked_day))
  DaySheet { day, today, rows, others, may_add: recorder.is_impartial(), overdue }
}

// Returns the pantry and the day of each booking whose time has come and that has no record, oldest
// first. After four weeks nobody would remember the shelves, so older ones are left out.
pub fn unrecorded(db: State, now: Moment) -> List<(Text, time.Date)> {
  clock = db.local_time(now)
  first_day = days_after(clock.date, -28)
  booked = db.bookings.all().from(week_of(first_day)).to_list()
  booked
    .filter((((monday, _), slot)) => slot.has_started(monday, clock))
    .map((((monday, pantry_id), slot)) => (pantry_id, slot.day_in(monday)))
    .filter(((pantry_id, day)) => day >= first_day and not db.visits.has((pantry_id, day)))
    .sorted_by(((_, day)) => day)
}

fn row_for(db: State, recorder: Recorder, pantry_id: Str, day: time.Date) -> VisitRow {
  visit = db.visits.get((pantry_id, day))
  VisitRow {
    entry: Entry(db, recorder.user_id, pantry_id, day),
    pantry: db.pantry_name(pantry_id),
    phone: db.pantries.get(pantry_id)?.phone else "",
    booked: db.booking_on(day, pantry_id),
    recorded_by: visit.map(it => account.name_of(db, it.recorded_by)) else "",
    is_own: recorder.belongs_to(pantry_id),
    may_record: recorder.may_record(db, pantry_id, day),
  }
}

spec fn may_rate(db: State, user: User, key: (Text, time.Date)) -> Bool {
  is_theirs_to_record = match db.visits.row(key) {
    some(visit) => visit.recorded_by == user.id
    none => db.booking_on(key.1, key.0) is not none
  }

  user.role >= Role.worker.rank()
    and db.memberships.row(user.id) != key.0
    and db.pantries.row(key.0) is not none
    and (db.memberships.row(user.id) is none or is_theirs_to_record)
}

// Nothing changes but that record and, if it was already there, its pantry's next correction.
pub spec fn changes_only(db: State, was: State, key: (Text, time.Date)) -> Bool {
  db.visits.differs_only_at(was.visits, key)
    and db.corrections.differs_only_at(was.corrections, was.next_correction(key.0))
    and (was.visits.row(key) is not none or identical(db.corrections, was.corrections))
    and identical(db, State { ..was, visits: db.visits, corrections: db.corrections })
}

// Records or corrects a visit. With no outcome, it clears one that was recorded by mistake.
export mutation record(
  user: User,
  edit db: State,
  edit tx: Tx,
  seen: Seen<Entry>,
  outcome: Outcome?,
) {
  // It saves just what was sent, and only over what the worker was shown.
  spec key = (seen.value.pantry_id, seen.value.day)
  spec was = (old db).visits.row(key)
  spec is_as_seen = was?.outcome == seen.value.outcome
    and (was is some(visit) and visit.recorded_by != user.id) == seen.value.is_anothers
  claim if succeeds { is_as_seen }
  claim if succeeds { db.visits.row(key)?.outcome == outcome }

  // Clearing a record on a closed day, before its time, also calls off that one collection.
  spec calls_off = was is not none
    and outcome is none
    and (old db).closures.row(key.1) is not none
    and (old db).booking_on(key.1, key.0) is some(held)
    and not held.has_started(week_of(key.1), (old db).local_time(old tx.now))
  claim if succeeds and not calls_off { changes_only(db, old db, key) }
  claim if succeeds and calls_off {
    history.was_called_off(db, key.0, week_of(key.1))
      and db.bookings.differs_only_at((old db).bookings, (week_of(key.1), key.0))
      and db.called_off.differs_only_at((old db).called_off, (week_of(key.1), key.0))
      and changes_only(
        db,
        State { ..old db, bookings: db.bookings, called_off: db.called_off },
        key,
      )
  }

  // Pressing what's already recorded changes nothing, not even whom the record names.
  claim if outcome == seen.value.outcome { identical(db, old db) }

  // A pantry that has come, or may yet come, isn't marked as missing.
  spec could_be_missed = seen.value.outcome is not some(:found(_))
    and (old db).booking_on(key.1, key.0) is some(booked)
    and booked.has_started(week_of(key.1), (old db).local_time(old tx.now))
  claim if succeeds and outcome == :missed { could_be_missed }

  // It refuses no other rating, correction or clearing that a worker may make.
  spec is_fair = may_rate(old db, user, key)
    and key.1 <= (old db).today(old tx.now)
    and is_as_seen
    and (outcome != :missed or could_be_missed)
  claim if is_fair { succeeds }

  Entry { pantry_id, day, .. } = seen.value
  access.check_not_own_pantry(db, user, pantry_id)
  current = Entry(db, user.id, pantry_id, day)
  seen.check_unchanged(current, message: "Someone else has just recorded that visit.")
  access.check_booked_or_own_record(db, user, pantry_id, day)
  if outcome is some(new_outcome) { check_outcome(db, tx.now, pantry_id, day, new_outcome) }
  if outcome == current.outcome { return }
  save_visit(edit db, tx, pantry_id, day, outcome)
  if outcome is none {
    bookings.call_off_if_closed(edit db, edit tx, pantry_id, day)
  }
}

// For a pantry that came without a booking.
export mutation add(
  user: User,
  edit db: State,
  edit tx: Tx,
  day: time.Date,
  pantry_id: Text,
  shelves: Shelves,
) {
  // It never replaces a record, not even a miss, and it refuses no visit that it should take.
  spec key = (pantry_id, day)
  claim succeeds
    == (may_rate(old db, user, key)
      and day <= (old db).today(tx.now)
      and (old db).visits.row(key) is none)
  claim if succeeds {
    db.visits.row(key)?.outcome == :found(shelves) and changes_only(db, old db, key)
  }

  access.check_not_own_pantry(db, user, pantry_id)
  if db.visits.has((pantry_id, day)) {
    fail calls.invalid("That pantry already has a visit on record for that day.")
  }

  access.check_booked_or_own_record(db, user, pantry_id, day)
  check_outcome(db, tx.now, pantry_id, day, :found(shelves))
  save_visit(edit db, tx, pantry_id, day, :found(shelves))
}

fn save_visit(edit db: State, tx: Tx, pantry_id: Str, day: time.Date, became: Outcome?) {
  if db.visits.get((pantry_id, day)) is some(was) {
    correction = Correction { day, was, became, made_by: tx.user_id, made_at: tx.now }
    db.corrections.insert(db.next_correction(pantry_id), correction)
  }

  if became is some(outcome) {
    db.visits.put((pantry_id, day), Visit { outcome, recorded_by: tx.user_id })
  } else {
    db.visits.remove((pantry_id, day))
  }
}

fn check_outcome(db: State, now: Moment, pantry_id: Str, day: time.Date, outcome: Outcome) {
  if not db.pantries.has(pantry_id) { fail calls.not_found("There's no such pantry.") }
  if day > db.today(now) {
    fail calls.invalid("A visit can't be recorded before its day.")
  }

  if outcome is :missed { check_could_be_missed(db, now, pantry_id, day) }
}

fn check_could_be_missed(db: State, now: Moment, pantry_id: Str, day: time.Date) {
  slot =
    db.booking_on(day, pantry_id) else fail calls.invalid("Only a booked collection can be missed.")
  if not slot.has_started(week_of(day), db.local_time(now)) {
    fail calls.invalid("That collection's time hasn't come yet, so it can't have been missed.")
  }

  if db.visits.get((pantry_id, day))?.outcome is some(:found(_)) {
    fail calls.invalid(
      "That pantry has a rating for that day, so it did come. If that's a mistake, clear it first."
    )
  }
}
