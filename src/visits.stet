// Recording what each pantry found on the shelves.
import calls { Seen }
import time
import server/backend { Now, Tx, User }
import ../share/shelves { Outcome, Shelves }
import ./access
import ./access { Recorder }
import ./account
import ./pantries
import ./pantries { Choice }
import ./state { State, Visit }

// What's on record for a pantry on one day. A worker's page passes this back, so that they can't
// replace a record that they haven't seen.
pub data Entry { pantry_id: Text, day: time.Date, outcome: Outcome? }

pub data VisitRow { entry: Entry, pantry: Text, phone: Text, recorded_by: Text, is_own: Bool }

// `others` has the pantries that this worker could add to the day.
pub data DaySheet { day: time.Date, today: time.Date, rows: List<VisitRow>, others: List<Choice> }

export query sheet(user: User, db: State, now: Now, asked_day: time.Date?) -> DaySheet {
  (recorder, today) = (access.recorder(db, user), db.today(now))
  var sheet = DaySheet { day: asked_day else today, today, rows: [], others: [] }
  for choice in pantries.by_name(db) {
    if db.visits.has((choice.id, sheet.day)) {
      sheet.rows.push(row_for(db, recorder, choice.id, sheet.day))
    } else if not recorder.belongs_to(choice.id) {
      sheet.others.push(choice)
    }
  }

  sheet
}

fn row_for(db: State, recorder: Recorder, pantry_id: Str, day: time.Date) -> VisitRow {
  visit = db.visits.get((pantry_id, day))
  VisitRow {
    entry: Entry { pantry_id, day, outcome: visit?.outcome },
    pantry: db.pantry_name(pantry_id),
    phone: db.pantries.get(pantry_id)?.phone else "",
    recorded_by: visit.map(it => account.name_of(db, it.recorded_by)) else "",
    is_own: recorder.belongs_to(pantry_id),
  }
}

// Records or corrects a visit. With no outcome, it clears one that was recorded by mistake.
export mutation record(
  user: User,
  edit db: State,
  edit tx: Tx,
  seen: Seen<Entry>,
  outcome: Outcome?,
) {
  Entry { pantry_id, day, .. } = seen.value
  access.check_may_rate(db, user, pantry_id)
  current = Entry { pantry_id, day, outcome: db.visits.get((pantry_id, day))?.outcome }
  seen.check_unchanged(current, message: "Someone else has just recorded that visit.")
  if outcome is some(new_outcome) {
    save_visit(edit db, tx, pantry_id, day, new_outcome)
  } else {
    db.visits.remove((pantry_id, day))
  }
}

// For a pantry that came without a booking.
export mutation add(
  user: User,
  edit db: State,
  edit tx: Tx,
  day: time.Date,
  pantry_id: Text,
  shelves: Shelves,
) {
  access.check_may_rate(db, user, pantry_id)
  if db.visits.has((pantry_id, day)) {
    fail calls.invalid("That pantry already has a visit on record for that day.")
  }

  save_visit(edit db, tx, pantry_id, day, :found(shelves))
}

fn save_visit(edit db: State, tx: Tx, pantry_id: Str, day: time.Date, outcome: Outcome) {
  if not db.pantries.has(pantry_id) { fail calls.not_found("There's no such pantry.") }
  if day > db.today(tx.now) {
    fail calls.invalid("A visit can't be recorded before its day.")
  }

  if outcome is :missed {
    fail calls.invalid("Only a booked collection can be missed.")
  }

  db.visits.put((pantry_id, day), Visit { outcome, recorded_by: tx.user_id })
}
