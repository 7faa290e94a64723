// One pantry's page: its coming collections, its latest turn, its empty weeks, its visits and their
// corrections. Only its own people and the coordinators can see it.
import fields
import time
import server/backend { Now, User }
import ../share/shelves
import ../share/shelves { Average, Experience, Outcome, Shelves }
import ../share/slots { Monday, Slot, week_after, week_of }
import ./access
import ./access { Viewer }
import ./account
import ./history
import ./pantries { Details }
import ./rankings
import ./rankings { ListInForce }
import ./roles { Role }
import ./state { Correction, Pantry, State }
import ./track_record { TrackRecord }
import ./turn_rows { TurnRow }
import ./waiting
import ./weekly_rows

pub type Collection =
  | not_published
  | not_booked
  | waiting(had_turn: Bool)
  | booked(slot: Slot, outcome: Outcome?)

pub data PastTurn { monday: Monday, row: TurnRow }

// `shelves` is none for a collection that was missed.
pub data PastVisit { day: time.Date, shelves: Shelves?, recorded_by: Text }

pub PastVisit is fields.Fields

// `became` is none for a record that was cleared. `made_on` and `made_at` are on the warehouse's
// clock.
pub data PastCorrection {
  number: Int,
  day: time.Date,
  was: Outcome,
  recorded_by: Text,
  became: Outcome?,
  made_by: Text,
  made_on: time.Date,
  made_at: time.TimeOfDay,
}

pub PastCorrection is fields.Fields

fn PastCorrection.new(db: State, number: Int, correction: Correction) -> PastCorrection {
  Correction { day, was, became, made_by, made_at } = correction
  clock = db.local_time(made_at)
  PastCorrection {
    number,
    day,
    was: was.outcome,
    recorded_by: account.name_of(db, was.recorded_by),
    became,
    made_by: account.name_of(db, made_by),
    made_on: clock.date,
    made_at: clock.time,
  }
}

pub data Profile {
  id: Text,
  details: Details,
  is_own: Bool,
  may_edit: Bool,
  monday: Monday,
  this_week: Collection,
  next_week: Collection,
  week_to_rank: Monday,
  list: ListInForce,
  latest_turn: PastTurn?,
  recent: List<Experience>,
  average: Average,
  empty_weeks: List<Monday>,
  visits: List<PastVisit>,
  corrections: List<PastCorrection>,
}

// With no id, this is the user's own pantry.
export query get(user: User, db: State, now: Now, asked_id: Text?) -> Profile {
  claim if succeeds {
    user.role >= Role.coordinator.rank() or db.memberships.row(user.id) == result.id
  }

  claim if succeeds and asked_id is not none { asked_id == result.id }
  claim if succeeds { result.recent == history.last_four(db, result.id) }
  claim if succeeds { shelves.is_average_of(result.average, result.recent) }
  claim if succeeds { result.empty_weeks == history.empty_weeks(db, result.id) }

  // It has each of that pantry's corrections, and no other's.
  claim if succeeds {
    result.corrections.map(shown => (shown.number, shown.day, shown.was, shown.became))
      == history.correction_rows(db, result.id)
        .map(((key, saved)) => (key.1, saved.day, saved.was.outcome, saved.became))
  }

  viewer = access.viewer(db, user)
  id = asked_id else viewer.own_pantry()
  pantry = access.pantry(db, viewer, id)
  describe(db, viewer, now, id, pantry, standing(db, viewer, now, id))
}

// All of the page that depends on private rows, which are the pantry's lists and turns.
data Standing {
  list: ListInForce,
  latest_turn: PastTurn?,
  this_week: Collection,
  next_week: Collection,
  record: TrackRecord,
}

fn standing(db: State, viewer: Viewer, now: Now, id: Str) -> Standing {
  (monday, record) = (week_of(db.today(now)), TrackRecord(db, viewer, id))
  Standing {
    list: rankings.list_in_force(db, viewer, id, db.week_to_rank(now)),
    latest_turn: latest_turn(db, viewer, id),
    this_week: collection_in(db, monday, id, record.empty_weeks),
    next_week: collection_in(db, week_after(monday), id, record.empty_weeks),
    record,
  }
}

// This reads no private rows itself, which keeps the proof in privacy.stet short.
fn describe(
  db: State,
  viewer: Viewer,
  now: Now,
  id: Str,
  pantry: Pantry,
  its: Standing,
) -> Profile {
  recent = its.record.recent()
  Profile {
    details: Details(pantry),
    is_own: viewer.pantry_id == id,
    may_edit: viewer.role is :coordinator,
    monday: week_of(db.today(now)),
    this_week: its.this_week,
    next_week: its.next_week,
    week_to_rank: db.week_to_rank(now),
    list: its.list,
    latest_turn: its.latest_turn,
    average: shelves.average(recent),
    recent,
    empty_weeks: its.record.empty_weeks,
    visits: its.record.visits.map(((day, visit)) => PastVisit {
      day,
      shelves: visit.outcome.shelves(),
      recorded_by: account.name_of(db, visit.recorded_by),
    }),
    corrections: access.corrections_of(db, viewer, id)
      .map((((_, number), correction)) => PastCorrection(db, number, correction)),
    id,
  }
}

fn collection_in(db: State, monday: Monday, pantry_id: Str, empty_weeks: [Monday]) -> Collection {
  if not db.weeks.has(monday) { return :not_published }
  if empty_weeks.has(monday) { return :waiting(had_turn: db.turns.has((pantry_id, monday))) }
  slot = db.bookings.get((monday, pantry_id)) else return :not_booked
  :booked(slot, outcome: db.visits.get((pantry_id, slot.day_in(monday)))?.outcome)
}

fn latest_turn(db: State, viewer: Viewer, pantry_id: Str) -> PastTurn? {
  ((_, monday), stored) = try weekly_rows.latest(db.turns, pantry_id, _ => true)
  PastTurn { monday, row: TurnRow(db, access.open(viewer, stored)) }
}
