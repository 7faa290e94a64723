// The week that the pick proposes to the coordinator, and publishing it.
import calls { Seen }
import time
import server/backend { Now, Tx, User }
import ../share/shelves
import ../share/shelves { Recent }
import ../share/slots { Monday, Opening, Slot, places_at, week_of }
import ../share/turns { Entrant, Turn }
import ./access
import ./access { Viewer }
import ./account
import ./history
import ./notices
import ./picking
import ./rankings
import ./roles { Role }
import ./state { State, Week }
import ./track_record { TrackRecord }
import ./turn_rows { TurnRow }
import ./visits
import ./waiting
import ./weekly_rows

pub type Absence = paused | skipping | no_list

pub data SittingOut { pantry: Text, why: Absence }

// `openings` has only the times that could be picked.
data Proposal { turns: List<Turn>, sitting_out: List<SittingOut>, openings: List<Opening> }

fn propose(db: State, viewer: Viewer, now: Moment, monday: Monday) -> Proposal {
  claim if viewer.role is :coordinator { succeeds }
  claim if succeeds { identical(result.openings, open_times(db, now, monday)) }
  claim if succeeds { result.turns.all_distinct(turn => turn.entrant.pantry_id) }
  claim if succeeds {
    identical(result.turns, picking.pick(history.entrants(db, monday), result.openings))
  }

  (entrants, sitting_out) = gather(db, viewer, monday)
  openings = open_times(db, now, monday)
  turns = picking.pick(entrants, openings)
  proof permutation_distinct(
    turns.map(turn => turn.entrant),
    entrants,
    entrant => entrant.pantry_id,
  )
  Proposal { turns, sitting_out, openings }
}

fn gather(db: State, viewer: Viewer, monday: Monday) -> (List<Entrant>, List<SittingOut>) {
  claim if viewer.role is :coordinator { succeeds }
  claim if succeeds { identical(result.0, history.entrants(db, monday)) }

  var entrants = List<Entrant>(), sitting_out = List<SittingOut>()
  for done, (pantry_id, pantry) in db.pantries.all().to_list() {
    invariant identical(
      entrants,
      db.pantries.entries()[..done]
        .filter(row => history.takes_part(db, row.0, monday))
        .map(row => history.entrant(db, row.0, monday)),
    )

    wishes = rankings.list_in_force(db, viewer, pantry_id, monday).wishes
    if absence(pantry.is_paused, wishes.is_skipping, wishes.choices.is_empty()) is some(why) {
      sitting_out.push(SittingOut { pantry: pantry.name, why })
      continue
    }

    recent = recent_for(db, viewer, pantry_id, monday)
    last_turn = last_position(db, viewer, pantry_id, monday)
    entrants.push(Entrant { pantry_id, recent, last_turn, choices: wishes.choices })
  }

  (entrants, sitting_out)
}

pub fn open_times(db: State, now: Moment, monday: Monday) -> List<Opening> {
  // These are the usual week's times and places, less closed days and the times that have passed.
  claim every opening: Opening {
    result.has(opening)
      == (db.timetable.row(opening.slot) == opening.places
        and not db.closures.has(opening.slot.day_in(monday))
        and not opening.slot.has_started(monday, db.local_time(now)))
  }

  clock = db.local_time(now)
  db.usual_openings().filter(opening => {
    not db.closures.has(opening.slot.day_in(monday)) and not opening.slot.has_started(monday, clock)
  })
}

// A week that's published late doesn't go by an empty week that comes after it.
fn recent_for(db: State, viewer: Viewer, pantry_id: Str, monday: Monday) -> Recent {
  claim if viewer.role is :coordinator { succeeds }
  claim if succeeds {
    identical(result, history.last_four_for(db, pantry_id, monday))
  }

  var record = TrackRecord(db, viewer, pantry_id)
  record.empty_weeks = record.empty_weeks.filter(week => week < monday)
  record.recent()
}

// A week in which nobody could get a time is nobody's turn.
fn last_position(db: State, viewer: Viewer, pantry_id: Str, monday: Monday) -> Size? {
  claim if succeeds { result == history.last_position(db, pantry_id, monday) }

  (_, stored) =
    try weekly_rows.latest(db.turns, pantry_id, week => week < monday and db.was_open(week))
  access.open(viewer, stored).position
}

table absence(is_paused: Bool, is_skipping: Bool, has_no_list: Bool) -> Absence? {
  true | _    | _    => :paused
  _    | true | _    => :skipping
  _    | _    | true => :no_list
  _    | _    | _    => none
}

// A week can be published from the Monday before it, so that the averages are fresh, until it's
// over.
pub type Stage = too_early | ready | over | published(by: Text, on: time.Date)

fn stage_of(db: State, now: Moment, monday: Monday) -> Stage {
  claim (result is :published(..)) == (db.weeks.row(monday) is not none)
  claim if result is not :published(..) {
    (result is :ready) == (week_of(db.today(now)) <= monday <= db.next_week(now))
  }

  if db.weeks.get(monday) is some(week) {
    return :published(by: account.name_of(db, week.published_by), on: week.published_on)
  }

  if monday > db.next_week(now) { return :too_early }
  if monday < week_of(db.today(now)) { :over } else { :ready }
}

// What the coordinator agrees to by publishing.
pub data Outline { monday: Monday, picks: List<Pick> }
pub data Pick { pantry_id: Text, average: Int, slot: Slot? }

fn Outline.new(monday: Monday, turns: [Turn]) -> Outline {
  picks = turns.map(turn => Pick {
    pantry_id: turn.entrant.pantry_id,
    average: turn.entrant.average(),
    slot: turn.slot,
  })

  Outline { monday, picks }
}

pub data WeekPlan {
  monday: Monday,
  stage: Stage,
  rows: List<TurnRow>,
  sitting_out: List<SittingOut>,
  openings: List<Opening>,
  outline: Outline,
  unrecorded: Int,  // how many past collections are missing from the averages
}

spec fn are_shown(turns: [Turn], rows: [TurnRow]) -> Bool {
  rows.size == turns.size and every i, row in rows { row.shows(turns[i]) }
}

export query plan(user: User, db: State, now: Now, asked_week: Monday?) -> WeekPlan {
  claim succeeds == (user.role >= Role.coordinator.rank())
  claim if succeeds {
    result.monday == (asked_week else db.next_week(now))
      and result.stage == stage_of(db, now, result.monday)
  }

  // Until it's published, the coordinator is shown the pick of just what's saved.
  claim if succeeds and result.stage is :too_early | :ready {
    identical(result.openings, open_times(db, now, result.monday))
      and are_shown(picking.pick(history.entrants(db, result.monday), result.openings), result.rows)
  }

  // Afterward they're shown the turns that were saved, by their positions.
  claim if succeeds and result.stage is :published(..) {
    are_shown(as_published(db, access.coordinator(db, user), result.monday).turns, result.rows)
  }

  // What they agree to by publishing is what they're shown.
  claim if succeeds {
    result.outline.monday == result.monday
      and result.outline.picks == result.rows.map(row => Pick {
        pantry_id: row.pantry_id,
        average: row.average,
        slot: row.slot,
      })
  }

  viewer = access.coordinator(db, user)
  monday = asked_week else db.next_week(now)
  stage = stage_of(db, now, monday)
  Proposal { turns, sitting_out, openings } = match stage {
    :too_early | :ready => propose(db, viewer, now, monday)
    :over | :published(..) => as_published(db, viewer, monday)
  }

  prove if stage is :too_early | :ready { history.entrants(db, monday).size == turns.size }
  rows = turns.map(turn => TurnRow(db, turn))
  unrecorded = visits.unrecorded(db, now).size
  WeekPlan {
    monday,
    stage,
    rows,
    sitting_out,
    openings,
    outline: Outline(monday, turns),
    unrecorded,
  }
}

fn as_published(db: State, viewer: Viewer, monday: Monday) -> Proposal {
  claim if succeeds {
    is_permutation(result.turns, history.saved_turns(db, monday))
  }

  claim if succeeds {
    every i in 1..result.turns.size { result.turns[i - 1].position <= result.turns[i].position }
  }

  stored = db.pantries.all().keys().filter_map(pantry_id => db.turns.get((pantry_id, monday)))
  turns = stored.map(turn => copy access.open(viewer, turn))
  prove identical(stored, db.pantries.entries().filter_map(row => db.turns.row((row.0, monday))))
  prove identical(turns, history.saved_turns(db, monday))
  Proposal {
    turns: turns.sorted_by(turn => turn.position),
    sitting_out: [],
    openings: db.weeks.get(monday)?.openings else [],
  }
}

// The pick is made again here, and `seen` is only compared with it. So a coordinator can't publish
// an order of their own, or one that has changed since they looked.
// allow(mass-assignment): what's sent is only compared.
export mutation publish(user: User, edit db: State, edit tx: Tx, seen: Seen<Outline>) {
  spec asked = seen.value.monday
  spec open = open_times(old db, old tx.now, asked)
  spec picked = picking.pick(history.entrants(old db, asked), open)

  // It's accepted just when the week is ready, someone has a turn, and a coordinator saw the pick.
  spec is_due = user.role >= Role.coordinator.rank()
    and stage_of(old db, old tx.now, asked) is :ready
    and not picked.is_empty()
    and seen.value == Outline(asked, picked)
  claim if succeeds { is_due }
  claim if is_due and (old db).is_valid() { succeeds }

  claim if succeeds { db.weeks.row(asked)?.openings == open }
  claim if succeeds {
    every turn in picked { db.has_saved(old db, asked, turn) }
  }

  // Each pantry is booked at just the time that the coordinator saw, and no other booking changes.
  claim if succeeds and (old db).is_valid() {
    every shown in seen.value.picks { db.bookings.row((asked, shown.pantry_id)) == shown.slot }
  }

  claim every key: (Monday, Text) {
    db.bookings.row(key) == (old db).bookings.row(key)
      or (key.0 == asked and any shown in seen.value.picks { shown.pantry_id == key.1 })
  }

  // Nobody gets a turn who isn't taking part.
  claim every id: Text {
    history.takes_part(old db, id, asked)
      or identical(db.turns.row((id, asked)), (old db).turns.row((id, asked)))
  }

  // No other week changes, and nor do its turns.
  claim db.weeks.differs_only_at((old db).weeks, asked)
  claim every key: (Text, Monday) {
    key.1 == asked or identical(db.turns.row(key), (old db).turns.row(key))
  }

  // It touches no visit or list.
  claim identical(db, State { ..old db, weeks: db.weeks, turns: db.turns, bookings: db.bookings })

  (viewer, monday) = (access.coordinator(db, user), seen.value.monday)
  if why_not_ready(stage_of(db, tx.now, monday)) is some(reason) { fail calls.invalid(reason) }
  Proposal { turns, openings, .. } = propose(db, viewer, tx.now, monday)
  seen.check_unchanged(
    Outline(monday, turns),
    message: "The proposal has changed since you saw it. Look it over, and publish again.",
  )

  if turns.is_empty() {
    fail calls.invalid("No pantry has ranked any times for that week.")
  }

  prove every entrant in history.entrants(db, monday) {
    history.takes_part(db, entrant.pantry_id, monday)
  }

  prove every turn in turns { history.entrants(db, monday).has(turn.entrant) }
  prove every turn in turns { history.takes_part(db, turn.entrant.pantry_id, monday) }
  week = Week { openings, published_by: tx.user_id, published_on: db.today(tx.now) }
  prove every turn in turns {
    turn.slot is not some(slot) or places_at(week.openings, slot) > 0
  }

  prove every turn in turns {
    turn.slot is not some(slot) or not db.closures.has(slot.day_in(monday))
  }

  db.add_week(monday, week, turns)
  prove every key: (Monday, Text) {
    db.bookings.row(key) == (old db).bookings.row(key)
      or (db.bookings.row(key) is some(slot) and not db.closures.has(slot.day_in(key.0)))
  }

  prove every i, shown in seen.value.picks {
    shown.pantry_id == turns[i].entrant.pantry_id and shown.slot == turns[i].slot
  }

  for turn in turns {
    notices.tell_pantry(db, edit tx, turn.entrant.pantry_id, monday)
  }
}

table why_not_ready(stage: Stage) -> Str? {
  :ready         => none
  :too_early     => "A week can't be published until the Monday before it."
  :over          => "That week is over."
  :published(..) => "That week has already been published."
}
