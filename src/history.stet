// What the saved rows say about a pantry, in the words of NOTES.md. Only claims use this. It's slow
// and plain on purpose, so don't merge it with the code that it checks.
import time
import server/private_rows
import server/private_rows { Private }
import ../share/shelves
import ../share/shelves { Experience, Outcome }
import ../share/slots { Monday, Slot, days_after }
import ../share/turns { Entrant, Turn }
import ./picking
import ./state { Correction, State, Visit }

pub type SavedVisit = ((Text, time.Date), Visit)

// Oldest first.
pub spec fn visit_rows(db: State, pantry_id: Str) -> [SavedVisit] {
  db.visits.entries().filter(row => row.0.0 == pantry_id)
}

pub spec fn outcomes(db: State, pantry_id: Str) -> [(time.Date, Outcome)] {
  visit_rows(db, pantry_id).map(row => (row.0.1, row.1.outcome))
}

pub spec fn is_empty_week(db: State, pantry_id: Str, monday: Monday) -> Bool {
  db.weeks.row(monday) is not none and is_waiting(db, pantry_id, monday)
}

// Oldest first.
pub spec fn empty_weeks(db: State, pantry_id: Str) -> [Monday] {
  claim result.strictly_sorted((a, b) => a < b)
  claim every monday: Monday { result.has(monday) == is_empty_week(db, pantry_id, monday) }

  db.weeks.entries().map(row => row.0).filter(monday => is_waiting(db, pantry_id, monday))
}

// The weeks that a pantry doesn't wait for make no difference, published or not.
pub proof fn same_empty_weeks(db: State, other: State, pantry_id: Text) {
  require every monday: Monday {
    is_empty_week(db, pantry_id, monday) == is_empty_week(other, pantry_id, monday)
  }

  claim identical(empty_weeks(db, pantry_id), empty_weeks(other, pantry_id))

  same_members_sorted(empty_weeks(db, pantry_id), empty_weeks(other, pantry_id), (a, b) => a < b)
}

// Its last four rated visits and empty weeks, however many misses came between or after them.
pub spec fn last_four(db: State, pantry_id: Str) -> [Experience] {
  shelves.last_four(shelves.rated(outcomes(db, pantry_id)), empty_weeks(db, pantry_id))
}

// The same for one week's pick, in which only an earlier week can count as empty.
pub spec fn last_four_for(db: State, pantry_id: Str, monday: Monday) -> [Experience] {
  earlier = empty_weeks(db, pantry_id).filter(week => week < monday)
  shelves.last_four(shelves.rated(outcomes(db, pantry_id)), earlier)
}

// Oldest first.
pub spec fn correction_rows(db: State, pantry_id: Str) -> [((Text, Int), Correction)] {
  db.corrections.entries().filter(row => row.0.0 == pantry_id)
}

// A claim may look inside any row, since it never runs.
pub spec fn inside<T>(stored: Private<T>) -> T? { stored.read(private_rows.read_as(stored.owner)) }

pub spec fn had_open_time(db: State, monday: Monday) -> Bool {
  db.weeks.row(monday) is some(week) and week.openings.size > 0
}

pub spec fn turn(db: State, pantry_id: Str, monday: Monday) -> Turn? {
  inside(try db.turns.row((pantry_id, monday)))
}

// It had a turn and got no time, though one of its choices was open when the week was published.
pub spec fn was_shut_out(db: State, pantry_id: Str, monday: Monday) -> Bool {
  turn(db, pantry_id, monday) is some(its)
    and its.slot is none
    and db.weeks.row(monday) is some(week)
    and any opening in week.openings { its.entrant.choices.has(opening.slot) }
}

pub spec fn has_been_booked(db: State, pantry_id: Str, monday: Monday) -> Bool {
  db.bookings.row((monday, pantry_id)) is not none
    or db.given_up.row((monday, pantry_id)) is not none
}

// The last booking that it had that week was called off by a closing.
pub spec fn was_called_off(db: State, pantry_id: Str, monday: Monday) -> Bool {
  db.called_off.row((monday, pantry_id)) is not none
    and db.bookings.row((monday, pantry_id)) is none
}

pub spec fn has_rated_visit(db: State, pantry_id: Str, monday: Monday) -> Bool {
  any days in 0..7 {
    db.visits.row((pantry_id, days_after(monday, days)))?.outcome is some(:found(_))
  }
}

// Once the week is over, this says whether it ended with the pantry still waiting.
pub spec fn is_waiting(db: State, pantry_id: Str, monday: Monday) -> Bool {
  never_had_a_time =
    was_shut_out(db, pantry_id, monday) and not has_been_booked(db, pantry_id, monday)
  (never_had_a_time or was_called_off(db, pantry_id, monday))
    and not has_rated_visit(db, pantry_id, monday)
}

// It's waiting, isn't paused, and had that time on its list for that pick. Nobody can have a time
// on a closed day.
pub spec fn can_have(db: State, pantry_id: Str, monday: Monday, slot: Slot) -> Bool {
  is_waiting(db, pantry_id, monday)
    and db.pantries.row(pantry_id)?.is_paused == false
    and turn(db, pantry_id, monday) is some(its)
    and its.entrant.choices.has(slot)
    and db.closures.row(slot.day_in(monday)) is none
}

// In that week's published order, with any pantry that had no turn at the end.
pub spec fn is_no_later(db: State, monday: Monday, first_id: Str, second_id: Str) -> Bool {
  second = turn(db, second_id, monday) else return true
  turn(db, first_id, monday) is some(first) and first.position <= second.position
}

pub spec fn is_first_for(db: State, pantry_id: Str, monday: Monday, slot: Slot) -> Bool {
  can_have(db, pantry_id, monday, slot) and every other: Text {
    not can_have(db, other, monday, slot) or is_no_later(db, monday, pantry_id, other)
  }
}

// Its position in the last week before `monday` in which it had a turn, however long ago that was.
// A week that was published with no open time is nobody's turn.
pub spec fn last_position(db: State, pantry_id: Str, monday: Monday) -> Size? {
  row = try db.turns.entries()
    .last_where(row => row.0.0 == pantry_id and row.0.1 < monday and had_open_time(db, row.0.1))
  inside(row.1)?.position
}

// The last list that it saved for that week or an earlier one, less the times that have gone.
pub spec fn choices(db: State, pantry_id: Str, monday: Monday) -> [Slot] {
  latest = db.rankings.entries().last_where(row => row.0.0 == pantry_id and row.0.1 <= monday)
  (_, stored) = latest else return []
  ranking = inside(stored) else return []
  ranking.choices.filter(slot => db.timetable.row(slot) is not none)
}

pub spec fn is_skipping(db: State, pantry_id: Str, monday: Monday) -> Bool {
  db.rankings.row((pantry_id, monday)) is some(stored) and inside(stored)?.is_skipping == true
}

pub spec fn takes_part(db: State, pantry_id: Str, monday: Monday) -> Bool {
  db.pantries.row(pantry_id)?.is_paused == false
    and not is_skipping(db, pantry_id, monday)
    and not choices(db, pantry_id, monday).is_empty()
}

pub spec fn entrant(db: State, pantry_id: Text, monday: Monday) -> Entrant {
  Entrant {
    pantry_id,
    recent: last_four_for(db, pantry_id, monday),
    last_turn: last_position(db, pantry_id, monday),
    choices: choices(db, pantry_id, monday),
  }
}

// Those who take part in a week's pick, in the order that they were added in.
pub spec fn entrants(db: State, monday: Monday) -> [Entrant] {
  claim picking.are_in_order_added(result)

  db.pantries.entries()
    .filter(row => takes_part(db, row.0, monday))
    .map(row => entrant(db, row.0, monday))
}

// The turns that were saved when a week was published, in the order that their pantries were added.
pub spec fn saved_turns(db: State, monday: Monday) -> [Turn] {
  db.pantries.entries()
    .filter_map(row => db.turns.row((row.0, monday)))
    .filter_map(stored => inside(stored))
}
