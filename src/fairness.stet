// Two harms: a pantry gains by missing a collection, or loses by a week in which nobody could
// collect. Nothing calls this code. It runs the server's own exports, and `stet prove` shows what
// they'd do with any saved data.
import calls { Seen }
import time
import server/backend { Now, Tx, User }
import ../share/shelves
import ../share/slots { Monday }
import ./history
import ./history { SavedVisit }
import ./proposal
import ./proposal { Outline }
import ./state { State, Visit }
import ./visits
import ./visits { Entry }
import ./waiting

// Marking a collection as missed changes no proposed week: not its order, an average or a time.
pub fn a_miss_changes_no_proposal(
  edit db: State,
  edit tx: Tx,
  worker: User,
  coordinator: User,
  now: Now,
  entry: Seen<Entry>,
  week: Monday?,
) -> ProofOnly<Bool> fails nothing {
  claim result

  before = proposal.plan(coordinator, db, now, week) catch _ { return proof_only(true) }
  if before.stage is :over | :published(..) { return proof_only(true) }

  spec was = db
  visits.record(worker, edit db, edit tx, entry, :missed) catch _ { return proof_only(true) }
  after = proposal.plan(coordinator, db, now, week) catch _ { return proof_only(false) }
  prove every id: Text {
    identical(
      history.last_four_for(db, id, before.monday),
      history.last_four_for(was, id, before.monday),
    )
  } by {
    misses_are_ignored(db, was, id)
    history.same_empty_weeks(db, was, id)
  }

  prove after.monday == before.monday
  prove after.stage == before.stage
  prove identical(history.entrants(db, after.monday), history.entrants(was, after.monday))
  prove identical(after.openings, before.openings)
  proof_only(after.outline == before.outline)
}

// Records that differ only in their misses give a pantry the same rated visits.
proof fn misses_are_ignored(db: State, other: State, pantry_id: Text) {
  require every key: (Text, time.Date) {
    identical(db.visits.row(key), other.visits.row(key))
      or not (is_rated(db.visits.row(key)) or is_rated(other.visits.row(key)))
  }

  claim identical(
    shelves.rated(history.outcomes(db, pantry_id)),
    shelves.rated(history.outcomes(other, pantry_id)),
  )

  same_members_sorted(rated_rows(db, pantry_id), rated_rows(other, pantry_id), (a, b) => a.0 < b.0)
  only_rated_rows_count(db.visits.entries(), pantry_id)
  only_rated_rows_count(other.visits.entries(), pantry_id)
}

spec fn is_rated(visit: Visit?) -> Bool { visit?.outcome is some(:found(_)) }

spec fn rated_rows(db: State, pantry_id: Text) -> [SavedVisit] {
  claim result.strictly_sorted((a, b) => a.0 < b.0)

  db.visits.entries().filter(row => row.0.0 == pantry_id and is_rated(row.1))
}

proof fn only_rated_rows_count(rows: [SavedVisit], pantry_id: Text) {
  claim identical(
    shelves.rated(rows.filter(row => row.0.0 == pantry_id).map(row => (row.0.1, row.1.outcome))),
    shelves.rated(
      rows
        .filter(row => row.0.0 == pantry_id and is_rated(row.1))
        .map(row => (row.0.1, row.1.outcome))
    ),
  )
}

// Publishing a week with no open time changes no other proposed week: not its order, an average, a
// time or the reason for a tie.
pub fn a_closed_week_changes_no_proposal(
  edit db: State,
  edit tx: Tx,
  coordinator: User,
  now: Now,
  closed: Seen<Outline>,
  week: Monday?,
) -> ProofOnly<Bool> fails nothing {
  proved require db.is_valid()
  claim result

  before = proposal.plan(coordinator, db, now, week) catch _ { return proof_only(true) }
  if before.stage is :over | :published(..) or before.monday == closed.value.monday {
    return proof_only(true)
  }

  if not proposal.open_times(db, tx.now, closed.value.monday).is_empty() { return proof_only(true) }

  spec was = db
  proposal.publish(coordinator, edit db, edit tx, closed) catch _ { return proof_only(true) }
  after = proposal.plan(coordinator, db, now, week) catch _ { return proof_only(false) }
  prove after.monday == before.monday
  prove after.stage == before.stage
  prove every id: Text {
    history.last_position(db, id, after.monday) == history.last_position(was, id, after.monday)
  } by {
    closed_weeks_are_ignored(db, was, id, after.monday)
  }

  prove every id: Text {
    identical(
      history.last_four_for(db, id, after.monday),
      history.last_four_for(was, id, after.monday),
    )
  } by {
    history.same_empty_weeks(db, was, id)
  }

  prove identical(history.entrants(db, after.monday), history.entrants(was, after.monday))
  prove identical(after.openings, before.openings)
  proof_only(
    after.outline == before.outline
      and after.rows.map(row => (row.lost_tie, row.won_tie))
        == before.rows.map(row => (row.lost_tie, row.won_tie))
  )
}

// Turns that differ only in weeks with no open time give a pantry the same last position.
proof fn closed_weeks_are_ignored(db: State, other: State, pantry_id: Text, monday: Monday) {
  require every week: Monday {
    history.had_open_time(db, week) == history.had_open_time(other, week)
  }

  require every key: (Text, Monday) {
    identical(db.turns.row(key), other.turns.row(key)) or not history.had_open_time(db, key.1)
  }

  claim history.last_position(db, pantry_id, monday)
    == history.last_position(other, pantry_id, monday)
}

// A pantry that skips a week, is paused or has no list doesn't wait for it.
pub fn sitting_out_earns_no_empty_week(
  edit db: State,
  edit tx: Tx,
  coordinator: User,
  seen: Seen<Outline>,
  pantry_id: Text,
) -> ProofOnly<Bool> fails nothing {
  claim if (old db).is_valid() and not history.takes_part(old db, pantry_id, seen.value.monday) {
    result
  }

  spec was = db
  spec monday = seen.value.monday
  proposal.publish(coordinator, edit db, edit tx, seen) catch _ { return proof_only(true) }
  prove if was.is_valid() { was.turns.row((pantry_id, monday)) is none }
  proof_only(not waiting.is_waiting(db, pantry_id, seen.value.monday))
}
