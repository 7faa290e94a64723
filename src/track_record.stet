// What a pantry's average is made from: its visits and its empty weeks.
import time
import ../share/shelves
import ../share/shelves { Recent }
import ../share/slots { Monday }
import ./access
import ./access { Viewer }
import ./state { State, Visit }
import ./waiting

// Both are oldest first.
pub data TrackRecord { visits: List<(time.Date, Visit)>, empty_weeks: List<Monday> }

pub fn TrackRecord.new(db: State, viewer: Viewer, pantry_id: Str) -> TrackRecord {
  TrackRecord {
    visits: access.visits_of(db, viewer, pantry_id),
    empty_weeks: waiting.empty_weeks(db, pantry_id),
  }
}

// Returns what's averaged.
pub fn TrackRecord.recent(self) -> Recent {
  shelves.recent(@visits.map(((day, visit)) => (day, visit.outcome)), @empty_weeks)
}
