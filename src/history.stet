// What the saved rows say about a pantry, in the words of NOTES.md. Only claims use this. It's slow
// and plain on purpose, and shares nothing with the code that it checks.
import time
import ../share/shelves { Outcome, Shelves }
import ./state { State, Visit }

// Oldest first.
pub spec fn visit_rows(db: State, pantry_id: Str) -> [((Text, time.Date), Visit)] {
  db.visits.entries().filter(row => row.0.0 == pantry_id)
}

pub spec fn outcomes(db: State, pantry_id: Str) -> [Outcome] {
  visit_rows(db, pantry_id).map(row => row.1.outcome)
}

// What it found at its last four rated visits, however many misses came between or after them.
pub spec fn last_rated(db: State, pantry_id: Str) -> [Shelves] {
  rated = outcomes(db, pantry_id).filter_map(outcome => outcome.shelves())
  rated[rated.size - min(4, rated.size)..]
}

// An average is in twelfths of a point, and with no visits it's that of fair shelves.
pub spec fn is_average_of(average: Int, found: [Shelves]) -> Bool {
  total = 3 * found.count(it => it is :full)
    + 2 * found.count(it => it is :fair)
    + found.count(it => it is :thin)
  if found.is_empty() { average == 2 * 12 } else { average * found.size == total * 12 }
}
