// What a pantry found at each visit, and the average that sets its priority.
import time
import ./slots { Monday }

pub table Shelves | points: Int | label: Str {
  full            | 3           | "Full"
  fair            | 2           | "Fair"
  thin            | 1           | "Thin"
}

pub type Outcome = found(Shelves) | missed

pub fn Outcome.shelves(self) -> Shelves? {
  claim if result is some(shelves) { self == :found(shelves) } else { self is :missed }

  match self {
    :found(shelves) => shelves
    :missed => none
  }
}

// What counts in an average: a rated visit, or a week that the pantry was left waiting for.
pub type Experience = found(Shelves) | empty_week(Monday)

pub fn Experience.points(self) -> Int {
  match self {
    :found(shelves) => shelves.points
    :empty_week(_) => 0
  }
}

pub const most_averaged = 4

// An average is counted in twelfths of a point. Twelve can be divided by one, two, three or four,
// so nothing is rounded, and two averages tie only if they're equal.
pub type Average = Int where 0 <= it <= 36

pub type Recent = List<Experience> where it.size <= most_averaged

pub type Dated = (time.Date, Experience)

// For claims. These are the rated visits, with their days.
pub spec fn rated(visits: [(time.Date, Outcome)]) -> [Dated] {
  visits.filter_map(((day, outcome)) => outcome.shelves().map(it => (day, Experience.found(it))))
}

// For claims. An empty week is dated its Monday.
pub spec fn last_four(rated_visits: [Dated], empty_weeks: [Monday]) -> [Experience] {
  weeks: List<Dated> = empty_weeks.map(monday => (monday, :empty_week(monday)))
  if rated_visits.size + weeks.size > Size.max_items() { return [] }  // No real list is that long.
  all = (rated_visits + weeks).sorted_by(it => it.0).map(it => it.1)
  all[all.size - min(4, all.size)..]
}

// Returns a pantry's last few rated visits and empty weeks together, oldest first. These aren't
// counted by the calendar, so that staying away can't age out a good visit.
pub fn recent(visits: [(time.Date, Outcome)], empty_weeks: [Monday]) -> Recent {
  claim identical(result, last_four(rated(visits), empty_weeks))

  found =
    visits.filter_map(((day, outcome)) => outcome.shelves().map(it => (day, Experience.found(it))))
  weeks: List<Dated> = empty_weeks.map(monday => (monday, :empty_week(monday)))
  prove identical(found, rated(visits))
  dated = found + weeks
  prove rated(visits).size + empty_weeks.size == dated.size
  prove dated.size <= Size.max_items()
  all = dated.sorted_by(it => it.0).map(it => it.1)
  all[max(0, all.size - most_averaged)..]
}

// For claims. An empty week adds nothing to the total, and with nothing to count, the average is
// that of fair shelves.
pub spec fn is_average_of(average: Int, counted: [Experience]) -> Bool {
  total = 3 * counted.count(it => it is :found(:full))
    + 2 * counted.count(it => it is :found(:fair))
    + counted.count(it => it is :found(:thin))
  if counted.is_empty() { average == 2 * 12 } else { average * counted.size == total * 12 }
}

pub fn average(counted: Recent) -> Average {
  claim is_average_of(result, counted)

  if counted.is_empty() { return Shelves.fair.points * 12 }
  counted.sum(it => it.points()) * 12 / counted.size
}

pub fn average_text(twelfths: Average) -> Text { (F64(twelfths) / 12.0).to_fixed(2) }

// Whenever a pantry misses a collection, what's averaged stays the same.
pub proof fn missing_changes_nothing(
  earlier: [(time.Date, Outcome)],
  day: time.Date,
  later: [(time.Date, Outcome)],
  empty_weeks: [Monday],
) {
  require earlier.size + later.size < Size.max_items()
  claim recent(earlier + [(day, :missed)] + later, empty_weeks)
    == recent(earlier + later, empty_weeks)
}
