// What a pantry found at each visit, and the average that sets its priority.

pub table Shelves | points: Int | label: Str {
  full            | 3           | "Full"
  fair            | 2           | "Fair"
  thin            | 1           | "Thin"
}

pub type Outcome = found(Shelves) | missed

pub fn Outcome.shelves(self) -> Shelves? {
  claim if result is some(shelves) { self == :found(shelves) } else { self is :missed }

  match self {
    :found(shelves) => shelves
    :missed => none
  }
}

pub const visits_averaged = 4

// An average is counted in twelfths of a point. Twelve can be divided by one, two, three or four
// visits, so nothing is rounded, and two averages tie only if they're equal.
pub type Average = Int where 12 <= it <= 36

pub type Recent = List<Shelves> where it.size <= visits_averaged

// Returns what a pantry found at its last few rated visits. Both lists start with the oldest. These
// are counted in visits and not in weeks, so that staying away can't age out a good one.
pub fn recent(history: [Outcome]) -> Recent {
  spec all_found = history.filter_map(outcome => outcome.shelves())
  claim result == all_found[all_found.size - min(4, all_found.size)..]

  found = history.filter_map(outcome => outcome.shelves())
  found[max(0, found.size - visits_averaged)..]
}

// For claims. With no visits, the average is that of fair shelves.
pub spec fn is_average_of(average: Int, found: [Shelves]) -> Bool {
  total = 3 * found.count(it => it is :full)
    + 2 * found.count(it => it is :fair)
    + found.count(it => it is :thin)
  if found.is_empty() { average == 2 * 12 } else { average * found.size == total * 12 }
}

pub fn average(found: Recent) -> Average {
  claim is_average_of(result, found)

  if found.is_empty() { return Shelves.fair.points * 12 }
  found.sum(shelves => shelves.points) * 12 / found.size
}

pub fn average_text(twelfths: Average) -> Text { (F64(twelfths) / 12.0).to_fixed(2) }

// Whenever a pantry misses a collection, the visits that are averaged stay the same.
pub proof fn missing_changes_nothing(earlier: [Outcome], later: [Outcome]) {
  require earlier.size + later.size < Size.max_items()
  claim recent(earlier + [:missed] + later) == recent(earlier + later)
}
