// The little shelves that stand for what a pantry found. They differ in how many are stocked, and
// not only in color.
import ../../share/shelves { Outcome, Shelves }

pub view ShelfMark(shelves: Shelves) {
  <svg class="shelf-mark {shelves.name}" viewBox="0 0 18 18" aria-hidden="true">
    for level in 1..=3 key level {
      <rect
        class.bare={level > shelves.points}
        x="1"
        y="{19 - 6 * level}"
        width="16"
        height="4"
        rx="1"
      />
    }
  </svg>
}

pub view OutcomeLabel(outcome: Outcome) {
  match outcome {
    :found(shelves) => <span class="outcome"><ShelfMark shelves={shelves}/>{shelves.label}</span>
    :missed => <span class="outcome muted">"Missed"</span>
  }
}

// The visits that an average comes from, oldest first.
pub view ShelfMarks(recent: List<Shelves>) {
  <span class="shelf-marks" role="img" aria-label={recent.map(it => it.label).join(", ")}>
    for i, shelves in recent key i { <ShelfMark shelves={shelves}/> }
  </span>
}
