// The little shelves that stand for what a pantry found. They differ in how many are stocked, and
// not only in color.
import locale
import ../../share/shelves { Experience, Outcome, Shelves }

pub view ShelfMark(shelves: Shelves) {
  <svg class="shelf-mark {shelves.name}" viewBox="0 0 18 18" aria-hidden="true">
    for level in 1..=3 key level {
      <rect
        class.bare={level > shelves.points}
        x="1"
        y="{19 - 6 * level}"
        width="16"
        height="4"
        rx="1"
      />
    }
  </svg>
}

pub view OutcomeLabel(outcome: Outcome) {
  match outcome {
    :found(shelves) => <span class="outcome"><ShelfMark shelves={shelves}/>{shelves.label}</span>
    :missed => <span class="outcome muted">"Missed"</span>
  }
}

pub view EmptyWeekMark() {
  <svg class="shelf-mark empty-week" viewBox="0 0 18 18" aria-hidden="true">
    <rect x="1.75" y="1.75" width="14.5" height="14.5" rx="1.5"/>
    <path d="M2.5 15.5 15.5 2.5"/>
  </svg>
}

// The visits and empty weeks that an average comes from, oldest first.
pub view ShelfMarks(recent: List<Experience>) {
  <span class="shelf-marks" role="img" aria-label={recent.map(label).join(", ")}>
    for i, experience in recent key i {
      if experience is :found(shelves) { <ShelfMark shelves={shelves}/> } else { <EmptyWeekMark/> }
    }
  </span>
}

fn label(experience: Experience) -> Text {
  match experience {
    :found(shelves) => shelves.label
    :empty_week(monday) => "Empty week of {locale.date(monday, :month_and_day)}"
  }
}
