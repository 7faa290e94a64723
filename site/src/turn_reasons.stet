// Why a pantry chose when it did, and why it got the time that it got.
import locale
import ../../share/shelves { average_text }
import ../../share/turns { TieBreak }
import ../../src/turn_rows { TurnRow }
import ./shelf_marks { ShelfMarks }
import ./wording { ordinal, slot_text }

// A pantry that's tied on both sides is told why it wasn't earlier, which is what it would ask.
pub fn position_reason(row: TurnRow) -> Text {
  reason = average_reason(row)
  match (row.lost_tie, row.won_tie) {
    (some(tie), _) => "{reason} Tied with the pantry before, which {advantage(tie)}."
    (none, some(tie)) => "{reason} Wins a tie, since it {advantage(tie)}."
    (none, none) => reason
  }
}

fn average_reason(row: TurnRow) -> Text {
  if row.recent.is_empty() { return "No rated visits yet, which counts as fair shelves." }
  var found = List<Text>(), weeks = List<Text>()
  for experience in row.recent {
    match experience {
      :found(shelves) => found.push(shelves.name)
      :empty_week(monday) => weeks.push("{locale.date(monday, :month_and_day)}")
    }
  }

  visits = match found.size {
    0 => ""
    1 if weeks.is_empty() => "Found {found[0]} shelves on its one rated visit."
    1 => "Found {found[0]} shelves on its last visit."
    else => "Found {locale.list(found)} shelves on its last {found.size} visits."
  }

  empty_weeks = match weeks.size {
    0 => ""
    1 => "Left without a time in the week of {weeks[0]}, which counts as an empty week."
    else => "Left without a time in the weeks of {locale.list(weeks)}, which count as empty weeks."
  }

  "{visits} {empty_weeks}".trim()
}

table advantage(tie: TieBreak) -> Str {
  :first_turn      => "hadn't had a turn yet"
  :later_last_time => "chose later last time"
  :added_earlier   => "was added to the food bank first"
}

// It's empty if the pantry got its first choice.
pub fn time_reason(row: TurnRow) -> Text {
  (taken, closed) = (passed_over(row, is_closed: false), passed_over(row, is_closed: true))
  var sentences = List<Text>()
  if not taken.is_empty() { sentences.push("Already taken: {locale.list(taken)}.") }
  if not closed.is_empty() { sentences.push("Not open: {locale.list(closed)}.") }
  sentences.join(" ")
}

fn passed_over(row: TurnRow, is_closed: Bool = false) -> List<Text> {
  row.passed_over.filter(it => it.is_closed == is_closed).map(it => slot_text(it.slot))
}

pub view TurnCard(row: TurnRow, ...li) {
  <li class="turn" ...>
    <span class="turn-position">"{row.position}"</span>
    <div class="turn-story">
      <div class="row">
        <strong>{row.pantry}</strong>
        <span class="outcome">
          <ShelfMarks recent={row.recent}/>
          <span class="muted">"Average"</span>
          <span
            class="average number"
            data-tip="An empty week is 0, thin is 1, fair is 2 and full is 3"
          >
            {average_text(row.average)}
          </span>
        </span>
      </div>
      <p class="position-reason">{position_reason(row)}</p>
      if not row.passed_over.is_empty() { <p class="time-reason">{time_reason(row)}</p> }
    </div>
    <div class="turn-result">
      if row.slot is some(slot) {
        <strong>{slot_text(slot)}</strong>
        <span class="badge" class.success={row.passed_over.is_empty()}>
          "{ordinal(row.passed_over.size + 1)} choice"
        </span>
      } else {
        <strong class="danger">"No time"</strong>
        <span class="badge danger">"No choice was free"</span>
      }
    </div>
  </li>
}
