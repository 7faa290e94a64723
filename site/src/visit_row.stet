// A pantry's visit, with buttons that are large enough to press on a phone at the loading dock.
import calls
import icons { Icon }
import locale
import time
import ../../share/shelves { Outcome, Shelves }
import ../../src/visits { VisitRow }
import ./shelf_marks { OutcomeLabel, ShelfMark }
import ./visit_taps
import ./wording { day_text }

// Only the first `steady_count` rows take a tap.
pub view VisitList(
  rows: List<VisitRow>,
  today: time.Date,
  steady_count: Int,
  is_overdue: Bool = false,
  on.tap,
) {
  <ul class="visits">
    for i, row in rows key (row.entry.pantry_id, row.entry.day) {
      <li class="tile">
        <div class="two-lines visitor">
          <strong>{row.pantry}</strong>
          <small>
            if is_overdue { <span>{day_text(row.entry.day)}</span> }
            <span class="when">
              {row.booked.map(slot => locale.time(slot.starts)) else "Not booked"}
            </span>
            if not row.phone.is_blank() { <span>{row.phone}</span> }
          </small>

          // This is always one line, so that a record doesn't move the rows below it.
          if not is_overdue {
            <small class="recorder">
              if row.entry.outcome is none {
                "No record yet"
              } else {
                "Recorded by {row.recorded_by}"
              }
            </small>
          }
        </div>
        if not row.may_record {
          if row.entry.outcome is some(outcome) { <OutcomeLabel outcome={outcome}/> }
          if row.is_own {
            <p class="muted">"Someone else records your own pantry's visits."</p>
          } else {
            <p class="muted">"To change this, ask a worker who belongs to no pantry."</p>
          }
        } else if row.entry.day <= today {
          <OutcomeButtons
            row={row}
            is_overdue={is_overdue}
            is_steady={i < steady_count}
            on.tap={on.tap()}
          />
        }
      </li>
    }
  </ul>
}

view OutcomeButtons(row: VisitRow, is_overdue: Bool, is_steady: Bool, on.tap) {
  live decision = calls.deciding_on(row.entry)
  live is_sending = visit_taps.is_sending(row.entry)

  fn record(outcome: Outcome?) {
    visit_taps.tap(@decision.seen, outcome, if is_overdue { row.pantry } else { none })
    on.tap()
  }

  <div class="outcome-buttons" aria-busy={@is_sending}>
    for shelves in Shelves.all key shelves {
      <button
        class={shelves.name}
        aria-label="{shelves.label} for {row.pantry}"
        aria-pressed={row.entry.outcome?.shelves() == shelves}
        disabled={not is_steady}
        on.click={record(:found(shelves))}
      >
        <ShelfMark shelves={shelves}/>
        {shelves.label}
      </button>
    }
    <button
      aria-label="Missed by {row.pantry}"
      aria-pressed={row.entry.outcome == :missed}
      disabled={not is_steady or row.booked is none}
      on.click={record(:missed)}
    >
      "Missed"
    </button>
    <button
      class="ghost icon"
      aria-label="Clear the record for {row.pantry}"
      data-tip="Clear this record"
      disabled={not is_steady or (row.entry.outcome is none and not @is_sending)}
      on.click={record(none)}
    >
      <Icon name={icons.eraser}/>
    </button>
  </div>
}
