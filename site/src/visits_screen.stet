// Where a warehouse worker records what each of a day's pantries found.
import icons { Icon }
import time
import widgets/dialog
import ../../share/shelves { Shelves }
import ../../src/visits { DaySheet }
import ./layout { Empty, Shell, Stepper }
import ./shelf_marks { ShelfMark }
import ./still_rows
import ./visit_row { VisitList }
import ./wording { day_text }

view VisitsScreen(day: time.Date? = none) at "/visits" in Shell {
  live latest = await Server.visits.sheet(day)
  live sheet = still_rows.to_show(@latest)
  live steady = still_rows.steady(day, @sheet)
  var is_adding = false

  <title>"Visits"</title>
  <header>
    <hgroup>
      <h1>{day_text(@sheet.day)}</h1>
      <p>"What were the shelves like when each pantry arrived?"</p>
    </hgroup>
    <Stepper
      unit="day"
      previous="/visits?day={@sheet.day.plus_days(-1) else @sheet.day}"
      next="/visits?day={@sheet.day.plus_days(1) else @sheet.day}"
    >
      <a class="button" href="/visits">"Today"</a>
    </Stepper>
  </header>
  if @sheet.rows.is_empty() {
    <Empty icon={icons.truck} title="No pantries on this day">
      <p>"Nobody is booked or recorded."</p>
    </Empty>
  } else {
    <VisitList
      rows={@sheet.rows}
      today={@sheet.today}
      steady_count={@steady.row_count}
      on.tap={still_rows.hold(@sheet)}
    />
  }
  if @sheet.day <= @sheet.today and not @sheet.others.is_empty() {
    if @sheet.may_add {
      <p>
        <button on.click={@is_adding = true}>
          <Icon name={icons.plus}/>"Add a visit that wasn't booked"
        </button>
      </p>
    } else {
      <p class="muted">
        "To add a visit that wasn't booked, ask a worker who belongs to no pantry."
      </p>
    }
  }
  if not @sheet.overdue.is_empty() {
    <section class="overdue">
      <h2>"Still to record"</h2>
      <VisitList
        rows={@sheet.overdue}
        today={@sheet.today}
        steady_count={@steady.overdue_count}
        is_overdue
        on.tap={still_rows.hold(@sheet)}
      />
    </section>
  }
  if @is_adding {
    <NewVisit sheet={@latest} on.close={@is_adding = false}/>
  }
}

view NewVisit(sheet: DaySheet, on.close) {
  <dialog.Dialog aria-label="New visit" on.close={on.close()}>
    <h2>"A visit on {day_text(sheet.day)}"</h2>
    <form
      on.submit={
        await Server.visits.add(sheet.day, form)
        await on.close()
      }
    >
      <label>
        "Pantry"
        <select name="pantry_id" required>
          <option value="">"Choose one"</option>
          for pantry in sheet.others { <option value={pantry.id}>{pantry.name}</option> }
        </select>
      </label>
      <fieldset class="side-by-side">
        <legend>"The shelves were"</legend>
        for shelves in Shelves.all key shelves {
          <label>
            <input type="radio" name="shelves" value={shelves.name} required/>
            <span class="outcome"><ShelfMark shelves={shelves}/>{shelves.label}</span>
          </label>
        }
      </fieldset>
      <footer>
        <button type="button" on.click={on.close()}>"Cancel"</button>
        <button class="primary">"Record the visit"</button>
      </footer>
    </form>
  </dialog.Dialog>
}
