// How the shelves have been on a day of the week, as a bar with its counts underneath.
import locale
import ../../share/shelves { Shelves }
import ../../src/shelf_report { DayTally }

pub view TallyBar(tally: DayTally) {
  live counts = [
    (Shelves.full, tally.full),
    (Shelves.fair, tally.fair),
    (Shelves.thin, tally.thin),
  ].filter(((_, count)) => count > 0)

  <div class="tally">
    <div class="tally-bar" aria-hidden="true">
      for (shelves, count) in @counts key shelves {
        <span class={shelves.name} style.flex-grow="{count}"></span>
      }
    </div>
    <small>{@counts.map(((shelves, count)) => "{count} {shelves.name}").join(", ")}</small>
  </div>
}

pub view ShelfReport(tallies: List<DayTally>) {
  if tallies.is_empty() { return }
  <section>
    <h2>"What pantries have found in the last eight weeks"</h2>
    <div class="week">
      for tally in tallies {
        <div class="day">
          <h3>{locale.weekday_name(tally.weekday)}</h3>
          <TallyBar tally={tally}/>
        </div>
      }
    </div>
  </section>
}
