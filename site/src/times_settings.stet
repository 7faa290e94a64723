// The days that the warehouse is closed, and its time zone.
import calls { Seen }
import locale
import text_search
import time
import widgets/combobox { Option, SearchableSelect }
import widgets/dialog
import widgets/toasts
import ../../src/state { ShortText }
import ../../src/timetable { Closure, LossRow }
import ./layout { Field }
import ./sliding
import ./wording { day_text }

pub view ClosedDays(closures: List<Closure>) {
  live steady = sliding.steady("closed days", closures.map(it => "{it.day} {it.reason}"))

  <section>
    <h2>"Closed days"</h2>
    if closures.is_empty() { <p class="muted">"None are coming up."</p> }
    <ul class="list closures">
      for i, closure in closures {
        <li>
          <div>{day_text(closure.day)} <small>{closure.reason}</small></div>
          <button
            class="small"
            aria-label="Reopen {day_text(closure.day)}"
            disabled={i >= @steady.count}
            on.click={await Server.timetable.reopen_day(closure.day)}
          >
            "Reopen"
          </button>
        </li>
      }
    </ul>
    <form on.submit={if await ask_and_close(form) { form.reset() }}>
      <Field label="Day" name="day" type="date" required/>
      <Field label="Reason" name="reason" placeholder="Such as a holiday"/>
      <footer><button>"Close that day"</button></footer>
    </form>
  </section>
}

// Returns false if the coordinator backs out.
fn ask_and_close(day: time.Date, reason: ShortText) -> Bool {
  rows = await Server.timetable.losses(day)
  is_agreed = rows.is_empty()
    or await dialog.confirm(
      "Close {day_text(day)}?",
      warning(rows),
      accept: "Close the day",
      decline: "Keep it open",
      is_destructive: true,
    )

  if is_agreed {
    // allow(unchecked-edit): the question was worded from these rows, which no refresh changes.
    await Server.timetable.close_day(day, reason, Seen.of(rows.map(row => row.loss)))
  }

  is_agreed
}

fn warning(rows: [LossRow]) -> Text {
  lines = rows
    .sorted_by(row => (row.loss.slot, row.pantry[..]))
    .map(row => "{row.pantry} at {locale.time(row.loss.slot.starts)}")
  count = rows.size.with_noun("pantry", "pantries")
  "{count} will lose a collection, and be emailed. Reopening the day won't restore any booking.\n\n{lines.join("\n")}"
}

pub view TimeZone(saved: Text) {
  live names = Server.timetable.zone_names()
  var typed = ""
  live options = @names.map(all => matching(all, @typed))

  <section>
    <h2>"Time zone"</h2>
    <p class="muted">"The warehouse is on {saved} time, which decides when each day begins."</p>
    if locale.zone_name() is some(here) and here != saved {
      <p>
        <button on.click={await Server.timetable.set_zone(here)}>
          "Use {here}, as this device does"
        </button>
      </p>
    }
    <form
      key={saved}
      on.submit={
        // allow(unchecked-edit): the field starts empty, and never holds the saved zone.
        await Server.timetable.set_zone(form)
        toasts.show("The time zone has been changed.", kind: :success)
      }
    >
      <label>
        "Another time zone"
        <SearchableSelect name="name" options={@options} on.search={@typed = value} required/>
      </label>
      <footer><button>"Change the zone"</button></footer>
    </form>
  </section>
}

fn matching(names: [Text], typed: Str) -> List<Option> {
  var options = names.map(name => Option { value: name, label: name.replace("_", " ") })
  options.retain(option => text_search.contains(option.label, typed))
  options.truncate(20)
  options
}
