// Where the coordinator sets the warehouse's usual week.
import icons { Icon }
import locale
import widgets/dialog
import ../../share/slots { Opening, weekdays_of }
import ../../src/timetable
import ./layout { Empty, Field, Shell }
import ./times_settings { ClosedDays, TimeZone }
import ./wording { slot_text }

view TimesScreen() at "/times" in Shell {
  live usual = await Server.timetable.get()
  live places = @usual.openings.sum(opening => opening.places)

  <title>"Collection times"</title>
  <header>
    <hgroup>
      <h1>"Collection times"</h1>
      <p>
        "The usual week has {@places.with_noun("place", "places")}. Changes apply to every week that hasn't been published."
      </p>
    </hgroup>
  </header>
  if @usual.openings.is_empty() {
    <Empty icon={icons.clock} title="No times yet">
      <p>"Add the times when pantries can collect, and they can start ranking them."</p>
    </Empty>
  } else {
    <div class="week">
      for weekday in weekdays_of(@usual.openings.map(opening => opening.slot)) key weekday {
        <div class="day">
          <h2>{locale.weekday_name(weekday)}</h2>
          for opening in @usual.openings if opening.slot.weekday == weekday key opening.slot {
            <OpeningTile opening={opening}/>
          }
        </div>
      }
    </div>
  }
  <div class="columns">
    <AddTimes/>
    <ClosedDays closures={@usual.closures}/>
    <TimeZone saved={@usual.zone_name}/>
  </div>
}

view OpeningTile(opening: Opening) {
  live name = slot_text(opening.slot)

  <div class="tile row">
    <div class="two-lines">
      <strong>{locale.time(opening.slot.starts)}</strong>
      <small>{opening.places.with_noun("place", "places")}</small>
    </div>
    <button
      class="ghost icon small end"
      aria-label="Remove {@name}"
      on.click={
        detail = "It will drop off the pantries' lists. Published weeks keep it."
        if await dialog.confirm("Remove {@name}?", detail, accept: "Remove", is_destructive: true) {
          await Server.timetable.remove_time(opening.slot)
        }
      }
    >
      <Icon name={icons.x}/>
    </button>
  </div>
}

// The days stay ticked after a save, since the next time is usually on the same ones.
view AddTimes() {
  <section>
    <h2>"Add or change a time"</h2>
    <form on.submit={await Server.timetable.set_times(form)}>
      <fieldset class="side-by-side">
        <legend>"Days"</legend>
        for weekday in 1..=7 key weekday {
          <label>
            <input type="checkbox" name="weekdays" value="{weekday}"/>
            {locale.weekday_name(weekday, short: true)}
          </label>
        }
      </fieldset>
      <Field label="Starts at" name="starts" type="time" required/>
      <Field label="Pantries that can load at once" name="places" type="number" value="1" required/>
      <footer><button class="primary">"Save the time"</button></footer>
    </form>
  </section>
}
