// The published calendar, which everyone with a pantry or a role can see.
import icons
import locale
import ../../share/slots { Monday, days_after, week_after, weekdays_of }
import ../../src/calendar { CalendarTime, CalendarWeek }
import ./booking_buttons { CancelButton, RebookingDialog, TakeButton }
import ./booking_changes { Rebooking }
import ./layout { Empty, Shell, Stepper }
import ./shelf_tally { ShelfReport }
import ./wording { week_text }
import ../../src/shelf_report

view CalendarScreen(week: Monday? = none) at "/calendar" in Shell {
  live shown = await Server.calendar.week(week)
  live tallies = await Server.shelf_report.by_weekday()
  live booked = @shown.entries.count(entry => entry.slot is not none)
  live unbooked = @shown.entries.filter(entry => entry.slot is none).map(entry => entry.pantry)
  var asking: Rebooking? = none

  <title>"Calendar"</title>
  <header>
    <hgroup>
      <h1>"Collections for {week_text(@shown.monday)}"</h1>
      if @shown.is_published {
        <p>
          "{@booked.with_noun("pantry is", "pantries are")} booked. A free place goes to whoever takes it first."
        </p>
      }
    </hgroup>
    <Stepper
      unit="week"
      previous="/calendar?week={days_after(@shown.monday, -7)}"
      next="/calendar?week={days_after(@shown.monday, 7)}"
    >
      <a class="button" href="/calendar">"Now"</a>
    </Stepper>
  </header>
  if not @shown.is_published {
    <Empty icon={icons.calendar_clock} title="Not published">
      <p>"A week's times appear here once the coordinator publishes them."</p>
    </Empty>
  }
  <div class="week" key={@shown.monday}>
    for weekday in weekdays_of(@shown.times.map(it => it.slot)) key weekday {
      day = days_after(@shown.monday, weekday - 1)
      <div class="day" class.today={day == @shown.today}>
        <h2>
          "{locale.weekday_name(weekday)} "
          <small>
            if day == @shown.today { "Today" } else { "{locale.date(day, :month_and_day)}" }
          </small>
        </h2>
        for offered in @shown.times if offered.slot.weekday == weekday key offered.slot {
          <TimeTile week={@shown} offered={offered} on.ask={@asking = value}/>
        }
      </div>
    }
  </div>
  if @shown.is_published and not @unbooked.is_empty() {
    <p class="muted unbooked">"Without a time that week: {locale.list(@unbooked)}."</p>
  }
  if not @shown.waiting.is_empty() { <WaitingList week={@shown}/> }
  <ShelfReport tallies={@tallies}/>
  if @asking is some(change) {
    <RebookingDialog
      change={change}
      may_hold_back={@shown.may_hold_back}
      on.close={@asking = none}
    />
  }
}

view WaitingList(week: CalendarWeek) {
  <section class="waiting">
    <h2>
      if week.today < week_after(week.monday) { "Waiting for a place" } else { "Left waiting" }
    </h2>
    <ol>
      for entry in week.waiting {
        <li>
          {entry.pantry}
          if entry.is_paused { " " <span class="badge warning">"Paused"</span> }
        </li>
      }
    </ol>
  </section>
}

view TimeTile(week: CalendarWeek, offered: CalendarTime, on.ask: Rebooking) {
  live here = week.entries.filter(entry => entry.slot == offered.slot)
  live movable =
    week.entries.filter(entry => entry.changeable is not none and entry.slot != offered.slot)

  <div
    class="tile slot"
    class.vacant={@here.is_empty()}
    class.ours={@here.any(entry => entry.is_own)}
  >
    <small>{locale.time(offered.slot.starts)}</small>
    for entry in @here {
      <div class="booked">
        <strong>{entry.pantry}</strong>
        if entry.changeable is some(booking) {
          <CancelButton pantry={entry.pantry} booking={booking} on.ask={on.ask(value)}/>
        }
      </div>
    }
    if offered.is_closed {
      <span class="muted">"Closed"</span>
    } else if offered.free > 0 and offered.has_started {
      <span class="muted">"{offered.free} not taken"</span>
    } else if offered.free > 0 {
      <div class="booked">
        <span class="muted">"{offered.free} free"</span>
        <TakeButton candidates={@movable} slot={offered.slot} on.ask={on.ask(value)}/>
      </div>
    }
  </div>
}
