// The times in a week when pantries can collect. They're all on the warehouse's clock.
import json { Json }
import time
import zone { LocalTime }

// Monday is 1, as in `Date.weekday`.
pub type Weekday = Int where 1 <= it <= 7

pub type StartTime = time.TimeOfDay
  where it.second == 0 and it.ms == 0, "Enter the time in hours and minutes."

// A time that comes round every week, such as Tuesday at 9:30.
pub data Slot { weekday: Weekday, starts: StartTime }

pub Slot is Ordered, Json

// A week goes by the date of its Monday. The years are limited so that its neighbors exist too.
pub type Monday = time.Date
  where it.weekday() == 1 and 1970 <= it.year <= 9000, "That isn't the start of a week."

pub fn week_of(day: time.Date) -> Monday { day.monday() }

pub fn days_after(day: time.Date, days: Int) -> time.Date {
  day.plus_days(days) else panic("no week is near the year 0 or 9999")
}

pub fn week_after(monday: Monday) -> Monday { days_after(monday, 7) }

pub fn days_of(monday: Monday) -> List<time.Date> { List.filled_by(7, i => days_after(monday, i)) }

pub fn Slot.day_in(self, monday: Monday) -> time.Date { days_after(monday, @weekday - 1) }

// Whether this slot of that week has begun, when the warehouse's clock shows `clock`.
pub fn Slot.has_started(self, monday: Monday, clock: LocalTime) -> Bool {
  (@day_in(monday), @starts) <= (clock.date, clock.time)
}

// Whether the same time on the day before has come.
pub fn Slot.is_short_notice(self, monday: Monday, clock: LocalTime) -> Bool {
  (days_after(@day_in(monday), -1), @starts) <= (clock.date, clock.time)
}

// How many pantries can load at once.
pub type Places = Int where 1 <= it <= 20, "Enter a number from 1 to 20."

pub data Opening { slot: Slot, places: Places }

// A slot that isn't among the openings has no places.
pub fn places_at(openings: [Opening], slot: Slot) -> Int {
  claim if result == 0 {
    every opening in openings { opening.slot != slot }
  } else {
    any opening in openings { opening.slot == slot and opening.places == result }
  }

  openings.first_where(opening => opening.slot == slot)?.places else 0
}

// Returns the days that have any of these slots, in order.
pub fn weekdays_of(slots: [Slot]) -> List<Weekday> {
  every_day: List<Weekday> = [1, 2, 3, 4, 5, 6, 7]
  every_day.filter(weekday => slots.any(slot => slot.weekday == weekday))
}
