// How days, times and positions are written on every screen.
import locale
import time
import ../../share/slots { Slot }

// As in "Tuesday 9:30 AM".
pub fn slot_text(slot: Slot) -> Text {
  "{locale.weekday_name(slot.weekday)} {locale.time(slot.starts)}"
}

// As in "Tuesday, Mar 9".
pub fn day_text(day: time.Date) -> Text {
  "{locale.date(day, :weekday)}, {locale.date(day, :month_and_day)}"
}
