// How days, times and positions are written on every screen.
import locale
import time
import ../../share/slots { Monday, Slot, days_after }

// As in "Tuesday 9:30 AM".
pub fn slot_text(slot: Slot) -> Text {
  "{locale.weekday_name(slot.weekday)} {locale.time(slot.starts)}"
}

// As in "Tuesday, Mar 9".
pub fn day_text(day: time.Date) -> Text {
  "{locale.date(day, :weekday)}, {locale.date(day, :month_and_day)}"
}

// As in "Mar 8 – Mar 14".
pub fn week_text(monday: Monday) -> Text {
  "{locale.date(monday, :month_and_day)} – {locale.date(days_after(monday, 6), :month_and_day)}"
}

pub fn ordinal(n: Int) -> Text { "{n}{ordinal_suffix(n / 10 % 10, n % 10)}" }

table ordinal_suffix(tens: Int, ones: Int) -> Str {
  1 | _ => "th"
  _ | 1 => "st"
  _ | 2 => "nd"
  _ | 3 => "rd"
  _ | _ => "th"
}

expect [1, 2, 3, 4, 11, 12, 21, 113].map(ordinal).join(" ")
  == "1st 2nd 3rd 4th 11th 12th 21st 113th"
