// The days and times that the tests use. A scene starts on Monday, March 1, 2027, just after 9:00
// in UTC.
import time
import server/scenarios { wait }
import ../share/slots { Slot, Weekday }

pub const monday = 1
pub const tuesday = 2
pub const wednesday = 3
pub const friday = 5

pub fn at_hour(weekday: Weekday, hour: time.Hour) -> Slot {
  Slot { weekday, starts: time.TimeOfDay { hour, minute: 0, second: 0, ms: 0 } }
}

pub fn at_nine(weekday: Weekday) -> Slot { at_hour(weekday, 9) }

pub fn march(day: time.Day) -> time.Date { time.Date { year: 2027, month: 3, day } }

// Lets time pass until that time of day in UTC. Use `wait` only where it's the length that matters.
pub fn wait_until(day: time.Date, since_midnight: Duration) {
  wait(day.start_of_day() + since_midnight - Clock.now())
}
