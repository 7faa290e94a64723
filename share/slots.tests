// The claims about deadlines take `has_started` on trust, so it's tried here at its edges.

fn clock_at(month: time.Month, day: time.Day, hour: time.Hour, minute: Int) -> LocalTime {
  LocalTime {
    date: time.Date { year: 2027, month, day },
    time: time.TimeOfDay { hour, minute, second: 0, ms: 0 },
  }
}

test "a time has started from its very minute, and stays so at an earlier hour of a later day" {
  monday: Monday = time.Date { year: 2027, month: 3, day: 29 }
  thursday = Slot { weekday: 4, starts: time.TimeOfDay { hour: 9, minute: 30, second: 0, ms: 0 } }
  expect not thursday.has_started(monday, clock_at(3, 31, 23, 59))
  expect not thursday.has_started(monday, clock_at(4, 1, 9, 29))
  expect thursday.has_started(monday, clock_at(4, 1, 9, 30))
  expect thursday.has_started(monday, clock_at(4, 2, 0, 0))
}
