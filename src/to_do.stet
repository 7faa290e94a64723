// What's waiting for the coordinator, apart from next week's pick.
import server/backend { Now, Staff }
import ../share/slots { Monday, Slot, week_of }
import ./proposal
import ./state { State }

// `forgotten_week` is this week, if pantries ranked it, it has times left, and it isn't published.
pub data ToDo {
  has_times: Bool,
  has_pantries: Bool,
  has_pantry_people: Bool,
  has_lists: Bool,
  zone_name: Text,
  forgotten_week: Monday?,
}

export query get(_: Staff, db: State, now: Now) -> ToDo {
  ToDo {
    has_times: db.timetable.size() > 0,
    has_pantries: db.pantries.size() > 0,
    has_pantry_people: db.memberships.size() > 0,
    has_lists: db.rankings.size() > 0,
    zone_name: db.zone_name,
    forgotten_week: forgotten_week(db, now),
  }
}

fn forgotten_week(db: State, now: Moment) -> Monday? {
  // The coordinator is only sent to publish a week in which a pantry could still collect.
  claim if result is some(week) {
    db.weeks.row(week) is none and any slot: Slot {
      db.timetable.row(slot) is not none
        and db.closures.row(slot.day_in(week)) is none
        and not slot.has_started(week, db.local_time(now))
    }
  }

  monday = week_of(db.today(now))
  if db.weeks.has(monday) { return none }
  was_ranked = db.rankings.all().keys().any(((_, saved_for)) => saved_for <= monday)
  times_left = proposal.open_times(db, now, monday)
  prove times_left.is_empty() or times_left.has(times_left[0])
  if was_ranked and not times_left.is_empty() { monday } else { none }
}
