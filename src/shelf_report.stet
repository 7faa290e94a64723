// How the shelves have been on each day of the week, which helps a pantry to rank its times. It
// adds up every pantry's visits, and names none of them.
import server/backend { Now, User }
import ../share/shelves { Shelves }
import ../share/slots { Weekday, days_after }
import ./access
import ./state { State }

pub data DayTally { key weekday: Weekday, full: Int, fair: Int, thin: Int }

// Covers the last eight weeks, and leaves out a weekday that had no rated visits.
export query by_weekday(user: User, db: State, now: Now) -> List<DayTally> {
  _ = access.viewer(db, user)
  since = days_after(db.today(now), -8 * 7)
  var found = Map<Weekday, List<Shelves>>()
  for pantry_id in db.pantries.all().keys() {
    for ((_, day), visit) in db.visits.all().under(pantry_id).after((pantry_id, since)).to_list() {
      shelves = visit.outcome.shelves() else continue
      found.get_or_insert(day.weekday(), []).push(shelves)
    }
  }

  found.map((weekday, visits) => tally(weekday, visits)).sorted_by(it => it.weekday)
}

fn tally(weekday: Weekday, visits: [Shelves]) -> DayTally {
  DayTally {
    weekday,
    full: visits.count(it => it is :full),
    fair: visits.count(it => it is :fair),
    thin: visits.count(it => it is :thin),
  }
}
