// The week that the pick proposes to the coordinator.
import server/backend { Now, User }
import ../share/shelves
import ../share/slots { Monday, Opening, week_after, week_of }
import ../share/turns { Entrant, Turn }
import ./access
import ./access { Viewer }
import ./picking
import ./rankings
import ./state { State }
import ./turn_rows { TurnRow }

pub type Absence = paused | skipping | no_list

pub data SittingOut { pantry: Text, why: Absence }

// `openings` has only the times that could be picked.
data Proposal { turns: List<Turn>, sitting_out: List<SittingOut>, openings: List<Opening> }

fn propose(db: State, viewer: Viewer, now: Moment, monday: Monday) -> Proposal {
  var entrants = List<Entrant>(), sitting_out = List<SittingOut>()
  for (pantry_id, pantry) in db.pantries.all().to_list() {
    wishes = rankings.list_in_force(db, viewer, pantry_id, monday).wishes
    if absence(pantry.is_paused, wishes.is_skipping, wishes.choices.is_empty()) is some(why) {
      sitting_out.push(SittingOut { pantry: pantry.name, why })
      continue
    }

    recent = shelves.recent(access.visits_of(db, viewer, pantry_id).map(((_, it)) => it.outcome))
    entrants.push(Entrant { pantry_id, recent, last_turn: none, choices: wishes.choices })
  }

  clock = db.local_time(now)
  openings = db.usual_openings().filter(opening => {
    not db.closures.has(opening.slot.day_in(monday)) and not opening.slot.has_started(monday, clock)
  })

  Proposal { turns: picking.pick(entrants, openings), sitting_out, openings }
}

table absence(is_paused: Bool, is_skipping: Bool, has_no_list: Bool) -> Absence? {
  true | _    | _    => :paused
  _    | true | _    => :skipping
  _    | _    | true => :no_list
  _    | _    | _    => none
}

pub data WeekPlan {
  monday: Monday,
  rows: List<TurnRow>,
  sitting_out: List<SittingOut>,
  openings: List<Opening>,
}

export query plan(user: User, db: State, now: Now, asked_week: Monday?) -> WeekPlan {
  viewer = access.coordinator(db, user)
  monday = asked_week else week_after(week_of(db.today(now)))
  Proposal { turns, sitting_out, openings } = propose(db, viewer, now, monday)
  WeekPlan { monday, rows: turns.map(turn => TurnRow(db, turn)), sitting_out, openings }
}
