// Each pantry's ranked list of times. A list carries over from week to week until it's changed.
import calls { Edit }
import server/backend { Now, User }
import server/private_rows { Private }
import ../share/slots { Monday, Opening, Slot }
import ./access
import ./access { Viewer }
import ./history
import ./state { Choices, Ranking, State }
import ./weekly_rows

// What a pantry wants in one week. Skipping it keeps the list for later weeks.
pub data Wishes { choices: Choices, is_skipping: Bool }

// `saved_for` is the week that the list was last saved for.
pub data ListInForce { wishes: Wishes, saved_for: Monday? }

// Returns the list that counts for a week, without any time that has left the timetable.
pub fn list_in_force(db: State, viewer: Viewer, pantry_id: Str, monday: Monday) -> ListInForce {
  claim if succeeds {
    result.wishes.choices == history.choices(db, pantry_id, monday)
  }

  claim if succeeds {
    result.wishes.is_skipping == history.is_skipping(db, pantry_id, monday)
  }

  ((_, saved_for), stored) = weekly_rows.latest(db.rankings, pantry_id, week => week <= monday)
    else return ListInForce { wishes: Wishes { choices: [], is_skipping: false }, saved_for: none }

  ranking = access.open(viewer, stored)
  wishes = Wishes {
    choices: ranking.choices.filter(slot => db.timetable.has(slot)),
    is_skipping: ranking.is_skipping and saved_for == monday,
  }

  ListInForce { wishes, saved_for }
}

// `closed` has the usual times that fall on a closed day that week.
pub data RankingSheet {
  pantry: Text,
  is_paused: Bool,
  monday: Monday,
  is_next_week_published: Bool,
  openings: List<Opening>,
  closed: List<Slot>,
  list: ListInForce,
}

export query sheet(user: User, db: State, now: Now) -> RankingSheet {
  viewer = access.viewer(db, user)
  (pantry_id, monday, openings) = (viewer.own_pantry(), db.week_to_rank(now), db.usual_openings())
  RankingSheet {
    pantry: db.pantry_name(pantry_id),
    is_paused: db.pantries.get(pantry_id)?.is_paused == true,
    monday,
    is_next_week_published: monday != db.next_week(now),
    closed: openings.map(it => it.slot).filter(slot => db.closures.has(slot.day_in(monday))),
    openings,
    list: list_in_force(db, viewer, pantry_id, monday),
  }
}

// `monday` is the week that the page showed, so a late save can't land in another one.
// allow(mass-assignment): a pantry chooses whole slots, and each is looked up in the timetable.
export mutation save(
  user: User,
  edit db: State,
  now: Now,
  monday: Monday,
  change: Edit<Wishes>,
) -> Wishes {
  // What the pantry is told was saved is what counts in that week's pick.
  claim if succeeds {
    monday == (old db).week_to_rank(now)
      and db.memberships.row(user.id) is some(id)
      and history.choices(db, id, monday) == result.choices
      and history.is_skipping(db, id, monday) == result.is_skipping
  }

  // That's the list that was sent, and it changes no other week's or pantry's.
  claim if succeeds {
    any seen: Wishes {
      (change.over(seen) catch _ { none }) == some(result)
    }
  }

  claim if succeeds and db.memberships.row(user.id) is some(id) {
    db.rankings.differs_only_at((old db).rankings, (id, monday))
  }

  viewer = access.viewer(db, user)
  pantry_id = viewer.own_pantry()
  if db.weeks.has(monday) {
    fail calls.invalid("That week has just been published, so this list wasn't saved.")
  }

  if monday != db.week_to_rank(now) {
    fail calls.invalid("That week isn't open for ranking now, so this list wasn't saved.")
  }

  wishes = change.over(list_in_force(db, viewer, pantry_id, monday).wishes)
  if not wishes.choices.all(slot => db.timetable.has(slot)) {
    fail calls.invalid("One of those times is no longer offered. Remove it, and save again.")
  }

  ranking = Ranking { choices: wishes.choices, is_skipping: wishes.is_skipping }
  db.rankings.put((pantry_id, monday), Private(pantry_id, ranking))
  spec last = db.rankings.entries().last_where(row => row.0.0 == pantry_id and row.0.1 <= monday)
  prove last is not none
  prove last?.0 == (pantry_id, monday)
  prove identical(last?.1, db.rankings.row((pantry_id, monday)))
  prove db.rankings.row((pantry_id, monday)) is some(stored) and history.inside(stored) is not none
  prove db.rankings.row((pantry_id, monday)) is some(stored)
    and history.inside(stored)?.is_skipping == wishes.is_skipping
  prove last is some((_, stored)) and history.inside(stored)?.choices == wishes.choices
  prove history.choices(db, pantry_id, monday) == wishes.choices
  wishes
}
