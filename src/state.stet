// What the server saves. Rows are held in memory, and each change is synced to a log on disk before
// the reply is sent. rules.stet has the rules that every change follows.
part rules

import calls
import time
import tzdata
import unicode
import zone { LocalTime }
import server/members
import server/private_rows { Private }
import server/saved_state
import server/store
import ../share/shelves { Outcome }
import ../share/slots { Monday, Opening, Places, Slot, places_at, week_after, week_of }
import ../share/turns { Turn }
import ./roles { Role }
import ./waiting

// A form shows the message that follows each `where`.
pub type UserName = Text
  where not it.is_blank() and it.char_count() <= 100, "Enter a name of up to 100 characters."

pub type PantryName = Text
  where not it.is_blank() and it.char_count() <= 60, "Enter a name of up to 60 characters."

pub type ShortText = Text where it.char_count() <= 60, "Keep this to 60 characters."

// A pantry that's paused takes no turn, but keeps its history.
pub data Pantry { name: PantryName, area: ShortText, phone: ShortText, is_paused: Bool = false }

pub data PantryIndexes { name: store.Index<Text> }

pub PantryIndexes is store.Indexes<Text, Pantry> {
  fn add_keys(edit self, _id: Text, pantry: Pantry) {
    @name.add_unique(unicode.name_key(pantry.name))
  }
}

pub type Choices = List<Slot> where Set.of(it).size == it.size, "List each time only once."

pub data Ranking { choices: Choices, is_skipping: Bool }

pub data Visit { outcome: Outcome, recorded_by: Text }

// A record that was corrected, or cleared if it `became` none.
pub data Correction { day: time.Date, was: Visit, became: Outcome?, made_by: Text, made_at: Moment }

// A week that has been published. It keeps the times that were open for its pick.
pub data Week { openings: List<Opening>, published_by: Text, published_on: time.Date }

pub data BookingIndexes { slot: store.Index<(Monday, Slot)> }

pub BookingIndexes is store.Indexes<(Monday, Text), Slot> {
  fn add_keys(edit self, key: (Monday, Text), slot: Slot) { @slot.add((key.0, slot)) }
}

pub type State {
  // By user id. Show these to others, and not email addresses.
  pub names: store.Table<Text, UserName> = store.Table(),

  // By id, which is the order that they were added in.
  pub pantries: store.Table<Text, Pantry, store.InMemory, PantryIndexes> = store.Table(),

  // The id of the pantry that each user belongs to, if any.
  pub memberships: store.Table<Text, Text> = store.Table(),

  // The warehouse's usual week, the reason for each day that it's closed, and its clock.
  pub timetable: store.Table<Slot, Places> = store.Table(),
  pub closures: store.Table<time.Date, ShortText> = store.Table(),
  pub zone_name: Text = "UTC",

  // By pantry and week. A private row's owner is its pantry.
  pub rankings: store.Table<(Text, Monday), Private<Ranking>> = store.Table(),

  // By pantry and day, so a pantry's history is in order however late each visit was recorded.
  pub visits: store.Table<(Text, time.Date), Visit> = store.Table(),

  // By pantry, and then by how many it had before, so they're in the order that they were made in.
  pub corrections: store.Table<(Text, Int), Correction> = store.Table(),

  pub weeks: store.Table<Monday, Week> = store.Table(),

  // By pantry and week. These are the record of each published pick.
  pub turns: store.Table<(Text, Monday), Private<Turn>> = store.Table(),

  // By week and pantry, so a pantry can't have two times in a week. These begin as the pick's.
  pub bookings: store.Table<(Monday, Text), Slot, store.InMemory, BookingIndexes> = store.Table(),

  // By week and pantry, the last time that it gave up. This keeps it from waiting again.
  pub given_up: store.Table<(Monday, Text), Slot> = store.Table(),

  // By week and pantry, the last time that it lost to a closing, unless it has given one up since.
  // This has it wait whenever it isn't booked, whatever it had given up before.
  pub called_off: store.Table<(Monday, Text), Slot> = store.Table(),
}

pub State is store.Tables

pub const database = saved_state.Database<State>.new()

// Users sign in with an email address that they've shown is theirs. Their session is in a cookie.
pub const store_options: saved_state.Options = saved_state.Options {
  members: members.Options {
    token_transport: :cookie,
    names: :confirmed_emails,
    // So that a coordinator who leaves can be removed by another.
    top_role: Role.coordinator.rank(),
  },
}

pub fn State.pantry_name(self, id: Str) -> Text {
  @pantries.get(id)?.name else panic("pantries are never removed")
}

pub fn State.usual_openings(self) -> List<Opening> {
  claim every opening: Opening {
    result.has(opening) == (@timetable.row(opening.slot) == opening.places)
  }

  @timetable.all().to_list().map(((slot, places)) => Opening { slot, places })
}

// What the warehouse's clock shows.
pub fn State.local_time(self, now: Moment) -> LocalTime {
  (tzdata.load(@zone_name) else panic("only a known zone is saved")).to_local(now)
}

pub fn State.today(self, now: Moment) -> time.Date { @local_time(now).date }

pub fn State.next_week(self, now: Moment) -> Monday { week_after(week_of(@today(now))) }

// Once next week has been published, pantries can start on the one after.
pub fn State.week_to_rank(self, now: Moment) -> Monday {
  next = @next_week(now)
  if @weeks.has(next) { week_after(next) } else { next }
}

pub fn State.booking_on(self, day: time.Date, pantry_id: Str) -> Slot? {
  monday = try Monday.of(day.monday())
  slot = try @bookings.get((monday, pantry_id))
  if slot.weekday == day.weekday() { slot } else { none }
}

pub fn State.next_correction(self, pantry_id: Str) -> (Text, Int) {
  (pantry_id, @corrections.count_under(pantry_id))
}

// Whether the week was published with any open time.
pub fn State.was_open(self, monday: Monday) -> Bool {
  @weeks.get(monday) is some(week) and not week.openings.is_empty()
}

// A week has no places until it's published.
pub fn State.places(self, monday: Monday, slot: Slot) -> Int {
  week = @weeks.get(monday) else return 0
  places_at(week.openings, slot)
}

pub fn State.booked_count(self, monday: Monday, slot: Slot) -> Int {
  claim result == min(@holders(monday, slot), 1 << 50)

  @bookings.count_by(it => it.slot, (monday, slot))
}

// The same count, for proofs.
spec fn State.holders(self, monday: Monday, slot: Slot) -> Int {
  @bookings.rows_with(it => it.slot, (monday, slot)).size()
}

// This replaces any other time that the pantry has that week.
pub fn State.book(edit self, monday: Monday, pantry_id: Str, slot: Slot) {
  // It's refused just when the time is full, and it doesn't add to any other time.
  claim fails == ((old self).holders(monday, slot) >= (old self).places(monday, slot))
  claim if succeeds { @holders(monday, slot) <= @places(monday, slot) }
  claim if succeeds { @bookings.row((monday, pantry_id)) == slot }
  claim @holders(monday, slot) <= (old self).holders(monday, slot) + 1
  claim every other: (Monday, Slot) {
    other == (monday, slot) or @holders(other.0, other.1) <= (old self).holders(other.0, other.1)
  }

  if @booked_count(monday, slot) >= @places(monday, slot) {
    fail calls.invalid("That time has no free place now. Choose another.")
  }

  @bookings.put((monday, pantry_id), slot)
}

pub spec fn has_turn(turns: [Turn], pantry_id: Text) -> Bool {
  any turn in turns { turn.entrant.pantry_id == pantry_id }
}

// The turn is on record, and its pantry is booked at its time. One that got none gains no booking.
pub spec fn State.has_saved(self, was: State, monday: Monday, turn: Turn) -> Bool {
  id = turn.entrant.pantry_id
  identical(@turns.row((id, monday)), some(Private(id, turn)))
    and @bookings.row((monday, id))
      == if turn.slot is none { was.bookings.row((monday, id)) } else { turn.slot }
}

// Saves a week with its turns, and books each pantry at the time that its turn got.
pub fn State.add_week(edit self, monday: Monday, week: Week, turns: [Turn]) {
  proved require turns.all_distinct(turn => turn.entrant.pantry_id)

  // If the turns keep within the week's places, none of them is refused.
  spec do_fit = every slot: Slot {
    turns.count(turn => turn.slot == slot) <= places_at(week.openings, slot)
  }

  claim if do_fit and (old self).is_valid() { succeeds }
  claim if succeeds { identical(@weeks.row(monday), some(week)) }
  claim @weeks.differs_only_at((old self).weeks, monday)
  claim if succeeds {
    every turn in turns { @has_saved(old self, monday, turn) }
  }

  claim every key: (Monday, Text) {
    identical(@bookings.row(key), (old self).bookings.row(key))
      or (key.0 == monday and has_turn(turns, key.1))
  }

  claim every key: (Text, Monday) {
    identical(@turns.row(key), (old self).turns.row(key))
      or (key.1 == monday and has_turn(turns, key.0))
  }

  @weeks.insert(monday, week)
  spec start = self
  prove every slot: Slot {
    if (old self).is_valid() { start.holders(monday, slot) == 0 }
  } by {
    nobody_holds(start, monday, slot)
  }

  for done, turn in turns {
    invariant every slot: Slot {
      @holders(monday, slot)
        <= start.holders(monday, slot) + turns[..done].count(it => it.slot == slot)
    }

    invariant every i in 0..done { @has_saved(start, monday, turns[i]) }
    invariant every key: (Monday, Text) {
      identical(@bookings.row(key), start.bookings.row(key))
        or (key.0 == monday and has_turn(turns[..done], key.1))
    }

    invariant every key: (Text, Monday) {
      identical(@turns.row(key), start.turns.row(key))
        or (key.1 == monday and has_turn(turns[..done], key.0))
    }

    invariant every key: (Monday, Text) {
      identical(@bookings.row(key), start.bookings.row(key))
        or (@bookings.row(key) is some(held) and @holders(key.0, held) <= @places(key.0, held))
    }

    pantry_id = turn.entrant.pantry_id
    @turns.put((pantry_id, monday), Private(pantry_id, turn))
    if turn.slot is some(slot) { @book(monday, pantry_id, slot) }
  }
}

proof fn nobody_holds(db: State, monday: Monday, slot: Slot) {
  require every id: Text { db.bookings.row((monday, id)) is none }
  claim db.holders(monday, slot) == 0

  spec rows = db.bookings.rows_with(it => it.slot, (monday, slot))
  if rows.keys().first() is some(key) {
    prove rows.get(key) is not none
    prove db.bookings.row(key) is not none
  }
}
