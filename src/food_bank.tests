// The food bank that most scenes start from, what its people do, and what scenes read back.
import calls { Edit, ExportCall, Seen }
import time
import server/scenarios { TestClient, wait }
import ../share/shelves { Outcome, Shelves, average_text }
import ../share/slots { Monday, Slot, Weekday, days_after }
import ./account { signed_in }
import ./calendar { Booking }
import ./dates { at_nine, friday, march, monday, wait_until, wednesday }
import ./pantries { Details }
import ./people { invited }
import ./profile
import ./proposal
import ./rankings { Wishes }
import ./state { ShortText }
import ./timetable
import ./visits { Entry }

// A pantry, and someone who belongs to it.
pub data TestPantry { id: Text, member: TestClient }

pub data FoodBank {
  coordinator: TestClient,
  worker: TestClient,
  east: TestPantry,
  north: TestPantry,
  southside: TestPantry?,
  west: TestPantry,
}

pub fn FoodBank.south(self) -> TestPantry {
  @southside else panic("start from `short_food_bank`, which has a Southside")
}

// ## Where scenes start

// It has one place at 9:00 on Monday, Wednesday and Friday. Nobody has a list or a visit yet.
pub fn food_bank(has_southside: Bool = false) -> FoodBank {
  coordinator = signed_in("admin")
  times = Server.timetable.set_times([monday, wednesday, friday], at_nine(monday).starts, 1)
  coordinator.send(times)
  FoodBank {
    worker: invited("wes", :worker).0,
    east: pantry_with_member(coordinator, "Eastside", "ann"),
    north: pantry_with_member(coordinator, "Northgate", "bo"),
    southside: if has_southside {
      pantry_with_member(coordinator, "Southside", "sue")
    } else {
      none
    },
    west: pantry_with_member(coordinator, "Westfield", "cy"),
    coordinator,
  }
}

// Everyone wants Friday most. Westfield has found the least, Northgate is new, and Eastside has
// found the most. So Westfield gets Friday, Northgate gets Wednesday, and Eastside gets nothing.
pub fn ranked_food_bank() -> FoodBank {
  bank = food_bank()
  bank.record_history(bank.east, [:thin, :full, :full, :fair, :full])
  bank.record_history(bank.west, [:thin, :fair, :thin])
  bank.east.rank([at_nine(friday), at_nine(wednesday)])
  bank.north.rank([at_nine(friday), at_nine(wednesday), at_nine(monday)])
  bank.west.rank([at_nine(friday), at_nine(monday)])
  bank
}

// Everyone ranks Friday, Wednesday and Monday, and nobody has a visit. So the pick gives Eastside
// Friday, Northgate Wednesday and Westfield Monday.
pub fn tied_food_bank() -> FoodBank {
  bank = food_bank()
  for pantry in [bank.east, bank.north, bank.west] {
    pantry.rank([at_nine(friday), at_nine(wednesday), at_nine(monday)])
  }

  bank
}

pub fn published_food_bank() -> FoodBank {
  bank = ranked_food_bank()
  bank.coordinator.send(bank.publishing())
  bank
}

// The tied week has been published, and it's 10:00 on Northgate's Wednesday, March 10.
pub fn tied_wednesday() -> FoodBank {
  bank = tied_food_bank()
  bank.coordinator.send(bank.publishing())
  wait_until(march(10), 10h)
  bank
}

// The pick for March 8 gives Westfield Friday and Northgate Wednesday, and then Southside and
// Eastside nothing. Monday stays free.
pub fn short_food_bank(south_found: List<Shelves> = [:fair, :full, :full, :full]) -> FoodBank {
  bank = food_bank(has_southside: true)
  bank.record_history(bank.west, [:thin, :thin, :thin, :thin])
  bank.record_history(bank.north, [:fair, :fair, :fair, :fair])
  bank.record_history(bank.south(), south_found)
  bank.record_history(bank.east, [:full, :full, :full, :full])
  bank.west.rank([at_nine(friday)])
  bank.north.rank([at_nine(wednesday)])
  bank.south().rank([at_nine(friday)])
  bank.east.rank([at_nine(friday), at_nine(wednesday)])
  bank
}

// That week has been published, and it's 9:00 on Tuesday, March 2.
pub fn waiting_food_bank() -> FoodBank {
  bank = short_food_bank()
  bank.coordinator.send(bank.publishing())
  wait_until(march(2), 9h)
  bank
}

// Friday has two places, so Southside got it too, and only Eastside waits.
pub fn two_on_friday() -> FoodBank {
  bank = short_food_bank()
  bank.coordinator.send(Server.timetable.set_times([friday], at_nine(friday).starts, 2))
  bank.coordinator.send(bank.publishing())
  wait_until(march(2), 9h)
  bank
}

// ## What people do
// Those that return an ExportCall leave it to the scene to say who sends it, and when.

pub fn add_pantry(coordinator: TestClient, name: Str) -> Text {
  coordinator.send(Server.pantries.add(Details { name, area: "", phone: "" }))
}

pub fn pantry_with_member(coordinator: TestClient, name: Str, member_name: Str) -> TestPantry {
  id = add_pantry(coordinator, name)
  TestPantry { member: invited(member_name, :member, id).0, id }
}

pub fn FoodBank.pause(self, pantry: TestPantry, is_paused: Bool = true) {
  was = copy @coordinator.send(Server.profile.get(pantry.id)).details
  _ = @coordinator.send(Server.pantries.update(pantry.id, Edit.of(was, Details {
    ..was,
    is_paused,
  })))
}

// A sign-in lasts for a month, so a scene that runs for longer lets its time pass with this.
pub fn FoodBank.wait_and_sign_in(edit self, duration: Duration) {
  wait(duration)
  @coordinator = signed_in("admin")
  @worker = signed_in("wes")
  @east.member = signed_in("ann")
  @north.member = signed_in("bo")
  if edit @southside is some(pantry) { pantry.member = signed_in("sue") }
  @west.member = signed_in("cy")
}

// Saves its list for the week that's open.
pub fn TestPantry.rank(self, choices: List<Slot>, is_skipping: Bool = false) {
  sheet = @member.send(Server.rankings.sheet())
  change = Edit.of(sheet.list.wishes, Wishes { choices, is_skipping })
  _ = @member.send(Server.rankings.save(sheet.monday, change))
}

// The call that publishes a week as it stands now.
pub fn FoodBank.publishing(self, week: Monday? = none) -> ExportCall<()> {
  Server.proposal.publish(Seen.of(@coordinator.send(Server.proposal.plan(week)).outline))
}

// The call that changes a booking in the week of March 8.
pub fn rebooking(
  pantry_id: Str,
  from: Slot?,
  to: Slot?,
  holds_back: Bool = false,
) -> ExportCall<Text?> {
  Server.calendar.change(
    Seen.of(Booking { monday: march(8), pantry_id, slot: from }),
    to,
    holds_back,
  )
}

pub fn TestPantry.give_up(self, weekday: Weekday) {
  _ = @member.send(rebooking(@id, at_nine(weekday), none))
}

// The call that closes a day, having seen who would lose a collection now.
pub fn FoodBank.closing(self, day: time.Date, reason: ShortText = "") -> ExportCall<()> {
  rows = @coordinator.send(Server.timetable.losses(day))
  Server.timetable.close_day(day, reason, Seen.of(rows.map(row => row.loss)))
}

pub fn FoodBank.close(self, day: time.Date, reason: ShortText = "") {
  @coordinator.send(@closing(day, reason: reason))
}

// `over` is a record of the sender's own.
pub fn recording(
  pantry_id: Str,
  date: time.Date,
  outcome: Outcome?,
  over: Outcome? = none,
) -> ExportCall<()> {
  Server.visits.record(Seen.of(Entry { pantry_id, day: date, outcome: over }), outcome)
}

// The call that replaces the record which this worker's sheet shows now.
pub fn replacing(
  worker: TestClient,
  pantry_id: Str,
  date: time.Date,
  outcome: Outcome?,
) -> ExportCall<()> {
  rows = worker.send(Server.visits.sheet(date)).rows
  row = rows.first_where(it => it.entry.pantry_id == pantry_id) else panic("it isn't on that day")
  Server.visits.record(Seen.of(row.entry), outcome)
}

// Records one visit a week, on Mondays, ending a week before the scene starts.
pub fn FoodBank.record_history(self, pantry: TestPantry, history: List<Shelves>) {
  for i, shelves in history {
    date = days_after(march(1), -7 * (history.size - i))
    @worker.send(Server.visits.add(date, pantry.id, shelves))
  }
}

// ## What scenes read back

pub fn TestPantry.wishes(self) -> Wishes { copy @member.send(Server.rankings.sheet()).list.wishes }

// What each of its changed records was and became, oldest first.
pub fn TestPantry.corrections(self) -> List<(Outcome, Outcome?)> {
  @member.send(Server.profile.get(none)).corrections.map(it => (it.was, it.became))
}

pub fn FoodBank.outcomes_on(self, date: time.Date) -> List<Outcome?> {
  @worker.send(Server.visits.sheet(date)).rows.map(row => row.entry.outcome)
}

// These go Eastside, Northgate, Southside, Westfield.
pub fn FoodBank.averages(self) -> Text {
  @coordinator.send(Server.pantries.list()).map(row => average_text(row.average)).join(" ")
}

pub fn FoodBank.order_in(self, week: Monday) -> List<Text> {
  @coordinator.send(Server.proposal.plan(week)).rows.map(row => row.pantry)
}

// Each turn's pantry, average and weekday, which is 0 if it got no time.
pub fn FoodBank.proposed(self, week: Monday) -> Text {
  rows = @coordinator.send(Server.proposal.plan(week)).rows
  rows.map(row => "{row.pantry} {average_text(row.average)} {row.slot?.weekday else 0}").join(", ")
}

// Who's booked in the week of March 8, and on which weekday.
pub fn FoodBank.booked_days(self) -> List<Text> {
  entries = @worker.send(Server.calendar.week(march(8))).entries
  entries.map(entry => "{entry.pantry} {entry.slot?.weekday else 0}")
}

// Who's waiting for the week of March 8, in order.
pub fn FoodBank.waiting(self) -> List<Text> {
  @coordinator.send(Server.calendar.week(march(8))).waiting.map(entry => entry.pantry)
}
