// The food bank that most scenes start from.
import calls { Edit, ExportCall, Seen }
import server/scenarios { TestClient, wait }
import ../share/shelves { Shelves }
import ../share/slots { Monday, Slot, days_after }
import ./account { signed_in }
import ./dates { at_nine, friday, march, monday, wait_until, wednesday }
import ./pantries { Details, add_pantry }
import ./people { invited }
import ./rankings { Wishes }
import ./calendar
import ./visits
import ./proposal
import ./profile
import ./timetable

// A pantry, and someone who belongs to it.
pub data TestPantry { id: Text, member: TestClient }

pub data FoodBank {
  coordinator: TestClient,
  worker: TestClient,
  east: TestPantry,
  north: TestPantry,
  west: TestPantry,
}

// It has one place at 9:00 on Monday, Wednesday and Friday. Nobody has a list or a visit yet.
pub fn food_bank() -> FoodBank {
  coordinator = signed_in("admin")
  times = Server.timetable.set_times([monday, wednesday, friday], at_nine(monday).starts, 1)
  coordinator.send(times)
  FoodBank {
    worker: invited("wes", :worker).0,
    east: pantry_with_member(coordinator, "Eastside", "ann"),
    north: pantry_with_member(coordinator, "Northgate", "bo"),
    west: pantry_with_member(coordinator, "Westfield", "cy"),
    coordinator,
  }
}

pub fn pantry_with_member(coordinator: TestClient, name: Str, member_name: Str) -> TestPantry {
  id = add_pantry(coordinator, name)
  TestPantry { member: invited(member_name, :member, id).0, id }
}

// A sign-in lasts for a month, so a scene that runs for longer lets its time pass with this.
pub fn FoodBank.wait_and_sign_in(edit self, duration: Duration) {
  wait(duration)
  @coordinator = signed_in("admin")
  @worker = signed_in("wes")
  @east.member = signed_in("ann")
  @north.member = signed_in("bo")
  @west.member = signed_in("cy")
}

// Saves its list for the week that's open.
pub fn TestPantry.rank(self, choices: List<Slot>, is_skipping: Bool = false) {
  sheet = @member.send(Server.rankings.sheet())
  change = Edit.of(sheet.list.wishes, Wishes { choices, is_skipping })
  _ = @member.send(Server.rankings.save(sheet.monday, change))
}

pub fn TestPantry.wishes(self) -> Wishes { copy @member.send(Server.rankings.sheet()).list.wishes }

// Records one visit a week, on Mondays, ending a week before the scene starts.
pub fn FoodBank.record_history(self, pantry: TestPantry, history: List<Shelves>) {
  for i, shelves in history {
    date = days_after(march(1), -7 * (history.size - i))
    @worker.send(Server.visits.add(date, pantry.id, shelves))
  }
}

// Everyone wants Friday most. Westfield has found the least, Northgate is new, and Eastside has
// found the most. So Westfield gets Friday, Northgate gets Wednesday, and Eastside gets nothing.
pub fn ranked_food_bank() -> FoodBank {
  bank = food_bank()
  bank.record_history(bank.east, [:thin, :full, :full, :fair, :full])
  bank.record_history(bank.west, [:thin, :fair, :thin])
  bank.east.rank([at_nine(friday), at_nine(wednesday)])
  bank.north.rank([at_nine(friday), at_nine(wednesday), at_nine(monday)])
  bank.west.rank([at_nine(friday), at_nine(monday)])
  bank
}

// Everyone ranks Friday, Wednesday and Monday, and nobody has a visit. So the pick gives Eastside
// Friday, Northgate Wednesday and Westfield Monday.
pub fn tied_food_bank() -> FoodBank {
  bank = food_bank()
  for pantry in [bank.east, bank.north, bank.west] {
    pantry.rank([at_nine(friday), at_nine(wednesday), at_nine(monday)])
  }

  bank
}

// The call that publishes a week as it stands now.
pub fn FoodBank.publishing(self, week: Monday? = none) -> ExportCall<()> {
  Server.proposal.publish(Seen.of(@coordinator.send(Server.proposal.plan(week)).outline))
}

pub fn published_food_bank() -> FoodBank {
  bank = ranked_food_bank()
  bank.coordinator.send(bank.publishing())
  bank
}

// The tied week has been published, and it's 10:00 on Northgate's Wednesday, March 10.
pub fn tied_wednesday() -> FoodBank {
  bank = tied_food_bank()
  bank.coordinator.send(bank.publishing())
  wait_until(march(10), 10h)
  bank
}

// A fourth pantry, Southside, is returned beside the rest. The pick for March 8 gives Westfield
// Friday and Northgate Wednesday, and then Southside and Eastside nothing. Monday stays free.
pub fn short_food_bank(
  south_found: List<Shelves> = [:fair, :full, :full, :full],
) -> (FoodBank, TestPantry) {
  coordinator = signed_in("admin")
  times = Server.timetable.set_times([monday, wednesday, friday], at_nine(monday).starts, 1)
  coordinator.send(times)
  east = pantry_with_member(coordinator, "Eastside", "ann")
  north = pantry_with_member(coordinator, "Northgate", "bo")
  south = pantry_with_member(coordinator, "Southside", "sue")
  west = pantry_with_member(coordinator, "Westfield", "cy")
  bank = FoodBank { worker: invited("wes", :worker).0, east, north, west, coordinator }
  bank.record_history(bank.west, [:thin, :thin, :thin, :thin])
  bank.record_history(bank.north, [:fair, :fair, :fair, :fair])
  bank.record_history(south, south_found)
  bank.record_history(bank.east, [:full, :full, :full, :full])
  bank.west.rank([at_nine(friday)])
  bank.north.rank([at_nine(wednesday)])
  south.rank([at_nine(friday)])
  bank.east.rank([at_nine(friday), at_nine(wednesday)])
  (bank, south)
}

// That week has been published, and it's just after 9:00 on Tuesday, March 2.
pub fn waiting_food_bank() -> (FoodBank, TestPantry) {
  (bank, south) = short_food_bank()
  bank.coordinator.send(bank.publishing())
  wait_until(march(2), 9h)
  (bank, south)
}

// Who's waiting for the week of March 8, in order.
pub fn FoodBank.waiting(self) -> List<Text> {
  @coordinator.send(Server.calendar.week(march(8))).waiting.map(entry => entry.pantry)
}

pub fn FoodBank.pause(self, pantry: TestPantry, is_paused: Bool = true) {
  was = copy @coordinator.send(Server.profile.get(pantry.id)).details
  _ = @coordinator.send(Server.pantries.update(pantry.id, Edit.of(was, Details {
    ..was,
    is_paused,
  })))
}
