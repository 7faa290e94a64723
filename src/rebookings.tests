// Quick booking changes on a slow network. Westfield has Friday, Northgate has Wednesday, Monday is
// free, and Southside and Eastside wait.
import random
import test_tabs { BrowserTab, css }
import server/scenarios { wait }
import ../share/slots { Weekday }
import ./dates { at_nine, friday, march, monday, tuesday, wednesday }
import ./food_bank { FoodBank, rebooking, short_food_bank, waiting_food_bank }
import ./main { play }
import ./timetable
import ./calendar

with scenarios, test_tabs

fn give_up(tab: BrowserTab, pantry: Str) {
  tab.click("Give up the place for {pantry}")
  tab.click("Give it up")
}

fn take_monday(tab: BrowserTab) {
  tab.click("Take Monday 9:00 AM")
  tab.click("Book it")
}

fn blames_another(tab: BrowserTab) -> Bool {
  tab.has_text(css("body"), "Someone else has just changed that pantry's booking.")
}

test "a pantry gives up its time and at once takes another" {
  play(() => {
    bank = waiting_food_bank()
    tab = bank.west.member.open_tab("/calendar")
    tab.set_network(each(:late_request(5s), :late_reply(5s)))
    give_up(tab, "Westfield")
    tab.click("Take Monday 9:00 AM")

    // The first change may be answered while they're reading the question about the second.
    wait(each(0s, 10s))
    tab.click("Book it")
    wait(10s)
    expect bank.booked_days() == ["Northgate 3", "Southside 5", "Westfield 1"]
    expect bank.waiting() == ["Eastside"] and tab.count(css("[role=alert]")) == 0
  })
}

test "a quick change doesn't replace one that the coordinator made unseen" {
  play(() => {
    bank = waiting_food_bank()
    tab = bank.west.member.open_tab("/calendar")
    tab.set_network(:late_request(5s))
    give_up(tab, "Westfield")
    _ = bank.coordinator.send(rebooking(bank.west.id, at_nine(friday), at_nine(monday)))
    if each(false, true) { take_monday(tab) }
    wait(10s)
    expect bank.booked_days() == ["Northgate 3", "Southside 5", "Westfield 1"]
    expect blames_another(tab)
  })
}

test "a question tells of the booking as the person's last change leaves it" {
  play(() => {
    bank = waiting_food_bank()
    tab = bank.west.member.open_tab("/calendar")
    tab.set_network(:late_reply(5s))
    take_monday(tab)
    tab.click("Give up the place for Westfield")
    expect tab.texts(css("dialog h2")) == ["Give up Monday 9:00 AM for Westfield?"]
    tab.click("Give it up")
    tab.click("Take Monday 9:00 AM")
    expect tab.texts(css("dialog h2, dialog p")) == ["Book Westfield for Monday 9:00 AM?"]
    tab.click("Cancel")
    wait(10s)

    // What the page did earlier has no bearing on a booking that has been shown since.
    _ = bank.coordinator.send(rebooking(bank.west.id, none, at_nine(monday)))
    wait(5s)
    give_up(tab, "Westfield")
    expect bank.booked_days() == ["Northgate 3", "Southside 5"] and not blames_another(tab)
  })
}

test "a refusal is still shown once the next quick change has been accepted" {
  play(() => {
    bank = waiting_food_bank()
    tab = bank.coordinator.open_tab("/calendar")
    tab.set_network(:late_request(5s))
    give_up(tab, "Westfield")
    give_up(tab, "Northgate")
    _ = bank.west.member.send(rebooking(bank.west.id, at_nine(friday), at_nine(monday)))
    wait(10s)
    expect bank.booked_days() == ["Eastside 3", "Southside 5", "Westfield 1"]
      and blames_another(tab)
  })
}

// ## Any run of changes

// Monday and Tuesday are free.
fn roomy_food_bank() -> FoodBank {
  bank = short_food_bank()
  bank.coordinator.send(Server.timetable.set_times([tuesday], at_nine(tuesday).starts, 1))
  bank.coordinator.send(bank.publishing())
  bank
}

const names: List<Text> = ["Eastside", "Northgate", "Southside", "Westfield"]

// Each pantry's weekday, and who waits, if every change is made on top of the one before.
data Model { days: List<Weekday?> = [none, wednesday, none, friday], waiting: List<Int> = [2, 0] }

fn Model.change(edit self, pantry: Int, wanted: Weekday?, holds_back: Bool) {
  left = copy @days[pantry]
  if wanted == left or (wanted is not none and @days.has(wanted)) { return }
  @days[pantry] = wanted
  @waiting.retain(it => it != pantry)
  heir = @waiting.first_where(it => left == friday or (left == wednesday and it == 0))
  if heir is some(next) and not holds_back { @change(copy next, left, false) }
}

// The buttons are those of the week as it was published, since nothing has been answered yet.
fn ask(tab: BrowserTab, pantry: Int, wanted: Weekday?, is_coordinator: Bool) {
  name = names[pantry]
  weekday = wanted else return tab.click("Give up the place for {name}")
  time = if weekday == monday { "Monday 9:00 AM" } else { "Tuesday 9:00 AM" }
  if not is_coordinator { return tab.click("Take {time}") }
  tab.click("Book {time}")
  tab.click(if pantry is 1 | 3 { "Move {name} here" } else { "Book {name}" })
}

test "quick booking changes end as they would if the person had waited after each" {
  set_time_limit(2m)
  (is_coordinator, seed) = (each(true, false), each(0..10))
  play(() => {
    bank = roomy_food_bank()
    client = if is_coordinator { copy bank.coordinator } else { copy bank.west.member }
    tab = client.open_tab("/calendar")
    var rng = random.new(seed), model = Model {}
    tab.set_network(match rng.below(4) {
      0 => :late_request(5s)
      1 => :late_reply(5s)
      2 => :lost_request(2)
      else => :lost_reply(2)
    })

    changes = 2 + rng.below(4)
    for done in 1..=changes {
      pantry = if is_coordinator { rng.below(4) } else { 3 }
      days: List<Weekday?> = [monday, tuesday, none, none]
      wanted = days[rng.below(if pantry is 1 | 3 { 4 } else { 2 })]
      ask(tab, pantry, wanted, is_coordinator)
      holds_back = tab.is_visible("Hold the place back") and rng.below(4) == 0
      if holds_back { tab.click("Hold the place back") }
      if done == changes and rng.below(2) == 0 { wait(10s) }
      tab.click(if wanted is none { "Give it up" } else { "Book it" })
      model.change(pantry, wanted, holds_back)
    }

    wait(20s)
    entries = bank.coordinator.send(Server.calendar.week(march(8))).entries
    expect entries.map(entry => entry.slot?.weekday) == model.days
    expect bank.waiting() == model.waiting.map(i => names[i]) and not blames_another(tab)
  })
}

test "no quick change replaces another person's, before or after the first has arrived" {
  set_time_limit(2m)
  (has_arrived, second) = (each(false, true), each(some(monday), none))
  theirs = each(some(at_nine(tuesday)), none)
  play(() => {
    bank = roomy_food_bank()
    tab = bank.west.member.open_tab("/calendar")
    tab.set_network(if has_arrived { :late_reply(5s) } else { :late_request(5s) })
    take_monday(tab)
    ask(tab, 3, second, false)
    tab.click(if second is none { "Give it up" } else { "Book it" })
    held = at_nine(if has_arrived { monday } else { friday })
    _ = bank.coordinator.send(rebooking(bank.west.id, held, theirs))
    wait(10s)
    expect bank.coordinator.send(Server.calendar.week(march(8))).entries[3].slot == theirs
    expect blames_another(tab)
  })
}

test "a coordinator's quick change doesn't move a pantry that has just taken their place itself" {
  play(() => {
    bank = waiting_food_bank()
    tab = bank.coordinator.open_tab("/calendar")
    tab.set_network(:late_reply(5s))
    ask(tab, 3, none, true)
    tab.click("Hold the place back")
    tab.click("Give it up")
    ask(tab, 2, monday, true)
    tab.click("Book it")
    _ = bank.south().member.send(rebooking(bank.south().id, none, at_nine(friday)))
    wait(10s)
    expect bank.booked_days() == ["Northgate 3", "Southside 5"] and blames_another(tab)
  })
}
