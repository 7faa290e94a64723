// A season at the food bank, played on the real server and on a plain model that's written from
// NOTES.md. The model calls none of the server's code, so don't have the two share a helper.
import calls { Edit, Seen }
import random
import time
import server/scenarios { TestClient, day, kill, start, wait }
import ../share/shelves { Outcome, Shelves }
import ../share/slots { Monday, Slot, Weekday, days_after }
import ./account { signed_in }
import ./calendar { Booking }
import ./dates { at_hour, march, wait_until }
import ./food_bank { TestPantry, pantry_with_member, recording }
import ./main { play }
import ./pantries { Details }
import ./profile
import ./proposal
import ./timetable
import ./visits

// ## The model

data Pantry {
  name: Text,
  client: TestPantry,
  is_paused: Bool = false,
  choices: List<Slot> = [],
  skips: Monday? = none,
  visits: Map<time.Date, Outcome> = Map(),
  corrections: List<(time.Date, Outcome, Outcome?)> = [],
  last_turn: Int? = none,
  booking: Slot? = none,
  // weeks in which it was shut out or called off, and not booked since
  left_out: List<Monday> = [],
}

// `week` is the one that's being ranked. `closed` has the days that are left out of its pick, for
// good, and `closed_since` those that were closed afterward. `order` has the indexes of the
// pantries that had a turn in it.
data Season {
  coordinator: TestClient,
  rng: random.Rng,
  week: Monday,
  pantries: List<Pantry> = [],
  places: Map<Slot, Int> = Map(),
  closed: List<Weekday> = [],
  closed_since: List<Weekday> = [],
  order: List<Int> = [],
}

fn Pantry.waits_for(self, week: Monday) -> Bool {
  @left_out.has(week)
    and not @visits.any((date, outcome) => date.monday() == week and outcome is not :missed)
}

fn Pantry.twelfths(self) -> Int {
  var points = Map<time.Date, Int>()
  for week in @left_out {
    if @waits_for(week) { points[week] = 0 }
  }

  for date, outcome in @visits {
    points[date] = match outcome {
      :found(:thin) => 1
      :found(:fair) => 2
      :found(:full) => 3
      :missed => continue
    }
  }

  var total = 0, count = 0
  for date in points.keys().sorted().reversed() {
    if count < 4 {
      total += points[date]
      count += 1
    }
  }

  if count == 0 { 24 } else { 12 * total / count }
}

fn Pantry.beats(self, other: Pantry) -> Bool {
  if @twelfths() != other.twelfths() { return @twelfths() < other.twelfths() }
  (@last_turn else 1000) > (other.last_turn else 1000)
}

fn Season.is_free(self, slot: Slot) -> Bool {
  not @closed.has(slot.weekday)
    and not @closed_since.has(slot.weekday)
    and @pantries.count(pantry => pantry.booking == slot) < (@places.get(slot) else 0)
}

// Books each pantry in turn, and returns their indexes in that order.
fn Season.pick(edit self) -> List<Int> {
  var waiting = List<Int>(), order = List<Int>()
  for i, pantry in @pantries {
    has_list = pantry.choices.any(slot => @places.has(slot))
    if has_list and not pantry.is_paused and pantry.skips != @week { waiting.push(i) }
  }

  while waiting.first() is some(first) {
    var next = first
    for i in waiting {
      if @pantries[i].beats(@pantries[next]) { next = i }
    }

    @pantries[next].booking = @pantries[next].choices.first_where(slot => @is_free(slot))
    order.push(next)
    waiting.retain(i => i != next)
  }

  order
}

fn Season.book(edit self, i: Int, slot: Slot?) {
  week = @week
  @pantries[i].booking = slot
  if slot is not none { @pantries[i].left_out.retain(it => it != week) }
}

// It's just after 9:00 on Sunday, which is too short notice for Monday morning.
fn Season.pass_on(edit self, slot: Slot) {
  if slot.weekday == 1 and slot.starts.hour <= 9 { return }
  first = @order.first_where(i => {
    @pantries[i].waits_for(@week) and not @pantries[i].is_paused and @pantries[i].choices.has(slot)
  })

  if first is some(i) { @book(copy i, slot) }
}

// ## What people do in a week
// It's Sunday throughout, so this week's collections are over and next week's are all to come.

const times: List<Slot> = [
  at_hour(1, 8), at_hour(1, 14), at_hour(3, 9), at_hour(5, 9), at_hour(6, 11),
]

fn Season.one_in(edit self, n: Int) -> Bool { @rng.below(n) == 0 }

fn Season.record(edit self, i: Int, date: time.Date, outcome: Outcome?) {
  edit pantry = @pantries[i]
  @coordinator.send(recording(pantry.client.id, date, outcome, over: pantry.visits.get(date)))
  if pantry.visits.get(date) is some(was) and outcome != was {
    pantry.corrections.push((date, was, outcome))
  }

  if outcome is some(found) {
    pantry.visits[date] = found
  } else {
    _ = pantry.visits.swap_remove(date)
  }
}

fn Season.record_visits(edit self, i: Int) {
  // Fair shelves come up most, so that there are plenty of ties.
  outcomes: List<Outcome?> = [
    :found(:fair), :found(:fair), :found(:thin), :found(:full), :missed, :missed, none,
  ]
  if @pantries[i].booking.take() is some(slot) {
    @record(i, days_after(@week, slot.weekday - 8), outcomes[@rng.below(outcomes.size)])
  }

  // An unbooked visit is entered late, and can't take the place of another record.
  if @one_in(4) {
    (date, shelves) = (days_after(@week, -1 - @rng.below(14)), Shelves.all[@rng.below(3)])
    reply = @coordinator.post_call(Server.visits.add(date, @pantries[i].client.id, shelves))
    expect (reply.status() == 200) == not @pantries[i].visits.has(date)
    _ = @pantries[i].visits.get_or_insert(date, :found(shelves))
  }

  dates = @pantries[i].visits.keys()
  if @one_in(8) and not dates.is_empty() {
    @record(i, dates[@rng.below(dates.size)], if @one_in(2) { none } else { :found(:thin) })
  }
}

fn Season.change_plans(edit self, i: Int) {
  if @one_in(if @pantries[i].choices.is_empty() { 1 } else { 3 }) {
    var choices = @places.keys()
    @rng.shuffle(edit choices)
    choices.truncate(@rng.below(choices.size + 1))
    is_skipping = @one_in(2)
    @pantries[i].client.rank(choices, is_skipping: is_skipping)
    @pantries[i].choices = choices
    @pantries[i].skips = if is_skipping { @week } else { none }
  }

  @pause_or_resume(i)
}

fn Season.pause_or_resume(edit self, i: Int) {
  if @one_in(if @pantries[i].is_paused { 2 } else { 12 }) {
    edit pantry = @pantries[i]
    was = Details { name: pantry.name, area: "", phone: "", is_paused: pantry.is_paused }
    pantry.is_paused = not pantry.is_paused
    change = Edit.of(was, Details { ..was, is_paused: pantry.is_paused })
    _ = @coordinator.send(Server.pantries.update(pantry.client.id, change))
  }
}

fn Season.set_places(edit self, slot: Slot, places: Int) {
  if places == 0 {
    @coordinator.send(Server.timetable.remove_time(slot))
    _ = @places.swap_remove(slot)
  } else {
    @coordinator.send(Server.timetable.set_times([slot.weekday], slot.starts, places))
    @places[slot] = places
  }
}

fn Season.change_times(edit self) {
  @set_places(times[@rng.below(times.size)], @rng.below(3))
  @closed = if @one_in(2) { [times[@rng.below(times.size)].weekday] } else { [] }
  if @one_in(5) { @closed = [1, 3, 5, 6] }
  for weekday in @closed {
    @coordinator.send(Server.timetable.close_day(days_after(@week, weekday - 1), ""))
  }
}

fn Season.expect_plan(self, order: [Int]) -> proposal.Outline {
  plan = @coordinator.send(Server.proposal.plan(@week))
  expect plan.rows.size == order.size
  for at, row in plan.rows {
    pantry = @pantries[order[at]]
    expect (row.position, row.pantry, row.average, row.slot)
      == (at + 1, pantry.name, pantry.twelfths(), pantry.booking)
  }

  copy plan.outline
}

fn Season.publish(edit self) {
  order = @pick()
  publishing = Server.proposal.publish(Seen.of(@expect_plan(order)))
  expect (@coordinator.post_call(publishing).status() == 200) == not order.is_empty()
  if order.is_empty() { return }
  if @one_in(4) {
    kill()
    start([])
  }

  _ = @expect_plan(order)
  if @places.keys().any(slot => not @closed.has(slot.weekday)) {
    for at, i in order { @pantries[i].last_turn = at + 1 }
  }

  for i in order {
    had_a_chance = @pantries[i].choices.any(it => @places.has(it) and not @closed.has(it.weekday))
    if had_a_chance and @pantries[i].booking is none { @pantries[i].left_out.push(@week) }
  }

  @order = order
  @expect_calendar()
  for _ in 0..5 {
    @pause_or_resume(@rng.below(@pantries.size))
    @rebook(@rng.below(@pantries.size))
    if @one_in(3) { @close_or_reopen(times[@rng.below(times.size)].weekday) }
  }
}

fn Season.close_or_reopen(edit self, weekday: Weekday) {
  date = days_after(@week, weekday - 1)
  if @closed_since.has(weekday) {
    @coordinator.send(Server.timetable.reopen_day(date))
    @closed_since.retain(it => it != weekday)
  } else {
    shown = @coordinator.send(Server.timetable.losses(date))
    expect shown.map(row => (row.pantry, some(row.loss.slot)))
      == @pantries.filter(it => it.booking?.weekday == weekday).map(it => (it.name, it.booking))
    @coordinator.send(Server.timetable.close_day(date, "Snow", Seen.of(shown.map(row => row.loss))))
    @closed_since.push(weekday)
    for edit pantry in @pantries {
      if pantry.booking?.weekday != weekday { continue }
      pantry.booking = none
      pantry.left_out.push(date.monday())
    }
  }

  @expect_calendar()
}

fn Season.rebook(edit self, i: Int) {
  (pantry, wanted) = (copy @pantries[i], times.get(@rng.below(times.size + 3)))
  seen = Seen.of(Booking { monday: @week, pantry_id: pantry.client.id, slot: pantry.booking })
  (by_coordinator, holds_back) = (@one_in(3), @one_in(5))
  is_possible = wanted == pantry.booking
    or (wanted.map(slot => @is_free(slot) and not pantry.is_paused) else true)
  is_allowed = is_possible and (by_coordinator or not holds_back)
  caller = if by_coordinator { copy @coordinator } else { copy pantry.client.member }
  reply = caller.post_call(Server.calendar.change(seen, wanted, holds_back))
  expect (reply.status() == 200) == is_allowed
  if not is_allowed or wanted == pantry.booking { return }
  @book(i, wanted)
  if pantry.booking is some(left) and not holds_back { @pass_on(left) }
}

fn Season.expect_calendar(self) {
  shown = @coordinator.send(Server.calendar.week(@week))
  for pantry in @pantries {
    expect shown.entries.first_where(entry => entry.pantry == pantry.name)?.slot == pantry.booking
  }

  var line = copy @order
  for i in 0..@pantries.size {
    if not @order.has(i) { line.push(i) }
  }

  expect shown.waiting.map(entry => entry.pantry)
    == line.filter(i => @pantries[i].waits_for(@week)).map(i => @pantries[i].name)
}

fn Season.expect_averages(self) {
  expected = @pantries.map(pantry => pantry.twelfths())
  expect @coordinator.send(Server.pantries.list()).map(row => Int(row.average)) == expected
  expect @pantries.map(it => Int(it.client.member.send(Server.profile.get(none)).average))
    == expected
}

fn Season.expect_corrections(self) {
  for pantry in @pantries {
    listed = pantry.client.member.send(Server.profile.get(none)).corrections
    expect listed.map(it => (it.day, it.was, it.became)) == pantry.corrections
  }
}

test "ten weeks of seven pantries match a plain model" (seed: u32) with scenarios {
  set_time_limit(2m)
  play(() => {
    wait_until(march(7), 9h)
    var season = Season { coordinator: signed_in("admin"), rng: random.new(seed), week: march(8) }
    for slot in times { season.set_places(slot, 1) }

    // Their names aren't in the order that they're added in, which is what settles a tie.
    for name in ["fir", "ash", "oak", "elm", "box", "yew", "bay"] {
      season.pantries.push(Pantry {
        name,
        client: pantry_with_member(season.coordinator, name, name),
      })
    }

    for _ in 0..10 {
      for i in 0..season.pantries.size {
        season.record_visits(i)
        season.change_plans(i)
      }

      season.change_times()
      if not season.one_in(8) { season.publish() }
      season.expect_calendar()
      season.expect_averages()
      season.expect_corrections()

      wait(7 * day)
      season.week = days_after(season.week, 7)
      season.order = []
      season.closed_since = []
      season.coordinator = signed_in("admin")
      for edit pantry in season.pantries { pantry.client.member = signed_in(pantry.name) }
    }
  })
}
