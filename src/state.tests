// These tests break each rule in `State.rules` on purpose. The mutations never do, so nothing else
// would notice if a rule were weakened or removed.

import server/private_rows { Private }
import ../share/slots { Weekday }
import ../share/turns { Entrant }
import ./dates { at_nine, friday, march, wednesday }

// Ann belongs to Eastside, which has made one visit, and is booked for Friday, March 12.
fn sample_state() -> State {
  var sample = State {}
  sample.pantries.insert("east", named("Eastside"))
  sample.memberships.insert("ann", "east")
  rate(edit sample, "east", march(1), "cy")
  publish(edit sample, march(8))
  sample.bookings.put((march(8), "east"), at_nine(friday))
  sample
}

// The week has one place on Wednesday and one on Friday.
fn publish(edit db: State, monday: Monday) {
  openings = [wednesday, friday].map(weekday => Opening { slot: at_nine(weekday), places: 1 })
  db.weeks.put(monday, Week { openings, published_by: "cy", published_on: march(1) })
}

fn named(name: PantryName) -> Pantry { Pantry { name, area: "", phone: "" } }

// Returns whether the rules let someone make this edit to the sample on Wednesday, March 10.
fn is_allowed(user_id: Str, role: Role, make_edit: fn(edit State)) -> Bool {
  is_allowed_from(sample_state(), user_id, role, make_edit)
}

fn is_allowed_from(before: State, user_id: Str, role: Role, make_edit: fn(edit State)) -> Bool {
  var after = copy before, tx = saved_state.fake_tx(user_id, march(10).start_of_day(), role.rank())
  make_edit(edit after)
  saved_state.run_rules(before, after, edit tx)
  tx.broken_rule is none
}

test "only a coordinator names someone else" {
  expect is_allowed("ann", :member, db => db.names.put("ann", "Ann"))
  expect not is_allowed("bo", :worker, db => db.names.put("ann", "Ann"))
  expect is_allowed("bo", :coordinator, db => db.names.put("ann", "Ann"))
}

test "only a coordinator changes a pantry, and nobody removes one" {
  id = each("east", "west")
  expect is_allowed("bo", :coordinator, db => db.pantries.put(id, named("Westside")))
  expect not is_allowed("bo", :worker, db => db.pantries.put(id, named("Westside")))
  expect not is_allowed("bo", :coordinator, db => db.pantries.remove("east"))
}

test "nobody chooses their own pantry" {
  expect is_allowed("bo", :coordinator, db => db.memberships.remove("ann"))
  expect not is_allowed("ann", :coordinator, db => db.memberships.remove("ann"))
  expect not is_allowed("bo", :worker, db => db.memberships.put(each("bo", "cy"), "east"))
}

test "only a coordinator sets the times" {
  role = each(Role.worker, Role.coordinator)
  may = role is :coordinator
  expect is_allowed("bo", role, db => db.timetable.put(at_nine(friday), 1)) == may
  expect is_allowed("bo", role, db => db.closures.put(march(5), "Snow")) == may
  expect is_allowed("bo", role, db => { db.zone_name = "Asia/Tokyo" }) == may
}

fn save_list(edit db: State, pantry_id: Str, monday: Monday, owner: Str) {
  ranking = Ranking { choices: [at_nine(friday)], is_skipping: false }
  db.rankings.put((pantry_id, monday), Private(owner, ranking))
}

test "only a pantry's own people change its list" {
  expect is_allowed("ann", :member, db => save_list(edit db, "east", march(15), "east"))
  expect not is_allowed("ann", :member, db => save_list(edit db, "west", march(15), "east"))
  expect not is_allowed("ann", :member, db => save_list(edit db, "east", march(15), "west"))
  expect not is_allowed("bo", :coordinator, db => save_list(edit db, "east", march(15), "east"))
}

fn rate(edit db: State, pantry_id: Str, day: time.Date, recorded_by: Str) {
  db.visits.put((pantry_id, day), Visit { outcome: :found(:thin), recorded_by })
}

// Lists a change to a record, as made at the time of the sample's edits.
fn list(edit db: State, pantry_id: Str, day: time.Date, became: Outcome?, made_by: Str) {
  was = db.visits.get((pantry_id, day)) else return
  correction = Correction { day, was, became, made_by, made_at: march(10).start_of_day() }
  db.corrections.put(db.next_correction(pantry_id), correction)
}

fn clear(edit db: State, pantry_id: Str, day: time.Date, made_by: Str) {
  list(edit db, pantry_id, day, none, made_by)
  db.visits.remove((pantry_id, day))
}

test "nobody rates their own pantry's visits, or clears one" {
  role = each(Role.worker, Role.coordinator)
  pantry_id = each("east", "west")
  var before = sample_state()
  force_booking(edit before, march(8), pantry_id, wednesday)
  rate(edit before, pantry_id, march(1), "ann")
  may = pantry_id != "east"
  expect is_allowed_from(before, "ann", role, db => rate(edit db, pantry_id, march(10), "ann"))
    == may
  expect is_allowed_from(before, "ann", role, db => clear(edit db, pantry_id, march(1), "ann"))
    == may
  expect is_allowed_from(before, "bo", role, db => clear(edit db, pantry_id, march(1), "bo"))
}

test "a pantry's people enter no unbooked visit" {
  (role, day) = (each(Role.worker, Role.coordinator), march(each(3, 9, 10)))
  var before = sample_state()
  force_booking(edit before, march(8), "west", wednesday)
  expect is_allowed_from(before, "bo", role, db => rate(edit db, "west", day, "bo"))
  expect is_allowed_from(before, "ann", role, db => rate(edit db, "west", day, "ann"))
    == (day == march(10))
}

test "a pantry's people change nobody else's record" {
  (role, named) = (each(Role.worker, Role.coordinator), each("ann", "cy"))
  var before = sample_state()
  rate(edit before, "west", march(1), named)
  expect is_allowed_from(before, "bo", role, db => clear(edit db, "west", march(1), "bo"))
  expect is_allowed_from(before, "ann", role, db => clear(edit db, "west", march(1), "ann"))
    == (named == "ann")
}

test "a worker records each visit, in their own name and not before its day" {
  expect is_allowed("bo", :worker, db => rate(edit db, "east", march(10), "bo"))
  expect not is_allowed("bo", :member, db => rate(edit db, "east", march(10), "bo"))
  expect not is_allowed("bo", :worker, db => rate(edit db, "east", march(10), "cy"))
  expect not is_allowed("bo", :worker, db => rate(edit db, "east", march(11), "bo"))
}

test "a coordinator publishes each week, once" {
  expect is_allowed("bo", :coordinator, db => publish(edit db, march(15)))
  expect not is_allowed("bo", :worker, db => publish(edit db, march(15)))
  expect not is_allowed("bo", :coordinator, db => db.weeks.remove(march(8)))
}

// The pantry wanted Friday, and got no time.
fn save_turn(edit db: State, monday: Monday, pantry_id: Str = "east") {
  entrant = Entrant { pantry_id, recent: [], last_turn: none, choices: [at_nine(friday)] }
  turn = Turn { entrant, position: 1, slot: none, closed: [], lost_tie: none, won_tie: none }
  db.turns.put((pantry_id, monday), Private(pantry_id, turn))
}

test "a published week's turns and lists never change" {
  expect is_allowed("bo", :coordinator, db => {
    publish(edit db, march(15))
    save_turn(edit db, march(15))
  })

  expect not is_allowed("bo", :coordinator, db => save_turn(edit db, each(march(8), march(15))))
  expect not is_allowed("ann", :member, db => save_list(edit db, "east", march(8), "east"))
}

fn force_booking(edit db: State, monday: Monday, pantry_id: Str, weekday: Weekday) {
  db.bookings.put((monday, pantry_id), at_nine(weekday))
}

test "no time has more pantries than places" {
  expect is_allowed("bo", :coordinator, db => force_booking(edit db, march(8), "west", wednesday))
  expect not is_allowed(
    "bo",
    :coordinator,
    db => force_booking(edit db, march(8), "west", each(friday, 7)),
  )
  expect not is_allowed("bo", :coordinator, db => force_booking(edit db, march(15), "west", friday))
}

fn give_up(edit db: State, pantry_id: Str) {
  db.given_up.put(
    (march(8), pantry_id),
    db.bookings.get((march(8), pantry_id)) else panic("it's booked"),
  )
  db.bookings.remove((march(8), pantry_id))
}

test "just what's given up is noted, for good" {
  key = (march(8), Text("east"))
  expect not is_allowed("ann", :member, db => db.bookings.remove(key))
  expect not is_allowed("ann", :member, db => db.given_up.put(key, at_nine(friday)))
  expect not is_allowed("ann", :member, db => db.given_up.put((march(8), "west"), at_nine(friday)))
  var before = sample_state()
  give_up(edit before, "east")
  expect not is_allowed_from(before, "bo", :coordinator, db => db.given_up.remove(key))
}

// Eastside's booking goes, and is noted as called off.
fn call_off(edit db: State) {
  key = (march(8), Text("east"))
  db.called_off.put(key, db.bookings.get(key) else panic("it's booked"))
  db.bookings.remove(key)
}

test "a coordinator calls off a collection, on a closed day and before its time" {
  (role, closed, weekday) = (each(Role.member, Role.coordinator), each(8, 12), each(1, friday))
  var before = sample_state()
  force_booking(edit before, march(8), "east", weekday)
  before.closures.put(march(closed), "Snow")
  expect is_allowed_from(before, "ann", role, db => call_off(edit db))
    == (role is :coordinator and closed == 12 and weekday == friday)
}

test "a booking only ends with its own time noted, as given up or as called off" {
  key = (march(8), Text("east"))
  (noted, is_given_up) = (at_nine(each(wednesday, friday)), each(true, false))
  var before = sample_state()
  before.closures.put(march(12), "Snow")
  expect is_allowed_from(before, "bo", :coordinator, db => {
    db.bookings.remove(key)
    if is_given_up { db.given_up.put(key, noted) } else { db.called_off.put(key, noted) }
  }) == (noted.weekday == friday)
}

test "a calling off is only noted as a booking goes, and only forgotten as one is given up" {
  key = (march(8), Text("east"))
  expect not is_allowed("bo", :coordinator, db => db.called_off.put(key, at_nine(friday)))
  var before = sample_state()
  call_off(edit before)
  expect not is_allowed_from(before, "bo", :coordinator, db => db.called_off.remove(key))

  force_booking(edit before, march(8), "east", friday)
  expect not is_allowed_from(before, "ann", :member, db => give_up(edit db, "east"))
  expect is_allowed_from(before, "ann", :member, db => {
    give_up(edit db, "east")
    db.called_off.remove(key)
  })
}

// It's midnight, and Eastside's collection at 9:00 has already been recorded.
fn recorded_early() -> State {
  var sample = sample_state()
  force_booking(edit sample, march(8), "east", wednesday)
  rate(edit sample, "east", march(10), "bo")
  sample
}

test "no closing, booking or clearing leaves a pantry to come on a closed day" {
  day = march(each(10, 12))
  expect is_allowed("bo", :coordinator, db => db.closures.put(day, "Snow")) == (day != march(12))

  var before = sample_state()
  before.closures.put(day, "Snow")
  expect is_allowed_from(
    before,
    "ann",
    :member,
    db => force_booking(edit db, march(8), "east", wednesday),
  ) == (day != march(10))

  before = recorded_early()
  before.closures.put(day, "Snow")
  expect is_allowed_from(before, "bo", :worker, db => clear(edit db, "east", march(10), "bo"))
    == (day != march(10))
}

test "a worker only calls off a collection by clearing its record, on a closed day" {
  (is_closed, clears) = (each(true, false), each(true, false))
  var before = recorded_early()
  if is_closed { before.closures.put(march(10), "Snow") }
  expect is_allowed_from(before, "bo", each(Role.worker, Role.coordinator), db => {
    if clears { clear(edit db, "east", march(10), "bo") }
    call_off(edit db)
  }) == (is_closed and clears)

  expect not is_allowed_from(before, "bo", :coordinator, db => {
    clear(edit db, "east", march(10), "bo")
    give_up(edit db, "east")
  })

  before.visits.remove(("east", march(10)))
  expect not is_allowed_from(before, "bo", :worker, db => call_off(edit db))
}

test "a pantry whose collection is called off waits until it's booked, with or without a turn" {
  var db = sample_state()
  if each(true, false) { save_turn(edit db, march(8)) }
  if each(true, false) { db.given_up.put((march(8), "east"), at_nine(wednesday)) }
  expect not waiting.is_waiting(db, "east", march(8))
  call_off(edit db)
  expect waiting.empty_weeks(db, "east") == [march(8)]
  force_booking(edit db, march(8), "east", wednesday)
  expect not waiting.is_waiting(db, "east", march(8))
}

test "no pantry changes another's booking" {
  expect is_allowed("ann", :member, db => give_up(edit db, "east"))
  expect not is_allowed("bo", :worker, db => give_up(edit db, "east"))
  expect not is_allowed("ann", :member, db => force_booking(edit db, march(8), "west", wednesday))
}

test "a pantry only books another by passing its place to one that's waiting" {
  var before = sample_state()
  save_turn(edit before, march(8), pantry_id: "west")
  (heir, weekday) = (each("west", "north"), each(wednesday, friday))
  expect not is_allowed_from(
    before,
    "ann",
    :member,
    db => force_booking(edit db, march(8), heir, weekday),
  )
  expect is_allowed_from(before, "ann", :member, db => {
    give_up(edit db, "east")
    force_booking(edit db, march(8), heir, weekday)
  }) == (heir == "west" and weekday == friday)
}

test "a booking stays once its visit is recorded" {
  var before = sample_state()
  force_booking(edit before, march(8), "east", wednesday)
  rate(edit before, "east", march(each(9, 10)), "cy")
  is_recorded = before.visits.has(("east", march(10)))
  expect is_allowed_from(before, "bo", :coordinator, db => give_up(edit db, "east"))
    == not is_recorded
  expect is_allowed_from(
    before,
    "bo",
    :coordinator,
    db => force_booking(edit db, march(8), "east", friday),
  ) == not is_recorded
}

test "only a booked collection can be missed" {
  missed = Visit { outcome: :missed, recorded_by: "bo" }
  expect not is_allowed("bo", :worker, db => db.visits.put(("east", march(10)), missed))
  expect is_allowed("bo", :coordinator, db => {
    force_booking(edit db, march(8), "east", wednesday)
    db.visits.put(("east", march(10)), missed)
  })
}

test "a miss never replaces a rating" {
  var before = sample_state()
  force_booking(edit before, march(8), "east", wednesday)
  rate(edit before, "east", march(each(9, 10)), "cy")
  missed = Visit { outcome: :missed, recorded_by: "bo" }
  is_missed = is_allowed_from(before, "bo", :worker, db => {
    list(edit db, "east", march(10), :missed, "bo")
    db.visits.put(("east", march(10)), missed)
  })

  expect is_missed == not before.visits.has(("east", march(10)))
}

test "each correction or clearing is listed, under the name of whoever made it" {
  expect is_allowed("bo", :worker, db => clear(edit db, "east", march(1), "bo"))
  expect not is_allowed("bo", :worker, db => clear(edit db, "east", march(1), "cy"))
  expect not is_allowed("bo", :worker, db => db.visits.remove(("east", march(1))))
  expect not is_allowed("bo", :worker, db => rate(edit db, "east", march(1), "bo"))
}

test "only a real change is listed as a correction" {
  became: Outcome? = each(none, some(Outcome.found(:thin)), some(Outcome.found(:full)))
  expect not is_allowed("bo", :worker, db => list(edit db, "east", march(1), became, "bo"))
}

test "a listed correction never changes" {
  var before = sample_state()
  clear(edit before, "east", march(1), "bo")
  rate(edit before, "east", march(1), "bo")
  expect is_allowed_from(before, "bo", :coordinator, db => clear(edit db, "east", march(1), "bo"))
  expect not is_allowed_from(before, "bo", :coordinator, db => db.corrections.remove(("east", 0)))
  expect not is_allowed_from(before, "bo", :coordinator, db => {
    clear(edit db, "east", march(1), "bo")
    db.corrections.put(("east", 0), db.corrections.get(("east", 1)) else panic("it's listed"))
  })
}
