import calls { Edit, Seen }
import server/access_test { Customer }
import server/scenarios { Reply, TestClient, anonymous, day, wait }
import server/two_worlds
import ../share/shelves { Outcome }
import ../share/slots { days_after }
import ./account { joined, signed_in }
import ./dates { at_nine, friday, march, monday, wait_until }
import ./food_bank {
  FoodBank, TestPantry, pantry_with_member, published_food_bank, ranked_food_bank, rebooking,
  recording,
}
import ./main { play }
import ./pantries { Details }
import ./people { invited, Placement }
import ./profile
import ./proposal { Outline }
import ./rankings { Wishes }
import ./timetable
import ./visits

// This fails if a user can see or change what's another's, or use what's only for coordinators.
// It finds each export by itself.
test "each route keeps users apart" with scenarios {
  set_time_limit(5m)
  access_test.run(play_in_a_published_week, set_up_users, [
    :shared("/_calls/account/join"),
    :shared("/_calls/reset/*"),
    :shared_reply("/_calls/calendar/week"),
    :shared_reply("/_calls/shelf_report/by_weekday"),
  ])
}

// The test above lets a `:shared` route send anything. This one plays a scene twice, changing only
// a secret, and fails if any route then sends an outsider something different.
test "only a coordinator can tell what a member's email address is" with scenarios {
  set_time_limit(5m)
  two_worlds.run(play, worlds => {
    bank = ranked_food_bank()
    outsiders = [copy bank.east.member, copy bank.worker, joined("mal"), anonymous()]
    (admin, placement) = (bank.coordinator, Placement { role: :member, pantry_id: bank.east.id })
    _ = worlds.secretly_either(
      owner: admin,
      outsiders: outsiders,
      () => admin.post_call(Server.people.invite("Di", "di@example.com", placement)),
      () => admin.post_call(Server.people.invite("Di", "jo@example.com", placement)),
    )

    try_to_rank_and_publish(bank, bank.east, outsiders)
  })
}

test "no other pantry or worker can tell what a pantry has ranked" with scenarios {
  set_time_limit(5m)
  two_worlds.run(play, worlds => {
    bank = published_food_bank()
    was = bank.east.wishes()
    saves = [monday, friday].map(weekday => {
      Server.rankings.save(march(15), Edit.of(was, Wishes { ..was, choices: [at_nine(weekday)] }))
    })

    _ = worlds.secretly_either(
      owner: bank.east.member,
      outsiders: [bank.west.member, bank.worker, anonymous()],
      () => bank.east.member.post_call(saves[0]),
      () => bank.east.member.post_call(saves[1]),
    )

    bank.west.rank([at_nine(monday)])
  })
}

// The weekday figures cover every pantry, so the secret here is a visit that's too old for those.
test "no other pantry can tell what a pantry found" with scenarios {
  set_time_limit(5m)
  two_worlds.run(play, worlds => {
    bank = ranked_food_bank()
    outsiders = [copy bank.west.member, joined("mal"), anonymous()]
    long_ago = days_after(march(1), -8 * 7)
    _ = worlds.secretly_either(
      owner: bank.north.member,
      outsiders: outsiders,
      () => bank.worker.post_call(Server.visits.add(long_ago, bank.north.id, :thin)),
      () => bank.worker.post_call(Server.visits.add(long_ago, bank.north.id, :full)),
    )

    try_to_rank_and_publish(bank, bank.west, outsiders)
  })
}

test "no other pantry or worker can tell what a cleared record was" with scenarios {
  set_time_limit(5m)
  two_worlds.run(play, worlds => {
    bank = ranked_food_bank()
    (admin, north) = (bank.coordinator, bank.north.id)
    outsiders = [copy bank.west.member, copy bank.worker]
    _ = worlds.secretly_either(
      owner: bank.north.member,
      outsiders: outsiders,
      () => record_and_clear(admin, north, :found(:thin)),
      () => record_and_clear(admin, north, :found(:full)),
    )

    try_to_rank_and_publish(bank, bank.west, outsiders)
  })
}

fn record_and_clear(worker: TestClient, pantry_id: Str, outcome: Outcome) -> Reply {
  worker.send(recording(pantry_id, march(1), outcome))
  worker.post_call(recording(pantry_id, march(1), none, over: outcome))
}

test "no other pantry can tell what a pantry's phone number is" with scenarios {
  set_time_limit(5m)
  two_worlds.run(play, worlds => {
    bank = published_food_bank()
    outsiders = [copy bank.east.member, joined("mal"), anonymous()]
    was = Details { name: "Westfield", area: "", phone: "" }
    saves = ["555 0101", "555 0199"].map(
      phone => Server.pantries.update(bank.west.id, Edit.of(was, Details { ..was, phone }))
    )
    _ = worlds.secretly_either(
      owner: bank.coordinator,
      outsiders: outsiders,
      () => bank.coordinator.post_call(saves[0]),
      () => bank.coordinator.post_call(saves[1]),
    )

    try_to_rank_and_publish(bank, bank.east, outsiders)
  })
}

// `two_worlds` can't make up these two calls, since their arguments have to agree with what's
// saved. The first outsider belongs to `pantry`, so theirs is the only one that works.
fn try_to_rank_and_publish(bank: FoodBank, pantry: TestPantry, outsiders: [TestClient]) {
  sheet = pantry.member.send(Server.rankings.sheet())
  change = Edit.of(sheet.list.wishes, Wishes { choices: [at_nine(monday)], is_skipping: false })
  publishing = Server.proposal.publish(Seen.of(Outline { monday: sheet.monday, picks: [] }))
  for i, outsider in outsiders {
    expect (outsider.post_call(Server.rankings.save(sheet.monday, change)).status() == 200)
      == (i == 0)
    expect outsider.post_call(publishing).status() is 401 | 403
  }
}

// List what a lower role may use after `except`, so that a route that's added later is refused too.
const all_but_accounts =
  "/_calls/* except /_calls/account/* /_calls/reset/* /_calls/session /_calls/sign_out"

// The two customers arrive on Monday, March 8, whose week has free places on every working day.
fn play_in_a_published_week(scene: fn()) {
  play(() => {
    coordinator = signed_in("admin")
    coordinator.send(Server.timetable.set_times([1, 2, 3, 4, 5], at_nine(monday).starts, 9))
    pantry_with_member(coordinator, "First pantry", "founder").rank([at_nine(friday)])
    coordinator.send(
      Server.proposal.publish(Seen.of(coordinator.send(Server.proposal.plan(none)).outline))
    )
    wait_until(march(8), 9h)
    scene()
  })
}

// This is called for each of two users, on one server. If the test can't make an export work, it
// prints a line to add here, and a release waits for that.
fn set_up_users(name: Str) -> Customer {
  (signed_out, coordinator) = (joined("old-{name}"), signed_in("admin"))
  expect signed_out.post("/_calls/sign_out", "").status() == 204
  pantry = pantry_with_member(coordinator, "{name} pantry", name)
  ((worker, _), waiting) = (invited("worker-{name}", :worker), joined("waiting-{name}"))
  (leaver, leaver_id) = invited("left-{name}", :coordinator, pantry.id)
  worker.send(Server.visits.add(march(1), pantry.id, :thin))

  // A booking that has been missed can't be changed, so that's done by another pantry.
  absent = pantry_with_member(coordinator, "absent {name} pantry", "absent-{name}")
  tomorrow = days_after(worker.send(Server.visits.sheet(none)).today, 1)
  coordinator.send(Server.timetable.reopen_day(tomorrow))  // The test may have closed it by now.
  _ = absent.member.send(rebooking(absent.id, none, at_nine(tomorrow.weekday())))
  wait(day)
  coordinator.send(recording(absent.id, tomorrow, :missed))

  // Nor can the test make up who would lose a collection, so a day is closed and reopened here.
  snowy = days_after(tomorrow, 1)
  coordinator.send(Server.timetable.reopen_day(snowy))
  _ = pantry.member.send(rebooking(pantry.id, none, at_nine(snowy.weekday())))
  shown = coordinator.send(Server.timetable.losses(snowy)).map(row => row.loss)
  coordinator.send(Server.timetable.close_day(snowy, "Snow", Seen.of(shown)))
  coordinator.send(Server.timetable.reopen_day(snowy))

  pantry.rank([at_nine(friday)])
  _ = pantry.member.send(rebooking(pantry.id, none, at_nine(friday)))
  _ = pantry.member.send(Server.profile.get(pantry.id))
  Customer {
    people: [pantry.member, absent.member],
    staff: [copy coordinator, copy worker],
    staff_only: [
      "/_calls/people/*", "/_calls/to_do/*", "/_calls/proposal/*", "/_calls/pantries/*",
      "/_calls/timetable/*", "/_calls/visits/*",
    ],
    refused: [
      (signed_out, "/_calls/account/me"),
      (waiting, all_but_accounts),
      (worker, "{all_but_accounts} /_calls/visits/* /_calls/calendar/week /_calls/shelf_report/*"),
    ],
    leavers: [(leaver, coordinator.new_call(Server.people.set_disabled(leaver_id, true)))],
  }
}
