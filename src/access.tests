import calls { Edit }
import server/access_test { Customer }
import server/scenarios { anonymous }
import server/two_worlds
import ./account { joined, signed_in }
import ./food_bank { food_bank, pantry_with_member, published_food_bank }
import ./main { play }
import ./people { invited, Placement }
import ./profile
import ./rankings { Wishes }
import ./timetable { at_nine, friday, march, monday }
import ./visits

// This fails if a user can see or change what's another's, or use what's only for coordinators.
// It finds each export by itself.
test "each route keeps users apart" with scenarios {
  set_time_limit(5m)
  access_test.run(play, set_up_users, [
    :shared("/_calls/account/join"),
    :shared("/_calls/reset/*"),
    :shared_reply("/_calls/calendar/week"),
    :shared_reply("/_calls/shelf_report/by_weekday"),
  ])
}

// The test above lets a `:shared` route send anything. This one plays a scene twice, changing only
// a secret, and fails if any route then sends an outsider something different.
test "only a coordinator can tell what a member's email address is" with scenarios {
  set_time_limit(5m)
  two_worlds.run(play, worlds => {
    bank = food_bank()
    (admin, placement) = (bank.coordinator, Placement { role: :member, pantry_id: bank.east.id })
    _ = worlds.secretly_either(
      owner: admin,
      outsiders: [bank.east.member, bank.worker, joined("mal"), anonymous()],
      () => admin.post_call(Server.people.invite("Di", "di@example.com", placement)),
      () => admin.post_call(Server.people.invite("Di", "jo@example.com", placement)),
    )
  })
}

test "no other pantry or worker can tell what a pantry has ranked" with scenarios {
  set_time_limit(5m)
  two_worlds.run(play, worlds => {
    bank = published_food_bank()
    was = bank.east.wishes()
    saves = [monday, friday].map(weekday => {
      Server.rankings.save(march(15), Edit.of(was, Wishes { ..was, choices: [at_nine(weekday)] }))
    })

    _ = worlds.secretly_either(
      owner: bank.east.member,
      outsiders: [bank.west.member, bank.worker, anonymous()],
      () => bank.east.member.post_call(saves[0]),
      () => bank.east.member.post_call(saves[1]),
    )

    bank.west.rank([at_nine(monday)])
  })
}

// List what a lower role may use after `except`, so that a route that's added later is refused too.
const all_but_accounts =
  "/_calls/* except /_calls/account/* /_calls/reset/* /_calls/session /_calls/sign_out"

// This is called for each of two users, on one server. If the test can't make an export work, it
// prints a line to add here, and a release waits for that.
fn set_up_users(name: Str) -> Customer {
  (signed_out, coordinator) = (joined("old-{name}"), signed_in("admin"))
  expect signed_out.post("/_calls/sign_out", "").status() == 204
  pantry = pantry_with_member(coordinator, "{name} pantry", name)
  ((worker, _), waiting) = (invited("worker-{name}", :worker), joined("waiting-{name}"))
  (leaver, leaver_id) = invited("left-{name}", :coordinator, pantry.id)
  coordinator.send(Server.timetable.set_times([monday, friday], at_nine(monday).starts, 1))
  worker.send(Server.visits.add(march(1), pantry.id, :thin))
  pantry.rank([at_nine(friday)])
  _ = pantry.member.send(Server.profile.get(pantry.id))
  Customer {
    people: [pantry.member],
    staff: [copy coordinator, copy worker],
    staff_only: [
      "/_calls/people/*", "/_calls/to_do/*", "/_calls/proposal/*", "/_calls/pantries/*",
      "/_calls/timetable/*", "/_calls/visits/*",
    ],
    refused: [
      (signed_out, "/_calls/account/me"),
      (waiting, all_but_accounts),
      (worker, "{all_but_accounts} /_calls/visits/* /_calls/calendar/week /_calls/shelf_report/*"),
    ],
    leavers: [(leaver, coordinator.new_call(Server.people.set_disabled(leaver_id, true)))],
  }
}
