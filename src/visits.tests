import random
import tasks
import test_tabs { css }
import server/scenarios { day, hour, wait }
import ../share/slots { days_after }
import ./dates { at_hour, at_nine, friday, march, monday, wait_until, wednesday }
import ./food_bank {
  food_bank, published_food_bank, rebooking, recording, replacing, tied_food_bank, tied_wednesday,
}
import ./main { play }
import ./pantries
import ./people { invited }
import ./profile
import ./roles { Role }
import ./proposal
import ./timetable

with scenarios

test "a worker adds a visit, corrects it and clears it" with test_tabs {
  play(() => {
    bank = food_bank()
    tab = bank.worker.open_tab("/")
    expect tab.is_visible("Monday, Mar 1") and tab.is_visible("No pantries on this day")
    tab.click("Add a visit that wasn't booked")
    tab.type("Pantry", bank.north.id)
    tab.click("Thin")
    tab.click("Record the visit")
    expect tab.texts(css(".visitor strong")) == ["Northgate"] and tab.is_visible("Recorded by wes")
    expect tab.texts(css("[aria-pressed=true]")) == ["Thin"]

    tab.click("Full for Northgate")
    expect bank.outcomes_on(march(1)) == [some(:found(:full))]
    tab.click("Clear the record for Northgate")
    wait(3s)
    expect tab.is_visible("No pantries on this day")
  })
}

test "nobody rates their own pantry, even as a worker or a coordinator" with test_tabs {
  play(() => {
    bank = tied_wednesday()
    (di, _) = invited("di", each(Role.worker, Role.coordinator), bank.east.id)
    bank.worker.send(Server.visits.add(march(10), bank.east.id, :full))
    di.send(recording(bank.north.id, march(10), :found(:full)))
    tab = di.open_tab("/visits")
    expect tab.is_visible("Thin for Northgate") and not tab.is_visible("Thin for Eastside")

    attempts = [
      Server.visits.add(days_after(march(1), -1), bank.east.id, :thin),
      recording(bank.east.id, march(10), :found(:thin), over: :found(:full)),
      recording(bank.east.id, march(10), none, over: :found(:full)),
    ]

    for attempt in attempts {
      expect di.send(attempt) fails e and e.message.contains("can't rate your own pantry's visits")
      expect bank.east.member.send(attempt) fails e and e.kind is :forbidden
    }
  })
}

test "a visit can't be early, recorded twice, or missed without a booking" {
  play(() => {
    bank = food_bank()
    (worker, east) = (bank.worker, bank.east.id)
    expect worker.send(Server.visits.add(march(2), east, :thin)) fails e
      and e.message.contains("before its day")
    expect worker.send(recording(east, march(1), :missed)) fails e
      and e.message.contains("Only a booked collection")
    expect worker.send(Server.visits.add(march(1), "nobody", :thin)) fails e
      and e.kind is :not_found

    worker.send(recording(east, march(1), :found(:fair)))
    expect worker.send(Server.visits.add(march(1), east, :thin)) fails e and e.kind is :invalid
    expect bank.coordinator.send(recording(east, march(1), :found(:thin))) fails e
      and e.message == "Someone else has just recorded that visit."
    expect bank.outcomes_on(march(1)) == [some(:found(:fair))]
  })
}

// ## Booked collections
// In the published week, Northgate has Wednesday and Westfield has Friday.

test "the day's bookings are listed, and one that nobody recorded is chased" with test_tabs {
  play(() => {
    bank = published_food_bank()
    wait_until(march(12), 9h)
    office = bank.coordinator.open_tab("/pick")
    expect office.has_text(css(".alert"), "2 past collections have no record yet")
    office.close()

    bank.worker.send(Server.visits.add(march(12), bank.east.id, :fair))
    tab = bank.worker.open_tab("/visits")
    expect tab.texts(css(".visitor strong")) == ["Westfield", "Eastside", "Northgate"]
    expect tab.texts(css(".when")) == ["9:00 AM", "Not booked", "9:00 AM"]
    expect tab.has_text(css(".overdue"), "Wednesday, Mar 10")
      and tab.is_disabled("Missed by Eastside")
    tab.click("Thin for Northgate")
    expect tab.is_visible("Recorded as thin for Northgate.")
    tab.click("Undo")
    expect bank.outcomes_on(march(10)) == [none]
    tab.click("Missed by Northgate")
    wait(3s)
    expect tab.count(css(".overdue")) == 0
    expect bank.outcomes_on(march(10)) == [some(:missed)]
    expect bank.coordinator.send(Server.proposal.plan(none)).unrecorded == 1
    tab.click("Fair for Westfield")
    expect bank.coordinator.send(Server.proposal.plan(none)).unrecorded == 0
  })
}

test "the coordinator is warned that this morning's collection has no record" with test_tabs {
  play(() => {
    bank = published_food_bank()
    wait_until(march(10), 16h)
    office = bank.coordinator.open_tab("/pick")
    expect office.has_text(css("main"), "1 past collection has no record yet")
  })
}

// The times here are in hours since the scene's first Monday began.
test "a collection is chased from its time until it's recorded, or for four weeks" {
  set_time_limit(2m)
  seed = each(0..12)
  play(() => {
    var bank = food_bank(), rng = random.new(seed), waiting = List<(Text, Int)>()
    for pantry in [bank.east, bank.north, bank.west] {
      (weekday, starts) = (1 + rng.below(7), rng.below(24))
      slot = at_hour(weekday, starts)
      bank.coordinator.send(Server.timetable.set_times([weekday], slot.starts, 3))
      pantry.rank([slot])
      waiting.push((pantry.id, 24 * (6 + weekday) + starts))
    }

    bank.coordinator.send(bank.publishing())
    var hours = 9
    while hours < 24 * 7 * 7 {
      step = 1 + rng.below(48)
      if hours / (24 * 21) < (hours + step) / (24 * 21) { bank.wait_and_sign_in(0s) }
      wait(step * hour)
      hours += step

      due = waiting.filter(((_, at)) => at <= hours and hours / 24 - at / 24 <= 28)
      expect bank.coordinator.send(Server.proposal.plan(none)).unrecorded == due.size
      overdue = bank.worker.send(Server.visits.sheet(march(1))).overdue
      expect overdue.map(row => (row.entry.pantry_id, row.entry.day)).sorted()
        == due.map(((id, at)) => (id, days_after(march(1), at / 24))).sorted()

      if due.first() is some((id, at)) and rng.below(20) == 0 {
        outcome: Outcome = if rng.below(2) == 0 { :missed } else { :found(:thin) }
        bank.worker.send(recording(id, days_after(march(1), at / 24), outcome))
        waiting.retain(it => it.0 != id)
      }
    }
  })
}

test "adding a visit doesn't replace a miss" {
  play(() => {
    bank = published_food_bank()
    wait_until(march(10), 9h)
    bank.worker.send(recording(bank.north.id, march(10), :missed))
    expect bank.worker.send(Server.visits.add(march(10), bank.north.id, :thin)) fails e
      and e.message == "That pantry already has a visit on record for that day."
    expect bank.outcomes_on(march(10)) == [some(:missed)]
  })
}

test "missing a collection doesn't wipe out the full shelves that were found earlier that day" {
  play(() => {
    bank = food_bank()
    bank.record_history(bank.east, [:fair, :full])
    bank.east.rank([at_nine(friday)])
    bank.north.rank([at_nine(wednesday)])

    // Northgate drops in at 8:00 on Wednesday. The week is then published late, and gives it 9:00.
    wait_until(march(10), 8h)
    bank.worker.send(Server.visits.add(march(10), bank.north.id, :full))
    bank.coordinator.send(bank.publishing(march(8)))
    wait_until(march(10), 10h)
    reply = bank.worker.post_call(recording(bank.north.id, march(10), :missed, over: :found(:full)))
    rows = bank.coordinator.send(Server.proposal.plan(none)).rows
    expect rows.map(row => "{row.pantry} {row.average}") == ["Eastside 30", "Northgate 36"]
    expect reply.status() == 400 and reply.contains("clear it first")
  })
}

test "a rating that was a mistake is cleared, and the miss is then recorded" with test_tabs {
  play(() => {
    bank = published_food_bank()
    wait_until(march(10), 9h)
    tab = bank.worker.open_tab("/visits")
    tab.click("Full for Northgate")
    tab.click("Missed by Northgate")
    expect tab.has_text(css("body"), "If that's a mistake, clear it first.")
    expect bank.outcomes_on(march(10)) == [some(:found(:full))]

    tab.click("Clear the record for Northgate")
    tab.click("Missed by Northgate")
    expect bank.outcomes_on(march(10)) == [some(:missed)]

    // A pantry that turns up late after all can still be rated.
    tab.click("Thin for Northgate")
    expect bank.outcomes_on(march(10)) == [some(:found(:thin))]
  })
}

test "of a miss and two ratings that are sent at once, just one is recorded" {
  play(() => {
    bank = published_food_bank()
    wait_until(march(10), 9h)
    outcomes: List<Outcome> = [:missed, :found(:full), :found(:thin)]
    attempts = [
      recording(bank.north.id, march(10), outcomes[0]),
      recording(bank.north.id, march(10), outcomes[1]),
      Server.visits.add(march(10), bank.north.id, :thin),
    ]

    simulate(only: [], () => {
      replies = tasks.map_index(3, i => bank.worker.post_call(attempts[i]))
      expect replies.count(reply => reply.status() == 200) == 1
      expect replies.count(
        reply => reply.contains("just recorded") or reply.contains("already has a visit")
      ) == 2
      winner = replies.find_where(reply => reply.status() == 200) else panic("one worked")
      expect bank.outcomes_on(march(10)) == [some(outcomes[winner])]
    })
  })
}

test "of corrections that are sent at once, just the one that's saved is listed" {
  play(() => {
    bank = tied_wednesday()
    ((di, _), north) = (invited("di", :worker, bank.east.id), bank.north.id)
    di.send(recording(north, march(10), :found(:fair)))
    workers = [di, copy bank.worker, copy bank.coordinator]
    outcomes: List<Outcome?> = [:found(:full), :found(:thin), none]
    attempts = List.filled_by(3, i => replacing(workers[i], north, march(10), outcomes[i]))
    simulate(only: [], () => {
      replies = tasks.map_index(3, i => workers[i].post_call(attempts[i]))
      expect replies.count(reply => reply.contains("just recorded")) == 2
      winner = replies.find_where(reply => reply.status() == 200) else panic("one worked")
      expect bank.outcomes_on(march(10)) == [outcomes[winner]]
      listed = bank.north.member.send(Server.profile.get(none)).corrections
      expect listed.map(it => (it.recorded_by, it.became, it.made_by))
        == [("di", outcomes[winner], ["di", "wes", "Coordinator"][winner])]
    })
  })
}

test "a pantry that's early can be rated but not missed, and then keeps its booking" {
  play(() => {
    bank = published_food_bank()
    wait_until(march(12), 8h)
    expect bank.worker.send(recording(bank.west.id, march(12), :missed)) fails e
      and e.message.contains("hasn't come yet")
    bank.worker.send(recording(bank.west.id, march(12), :found(:full)))
    expect bank.west.member.send(rebooking(bank.west.id, at_nine(friday), none)) fails e
      and e.kind is :invalid
  })
}

test "missing collections for weeks never improves a pantry's priority" {
  set_time_limit(2m)
  play(() => {
    var bank = food_bank()
    bank.record_history(bank.east, [:full, :thin, :fair, :fair])
    bank.record_history(bank.west, [:thin, :fair, :fair, :fair])
    bank.east.rank([at_nine(monday)])
    bank.west.rank([at_nine(friday)])
    for week in 1..=10 {
      bank.coordinator.send(bank.publishing())
      bank.wait_and_sign_in(7 * day)
      bank.worker.send(recording(bank.east.id, days_after(march(1), 7 * week), :missed))

      // Eastside's average would fall if its full shelves aged out, or if a miss counted as thin.
      rows = bank.coordinator.send(Server.proposal.plan(none)).rows
      expect rows.map(row => "{row.pantry} {row.average}") == ["Westfield 21", "Eastside 24"]
      own_page = bank.east.member.send(Server.profile.get(none))
      listed = bank.coordinator.send(Server.pantries.list())[0]
      for shown in [rows[1].recent, own_page.recent, listed.recent] {
        expect shown == [:found(:full), :found(:thin), :found(:fair), :found(:fair)]
      }

      expect own_page.average == 24 and listed.average == 24
    }
  })
}

test "a visit is recorded once, whatever the network does" with test_tabs {
  play(() => {
    bank = published_food_bank()
    wait_until(march(10), 9h)
    tab = bank.worker.open_tab("/visits")
    tab.set_network(each(:lost_request(1), :lost_reply(1), :repeat(5s)))
    tab.click("Thin for Northgate")
    wait(45s)
    expect tab.texts(css("[aria-pressed=true]")) == ["Thin"]
    expect not tab.has_text(css("body"), "Someone else has just recorded")
    expect bank.outcomes_on(march(10)) == [some(:found(:thin))]
  })
}

// ## Workers who belong to a pantry

test "someone who belongs to a pantry can't put it first by changing the others' visits" {
  play(() => {
    bank = tied_food_bank()
    (di, _) = invited("di", each(Role.worker, Role.coordinator), bank.east.id)
    bank.record_history(bank.east, [:fair])
    for pantry in [bank.north, bank.west] { bank.record_history(pantry, [:thin]) }

    (visited, unbooked) = (days_after(march(1), -7), days_after(march(1), -3))
    attempts = [
      replacing(di, bank.north.id, visited, none),
      replacing(di, bank.west.id, visited, :found(:full)),
      Server.visits.add(unbooked, bank.north.id, :full),
      recording(bank.north.id, unbooked, :found(:full)),
    ]

    replies = attempts.map(attempt => di.post_call(attempt))
    expect bank.order_in(march(8)) == ["Northgate", "Westfield", "Eastside"]
    for reply in replies {
      expect reply.status() == 403 and reply.contains("Ask a worker who belongs to no pantry")
    }

    for pantry in [bank.east, bank.north, bank.west] {
      expect pantry.member.send(Server.profile.get(none)).corrections.is_empty()
    }
  })
}

test "someone who belongs to a pantry corrects their own record until another does" with test_tabs {
  play(() => {
    bank = tied_wednesday()
    (di, _) = invited("di", each(Role.worker, Role.coordinator), bank.east.id)
    tab = di.open_tab("/visits")
    expect not tab.is_visible("Add a visit that wasn't booked")
    expect tab.is_visible(
      "To add a visit that wasn't booked, ask a worker who belongs to no pantry."
    )
    tab.click("Missed by Westfield")
    expect bank.outcomes_on(march(8)) == [some(:missed)]
    tab.click("Full for Northgate")
    tab.click("Fair for Northgate")
    expect bank.outcomes_on(march(10)) == [some(:found(:fair))]

    bank.worker.send(replacing(bank.worker, bank.north.id, march(10), :found(:thin)))
    tab.reload()
    expect tab.count(css(".outcome-buttons")) == 0 and tab.texts(css(".outcome")) == ["Thin"]
    expect tab.is_visible("To change this, ask a worker who belongs to no pantry.")
    for outcome in [some(Outcome.found(:full)), none] {
      expect di.send(replacing(di, bank.north.id, march(10), outcome)) fails e
        and e.kind is :forbidden
    }

    expect bank.north.member.send(Server.profile.get(none)).average == 12
  })
}
