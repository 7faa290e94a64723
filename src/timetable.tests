import tasks
import test_tabs { css }
import server/scenarios { checkpoint, kill, start, wait }
import ../share/shelves { Outcome }
import ./account { signed_in }
import ./dates { at_hour, at_nine, friday, march, monday, wait_until, wednesday }
import ./food_bank {
  FoodBank, rebooking, recording, short_food_bank, two_on_friday, waiting_food_bank,
}
import ./mailbox { mailed, mails_to }
import ./main { play }
import ./proposal
import ./visits
import ./calendar

test "a coordinator adds times, changes one and removes another" with scenarios, test_tabs {
  play(() => {
    tab = signed_in("admin").open_tab("/times")
    tab.type("Starts at", "09:30")
    tab.click("Save the time")
    expect tab.is_visible("Choose at least one day.") and tab.is_visible("No times yet")

    for day in ["Mon", "Wed", "Fri"] { tab.click(day) }
    tab.click("Save the time")
    tab.click("Mon")
    tab.type("Pantries that can load at once", "3")
    tab.click("Save the time")
    tab.click("Remove Wednesday 9:30 AM")
    tab.click("Remove")
    expect tab.texts(css(".day h2")) == ["Monday", "Friday"]
    expect tab.texts(css(".tile small")) == ["1 place", "3 places"]
    expect tab.has_text(css("hgroup"), "The usual week has 4 places.")
  })
}

test "a coordinator closes a day that's still to come, and reopens it" with scenarios, test_tabs {
  play(() => {
    tab = signed_in("admin").open_tab("/times")
    tab.type("Day", "2027-02-28")
    tab.click("Close that day")
    expect tab.is_visible("That day has already passed.")
    tab.type("Day", "2027-03-09")
    tab.type("Reason", "Stocktake")
    tab.click("Close that day")
    expect tab.texts(css(".closures small")) == ["Stocktake"]
    tab.click("Reopen Tuesday, Mar 9")
    expect tab.is_visible("None are coming up.")
  })
}

test "the warehouse's time zone decides what day it is" with scenarios, test_tabs {
  play(() => {
    coordinator = signed_in("admin")
    expect coordinator.send(Server.timetable.set_zone("Atlantis")) fails e and e.kind is :invalid
    tab = coordinator.open_tab("/times")
    tab.type("Another time zone", "honol")
    tab.click("Pacific/Honolulu")
    tab.click("Change the zone")

    // It's still Sunday evening there.
    coordinator.send(Server.timetable.close_day(time.Date { year: 2027, month: 2, day: 28 }, ""))
  })
}

// ## Closing a day that has collections
// In `waiting_food_bank`, Westfield has Friday, March 12, and Northgate has Wednesday. Southside
// and Eastside wait, in that order.

fn closed_days(bank: FoodBank) -> List<time.Date> {
  bank.coordinator.send(Server.timetable.get()).closures.map(closure => closure.day)
}

test "closing a day calls off its collections, and their pantries wait in the published order"
    with scenarios {
  play(() => {
    bank = two_on_friday()
    published = bank.coordinator.send(Server.proposal.plan(march(8)))
    bank.close(march(12), reason: "Snow")
    if each(true, false) {
      kill()
      start([])
    }

    expect closed_days(bank) == [march(12)] and bank.booked_days() == ["Northgate 3"]
    expect bank.waiting() == ["Westfield", "Southside", "Eastside"]
    expect bank.averages() == "2.25 2.00 2.25 0.75"
    expect bank.coordinator.send(Server.proposal.plan(march(8))) == published
  })
}

test "the coordinator is shown who would lose a collection, and can back out"
    with scenarios, test_tabs {
  play(() => {
    bank = two_on_friday()
    tab = bank.coordinator.open_tab("/times")
    tab.type("Day", "2027-03-12")
    tab.type("Reason", "Snow")
    tab.click("Close that day")
    expect tab.texts(css("dialog h2")) == ["Close Friday, Mar 12?"]
    expect tab.texts(css("dialog p")) == [
      "2 pantries will lose a collection, and be emailed. Reopening the day won't restore any booking. Southside at 9:00 AM Westfield at 9:00 AM",
    ]
    tab.click("Keep it open")
    expect closed_days(bank).is_empty() and bank.waiting() == ["Eastside"]
    expect bank.booked_days() == ["Northgate 3", "Southside 5", "Westfield 5"]

    tab.click("Close that day")
    tab.click("Close the day")
    expect tab.texts(css(".closures small")) == ["Snow"] and tab.value("Reason") == ""
    expect bank.booked_days() == ["Northgate 3"]
  })
}

test "a coordinator is told to look again if a place changes hands before they confirm"
    with scenarios, test_tabs {
  play(() => {
    bank = waiting_food_bank()
    tab = bank.coordinator.open_tab("/times")
    tab.type("Day", "2027-03-12")
    tab.click("Close that day")
    bank.west.give_up(friday)
    wait(5s)
    expect tab.has_text(css("dialog"), "Westfield at 9:00 AM")
    tab.click("Close the day")
    expect tab.has_text(css("body"), "so it hasn't been closed. Look again.")
    expect closed_days(bank).is_empty() and bank.booked_days() == ["Northgate 3", "Southside 5"]
    expect bank.averages() == "2.25 2.00 2.75 1.00"

    tab.click("Close that day")
    expect tab.has_text(css("dialog"), "1 pantry will lose a collection")
    expect tab.has_text(css("dialog"), "Southside at 9:00 AM")
    tab.click("Close the day")
    expect bank.waiting() == ["Southside", "Eastside"] and bank.averages() == "2.25 2.00 2.25 1.00"
  })
}

test "a day that nobody would lose by closes with no question" with scenarios, test_tabs {
  play(() => {
    bank = waiting_food_bank()
    tab = bank.coordinator.open_tab("/times")
    tab.type("Day", "2027-03-08")
    tab.click("Close that day")
    expect closed_days(bank) == [march(8)] and tab.count(css("dialog")) == 0
    expect bank.averages() == "2.25 2.00 2.25 1.00"
  })
}

test "a collection that's called off on its day makes an empty week, and is never chased"
    with scenarios, test_tabs {
  play(() => {
    bank = waiting_food_bank()
    wait_until(march(10), 7h)
    bank.close(march(10))
    expect bank.proposed(march(15))
      == "Westfield 1.00 5, Northgate 1.50 3, Eastside 2.25 0, Southside 2.25 0"
    pick = bank.coordinator.open_tab("/pick?week=2027-03-15")
    expect pick.texts(css(".position-reason"))[1]
      == "Found fair, fair, and fair shelves on its last 3 visits. Left without a time in the week of Mar 8, which counts as an empty week."
    page = bank.north.member.open_tab("/our-pantry")
    expect page.texts(css(".summary > strong")) == ["Waiting for a place", "Not published"]
    expect page.texts(css(".empty-weeks li")) == ["Week of Mar 8, 2027"]
    expect page.has_text(css(".empty-weeks"), "or if its collection was called off")

    pick.close()
    page.close()
    wait_until(march(15), 12h)
    expect bank.worker.send(Server.visits.sheet(march(10))).rows.is_empty()
    expect bank.worker.send(Server.visits.sheet(none)).overdue.map(row => row.pantry)
      == ["Westfield"]
  })
}

test "a pantry whose collection was called off is passed a place, by its position and its list"
    with scenarios {
  play(() => {
    bank = short_food_bank()
    wants_friday = each(true, false)
    if wants_friday { bank.north.rank([at_nine(wednesday), at_nine(friday)]) }
    bank.coordinator.send(bank.publishing())
    wait_until(march(2), 9h)
    bank.close(march(10))
    bank.west.give_up(friday)
    expect bank.booked_days() == if wants_friday { ["Northgate 5"] } else { ["Southside 5"] }
    expect bank.averages()
      == if wants_friday { "2.25 2.00 2.25 1.00" } else { "2.25 1.50 2.75 1.00" }
  })
}

test "taking another place ends the wait, and only another closing starts it again" with scenarios {
  play(() => {
    bank = waiting_food_bank()
    bank.close(march(10))
    expect bank.averages() == "2.25 1.50 2.25 1.00"
    _ = bank.north.member.send(rebooking(bank.north.id, none, at_nine(monday)))
    expect bank.averages() == "2.25 2.00 2.25 1.00"
    bank.north.give_up(monday)
    expect bank.averages() == "2.25 2.00 2.25 1.00" and bank.waiting() == ["Southside", "Eastside"]

    _ = bank.north.member.send(rebooking(bank.north.id, none, at_nine(monday)))
    bank.close(march(8))
    expect bank.waiting() == ["Northgate", "Southside", "Eastside"]
  })
}

test "canceling a booking starts nobody waiting, even if its day is then closed" with scenarios {
  play(() => {
    bank = waiting_food_bank()
    _ = bank.coordinator.send(rebooking(bank.north.id, at_nine(wednesday), none, holds_back: true))
    bank.close(march(10))
    expect bank.averages() == "2.25 2.00 2.25 1.00" and bank.waiting() == ["Southside", "Eastside"]
  })
}

test "reopening a day restores no booking and passes nothing on" with scenarios {
  play(() => {
    bank = waiting_food_bank()
    bank.close(march(12))
    bank.coordinator.send(Server.timetable.reopen_day(march(12)))
    expect bank.booked_days() == ["Northgate 3"] and bank.averages() == "2.25 2.00 2.25 0.75"
    expect bank.waiting() == ["Westfield", "Southside", "Eastside"]
    _ = bank.west.member.send(rebooking(bank.west.id, none, at_nine(friday)))
    expect bank.averages() == "2.25 2.00 2.25 1.00"
  })
}

test "a pantry that had no turn waits last, and is passed no place" with scenarios, test_tabs {
  play(() => {
    bank = short_food_bank()
    bank.east.rank([at_nine(wednesday)], is_skipping: true)
    bank.coordinator.send(bank.publishing())
    _ = bank.east.member.send(rebooking(bank.east.id, none, at_nine(monday)))
    bank.close(march(8))
    bank.north.give_up(wednesday)
    expect bank.waiting() == ["Southside", "Eastside"] and bank.booked_days() == ["Westfield 5"]
    expect bank.east.member.open_tab("/our-pantry").is_visible(
      "It had no turn that week, so it won't be passed a place. It can take one that's free."
    )
    expect bank.averages() == "2.25 2.00 2.25 1.00"
  })
}

test "a closing leaves a collection whose time has come or whose visit is recorded" with scenarios {
  play(() => {
    bank = short_food_bank()
    for hour in [10, 11] {
      bank.coordinator.send(Server.timetable.set_times([friday], at_hour(friday, hour).starts, 1))
    }

    bank.south().rank([at_hour(friday, 10)])
    bank.east.rank([at_hour(friday, 11)])
    bank.coordinator.send(bank.publishing())
    wait_until(march(12), 9h)
    bank.worker.send(recording(bank.south().id, march(12), :found(:full)))
    bank.close(march(12))
    expect bank.booked_days() == ["Northgate 3", "Southside 5", "Westfield 5"]
    expect bank.waiting() == ["Eastside"]
  })
}

test "a change of zone calls nothing off, but closing the day again then does" with scenarios {
  play(() => {
    bank = waiting_food_bank()
    wait_until(march(12), 9h + 5m)
    since = checkpoint()
    bank.close(march(12), reason: "Snow")
    bank.coordinator.send(Server.timetable.set_zone("America/Chicago"))
    wait(1m)
    expect bank.booked_days() == ["Northgate 3", "Westfield 5"] and mailed(since).is_empty()
    expect bank.averages() == "2.25 2.00 2.25 1.00"

    bank.close(march(12), reason: "Ice")
    wait(1m)
    expect bank.booked_days() == ["Northgate 3"] and mailed(since) == ["cy"]
    expect mails_to("cy", since) == [
      "The collection for Westfield on Friday, March 12, 2027 at 9:00 AM has been called off, because that day was closed (Ice). Westfield is now waiting for a place that week.",
    ]
    expect bank.waiting() == ["Westfield", "Southside", "Eastside"]
    expect bank.averages() == "2.25 2.00 2.25 0.75"
  })
}

test "nothing is closed if the pantries or their times aren't those that were shown"
    with scenarios {
  play(() => {
    bank = short_food_bank()
    bank.coordinator.send(Server.timetable.set_times([wednesday], at_hour(wednesday, 14).starts, 1))
    bank.coordinator.send(bank.publishing())
    (stale, held) = (bank.closing(march(10)), at_nine(wednesday))
    match each("joins", "moves", "leaves", "begins") {
      "joins" => _ = bank.east.member.send(rebooking(bank.east.id, none, at_hour(wednesday, 14)))
      "moves" => _ = bank.coordinator.send(
        rebooking(bank.north.id, held, at_hour(wednesday, 14), holds_back: true)
      )
      "leaves" => _ = bank.coordinator.send(rebooking(bank.north.id, held, none, holds_back: true))
      else => wait_until(march(10), 9h)
    }

    before = bank.coordinator.send(Server.calendar.week(march(8)))
    expect bank.coordinator.send(stale) fails e and e.message.ends_with("Look again.")
    expect bank.coordinator.send(Server.calendar.week(march(8))) == before
  })
}

test "only a coordinator closes a day, or sees who would lose by it" with scenarios {
  play(() => {
    bank = waiting_food_bank()
    for outsider in [bank.worker, bank.north.member] {
      expect outsider.send(bank.closing(march(12))) fails e and e.kind is :forbidden
      expect outsider.send(Server.timetable.losses(march(12))) fails e and e.kind is :forbidden
    }

    expect closed_days(bank).is_empty() and bank.booked_days() == ["Northgate 3", "Westfield 5"]
  })
}

test "the last day that there is can be closed, and the first has passed" with scenarios {
  play(() => {
    bank = waiting_food_bank()
    (first, last) =
      (time.Date { year: 0, month: 1, day: 1 }, time.Date { year: 9999, month: 12, day: 31 })
    expect bank.coordinator.send(Server.timetable.losses(first)) fails e and e.kind is :invalid
    expect bank.coordinator.send(Server.timetable.losses(last)).is_empty()
    bank.coordinator.send(Server.timetable.close_day(last, ""))
  })
}

test "of a closing and a pantry that race, one wins, and nobody unseen loses a collection"
    with scenarios {
  play(() => {
    bank = waiting_food_bank()
    (snow, giving_up) = (bank.closing(march(12)), rebooking(bank.west.id, at_nine(friday), none))
    first = each(0, 1)
    simulate(only: [], () => {
      replies = tasks.map_index(2, i => {
        if i == first {
          bank.coordinator.post_call(snow)
        } else {
          bank.west.member.post_call(giving_up)
        }
      })

      expect replies.count(reply => reply.status() == 200) == 1
      is_closed = replies[first].status() == 200
      expect closed_days(bank).has(march(12)) == is_closed
      expect bank.booked_days().has("Southside 5") != is_closed
      expect bank.waiting().has("Westfield") == is_closed
    })
  })
}

test "a day is closed and called off together, even if the server crashes or its disk fails"
    with scenarios {
  play(() => {
    bank = two_on_friday()
    (same_call, snow) =
      (bank.coordinator.with_header("idempotency-key", "k"), bank.closing(march(12)))
    _ = simulate(() => same_call.post_call(snow))
    expect (bank.booked_days().size, bank.waiting().size)
      == if closed_days(bank).is_empty() { (3, 1) } else { (1, 3) }
    same_call.send(snow)
    expect closed_days(bank) == [march(12)] and bank.booked_days() == ["Northgate 3"]
  })
}

// ## Clearing a record on a closed day

// Southside was recorded by mistake at 7:00 on Friday, so the closing only called off Westfield.
fn closed_over_a_mistake() -> FoodBank {
  bank = two_on_friday()
  wait_until(march(12), 7h)
  bank.worker.send(recording(bank.south().id, march(12), :found(:full)))
  expect bank.coordinator.send(Server.timetable.losses(march(12))).map(row => row.pantry)
    == ["Westfield"]
  bank.close(march(12), reason: "Snow")
  wait(5m)
  bank
}

test "clearing a record on a closed day, before its time, calls off that collection"
    with scenarios, test_tabs {
  play(() => {
    bank = closed_over_a_mistake()
    wait_until(march(12), 7h + 10m)
    (since, tab) = (checkpoint(), bank.worker.open_tab("/visits"))
    tab.click("Clear the record for Southside")
    wait(1m)
    expect bank.booked_days() == ["Northgate 3"] and tab.is_visible("No pantries on this day")
    expect mailed(since) == ["sue"]
    expect mails_to("sue", since) == [
      "The collection for Southside on Friday, March 12, 2027 at 9:00 AM has been called off, because that day was closed (Snow). Southside is now waiting for a place that week.",
    ]

    tab.close()
    kill()
    start([])
    expect bank.waiting() == ["Westfield", "Southside", "Eastside"]
    expect bank.averages() == "2.25 2.00 2.25 0.75"
    expect bank.south().corrections() == [(:found(:full), none)]
    expect bank.south().member.open_tab("/our-pantry").is_visible("Waiting for a place")

    wait_until(march(13), 12h)
    expect bank.worker.send(Server.visits.sheet(none)).overdue.map(row => row.pantry)
      == ["Northgate"]
  })
}

test "a collection stays if its record is corrected, is cleared too late, or its day has reopened"
    with scenarios {
  play(() => {
    bank = closed_over_a_mistake()
    (since, how) = (checkpoint(), each("corrected", "at its time", "later", "reopened"))
    if how == "reopened" {
      bank.coordinator.send(Server.timetable.reopen_day(march(12)))
    }

    wait_until(march(12), match how {
      "at its time" => 9h
      "later" => 10h
      else => 7h + 10m
    })

    outcome = if how == "corrected" { some(Outcome.found(:fair)) } else { none }
    bank.worker.send(recording(bank.south().id, march(12), outcome, over: :found(:full)))
    wait(1m)
    expect bank.booked_days() == ["Northgate 3", "Southside 5"] and mailed(since).is_empty()
    expect bank.waiting() == ["Westfield", "Eastside"]
    expect bank.averages() == "2.25 2.00 2.75 0.75"
  })
}

test "of a closing and a clearing that race, neither order leaves a pantry to come" with scenarios {
  play(() => {
    bank = two_on_friday()
    wait_until(march(12), 7h)
    bank.worker.send(recording(bank.south().id, march(12), :found(:full)))
    callers = [copy bank.coordinator, copy bank.worker]
    changes = [
      bank.closing(march(12)),
      recording(bank.south().id, march(12), none, over: :found(:full)),
    ]
    first = each(0, 1)
    simulate(only: [], () => {
      _ = tasks.map_index(2, i => callers[(first + i) % 2].post_call(changes[(first + i) % 2]))
      expect (bank.booked_days().size, bank.waiting().size)
        == if closed_days(bank).is_empty() { (3, 1) } else { (1, 3) }
    })
  })
}
