// Each test starts from `short_food_bank`, where Westfield gets Friday, Northgate gets Wednesday,
// and Southside and Eastside get nothing, in that order.
import tasks
import test_tabs { css }
import server/scenarios { checkpoint, kill, set_peer, start, wait }
import ./dates { at_nine, friday, march, monday, wait_until, wednesday }
import ./food_bank { rebooking, recording, short_food_bank, waiting_food_bank }
import ./mailbox { mails_to }
import ./main { play }
import ./proposal
import ./profile
import ./shelf_report
import ./timetable
import ./calendar
import ./visits

with scenarios

test "the calendar shows coordinators, and nobody else, who's waiting" with test_tabs {
  play(() => {
    bank = waiting_food_bank()
    bank.pause(bank.south())
    expect bank.coordinator.open_tab("/calendar").texts(css(".waiting li"))
      == ["Southside Paused", "Eastside"]
    for other in [bank.worker, bank.north.member, bank.south().member] {
      expect other.send(Server.calendar.week(march(8))).waiting.is_empty()
      expect other.open_tab("/calendar").count(css(".waiting")) == 0
    }
  })
}

test "the calendar has pantries waiting until their week is over, and then left waiting"
    with test_tabs {
  play(() => {
    bank = waiting_food_bank()
    (date, heading) = each((14, "Waiting for a place"), (15, "Left waiting"))
    wait_until(march(date), 9h)
    tab = bank.coordinator.open_tab("/calendar?week=2027-03-08")
    expect tab.texts(css(".waiting h2")) == [heading]
    expect tab.texts(css(".waiting li")) == ["Southside", "Eastside"]
    expect tab.texts(css(".slot"))
      == ["9:00 AM 1 not taken", "9:00 AM Northgate", "9:00 AM Westfield"]
  })
}

test "a pantry's page says that it's waiting, and not who else is" with test_tabs {
  play(() => {
    bank = waiting_food_bank()
    tab = bank.east.member.open_tab("/our-pantry")
    expect tab.texts(css(".summary > strong")) == ["Not published", "Waiting for a place"]
    expect tab.is_visible("It may be booked if a time on that week's list is given up.")
    expect not tab.has_text(css("body"), "Southside")

    // It's sent the same whether or not another pantry is ahead of it.
    page = bank.east.member.send(Server.profile.get(none))
    _ = bank.south().member.send(rebooking(bank.south().id, none, at_nine(monday)))
    expect bank.east.member.send(Server.profile.get(none)) == page

    bank.pause(bank.east)
    tab.close()
    wait_until(march(9), 9h)
    later = bank.east.member.open_tab("/our-pantry")
    expect later.texts(css(".summary > strong")) == ["Waiting for a place", "Not published"]
    expect later.has_text(css(".cards"), "is given up once it's no longer paused.")
  })
}

test "a pantry that has been booked stops waiting for good" {
  play(() => {
    bank = waiting_food_bank()
    booker = if each(true, false) { copy bank.east.member } else { copy bank.coordinator }
    _ = booker.send(rebooking(bank.east.id, none, at_nine(monday)))
    expect bank.waiting() == ["Southside"]
    _ = booker.send(rebooking(bank.east.id, at_nine(monday), none))
    kill()
    start([])
    expect bank.waiting() == ["Southside"]
  })
}

test "a pantry doesn't wait while it has a rated visit on any day of that week" {
  play(() => {
    bank = waiting_food_bank()
    wait_until(march(16), 9h)
    for date in 7..=15 {
      bank.worker.send(Server.visits.add(march(date), bank.south().id, :thin))
      expect bank.waiting().has("Southside") == (date is 7 | 15)
      bank.worker.send(recording(bank.south().id, march(date), none, over: :found(:thin)))
      expect bank.waiting() == ["Southside", "Eastside"]
    }
  })
}

test "a pantry doesn't wait if none of its choices was open, or if it took no turn" {
  play(() => {
    bank = short_food_bank()
    if each(true, false) {
      bank.coordinator.send(Server.timetable.close_day(march(12), ""))
    } else {
      bank.south().rank([at_nine(friday)], is_skipping: true)
    }

    bank.coordinator.send(bank.publishing())
    bank.coordinator.send(Server.timetable.reopen_day(march(12)))
    expect bank.waiting() == ["Eastside"]
  })
}

// ## Passing a place on

test "a place that's given up goes to each waiting pantry in turn" {
  play(() => {
    bank = waiting_food_bank()
    (published, since) = (bank.coordinator.send(Server.proposal.plan(march(8))), checkpoint())
    bank.west.give_up(friday)
    expect bank.booked_days() == ["Northgate 3", "Southside 5"] and bank.waiting() == ["Eastside"]
    wait(1m)
    expect mails_to("sue", since) == ["Southside collects on Friday, March 12, 2027 at 9:00 AM."]
    expect ["ann", "bo", "cy"].all(name => mails_to(name, since).is_empty())

    bank.south().give_up(friday)
    kill()
    start([])
    expect bank.booked_days() == ["Eastside 5", "Northgate 3"] and bank.waiting().is_empty()
    expect bank.averages() == "3.00 2.00 2.75 1.00"
    expect bank.coordinator.send(Server.proposal.plan(march(8))) == published
  })
}

test "a place that's moved from goes by the lists that the week was picked from" {
  play(() => {
    bank = waiting_food_bank()
    bank.south().rank([at_nine(wednesday)])
    _ = bank.north.member.send(rebooking(bank.north.id, at_nine(wednesday), at_nine(monday)))
    expect bank.booked_days() == ["Eastside 3", "Northgate 1", "Westfield 5"]
    expect bank.waiting() == ["Southside"]
  })
}

test "a paused pantry is passed over, and unpausing it passes nothing on" {
  play(() => {
    bank = waiting_food_bank()
    bank.pause(bank.south())
    bank.west.give_up(friday)
    expect bank.booked_days() == ["Eastside 5", "Northgate 3"]

    bank.east.give_up(friday)
    bank.pause(bank.south(), is_paused: false)
    expect bank.booked_days() == ["Northgate 3"] and bank.waiting() == ["Southside"]
  })
}

test "a place is passed on until the same time on the day before, by the warehouse's clock" {
  play(() => {
    bank = waiting_food_bank()
    (zone, hours_ahead) = each(("UTC", 0), ("America/Chicago", -6))
    bank.coordinator.send(Server.timetable.set_zone(zone))
    minute = each(-1, 0, 1)
    wait_until(march(11), (9 - hours_ahead) * 1h + minute * 1m)
    bank.west.give_up(friday)
    expect bank.booked_days().has("Southside 5") == (minute < 0)
  })
}

test "at short notice the place stays free, and those that could have had it are told" {
  play(() => {
    bank = waiting_food_bank()
    wait_until(march(11), 9h + 1m)
    since = checkpoint()
    bank.west.give_up(friday)
    wait(1m)
    for (name, pantry) in [("sue", "Southside"), ("ann", "Eastside")] {
      expect mails_to(name, since) == [
        "A place is free on Friday, March 12, 2027 at 9:00 AM. It's too short notice to book {pantry} for it, so it goes to whoever takes it first.",
      ]
    }

    expect mails_to("bo", since).is_empty() and mails_to("cy", since).is_empty()
    expect bank.booked_days() == ["Northgate 3"] and bank.waiting() == ["Southside", "Eastside"]
    _ = bank.east.member.send(rebooking(bank.east.id, none, at_nine(friday)))
    expect bank.waiting() == ["Southside"]
  })
}

test "nobody is told of a free place that they couldn't have had" {
  play(() => {
    bank = waiting_food_bank()
    bank.pause(bank.east)
    wait_until(march(9), 10h)
    since = checkpoint()
    bank.north.give_up(wednesday)
    bank.pause(bank.east, is_paused: false)

    // Friday is closed once Westfield's time has come, and the clock then turns out to be ahead.
    wait_until(march(12), 9h)
    bank.coordinator.send(Server.timetable.close_day(march(12), "Snow"))
    bank.coordinator.send(Server.timetable.set_zone("America/Chicago"))
    bank.west.give_up(friday)
    wait(1m)
    expect mails_to("sue", since).is_empty() and mails_to("ann", since).is_empty()
  })
}

test "a mail about a free place that's held up is only sent if the pantry can still have it" {
  play(() => {
    bank = waiting_food_bank()
    wait_until(march(12), 7h)
    set_peer("smtp", :down)
    bank.west.give_up(friday)
    wait(1m)
    meanwhile = each("nothing", "taken", "begun")
    if meanwhile == "taken" {
      _ = bank.east.member.send(rebooking(bank.east.id, none, at_nine(friday)))
    }

    if meanwhile == "begun" { wait(2h) }
    since = checkpoint()
    set_peer("smtp", :ok, optional: true)
    wait(1h)
    expect mails_to("sue", since).size == if meanwhile == "nothing" { 1 } else { 0 }
  })
}

test "a place stays free if the only pantry that wanted it has given up another" {
  play(() => {
    bank = waiting_food_bank()
    _ = bank.east.member.send(rebooking(bank.east.id, none, at_nine(monday)))
    bank.east.give_up(monday)
    bank.north.give_up(wednesday)
    expect bank.booked_days() == ["Westfield 5"]
  })
}

test "a pantry that has come that week is passed over" {
  play(() => {
    bank = waiting_food_bank()
    wait_until(march(9), 9h)
    bank.worker.send(Server.visits.add(march(9), bank.south().id, :thin))
    bank.west.give_up(friday)
    expect bank.booked_days() == ["Eastside 5", "Northgate 3"] and bank.waiting().is_empty()
    bank.worker.send(recording(bank.south().id, march(9), none, over: :found(:thin)))
    expect bank.booked_days() == ["Eastside 5", "Northgate 3"] and bank.waiting() == ["Southside"]
  })
}

test "nobody who races for a place gets it ahead of the first that's waiting" {
  play(() => {
    bank = waiting_food_bank()
    callers = [copy bank.west.member, copy bank.east.member, copy bank.north.member]
    changes = [
      rebooking(bank.west.id, at_nine(friday), none),
      rebooking(bank.east.id, none, at_nine(friday)),
      rebooking(bank.north.id, at_nine(wednesday), none),
    ]
    simulate(only: [], () => {
      replies = tasks.map_index(3, i => callers[i].post_call(changes[i]))
      expect replies.map(reply => reply.status() == 200) == [true, false, true]
      expect bank.booked_days() == ["Eastside 3", "Southside 5"]
    })
  })
}

test "a place is left and passed on together, even if the server crashes or its disk fails" {
  play(() => {
    bank = waiting_food_bank()
    same_call = bank.west.member.with_header("idempotency-key", "k")
    giving_up = rebooking(bank.west.id, at_nine(friday), none)
    _ = simulate(() => same_call.post_call(giving_up))
    expect bank.booked_days().count(it => it.ends_with(" 5")) == 1
    _ = same_call.send(giving_up)
    expect bank.booked_days() == ["Northgate 3", "Southside 5"]
  })
}

// ## Holding a place back

test "a place that a coordinator holds back stays free, and no waiting pantry is told"
    with test_tabs {
  play(() => {
    bank = waiting_food_bank()
    wait_until(march(each(2, 11)), 10h)
    (tab, since) = (bank.coordinator.open_tab("/calendar"), checkpoint())
    tab.click("Give up the place for Westfield")
    tab.click("Hold the place back")
    expect tab.is_visible("The place will stay free, and no waiting pantry will be emailed.")
    tab.click("Give it up")
    wait(1m)
    expect bank.booked_days() == ["Northgate 3"] and bank.waiting() == ["Southside", "Eastside"]
    expect mails_to("cy", since) == ["Westfield has no collection in the week of March 8, 2027."]
    expect ["ann", "bo", "sue"].all(name => mails_to(name, since).is_empty())
    bank.coordinator.send(Server.timetable.close_day(march(12), "Snow"))
  })
}

test "a coordinator's change passes the place on, unless they say so that time" with test_tabs {
  play(() => {
    bank = waiting_food_bank()
    tab = bank.coordinator.open_tab("/calendar")
    tab.click("Give up the place for Westfield")
    tab.click("Hold the place back")
    tab.click("Keep it")
    tab.click("Give up the place for Westfield")
    tab.click("Give it up")
    expect tab.texts(css(".booked > :first-child")) == ["1 free", "Northgate", "Southside"]
    expect tab.texts(css(".waiting li")) == ["Eastside"]
  })
}

test "a pantry is warned that its place may go, and can't hold it back" with test_tabs {
  play(() => {
    bank = waiting_food_bank()
    is_moving = each(true, false)
    tab = bank.west.member.open_tab("/calendar")
    tab.click(if is_moving { "Take Monday 9:00 AM" } else { "Give up the place for Westfield" })
    expect tab.is_visible("The place may go straight to another pantry.")
    expect not tab.is_visible("Hold the place back")

    wanted = if is_moving { at_nine(monday) } else { none }
    holding = rebooking(bank.west.id, at_nine(friday), wanted, holds_back: true)
    expect bank.west.member.send(holding) fails e and e.kind is :forbidden
    expect bank.booked_days() == ["Northgate 3", "Westfield 5"]
  })
}

test "a booking that changes while the question is open isn't given up" with test_tabs {
  play(() => {
    bank = waiting_food_bank()
    tab = bank.west.member.open_tab("/calendar")
    tab.click("Give up the place for Westfield")
    _ = bank.coordinator.send(rebooking(bank.west.id, at_nine(friday), at_nine(monday)))
    wait(5s)
    tab.click("Give it up")
    expect tab.has_text(css("body"), "Someone else has just changed")
    expect bank.booked_days() == ["Northgate 3", "Southside 5", "Westfield 1"]
  })
}

// ## Empty weeks

test "empty weeks move a pantry up, and its reason names them" with test_tabs {
  play(() => {
    bank = waiting_food_bank()
    expect bank.proposed(march(15))
      == "Westfield 1.00 5, Northgate 2.00 3, Eastside 2.25 0, Southside 2.25 0"
    tab = bank.coordinator.open_tab("/pick?week=2027-03-15")
    expect tab.texts(css(".position-reason"))[2]
      == "Found full, full, and full shelves on its last 3 visits. Left without a time in the week of Mar 8, which counts as an empty week. Wins a tie, since it chose later last time."

    tab.close()
    wait_until(march(8), 9h)
    bank.coordinator.send(bank.publishing())
    expect bank.proposed(march(22))
      == "Westfield 1.00 5, Southside 1.50 0, Eastside 1.50 3, Northgate 2.00 0"
    later = bank.coordinator.open_tab("/pick?week=2027-03-22")
    expect later.texts(css(".position-reason"))[2]
      == "Found full and full shelves on its last 2 visits. Left without a time in the weeks of Mar 8 and Mar 15, which count as empty weeks. Tied with the pantry before, which chose later last time."
    expect later.attribute(css(".turn:nth-child(3) .shelf-marks"), "aria-label")
      == "Full, Full, Empty week of Mar 8, Empty week of Mar 15"
    expect later.count(css(".turn:nth-child(3) .empty-week")) == 2
  })
}

test "a pantry's page lists its empty weeks, newest first, and explains its average"
    with test_tabs {
  play(() => {
    bank = waiting_food_bank()
    wait_until(march(8), 9h)
    bank.coordinator.send(bank.publishing())
    tab = bank.south().member.open_tab("/our-pantry")
    expect tab.texts(css(".empty-weeks li")) == ["Week of Mar 15, 2027", "Week of Mar 8, 2027"]
    expect tab.texts(css(".priority strong")) == ["1.50"]
    expect tab.count(css(".priority .empty-week")) == 2
    expect tab.has_text(css("main"), "An empty week counts as 0")
    expect bank.north.member.open_tab("/our-pantry").count(css(".empty-weeks")) == 0
  })
}

test "a week stops counting once the pantry is passed a place, but no published reason changes" {
  play(() => {
    bank = waiting_food_bank()
    expect bank.averages() == "2.25 2.00 2.25 1.00"
    bank.west.give_up(friday)
    expect bank.averages() == "2.25 2.00 2.75 1.00"

    wait_until(march(8), 9h)
    bank.south().rank([at_nine(monday)])
    bank.east.rank([at_nine(friday)])
    bank.coordinator.send(bank.publishing())
    published = bank.coordinator.send(Server.proposal.plan(march(15)))
    expect published.rows[2].recent.has(:empty_week(march(8)))
    bank.south().give_up(friday)
    expect bank.east.member.send(Server.profile.get(none)).recent
      == [:found(:full), :found(:full), :found(:full), :empty_week(march(15))]
    expect bank.coordinator.send(Server.proposal.plan(march(15))) == published
  })
}

test "a paused pantry's week is still an empty one" {
  play(() => {
    bank = waiting_food_bank()
    bank.pause(bank.south())
    bank.west.give_up(friday)
    wait_until(march(16), 9h)
    expect bank.averages() == "3.00 2.00 2.25 1.00"
  })
}

test "giving up a place or missing it earns no empty week" {
  play(() => {
    bank = waiting_food_bank()
    _ = bank.east.member.send(rebooking(bank.east.id, none, at_nine(monday)))
    expect bank.averages() == "3.00 2.00 2.25 1.00"
    if each(true, false) {
      bank.east.give_up(monday)
    } else {
      wait_until(march(8), 9h)
      bank.worker.send(recording(bank.east.id, march(8), :missed))
    }

    expect bank.averages() == "3.00 2.00 2.25 1.00"
  })
}

test "a rated visit takes the place of its empty week, until it's cleared" {
  play(() => {
    bank = waiting_food_bank()
    wait_until(march(each(9, 22)), 9h)
    bank.worker.send(Server.visits.add(march(9), bank.south().id, :thin))
    expect bank.averages() == "2.25 2.00 2.50 1.00"
    bank.worker.send(recording(bank.south().id, march(9), none, over: :found(:thin)))
    expect bank.averages() == "2.25 2.00 2.25 1.00"
  })
}

test "closed days earn no empty week" {
  play(() => {
    bank = short_food_bank()
    is_holiday = each(true, false)
    for date in [12, 10, 8][..if is_holiday { 3 } else { 1 }] {
      bank.coordinator.send(Server.timetable.close_day(march(date), ""))
    }

    bank.coordinator.send(bank.publishing())
    expect bank.waiting().join(", ") == if is_holiday { "" } else { "Eastside" }
    expect bank.averages() == if is_holiday { "3.00 2.00 2.75 1.00" } else { "2.25 2.00 2.75 1.00" }
  })
}

test "a newcomer that gets no time chooses first the week after" with test_tabs {
  play(() => {
    bank = short_food_bank(south_found: [])
    expect bank.proposed(march(8))
      == "Westfield 1.00 5, Northgate 2.00 3, Southside 2.00 0, Eastside 3.00 0"
    bank.coordinator.send(bank.publishing())
    expect bank.proposed(march(15))
      == "Southside 0.00 5, Westfield 1.00 0, Northgate 2.00 3, Eastside 2.25 0"
    expect bank.coordinator.open_tab("/pick?week=2027-03-15").texts(css(".position-reason"))[0]
      == "Left without a time in the week of Mar 8, which counts as an empty week."
  })
}

test "an empty week doesn't count in an earlier week that's published after it" {
  play(() => {
    bank = short_food_bank()
    wait_until(march(8), 9h)
    bank.coordinator.send(bank.publishing(march(15)))
    expect bank.averages() == "2.25 2.00 2.25 1.00"
    expect bank.proposed(march(8))
      == "Westfield 1.00 5, Northgate 2.00 3, Southside 2.75 0, Eastside 3.00 0"
  })
}

test "an empty week isn't a visit" {
  play(() => {
    bank = waiting_food_bank()
    wait_until(march(16), 9h)
    expect bank.worker.send(Server.visits.sheet(march(8))).rows.is_empty()
    expect bank.worker.send(Server.visits.sheet(none)).overdue.map(row => row.pantry)
      == ["Northgate", "Westfield"]
    expect bank.south().member.send(Server.profile.get(none)).visits.size == 4
    tallies = bank.worker.send(Server.shelf_report.by_weekday())
    expect tallies.map(it => (it.full, it.fair, it.thin)) == [(7, 5, 4)]
  })
}
