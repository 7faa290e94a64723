// In the published week, Westfield has Friday, Northgate has Wednesday, and Monday is free.
import tasks
import test_tabs { css }
import server/scenarios
import ./account { joined }
import ./dates { at_nine, friday, march, monday, tuesday, wait_until, wednesday }
import ./food_bank { FoodBank, published_food_bank, ranked_food_bank, rebooking, recording }
import ./main { play }
import ./timetable
import ./visits

with scenarios

// Eastside has taken Monday and given it up, so a place that's left stays free.
fn nobody_waiting() -> FoodBank {
  bank = published_food_bank()
  _ = bank.east.member.send(rebooking(bank.east.id, none, at_nine(monday)))
  _ = bank.east.member.send(rebooking(bank.east.id, at_nine(monday), none))
  bank
}

test "a pantry sees a week once it's published, and takes a free place" with test_tabs {
  play(() => {
    bank = ranked_food_bank()
    tab = bank.east.member.open_tab("/calendar")
    expect tab.is_visible("Not published")
    bank.coordinator.send(bank.publishing())
    tab.reload()
    expect tab.texts(css(".day h2")) == ["Monday Mar 8", "Wednesday Mar 10", "Friday Mar 12"]
    expect tab.texts(css(".booked > :first-child")) == ["1 free", "Northgate", "Westfield"]
    expect tab.has_text(css("hgroup"), "2 pantries are booked.")
    expect not tab.is_visible("Give up the place for Northgate")

    tab.click("Take Monday 9:00 AM")
    tab.click("Book it")
    expect tab.texts(css(".ours strong")) == ["Eastside"]
    tab.click("Give up the place for Eastside")
    tab.click("Give it up")
    expect bank.booked_days() == ["Northgate 3", "Westfield 5"]
  })
}

test "a coordinator moves a pantry, and the place that it left can't be taken on a closed day"
    with test_tabs {
  play(() => {
    bank = published_food_bank()
    unasked_closing = Server.timetable.close_day(march(12), "Snow")
    expect bank.coordinator.send(unasked_closing) fails e and e.code == "changed_elsewhere"
    tab = bank.coordinator.open_tab("/calendar")
    expect tab.texts(css(".unbooked")) == ["Without a time that week: Eastside."]
    tab.click("Book Monday 9:00 AM")
    tab.click("Move Westfield here")
    expect tab.is_visible("That gives up Friday 9:00 AM.")
    tab.click("Hold the place back")
    tab.click("Book it")
    expect bank.booked_days() == ["Northgate 3", "Westfield 1"]

    bank.coordinator.send(unasked_closing)
    expect bank.east.member.send(rebooking(bank.east.id, none, at_nine(friday))) fails e
      and e.message == "The warehouse is closed that day."
  })
}

test "of three pantries that race for the last place, exactly one gets it" {
  play(() => {
    bank = nobody_waiting()
    pantries = [copy bank.east, copy bank.north, copy bank.west]
    held: List<Slot?> = [none, at_nine(wednesday), at_nine(friday)]
    simulate(only: [], () => {
      replies = tasks.map_index(3, i => {
        pantries[i].member.post_call(rebooking(pantries[i].id, held[i], at_nine(monday)))
      })

      expect replies.count(reply => reply.status() == 200) == 1
      expect replies.count(reply => reply.contains("no free place")) == 2
      expect bank.booked_days().count(it => it.ends_with(" 1")) == 1
    })
  })
}

test "nobody takes a place that's full or unknown, or changes another pantry's" {
  play(() => {
    bank = published_food_bank()
    (ann, east) = (bank.east.member, bank.east.id)
    for weekday in [tuesday, friday] {
      expect ann.send(rebooking(east, none, at_nine(weekday))) fails e
        and e.message.contains("no free place")
    }

    stranger = joined("mal")
    expect stranger.send(Server.calendar.week(none)) fails e and e.kind is :forbidden
    for outsider in [copy ann, copy bank.worker, stranger] {
      expect outsider.send(rebooking(bank.west.id, at_nine(friday), none)) fails e
        and e.kind is :forbidden
    }

    expect bank.west.member.send(rebooking(bank.west.id, at_nine(monday), none)) fails e
      and e.code == "changed_elsewhere"
    expect bank.booked_days() == ["Northgate 3", "Westfield 5"]
  })
}

test "a time that has come can't be taken or given up" {
  play(() => {
    bank = published_food_bank()
    wait_until(march(10), 9h)
    expect bank.east.member.send(rebooking(bank.east.id, none, at_nine(monday))) fails e
      and e.message == "That time has passed."
    expect bank.north.member.send(rebooking(bank.north.id, at_nine(wednesday), none)) fails e
      and e.message.contains("time has come")
    _ = bank.west.member.send(rebooking(bank.west.id, at_nine(friday), none))
  })
}

test "a pantry that has already come on a day can't take a place later that day" {
  play(() => {
    bank = published_food_bank()
    wait_until(march(8), 8h)
    bank.worker.send(Server.visits.add(march(8), bank.west.id, :full))
    expect bank.west.member.send(rebooking(bank.west.id, at_nine(friday), at_nine(monday))) fails e
      and e.message == "That pantry already has a visit on record for that day."
    _ = bank.east.member.send(rebooking(bank.east.id, none, at_nine(monday)))
    expect bank.booked_days() == ["Eastside 1", "Northgate 3", "Westfield 5"]
  })
}

test "a closing needs no question about a collection that has begun" {
  play(() => {
    bank = published_food_bank()
    wait_until(march(10), 9h)
    bank.coordinator.send(Server.timetable.close_day(march(10), "Snow"))
    times = bank.worker.send(Server.calendar.week(none)).times
    expect times.map(it => it.is_closed) == [false, true, false]
  })
}

test "a closing needs a question about a collection until it's recorded, even if that's early" {
  play(() => {
    bank = published_food_bank()
    wait_until(march(10), 8h)
    unasked_closing = Server.timetable.close_day(march(10), "Snow")
    expect bank.coordinator.send(unasked_closing) fails e and e.code == "changed_elsewhere"
    bank.worker.send(recording(bank.north.id, march(10), :found(:fair)))
    bank.coordinator.send(unasked_closing)
    times = bank.worker.send(Server.calendar.week(none)).times
    expect times.map(it => it.is_closed) == [false, true, false]
  })
}

test "the calendar opens on this week until its last day has passed" {
  play(() => {
    bank = published_food_bank()
    wait_until(march(12), 9h)
    bank.coordinator.send(bank.publishing())
    expect bank.worker.send(Server.calendar.week(none)).monday == march(8)
    wait_until(march(13), 9h)
    expect bank.worker.send(Server.calendar.week(none)).monday == march(15)
  })
}

test "the calendar opens on next week once the rest of this one is closed" {
  play(() => {
    bank = published_food_bank()
    wait_until(march(11), 9h)
    bank.coordinator.send(bank.publishing())
    _ = bank.coordinator.send(rebooking(bank.west.id, at_nine(friday), none))
    expect bank.worker.send(Server.calendar.week(none)).monday == march(8)
    bank.coordinator.send(Server.timetable.close_day(march(12), "Snow"))
    expect bank.worker.send(Server.calendar.week(none)).monday == march(15)
  })
}
