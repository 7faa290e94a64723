// Each test starts from `short_food_bank`, where Westfield gets Friday, Northgate gets Wednesday,
// and Southside and Eastside get nothing, in that order.
import test_tabs { css }
import server/scenarios { day, kill, start, wait }
import ./calendar { rebooking }
import ./food_bank { short_food_bank, waiting_food_bank }
import ./main { play }
import ./timetable { at_nine, friday, march, monday }
import ./visits { recording }

with scenarios

test "the calendar shows coordinators, and nobody else, who's waiting" with test_tabs {
  play(() => {
    (bank, south) = waiting_food_bank()
    bank.pause(south)
    expect bank.coordinator.open_tab("/calendar").texts(css(".waiting li"))
      == ["Southside Paused", "Eastside"]
    for other in [bank.worker, bank.north.member, south.member] {
      expect other.send(Server.calendar.week(march(8))).waiting.is_empty()
      expect other.open_tab("/calendar").count(css(".waiting")) == 0
    }
  })
}

test "a pantry that has been booked stops waiting for good" {
  play(() => {
    (bank, _) = waiting_food_bank()
    booker = if each(true, false) { copy bank.east.member } else { copy bank.coordinator }
    booker.send(rebooking(bank.east.id, none, at_nine(monday)))
    expect bank.waiting() == ["Southside"]
    booker.send(rebooking(bank.east.id, at_nine(monday), none))
    kill()
    start([])
    expect bank.waiting() == ["Southside"]
  })
}

test "a pantry doesn't wait while it has a rated visit on any day of that week" {
  play(() => {
    (bank, south) = waiting_food_bank()
    wait(14 * day)
    for date in 7..=15 {
      bank.worker.send(Server.visits.add(march(date), south.id, :thin))
      expect bank.waiting().has("Southside") == (date is 7 | 15)
      bank.worker.send(recording(south.id, march(date), none, over: :found(:thin)))
      expect bank.waiting() == ["Southside", "Eastside"]
    }
  })
}

test "a pantry doesn't wait if none of its choices was open, or if it took no turn" {
  play(() => {
    (bank, south) = short_food_bank()
    if each(true, false) {
      bank.coordinator.send(Server.timetable.close_day(march(12), ""))
    } else {
      south.rank([at_nine(friday)], is_skipping: true)
    }

    bank.coordinator.send(bank.publishing())
    bank.coordinator.send(Server.timetable.reopen_day(march(12)))
    expect bank.waiting() == ["Eastside"]
  })
}
