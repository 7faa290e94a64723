import test_tabs { css }
import server/scenarios
import ./account { signed_in }
import ./dates { march, wait_until }
import ./food_bank { add_pantry, ranked_food_bank }
import ./main { play }
import ./timetable

with scenarios, test_tabs

test "a new food bank's coordinator is shown what's left to set up" {
  play(() => {
    coordinator = signed_in("admin")
    _ = add_pantry(coordinator, "Eastside")
    tab = coordinator.open_tab("/")
    expect tab.is_visible("Before your first pick")
    expect tab.texts(css(".done a")) == ["Add your pantries"]
  })
}

test "the coordinator is reminded of a week that began without being published" {
  play(() => {
    bank = ranked_food_bank()
    expect bank.coordinator.send(Server.to_do.get()).forgotten_week is none
    wait_until(march(9), 9h)
    tab = bank.coordinator.open_tab("/")
    tab.click("Publish what's left of it")
    expect tab.texts(css("h1")) == ["The pick for Mar 8 – Mar 14"]
    tab.click("Publish the week")
    tab.click("Publish")
    expect bank.coordinator.send(Server.to_do.get()).forgotten_week is none
  })
}

test "the coordinator isn't told to publish a week in which the warehouse is closed" {
  play(() => {
    bank = ranked_food_bank()
    for closed in [march(10), march(12)] {
      bank.coordinator.send(Server.timetable.close_day(closed, "Holiday"))
    }

    wait_until(march(9), 9h)
    expect bank.coordinator.send(Server.to_do.get()).forgotten_week is none
    bank.coordinator.send(Server.timetable.reopen_day(march(12)))
    expect bank.coordinator.send(Server.to_do.get()).forgotten_week == march(8)
  })
}
