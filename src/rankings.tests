import test_tabs { BrowserTab, css }
import server/scenarios { wait }
import ./dates { at_nine, friday, march, monday, tuesday, wait_until, wednesday }
import ./food_bank { food_bank, ranked_food_bank, short_food_bank }
import ./main { play }
import ./people { invited }
import ./timetable

with scenarios

const no_wishes = Wishes { choices: [], is_skipping: false }

test "a pantry chooses times, reorders them and saves its list" with test_tabs {
  play(() => {
    bank = food_bank()
    bank.coordinator.send(Server.timetable.close_day(march(12), "Stocktake"))
    tab = bank.east.member.open_tab("/rank")
    expect tab.is_visible("Rank times for Mar 8 – Mar 14")
    for weekday in ["Wednesday", "Monday", "Friday"] {
      tab.click(css(".choice[aria-label^={weekday}]"))
    }

    expect tab.texts(css(".choice .rank")) == ["2", "1", "3"]
    expect tab.texts(css(".choice small")) == ["1 place", "1 place", "Closed"]

    tab.click("Remove Wednesday 9:00 AM")
    tab.press_in(css(".choices li:last-child button:not(.ghost)"), "space")
    tab.press("up")
    tab.press("space")
    expect tab.texts(css(".chosen > span")) == ["Friday 9:00 AM", "Monday 9:00 AM"]
    expect tab.is_visible("You have changes that aren't saved yet.")

    tab.click("Save our list")
    expect tab.is_visible("Saved. It carries over each week until you change it.")
    expect bank.east.wishes().choices == [at_nine(friday), at_nine(monday)]
    expect bank.west.wishes() == no_wishes
  })
}

test "two people from one pantry don't overwrite each other unawares" with test_tabs {
  play(() => {
    bank = food_bank()
    tab = invited("di", :member, bank.east.id).0.open_tab("/rank")
    tab.click("Monday 9:00 AM")
    bank.east.rank([at_nine(friday)])
    tab.click("Save our list")
    expect bank.east.wishes().choices == [at_nine(friday)]
    expect tab.texts(css(".saved-list")) == ["The saved list is: Friday 9:00 AM."]
    tab.click("Keep mine")
    tab.click("Save our list")
    expect bank.east.wishes().choices == [at_nine(monday)]
  })
}

test "a list that's being edited when its week is published isn't lost" with test_tabs {
  play(() => {
    bank = ranked_food_bank()
    tab = bank.east.member.open_tab("/rank")
    tab.click("Monday 9:00 AM")
    bank.coordinator.send(bank.publishing())
    wait(5s)
    expect tab.has_text(css("main"), "Mar 8 – Mar 14 closed before you saved")
    tab.click("Use that list")
    tab.click("Save our list")
    expect bank.east.wishes().choices == [at_nine(friday), at_nine(wednesday), at_nine(monday)]
  })
}

type Closing = published | published_while_saving | week_begins

test "however a week closes, unsaved changes are owned up to, and aren't saved for another week"
    with test_tabs {
  set_time_limit(2m)
  closing = each(Closing.published, Closing.published_while_saving, Closing.week_begins)
  was_skipping = each(false, true)
  pressed = each("Monday 9:00 AM", "Remove Friday 9:00 AM", "We aren't collecting that week", "")
  play(() => {
    bank = ranked_food_bank()
    saved = bank.east.wishes().choices
    bank.east.rank(saved, is_skipping: was_skipping)
    wait_until(march(7), 23h + 59m)
    tab = bank.east.member.open_tab("/rank")
    if not pressed.is_empty() { tab.click(pressed) }
    arranged = tab.texts(css(".chosen > span"))

    if closing is :published_while_saving {
      tab.set_network(:late_request(10s))
      tab.click("Save our list")
    }

    if closing is not :week_begins { bank.coordinator.send(bank.publishing()) }
    wait(90s)
    tab.set_network(:ok)
    expect tab.is_visible("Rank times for Mar 15 – Mar 21")
    expect tab.has_text(css("main"), "Mar 8 – Mar 14 closed before you saved")
      == not pressed.is_empty()
    expect bank.east.wishes() == Wishes { choices: saved, is_skipping: false }

    // The list can be had back, but a skip was only meant for the week that has closed.
    if tab.is_visible("Use that list") { tab.click("Use that list") }
    expect tab.texts(css(".chosen > span")) == arranged
    expect not tab.is_checked("We aren't collecting that week")
  })
}

fn warns(tab: BrowserTab) -> Bool {
  tab.has_text(css("main"), "Mar 8 – Mar 14 closed before you saved")
}

type Delay = late_reply | lost_reply | late_request

test "a skip that's saved just before publishing is only warned of if it came too late"
    with test_tabs {
  play(() => {
    bank = short_food_bank()
    (tab, delay) = (bank.west.member.open_tab("/rank"), each(Delay.all))
    tab.click("We aren't collecting that week")
    tab.set_network(match delay {
      :late_reply => :late_reply(5s)
      :lost_reply => :lost_reply(1)
      :late_request => :late_request(5s)
    })

    tab.click("Save our list")
    if delay is :lost_reply { tab.set_network(:offline) }
    wait(1s)
    bank.coordinator.send(bank.publishing())
    wait(if delay is :lost_reply { 10m } else { 10s })
    tab.set_network(:ok)
    wait(30s)
    is_late = delay is :late_request
    expect bank.booked_days()
      == ["Northgate 3", if is_late { "Westfield 5" } else { "Southside 5" }]
    expect tab.is_visible("Rank times for Mar 15 – Mar 21") and warns(tab) == is_late
  })
}

test "if the page can't learn how a save ended, it doesn't say that it didn't count"
    with test_tabs {
  play(() => {
    bank = short_food_bank()
    tab = bank.west.member.open_tab("/rank")
    tab.click("We aren't collecting that week")
    tab.set_network(each(:lost_reply(1000), :lost_request(1000)))
    tab.click("Save our list")
    bank.coordinator.send(bank.publishing())
    wait(2m)
    expect not warns(tab) and tab.has_text(css("main"), "so your changes may not count for it.")
  })
}

type Loss = nothing | reply | request

type Change = nothing | skip | swap

fn make(change: Change, tab: BrowserTab) {
  match change {
    :nothing => {}
    :skip => tab.click("We aren't collecting that week")
    :swap =>
      tab.drag(css(".choices li:last-child button:not(.ghost)"), css(".choices li:first-child"))
  }
}

// Westfield's list has Friday and Monday, in either order.
fn wishes_on(tab: BrowserTab) -> Wishes {
  choices = tab.texts(css(".chosen > span"))
    .map(it => at_nine(if it.starts_with("Fri") { friday } else { monday }))
  Wishes { choices, is_skipping: tab.is_checked("We aren't collecting that week") }
}

test "the warning is shown just if what was last on the form isn't what counted" with test_tabs {
  set_time_limit(5m)
  (loss, is_published) = (each(Loss.all), each(true, false))
  (first, second) = (each(Change.skip, Change.swap), each(Change.all))
  play(() => {
    bank = ranked_food_bank()
    wait_until(march(7), 23h + 57m)
    tab = bank.west.member.open_tab("/rank")
    make(first, tab)
    if loss is :reply { tab.set_network(:lost_reply(1)) }
    if loss is :request { tab.set_network(:lost_request(1)) }
    tab.click("Save our list")
    tab.set_network(:offline)

    // A list can be rearranged while its save is unanswered, even back to how it was.
    wait(40s)
    make(second, tab)
    did_count = wishes_on(tab) == bank.west.wishes()
    if is_published { bank.coordinator.send(bank.publishing()) } else { wait(3m) }
    always(
      () => not (did_count and warns(tab)),
      () => {
        tab.set_network(:ok)
        wait(30s)
      },
    )

    expect tab.is_visible("Rank times for Mar 15 – Mar 21") and warns(tab) == not did_count
    expect tab.has_text(css("main"), "What you had already saved does.")
      == (loss is :reply and not did_count)
  })
}

test "a list that a colleague replaced, as its reply was on its way, isn't warned of"
    with test_tabs {
  play(() => {
    bank = ranked_food_bank()
    tab = invited("di", :member, bank.east.id).0.open_tab("/rank")
    tab.click("Monday 9:00 AM")
    tab.set_network(:late_reply(5s))
    tab.click("Save our list")
    bank.east.rank([at_nine(wednesday)])
    wait(10s)
    expect tab.texts(css(".chosen > span")) == ["Wednesday 9:00 AM"]
    bank.coordinator.send(bank.publishing())
    wait(5s)
    expect tab.is_visible("Rank times for Mar 15 – Mar 21") and not warns(tab)
  })
}

test "a list carries over without the times that have gone, and a skip lasts one week"
    with test_tabs {
  play(() => {
    bank = food_bank()
    bank.east.rank([at_nine(friday), at_nine(wednesday), at_nine(monday)], is_skipping: true)
    expect bank.east.wishes().is_skipping
    bank.coordinator.send(Server.timetable.remove_time(at_nine(wednesday)))
    wait_until(march(8), 9h)
    expect bank.east.wishes() == Wishes { ..no_wishes, choices: [at_nine(friday), at_nine(monday)] }
    tab = bank.east.member.open_tab("/rank")
    expect tab.is_visible("Carried over from Mar 8 – Mar 14. It counts as it is.")
  })
}

test "a time that's offered again counts again, on a list that hasn't been saved since"
    with test_tabs {
  play(() => {
    bank = short_food_bank()
    wait_until(march(2), 9h)
    bank.coordinator.send(Server.timetable.remove_time(at_nine(friday)))
    expect bank.proposed(march(8)) == "Northgate 2.00 3, Eastside 3.00 0"
    tab = bank.coordinator.open_tab("/pick")
    tab.click("Publish the week")
    expect tab.has_text(
      css("dialog"),
      "1 pantry will be left without a time. 2 pantries haven't ranked any times.",
    )
    tab.click("Cancel")

    bank.east.rank([at_nine(wednesday)])
    bank.coordinator.send(Server.timetable.set_times([friday], at_nine(friday).starts, 1))
    expect bank.proposed(march(8))
      == "Westfield 1.00 5, Northgate 2.00 3, Southside 2.75 0, Eastside 3.00 0"
    expect bank.east.wishes().choices == [at_nine(wednesday)]
  })
}

test "a list is refused for another week, an unknown time or someone with no pantry" {
  play(() => {
    bank = food_bank()
    change = Edit.of(no_wishes, Wishes { ..no_wishes, choices: [at_nine(monday)] })
    for week in [march(1), march(15)] {
      expect bank.east.member.send(Server.rankings.save(week, change)) fails e
        and e.message.contains("isn't open for ranking")
    }

    expect bank.east.rank([at_nine(tuesday)]) fails e and e.message.contains("no longer offered")
    for outsider in [bank.worker, bank.coordinator] {
      expect outsider.send(Server.rankings.save(march(8), change)) fails e and e.kind is :forbidden
    }
  })
}
