// Quick booking changes on a slow network. Westfield has Friday, Northgate has Wednesday, Monday is
// free, and Southside and Eastside wait.
import test_tabs { BrowserTab, css }
import server/scenarios { wait }
import ./calendar { booked_days, rebooking }
import ./food_bank { waiting_food_bank }
import ./main { play }
import ./timetable { at_nine, friday, monday }

with scenarios, test_tabs

fn give_up(tab: BrowserTab, pantry: Str) {
  tab.click("Give up the place for {pantry}")
  tab.click("Give it up")
}

fn take_monday(tab: BrowserTab) {
  tab.click("Take Monday 9:00 AM")
  tab.click("Book it")
}

fn blames_another(tab: BrowserTab) -> Bool {
  tab.has_text(css("body"), "Someone else has just changed that pantry's booking.")
}

test "a pantry gives up its time and at once takes another" {
  play(() => {
    (bank, _) = waiting_food_bank()
    tab = bank.west.member.open_tab("/calendar")
    tab.set_network(each(:late_request(5s), :late_reply(5s)))
    give_up(tab, "Westfield")
    tab.click("Take Monday 9:00 AM")

    // The first change may be answered while they're reading the question about the second.
    wait(each(0s, 10s))
    tab.click("Book it")
    wait(10s)
    expect booked_days(bank) == ["Northgate 3", "Southside 5", "Westfield 1"]
    expect bank.waiting() == ["Eastside"] and tab.count(css("[role=alert]")) == 0
  })
}

test "a quick change doesn't replace one that the coordinator made unseen" {
  play(() => {
    (bank, _) = waiting_food_bank()
    tab = bank.west.member.open_tab("/calendar")
    tab.set_network(:late_request(5s))
    give_up(tab, "Westfield")
    bank.coordinator.send(rebooking(bank.west.id, at_nine(friday), at_nine(monday)))
    if each(false, true) { take_monday(tab) }
    wait(10s)
    expect booked_days(bank) == ["Northgate 3", "Southside 5", "Westfield 1"]
    expect blames_another(tab)
  })
}
