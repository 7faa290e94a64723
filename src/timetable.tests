import test_tabs { css }
import server/scenarios
import ./account { signed_in }
import ./main { play }

pub const monday = 1
pub const tuesday = 2
pub const wednesday = 3
pub const friday = 5

pub fn at_hour(weekday: Weekday, hour: time.Hour) -> Slot {
  Slot { weekday, starts: time.TimeOfDay { hour, minute: 0, second: 0, ms: 0 } }
}

pub fn at_nine(weekday: Weekday) -> Slot { at_hour(weekday, 9) }

// A scene starts on Monday, March 1, just after 9:00 in UTC.
pub fn march(day: time.Day) -> time.Date { time.Date { year: 2027, month: 3, day } }

test "a coordinator adds times, changes one and removes another" with scenarios, test_tabs {
  play(() => {
    tab = signed_in("admin").open_tab("/times")
    tab.type("Starts at", "09:30")
    tab.click("Save the time")
    expect tab.is_visible("Choose at least one day.") and tab.is_visible("No times yet")

    for day in ["Mon", "Wed", "Fri"] { tab.click(day) }
    tab.click("Save the time")
    tab.click("Mon")
    tab.type("Pantries that can load at once", "3")
    tab.click("Save the time")
    tab.click("Remove Wednesday 9:30 AM")
    tab.click("Remove")
    expect tab.texts(css(".day h2")) == ["Monday", "Friday"]
    expect tab.texts(css(".tile small")) == ["1 place", "3 places"]
    expect tab.has_text(css("hgroup"), "The usual week has 4 places.")
  })
}

test "a coordinator closes a day that's still to come, and reopens it" with scenarios, test_tabs {
  play(() => {
    tab = signed_in("admin").open_tab("/times")
    tab.type("Day", "2027-02-28")
    tab.click("Close that day")
    expect tab.is_visible("That day has already passed.")
    tab.type("Day", "2027-03-09")
    tab.type("Reason", "Stocktake")
    tab.click("Close that day")
    expect tab.texts(css(".closures small")) == ["Stocktake"]
    tab.click("Reopen Tuesday, Mar 9")
    expect tab.is_visible("None are coming up.")
  })
}

test "the warehouse's time zone decides what day it is" with scenarios, test_tabs {
  play(() => {
    coordinator = signed_in("admin")
    expect coordinator.send(Server.timetable.set_zone("Atlantis")) fails e and e.kind is :invalid
    tab = coordinator.open_tab("/times")
    tab.type("Another time zone", "honol")
    tab.click("Pacific/Honolulu")
    tab.click("Change the zone")

    // It's still Sunday evening there.
    coordinator.send(Server.timetable.close_day(time.Date { year: 2027, month: 2, day: 28 }, ""))
  })
}
