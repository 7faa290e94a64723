// Follows the example in README.md, press by press. If this has to change, so does that.
import test_tabs { BrowserTab, css, open_tab }
import server/scenarios { Checkpoint, checkpoint, wait }
import ./account { mailed_code, sign_in_by_form }
import ./dates { march, wait_until }
import ./mailbox { mails_to }
import ./main { play }

with scenarios, test_tabs

const people: List<(Text, Text)> = [("ann", "Eastside"), ("bo", "Northgate"), ("cy", "Westfield")]

fn open_screen(tab: BrowserTab, label: Str) { tab.click(css("nav a", text: label)) }

fn choose(tab: BrowserTab, field: Str, option: Str) {
  tab.type(field, tab.attribute(css("option", text: option), "value") else panic("it's offered"))
}

fn set_up(tab: BrowserTab) {
  open_screen(tab, "Times")
  for weekday in ["Mon", "Wed"] { tab.click(weekday) }
  tab.type("Starts at", "09:00")
  tab.click("Save the time")

  open_screen(tab, "Pantries")
  for (_, pantry) in people {
    tab.click("Add a pantry")
    tab.type("Name", pantry)
    tab.click("Add")
  }

  open_screen(tab, "Visits")
  for (pantry, shelves) in [("Eastside", "Full"), ("Westfield", "Thin")] {
    tab.click("Add a visit that wasn't booked")
    choose(tab, "Pantry", pantry)
    tab.click(css("dialog label", text: shelves))
    tab.click("Record the visit")
  }

  open_screen(tab, "People")
  for (name, pantry) in people {
    tab.click("Invite someone")
    tab.type("Their name", name)
    tab.type("Their email", "{name}@example.com")
    choose(tab, "Their pantry", pantry)
    tab.click("Send the invitation")
  }
}

fn accept_and_rank(tab: BrowserTab, name: Str, since: Checkpoint) {
  tab.visit("/reset#{mailed_code(name, since)}")
  tab.type("Password", "a-password")
  tab.click("Set password")
  tab.click("Sign in with it")
  sign_in_by_form(tab, name, "a-password")
  open_screen(tab, "Rank times")
  for button in ["Wednesday 9:00 AM", "Monday 9:00 AM", "Save our list"] { tab.click(button) }
}

test "the example in README.md ends as it says, on any day of the week" {
  set_time_limit(2m)
  date = each(8..=14)
  play(() => {
    // Midnight passes once the lists are saved, so on Sunday it's a new week by the end.
    wait_until(march(date), 23h + 50m)
    (tab, since) = (open_tab("/"), checkpoint())
    sign_in_by_form(tab, "admin", "a-password")
    set_up(tab)
    for (name, _) in people { accept_and_rank(tab, name, since) }
    tab.click("Your account")
    tab.click("Sign out")
    wait(15m)

    sign_in_by_form(tab, "admin", "a-password")
    expect tab.texts(css(".turn-story strong")) == ["Westfield", "Northgate", "Eastside"]
    expect tab.texts(css(".average")) == ["1.00", "2.00", "3.00"]
    expect tab.texts(css(".position-reason")) == [
      "Found thin shelves on its one rated visit.",
      "No rated visits yet, which counts as fair shelves.",
      "Found full shelves on its one rated visit.",
    ]
    expect tab.texts(css(".turn-result strong"))
      == ["Wednesday 9:00 AM", "Monday 9:00 AM", "No time"]

    publishing = checkpoint()
    for button in ["Publish the week", "Publish", "Open the calendar"] { tab.click(button) }
    expect tab.texts(css(".slot")) == ["9:00 AM Northgate", "9:00 AM Westfield"]
    expect tab.texts(css(".waiting > *")) == ["Waiting for a place", "Eastside"]
    wait(1m)
    expect people.all(((name, _)) => mails_to(name, publishing).size == 1)
  })
}
