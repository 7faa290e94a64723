// Taps that are aimed at where a button was, while rows come and go. These need a real layout.
import calls { Edit }
import random
import test_tabs { BoundingBox, BrowserTab, css }
import time
import server/scenarios { TestClient, becomes_true, wait }
import ../share/shelves { Outcome }
import ./account
import ./dates { march, wait_until }
import ./food_bank { FoodBank, recording, replacing, two_on_friday, waiting_food_bank }
import ./main { play }
import ./people { invited }
import ./visits

with scenarios, test_tabs

type Device = phone | desktop

data Screen { tab: BrowserTab, device: Device }

fn Screen.new(client: TestClient, address: Str, device: Device) -> Screen {
  tab = client.open_tab(address)
  if device is :phone { tab.resize(390, 800) }
  Screen { tab, device }
}

// Taps the middle of that box, whatever is there now.
fn Screen.tap_at(self, box: BoundingBox) {
  page = @tab.bounding_box(css("html"))
  (x, y) = (box.x + box.width / 2.0 - page.x, box.y + box.height / 2.0 - page.y)
  if @device is :phone {
    @tab.finger_down(css("html"), x, y)
    @tab.finger_up()
  } else {
    @tab.point_at(css("html"), x, y)
    @tab.pointer_down()
    @tab.pointer_up()
  }
}

fn Screen.tap(self, button: Str) { @tap_at(@tab.bounding_box(button)) }

test "a quick second tap corrects an overdue row, and doesn't rate the next" {
  play(() => {
    bank = waiting_food_bank()
    wait_until(march(13), 10h)
    screen = Screen(bank.worker, "/visits", each(Device.all))
    fair = screen.tab.bounding_box("Fair for Northgate")
    screen.tap("Thin for Northgate")
    wait(300ms)
    screen.tap_at(fair)
    wait(5s)
    expect bank.outcomes_on(march(12)) == [none]
    expect bank.outcomes_on(march(10)) == [some(:found(:fair))]
    expect bank.north.corrections() == [(:found(:thin), some(:found(:fair)))]
    expect bank.averages() == "2.25 2.00 2.25 1.00"
    expect screen.tab.texts(css(".overdue strong")) == ["Westfield"]
  })
}

test "a tap for a row that someone else has just recorded doesn't rate the next" {
  play(() => {
    bank = waiting_food_bank()
    wait_until(march(13), 10h)
    screen = Screen(bank.worker, "/visits", each(Device.all))
    thin = screen.tab.bounding_box("Thin for Northgate")
    bank.coordinator.send(recording(bank.north.id, march(10), :found(:full)))
    wait(each(300ms, 900ms))
    screen.tap_at(thin)
    wait(5s)
    expect bank.outcomes_on(march(10)) == [some(:found(:full))]
    expect bank.outcomes_on(march(12)) == [none]
  })
}

test "a quick tap after the eraser rates that unbooked visit, and not the next" {
  play(() => {
    bank = waiting_food_bank()
    bank.coordinator.send(Server.visits.add(march(2), bank.east.id, :full))
    bank.coordinator.send(Server.visits.add(march(2), bank.north.id, :thin))
    screen = Screen(bank.worker, "/visits", each(Device.all))
    fair = screen.tab.bounding_box("Fair for Eastside")
    screen.tap("Clear the record for Eastside")
    wait(300ms)
    screen.tap_at(fair)
    wait(5s)
    expect bank.outcomes_on(march(2)) == [some(:found(:fair)), some(:found(:thin))]
    expect bank.averages() == "2.00 1.75 2.25 1.00" and bank.north.corrections().is_empty()
  })
}

test "a tap doesn't count for a row that has moved up as the screen caught up after Back" {
  play(() => {
    bank = waiting_food_bank()
    wait_until(march(13), 10h)
    screen = Screen(bank.worker, "/visits", :phone)
    thin = screen.tab.bounding_box("Thin for Northgate")
    screen.tab.click("Calendar")
    bank.coordinator.send(recording(bank.north.id, march(10), :found(:full)))
    wait(2s)
    screen.tab.set_network(:late_reply(2s), only: "visits/sheet")
    screen.tab.back()
    expect screen.tab.is_visible("Thin for Northgate")
    expect becomes_true(3s, () => screen.tab.count("Thin for Northgate") == 0)
    screen.tap_at(thin)
    expect bank.outcomes_on(march(12)) == [none]
  })
}

test "a tap doesn't count for a row that slid down as the page got shorter" {
  play(() => {
    bank = two_on_friday()
    wait_until(march(13), 10h)
    screen = Screen(bank.worker, "/visits", :phone)
    screen.tab.resize(390, 600)
    screen.tab.scroll_by(css("html"), 0.0, 2000.0)
    thin = screen.tab.bounding_box("Thin for Westfield")
    bank.coordinator.send(recording(bank.west.id, march(12), :found(:full)))
    wait(300ms)
    expect screen.tab.bounding_box("Thin for Southside").overlaps(thin)
    screen.tap_at(thin)
    expect bank.outcomes_on(march(12)) == [none, some(:found(:full))]
  })
}

test "a toast doesn't cover the buttons of a row at the foot of a desktop's window" {
  play(() => {
    bank = waiting_food_bank()
    wait_until(march(13), 10h)
    screen = Screen(bank.worker, "/visits", :desktop)
    screen.tab.resize(1280, 600)
    screen.tap("Thin for Northgate")
    toast = screen.tab.bounding_box(css(".toast"))
    expect not screen.tab.bounding_boxes(css(".outcome-buttons")).any(it => it.overlaps(toast))
  })
}

test "a row that hasn't moved takes a tap, whatever is recorded above it or leaves below it" {
  play(() => {
    bank = waiting_food_bank()
    (di, _) = invited("di", :worker)
    _ = di.send(Server.account.rename(Edit.of("di", "Di ".repeat(33))))
    wait_until(march(12), 10h)
    bank.coordinator.send(Server.visits.add(march(12), bank.east.id, :full))
    screen = Screen(bank.worker, "/visits", each(Device.all))
    fair = screen.tab.bounding_box("Fair for Eastside")
    di.send(recording(bank.west.id, march(12), :found(:full)))
    di.send(recording(bank.north.id, march(10), :found(:full)))
    wait(300ms)
    expect screen.tab.bounding_box("Fair for Eastside") == fair
    screen.tap_at(fair)
    expect bank.outcomes_on(march(12)) == [some(:found(:full)), some(:found(:fair))]
  })
}

// ## Any comings and goings

// A pantry's name and a day in March.
type Visit = (Text, time.Day)

fn records(bank: FoodBank) -> Map<Visit, Outcome> {
  var found = Map<Visit, Outcome>()
  for date in [10, 12, 13] {
    for row in bank.worker.send(Server.visits.sheet(march(date))).rows {
      if row.entry.outcome is some(outcome) { found[(row.pantry, date)] = outcome }
    }
  }

  found
}

// Each row's visit and where that button of it is, if a finger could reach it now.
fn Screen.in_reach(self, button: Str) -> List<(Visit, BoundingBox)> {
  rows = @tab.texts(css(".visitor"))
  if rows.is_empty() { return [] }
  boxes = @tab.bounding_boxes(css(".outcome-buttons > {button}"))
  toasts = if @tab.count(css(".toast")) == 0 { [] } else { @tab.bounding_boxes(css(".toast")) }
  var found = List<(Visit, BoundingBox)>()
  for i, box in boxes {
    if box.y < 60.0 or box.y > 680.0 or toasts.any(toast => toast.overlaps(box)) { continue }
    date: time.Day = if rows[i].contains("Mar 10") {
      10
    } else if rows[i].contains("Mar 12") {
      12
    } else {
      13
    }

    found.push(((Text(rows[i].cut(' ').0), date), box))
  }

  found
}

test "a tap changes no record but the one that it was aimed at, up to a second before" {
  set_time_limit(5m)
  (device, seed) = (each(Device.all), each(0..3))
  play(() => {
    bank = two_on_friday()
    wait_until(march(13), 10h)
    visits: List<(Text, Visit)> = [
      (bank.north.id, ("Northgate", 10)),
      (bank.south().id, ("Southside", 12)),
      (bank.west.id, ("Westfield", 12)),
      (bank.east.id, ("Eastside", 13)),
      (bank.north.id, ("Northgate", 13)),
      (bank.west.id, ("Westfield", 13)),
    ]

    screen = Screen(bank.worker, "/visits", device)
    var rng = random.new(seed), counted = 0
    for _ in 0..40 {
      if rng.below(4) == 0 {
        screen.tab.scroll_by(css("html"), 0.0, F64(rng.below(1200) - 400))
      }

      wait(Duration.from_ms(rng.below(3000)))
      targets = screen.in_reach(["button.thin", "button.fair", "button.icon"][rng.below(3)])

      // Between the aim and the tap, the coordinator may bring a row or take one away.
      if rng.below(2) == 0 {
        (id, visit) = visits[rng.below(visits.size)]
        bank.coordinator.send(
          if records(bank).has(visit) {
            replacing(bank.coordinator, id, march(visit.1), none)
          } else {
            recording(id, march(visit.1), :found(:full))
          }
        )
      }

      if targets.is_empty() { continue }
      ((aimed_at, box), before) = (targets[rng.below(targets.size)], records(bank))
      wait(Duration.from_ms(rng.below(950)))
      screen.tap_at(box)
      after = records(bank)
      expect visits.all(((_, it)) => it == aimed_at or after.get(it) == before.get(it))
      if after != before { counted += 1 }

      // The finger may have met the button that adds a visit.
      screen.tab.press("escape")
    }

    expect counted >= 8
  })
}

test "a tap doesn't undo another pantry's record whose toast has just slid under it" {
  play(() => {
    bank = waiting_food_bank()
    wait_until(march(13), 10h)
    screen = Screen(bank.worker, "/visits", each(Device.all))
    screen.tap("Thin for Northgate")
    wait(5s)
    screen.tap("Thin for Westfield")
    wait(4s)
    undo = screen.tab.bounding_boxes("Undo").max_by(box => box.y.to_int_clamped(0, 800))
      else panic("it's there")
    expect becomes_true(2s, () => screen.tab.count("Undo") == 1)
    wait(500ms)
    screen.tap_at(undo)
    wait(2s)
    expect bank.outcomes_on(march(12)) == [some(:found(:thin))]
    screen.tap("Undo")
    expect bank.outcomes_on(march(12)) == [none]
  })
}

test "a tap doesn't reopen another day that has just slid under it" {
  play(() => {
    bank = waiting_food_bank()
    for date in [8, 9] { bank.close(march(date), reason: "Snow") }
    screen = Screen(bank.coordinator, "/times", :desktop)
    first = screen.tab.bounding_box("Reopen Monday, Mar 8")
    screen.tap_at(first)
    wait(800ms)
    screen.tap_at(first)
    wait(1s)
    expect screen.tab.count("Reopen Tuesday, Mar 9") == 1
    screen.tap_at(first)
    expect screen.tab.is_visible("None are coming up.")
  })
}
