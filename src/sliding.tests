// Taps that are aimed at where a button was, while rows come and go. These need a real layout.
import test_tabs { BoundingBox, BrowserTab, css }
import server/scenarios { TestClient, wait }
import ../share/shelves { Outcome }
import ./food_bank { TestPantry, waiting_food_bank }
import ./main { play }
import ./profile
import ./timetable { march }
import ./visits { outcomes_on, recording }
import ./waiting { averages, wait_until }

with scenarios, test_tabs

type Device = phone | desktop

data Screen { tab: BrowserTab, device: Device }

fn Screen.new(client: TestClient, address: Str, device: Device) -> Screen {
  tab = client.open_tab(address)
  if device is :phone { tab.resize(390, 800) }
  Screen { tab, device }
}

// Taps the middle of that box, whatever is there now.
fn Screen.tap_at(self, box: BoundingBox) {
  page = @tab.bounding_box(css("html"))
  (x, y) = (box.x + box.width / 2.0 - page.x, box.y + box.height / 2.0 - page.y)
  if @device is :phone {
    @tab.finger_down(css("html"), x, y)
    @tab.finger_up()
  } else {
    @tab.point_at(css("html"), x, y)
    @tab.pointer_down()
    @tab.pointer_up()
  }
}

fn Screen.tap(self, button: Str) { @tap_at(@tab.bounding_box(button)) }

fn changes_to(pantry: TestPantry) -> List<(Outcome, Outcome?)> {
  pantry.member.send(Server.profile.get(none)).corrections.map(it => (it.was, it.became))
}

test "a quick second tap corrects an overdue row, and doesn't rate the next" {
  play(() => {
    (bank, _) = waiting_food_bank()
    wait_until(13, 10 * 60)
    screen = Screen(bank.worker, "/visits", each(Device.all))
    fair = screen.tab.bounding_box("Fair for Northgate")
    screen.tap("Thin for Northgate")
    wait(300ms)
    screen.tap_at(fair)
    wait(5s)
    expect outcomes_on(bank.worker, march(12)) == [none]
    expect outcomes_on(bank.worker, march(10)) == [some(:found(:fair))]
    expect changes_to(bank.north) == [(:found(:thin), some(:found(:fair)))]
    expect averages(bank) == "2.25 2.00 2.25 1.00"
    expect screen.tab.texts(css(".overdue strong")) == ["Westfield"]
  })
}

test "a tap for a row that someone else has just recorded doesn't rate the next" {
  play(() => {
    (bank, _) = waiting_food_bank()
    wait_until(13, 10 * 60)
    screen = Screen(bank.worker, "/visits", each(Device.all))
    thin = screen.tab.bounding_box("Thin for Northgate")
    bank.coordinator.send(recording(bank.north.id, march(10), :found(:full)))
    wait(each(300ms, 900ms))
    screen.tap_at(thin)
    wait(5s)
    expect outcomes_on(bank.worker, march(10)) == [some(:found(:full))]
    expect outcomes_on(bank.worker, march(12)) == [none]
  })
}

test "a quick tap after the eraser rates that unbooked visit, and not the next" {
  play(() => {
    (bank, _) = waiting_food_bank()
    bank.coordinator.send(Server.visits.add(march(2), bank.east.id, :full))
    bank.coordinator.send(Server.visits.add(march(2), bank.north.id, :thin))
    screen = Screen(bank.worker, "/visits", each(Device.all))
    fair = screen.tab.bounding_box("Fair for Eastside")
    screen.tap("Clear the record for Eastside")
    wait(300ms)
    screen.tap_at(fair)
    wait(5s)
    expect outcomes_on(bank.worker, march(2)) == [some(:found(:fair)), some(:found(:thin))]
    expect averages(bank) == "2.00 1.75 2.25 1.00" and changes_to(bank.north).is_empty()
  })
}
