import calls { Edit }
import random
import test_tabs { css }
import server/scenarios { day, wait }
import ./account { signed_in }
import ./dates { at_nine, march, monday, wait_until }
import ./food_bank {
  add_pantry, food_bank, published_food_bank, ranked_food_bank, rebooking, recording,
}
import ./main { play }
import ./people { Placement, id_of }
import ./roles { Role }
import ./proposal

with scenarios

test "a coordinator adds pantries, but not two with one name" with test_tabs {
  play(() => {
    coordinator = signed_in("admin")
    _ = add_pantry(coordinator, "Westside")
    tab = coordinator.open_tab("/pantries")
    tab.click("Add a pantry")
    tab.type("Name", "WESTSIDE")
    tab.click("Add")
    expect tab.is_visible("Another pantry has that name.")
    tab.type("Name", "Eastside")
    tab.click("Add")
    expect tab.texts(css(".row-link")) == ["Eastside", "Westside"]
  })
}

test "the table shows each pantry's average and its misses" with test_tabs {
  play(() => {
    bank = published_food_bank()
    wait_until(march(11), 9h)
    bank.worker.send(recording(bank.north.id, march(10), :missed))
    tab = bank.coordinator.open_tab("/pantries")
    expect tab.texts(css(".row-link")) == ["Eastside", "Northgate", "Westfield"]
    expect tab.texts(css(".average")) == ["2.00", "2.00", "1.33"]
    expect tab.count(css("tbody tr:first-child .empty-week")) == 1
    expect tab.texts(css(".missed")) == ["0", "1", "0"]
    expect tab.has_text(css("tbody tr:last-child"), "cy")
  })
}

test "a paused pantry takes no turn and no free place" with test_tabs {
  play(() => {
    bank = ranked_food_bank()
    tab = bank.coordinator.open_tab("/pantries")
    tab.click("Westfield")
    tab.click("Edit or pause")
    tab.click("Paused")
    tab.click("Save")
    tab.click("The pick")
    expect tab.texts(css(".turn-story strong")) == ["Northgate", "Eastside"]
    expect tab.texts(css(".sitting-out small")) == ["Paused"]

    bank.coordinator.send(bank.publishing())
    expect bank.west.member.send(rebooking(bank.west.id, none, at_nine(monday))) fails e
      and e.message.contains("paused")
  })
}

test "a miss stops being counted after twelve weeks" {
  play(() => {
    bank = published_food_bank()
    wait_until(march(10), 9h)
    bank.worker.send(recording(bank.north.id, march(10), :missed))
    wait(83 * day)
    expect signed_in("admin").send(Server.pantries.list()).map(row => row.missed) == [0, 1, 0]
    wait(day)
    expect signed_in("admin").send(Server.pantries.list()).map(row => row.missed) == [0, 0, 0]
  })
}

test "someone who has been disabled isn't named as a pantry's contact" with test_tabs {
  play(() => {
    bank = ranked_food_bank()
    (office, bo) = (bank.coordinator, id_of(bank.coordinator, "bo"))
    (tab, proposed) = (office.open_tab("/pantries"), office.send(Server.proposal.plan(none)).rows)
    office.send(Server.people.set_disabled(bo, true))
    wait(5s)
    expect tab.texts(css("td.wrap")) == ["ann", "Nobody yet", "cy"]
    expect tab.texts(css("td.wrap .warning")) == ["Nobody yet"]
    expect office.send(Server.proposal.plan(none)).rows == proposed

    office.send(Server.people.set_disabled(bo, false))
    wait(5s)
    expect tab.texts(css("td.wrap")) == ["ann", "bo", "cy"]
  })
}

data Person { name: Text, id: Text, placement: Placement, is_disabled: Bool = false }

test "the table names just the people of each pantry who aren't disabled" with test_tabs {
  seed = each(0..4)
  play(() => {
    bank = food_bank()
    var rng = random.new(seed), people = List<Person>()
    places: List<Text?> = [bank.east.id, bank.north.id, bank.west.id, none]
    for (name, i) in [("wes", 3), ("ann", 0), ("bo", 1), ("cy", 2)] {
      role: Role = if name == "wes" { :worker } else { :member }
      placement = Placement { role, pantry_id: places[i] }
      people.push(Person { name, id: id_of(bank.coordinator, name), placement })
    }

    tab = bank.coordinator.open_tab("/pantries")
    for _ in 0..15 {
      edit person = people[rng.below(people.size)]
      if rng.below(2) == 0 {
        person.is_disabled = not person.is_disabled
        bank.coordinator.send(Server.people.set_disabled(person.id, person.is_disabled))
      } else {
        moved = Placement { role: Role.all[rng.below(3)], pantry_id: places[rng.below(4)] }
        change = Edit.of(person.placement, moved)
        person.placement = bank.coordinator.send(Server.people.place(person.id, change))
      }

      wait(5s)
      expect tab.texts(css("td.wrap")) == places[..3].map(pantry_id => {
        named = people.filter(it => it.placement.pantry_id == pantry_id and not it.is_disabled)
        if named.is_empty() { "Nobody yet" } else { named.map(it => it.name).join(", ") }
      })
    }
  })
}
