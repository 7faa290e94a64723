import test_tabs { css }
import server/scenarios { TestClient, becomes_true, kill, start }
import ./dates { march, wait_until }
import ./food_bank { published_food_bank, ranked_food_bank, recording, replacing, tied_wednesday }
import ./main { play }
import ./people { invited }
import ./timetable

with scenarios

test "a pantry sees its time and its reason once the week is published" with test_tabs {
  play(() => {
    bank = ranked_food_bank()
    tab = bank.north.member.open_tab("/")
    expect tab.texts(css(".summary > strong")) == ["Not published", "Not published"]
    expect tab.texts(css(".summary li"))
      == ["Friday 9:00 AM", "Wednesday 9:00 AM", "Monday 9:00 AM"]
    expect tab.count(css(".turn")) == 0 and tab.is_visible("No visits have been recorded yet.")

    bank.coordinator.send(bank.publishing())
    expect becomes_true(5s, () => tab.is_visible("Wednesday, Mar 10 at 9:00 AM"))
    expect tab.texts(css(".turn-position")) == ["2"]
    expect tab.texts(css(".time-reason")) == ["Already taken: Friday 9:00 AM."]
    expect not tab.has_text(css("body"), "Westfield")
  })
}

test "a pantry's average follows its visits, and its published turn doesn't" with test_tabs {
  play(() => {
    bank = published_food_bank()
    wait_until(march(12), 9h)
    bank.worker.send(recording(bank.west.id, march(12), :found(:full)))
    tab = bank.west.member.open_tab("/our-pantry")
    expect tab.texts(css(".priority strong")) == ["1.75"]
      and tab.texts(css(".turn .average")) == ["1.33"]
    expect tab.texts(css("tbody .outcome")) == ["Full", "Thin", "Fair", "Thin"]
    expect tab.texts(css(".summary > strong")) == ["Friday, Mar 12 at 9:00 AM", "Not published"]
    expect tab.texts(css(".summary .outcome")) == ["Full"] and not tab.is_visible("Edit or pause")
  })
}

test "only its own people and the coordinator can open a pantry's page" {
  play(() => {
    bank = published_food_bank()
    opening = Server.profile.get(bank.west.id)
    for insider in [bank.west.member, bank.coordinator] {
      expect insider.send(opening).average == 16
    }

    for outsider in [bank.east.member, bank.worker] {
      expect outsider.send(opening) fails e and e.kind is :not_found
    }
  })
}

test "a pantry is shown its latest turn" {
  play(() => {
    bank = published_food_bank()
    wait_until(march(8), 9h)
    bank.coordinator.send(bank.publishing())
    expect bank.west.member.send(Server.profile.get(none)).latest_turn?.monday == march(15)
  })
}

// ## Corrections

// Each line has the visit's day, what it was and whom it named, what it became, by whom and when.
fn corrections_shown(client: TestClient, address: Str) -> List<Text> {
  cells = client.open_tab(address).texts(css(".corrections tbody td"))
  cells.chunks(5).map(row => row.join(" | "))
}

test "a pantry's page lists each correction, newest first" with test_tabs {
  play(() => {
    bank = tied_wednesday()
    ((di, _), north) = (invited("di", :worker, bank.east.id), bank.north.id)
    di.send(recording(north, march(10), :found(:full)))
    di.send(recording(north, march(10), :found(:fair), over: :found(:full)))
    wait_until(march(11), 10h)
    bank.coordinator.send(Server.timetable.set_zone("Europe/Berlin"))
    bank.worker.send(replacing(bank.worker, north, march(10), :found(:thin)))
    expect corrections_shown(bank.north.member, "/our-pantry") == [
      "Mar 10, 2027 | Fair Recorded by di | Thin | wes | Mar 11, 2027, 11:00 AM",
      "Mar 10, 2027 | Full Recorded by di | Fair | di | Mar 10, 2027, 11:00 AM",
    ]
    expect bank.north.member.send(Server.profile.get(none)).average == 12
  })
}

test "a clearing is listed for good, and a press that changes nothing isn't" with test_tabs {
  play(() => {
    bank = tied_wednesday()
    (north, sheet) = (bank.north.id, bank.worker.open_tab("/visits"))
    sheet.click("Full for Northgate")
    sheet.click("Full for Northgate")
    bank.coordinator.open_tab("/visits").click("Full for Northgate")
    sheet.click("Clear the record for Northgate")
    sheet.click("Missed by Northgate")
    kill()
    start([])

    listed: List<Text> = [
      "Mar 10, 2027 | Full Recorded by wes | Cleared | wes | Mar 10, 2027, 10:00 AM",
    ]
    expect corrections_shown(bank.north.member, "/our-pantry") == listed
    expect corrections_shown(bank.coordinator, "/pantries/{north}") == listed
    expect not bank.west.member.open_tab("/our-pantry").has_text(css("main"), "Cleared")
    expect bank.west.member.send(Server.profile.get(north)) fails e and e.kind is :not_found

    page = bank.north.member.send(Server.profile.get(none))
    expect page.average == 24 and page.visits.map(visit => visit.shelves) == [none]
  })
}
